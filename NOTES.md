# Notes

## Open questions
None.

## Rules that must always hold
1. One person on one date counts at most once against a permit, however many landings they make,
   and on however many trips.
2. Each permit is charged by its own method, for just the people who were there and the seats that
   are still open. A client who left early isn't charged for what came after.
3. A trip is accepted only if it fits every permit's season total and group size, and a trip that's
   refused takes no days. An emergency never makes room for a booking. Selling a seat or giving
   one up takes nothing more, so neither is judged again. Reinstating a trip accepts it anew.
4. An emergency landing is always recorded, even over the limit, and is never erased.
5. A projection never promises more days than we hold, and never cuts below what we used.
6. Only the owner changes a permit, and only the owner or a trip's own guides change that trip.
7. Sending the same booking again never makes a second trip, even when the two arrive at once or the
   server restarts between them. README.md says which bookings are the same. Nor is a trip
   reinstated while another stands for the same booking.
8. Every route that's accepted has a guide at each landing.
9. A booking, a reroute, a reinstatement or a change of seats that's refused changes nothing.
10. Each open seat can be sold, whatever has since happened to the permits, and is sold just once,
    however many ask at the same time.
11. Selling a seat never raises a season's total or a landing's group.
12. Holding seats never takes a season past its allotment, and an unsold seat never counts as use.
13. A trip that's been reinstated is as it was when it was canceled, and is charged just as it would
    be if it had never been canceled, however many times we ask.
14. A logged trip never becomes booked again.
15. While there's room for an emergency, it's recorded, with an idempotency key or without, and a
    retry under that key never records it twice.
16. A reroute never takes off a client who has joined since the trip was last booked or rerouted.
17. Leaving out a log's party or a permit's underuse rule never changes the one on record.

## Other rules
- A season is a calendar year, with no opening or closing date.
- A camp counts on the date that its night begins. If a manager charges for the morning too, list a
  landing on that date.
- Guides always count toward group size. Group size also applies to a landing that isn't charged,
  such as lunch on a permit that only counts camps.
- A log that doesn't fit is refused until the owner raises the limit, or the guide takes that
  landing out and records it as an emergency. Until then the trip is charged as it was.
- A season can be over its allotment, after an emergency or because the owner cut it. It then takes
  only a trip, reroute or log that doesn't raise its total. Nor may a trip or a reroute then take a
  day that's charged just for an emergency, since the owner may void that. A log may, and if
  the emergency is then voided, the log keeps those days and the season stays over.
- If the owner cuts a group size, booked trips stand and can be logged with a group as large as was
  accepted, open seats included. A reroute has to meet the new size, and so does a seat that's added
  or reopened, and a trip that's reinstated.
- A trip isn't reinstated if it no longer fits, because its days have gone to others or the terms
  were cut. It gets 409 `does_not_fit` until the owner makes room, even if it was canceled by mistake
  and would have stood through the cut.
- A trip isn't reinstated after it's been typed in again. It gets 409 `already_booked` until the
  other is canceled or renamed, even if they were doubles before.
- A canceled route that an old release saved with no guide at a landing isn't reinstated. It gets 400
  `no_guide`, and has to be booked again with one.
- Once a seat is given up, a log may match the route as it stands, as after a reroute to a smaller
  group, and not the group that was first accepted.
- A reroute that leaves out `open_seats` has none. A logged or canceled trip's `route` still shows
  the seats that it had, though it no longer holds them.
- Selling a seat, taking a client off, setting the seats and reinstating aren't reroutes, so the
  booking that came before them is still a repeat. The routes in between aren't remembered.
- A `:person` that isn't a well-formed id gets 404, as in any other path.
- A trip needs terms for each permit and year that it lands in. A projection never becomes the terms.
- A trip needs a guide, and nobody is in its party twice. Landings on land that needs no permit are
  left out. A site that's under two permits is listed once for each.
- A route needs a guide even at a landing that all of its clients have left before. One that's
  already saved without a guide stays, and can be logged, canceled, or rerouted to have one.
- A client may be taken off such a route. Their seat is given up, and asking for more seats gets
  `no_guide`, as a reroute would.
- Any number of different trips may have the same person on the same day, which takes no more days.
  But each costs more time and disk than the last.
- A log replaces the whole route, and sending another corrects it. A logged trip can't be rerouted
  or canceled, and a canceled one can't be changed until it's reinstated. A trip that's never logged
  stays charged as booked.
- The list of trips shows the route's guides and first landing, even once there's a log.
- A stand-in who's named only in the log isn't one of the trip's own guides, so can't correct it.
- Dates aren't compared with today's, so past seasons can be entered as trips.
- An emergency needs only a well-formed request and a trip, even a canceled one. It's charged to the
  party that it names. On a permit that hasn't been entered, it's charged once that permit is.
  Someone who's named twice counts once, and as a client if they're named as a guide too.
- Once the data takes 70% of the server's memory (`STET_MEMORY`), new people, trips, reroutes and logs
  get 507, so that there's still room for emergencies. Those get 507 or 503 only when that room has
  been used up too, or the disk takes no writes, and then have to be sent again. While memory is that
  full, canceling a very large trip may get 507, and a long page of emergencies may get 503. A route
  still gets its `no_guide` or `already_booked`.
- Selling a seat, taking a client off and setting the seats get that 507 too, since the trip then
  keeps a copy of its route as it was booked. So does reinstating a canceled trip, since its days
  take memory again. One that's booked already still gets 200.
- Entering a permit charges its earlier emergencies in one change, which gets 422 if they come to
  more than about 100,000 days. The owner then has to void some first.
- A permit's method can't change. Permits, people and trips are never deleted.
- Each permit shrinks by its own underuse rule, which the owner enters. A permit without one never
  shrinks, and none ever grows.
- A projection leaves out a permit that has no terms for the year asked about. An earlier season with
  nothing on record counts as unused.
- A projection supposes that each later season uses as much as this one, as far as its allotment
  allows, or what's already charged to it if that's more. Where a later season's terms have been
  entered, it goes on from those. Emergency days count as use.
- Sizes: 1,000 permits, 1,000,000 days in an allotment, 100 guides and 100 clients in a party, and
  200 landings in a route or a log, where people times landings is at most 5,000. Open seats count
  as clients in these. A review or a projection covers up to 20 seasons.
