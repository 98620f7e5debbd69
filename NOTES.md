# Notes

## Open questions
None.

## Rules that must always hold
Each ends with the functions that keep it. One with no module is in src/state_rules.stet.

1. Each permit is charged by its own method, for just the people who were there and the seats that
   are still open. One person on one date counts at most once, however many landings they make, and
   on however many trips. A client who left early isn't charged for what came after.
   (`ledger_stays_settled`, `methods_are_kept`)
2. A trip is accepted only if it fits every permit's season total and group size, open seats
   included. Reinstating a trip accepts it anew, and an emergency never makes room for a booking.
   (`days_fit_allotments`, `seats_fit_allotments`, `saved_groups_fit`, `emergencies_make_no_room`)
3. A booking, a reroute, a reinstatement or a change of seats that's refused changes nothing.
   (`booking.book`, `seats.sell`)
4. Every route that's accepted has a guide at each landing. (`routes_are_guided`)
5. Sending the same booking again never makes a second trip, even when the two arrive at once or the
   server restarts between them. Nor is a trip reinstated while another stands for the same booking.
   README.md says which bookings are the same. (`no_trip_is_doubled`)
6. Each open seat can be sold, whatever has since happened to the permits, and is sold just once,
   however many ask at the same time. Selling a seat or giving one up never raises a season's total
   or a landing's group, so neither is judged again.
   (`seats.sell`, `seats.keep_only`, `sales_raise_no_total`, `seats_fit_client_lists`)
7. A reroute never takes off a client who has joined since the trip was last booked or rerouted.
   (`buyers_stay_aboard`)
8. A logged trip never becomes booked again. A trip that's been reinstated is as it was when it was
   canceled, and is charged as if it had never been canceled, however many times we ask.
   (`statuses_are_in_order`, `ledger_stays_settled`)
9. An emergency landing is always recorded while there's room to save it, even over a permit's limit,
   and with an idempotency key or without. A retry under that key never records it twice, and it's
   never erased.
   (`recording.record`, `recording.record_once`, `emergencies_are_kept`, `receipts_are_kept`)
10. A projection never promises more days than we have, never cuts below what we used, and never
    counts an unsold seat as use. (`underuse.Rule.forecast`, `projection.project`)
11. Only the owner changes a permit, and only the owner or a trip's own guides change that trip.
    (`owner_sets_permits`, `guides_change_own_trips`)
12. Leaving out a log's party or a permit's underuse rule never changes the one on record.
    (`routes/logs.put_log`, `routes/permits.put_permit`, `underuse_is_kept`)

## Other rules

### Counting
- A season is a calendar year, with no opening or closing date. Dates aren't compared with today's,
  so past seasons can be entered as trips.
- A camp counts on the date that its night begins. If a manager charges for the morning too, list a
  landing on that date.
- Guides always count toward group size. Group size also applies to a landing that isn't charged,
  such as lunch on a permit that only counts camps.
- Any number of different trips may have the same person on the same day. Each costs more time and
  disk than the last.

### Trips and logs
- A trip needs a guide, and terms for each permit and year that it lands in. Nobody is in its party
  twice. Landings on land that needs no permit are left out, and a site that's under two permits is
  listed once for each.
- A log that doesn't fit is refused until the owner raises the limit, or the guide takes that landing
  out and records it as an emergency. Until then the trip is charged as it was.
- The list of trips shows the route's guides and first landing, even once there's a log. A stand-in
  who's named only in the log isn't one of the trip's own guides, so can't correct it.
- A route that an old release saved with no guide at a landing stays. It can be logged, canceled, or
  rerouted to have a guide. A client can be taken off it, and their seat is given up. Asking for more
  seats, or reinstating it once it's canceled, gets 400 `no_guide`.

### After an emergency or a cut
- A season can be over its allotment, after an emergency or because the owner cut it. It then takes
  only a trip, reroute or log that doesn't raise its total. Nor may a trip or a reroute then take a
  day that's charged just for an emergency, since the owner may void that. A log may, and if the
  emergency is then voided, the log keeps those days and the season stays over.
- If the owner cuts a group size, booked trips stand. One can be logged with a group as large as its
  route now has, open seats included, but not counting a seat that's been given up. A reroute has to
  meet the new size, and so does a seat that's added or reopened, and a trip that's reinstated.

### Emergencies
- Someone who's named twice in an emergency counts once, and as a client if they're named as a guide
  too.
- An emergency on a permit that hasn't been entered is charged once that permit is. That's one change,
  which gets 422 if such emergencies come to more than about 100,000 days. The owner then has to void
  some first.

### Projections
- A projection leaves out a permit that has no terms for the year asked about. An earlier season with
  nothing on record counts as unused, and emergency days count as use.
- A projection supposes that each later season uses as much as this one, as far as its allotment
  allows, or what's already charged to it if that's more. Where a later season's terms have been
  entered, it goes on from those. A projection never becomes the terms.

### Limits
- There can be 1,000 permits, 1,000,000 days in an allotment, 100 guides and 100 clients in a party,
  and 200 landings in a route or a log, where people times landings is at most 5,000. Open seats count
  as clients in these. A review or a projection covers up to 20 seasons.
- Once the data takes 70% of the server's memory (`STET_MEMORY`), the rest is kept for emergencies.
  Adding a person, booking, rerouting, logging, changing a trip's clients or seats, and reinstating a
  canceled trip then get 507. A route still gets its `no_guide` or `already_booked` first, and
  reinstating a trip that's booked already still gets 200. Canceling a very large trip may get 507,
  and a long page of emergencies may get 503. An emergency gets 507 or 503 only when the rest has been
  used up too, or the disk takes no writes, and then has to be sent again.
