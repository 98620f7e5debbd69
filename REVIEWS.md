# Reviews

## 2027-01-07, after reinstating was added
There are two bugs, and both need a server whose memory is 70% full. No day was miscounted, and
nothing that was saved was lost.

### Bugs
1. **A busy guide's emergency is refused, though the room that's kept for it is free.**
   - Input: start with `STET_MEMORY=128M`. Enter `park`, which counts any landing and guides, with
     an allotment of 1,000,000 and a `max_group` of 200 for 2027 to 2199. One guide books trips of 12
     people and 7 daily landings, a week apart, until one gets 507. That's about the 4,100th. Each has
     its own `idempotency-key`, as README.md advises. The guide then sends `POST
     /trips/:id/emergencies` for one guide and one client on `park`, with a new key.
   - Right answer: 201. SPEC.md says that an emergency is always recorded, and NOTES.md that it gets
     507 for memory only once the room that's kept has been used up too.
   - It got 507 `memory` and wasn't recorded, in three runs of three. The same report got 201 with no
     key, and another guide went on to record over 100 of the largest emergencies. Sending it again
     under its key worked after 20 seconds in one run, and after a restart in another. In the third it
     still got 507 after both.
   - It doesn't matter who filled the server. If the owner did, it began once the guide had made 1,000
     writes with keys that day. Reinstating a booked trip under a new key then got 507 too, where
     NOTES.md promises 200.
2. **On a full server, a retry doesn't get its first reply.** This is minor, since nothing is saved
   twice.
   - Input: have the owner fill that server, with no keys. A guide records an emergency whose
     `what_happened` is 2,000 letters, and sends it again under the same key.
   - Right answer: the first 201, with the emergency's id and warnings. README.md promises that for
     a day after any write.
   - It got 409 `already_done`, which README.md doesn't mention, and which looks like a refusal. With
     1,000 letters it got its 201, as did 10,000 on an empty server. A repeat of `PUT
     /people/:id/account` gets that 409 even on an empty one.

### For the owner to decide
README.md or NOTES.md allows each of these. Each was tried, and could hurt someone.
1. Should a mistaken cancellation be undone when a season is over? With an allotment of 2, book 2
   days, record an emergency of 2 more for that trip, and cancel it. Now it can't be reinstated or
   logged, so the report shows 2 days though 4 were used. The way back is to enter a false allotment,
   reinstate it, and enter the true one again. This bears on question 1 in NOTES.md.
2. Should a log let an emergency make room for a booking? Before that cancellation, a second trip on
   the emergency's days gets 409. Once the first trip's log lists those days, it gets 201. Correct the
   log and void the emergency, and trips have 4 of the 2 days. The second can then be rerouted to
   other people and another date.
3. Should a trip be logged before it has set out? An empty log for a July trip, sent in January, gave
   back its days and its open seats. It then can't be sold or canceled, and booking it again gets
   `already_booked`. So a log that's sent to the wrong trip can't be taken back.
4. Should a booking that's sent again after a reroute make a second trip? With no key it does, and
   both are charged.
5. Should taking a client off use more days? One who was to leave after the first of three days took
   1. Their reopened seat held 3, which was all that the permit had.
6. Is it all right that a full server stays full? At 128M, about 4,400 week-long trips fill it, and no
   trip is ever deleted. Logs, sales and reinstating then get 507, but canceling still works, so a
   trip can be canceled and not put back. The remedy is more memory.

### What else was tried, and was right
- 14,000 random steps on the built server, with restarts, against a separate model in Python. It
  compared refusals, trips, totals, paged lists and projections, over three permits and a New Year.
- 24 callers racing to reinstate trips and to buy seats, and five kills during writes.
- Trips that were canceled under a release from before open seats, among them a double and a route
  with no guide. They came back, or were refused, as NOTES.md says.
- Strangers, other guides, closed and reset accounts, look-alike ids, and keys that were reused.
- Odd dates, years, text and cursors, and misspelled, repeated and null fields.
- 1,000 permits and 500,000 days. No request took over 0.2 s, and a restart took about 1 s.
- Entering a permit after 200,000 days of emergencies, which got the 422 that NOTES.md gives.
- A second server on the same data and a journal cut short, which were both refused at startup, and
  data that's reached through a link.
- README.md's first trip, as it's written.

Not tried: a disk that's nearly full, since that needs a mount.

## 2027-01-07, a second look at the same code
This looked where the review above didn't, and found no new bug. The code hasn't changed, so that
review's two bugs and six questions still stand.

### For the owner to decide
Nothing in SPEC.md, README.md or NOTES.md rules these out. Each was seen on the built server, and
those that could do the most harm come first.
1. Should a reroute be able to undo a sale that its sender hasn't seen? Gus has a copy of a trip with
   client ann and 2 open seats. The office sells one to bo. Gus sends his copy back with a new date,
   and gets 200. Bo is off the trip with no warning, and the seat is for sale again.
2. Should a corrected log that has no `party` forget who really went? A trip for ann and cy was logged
   with only di, which charged 1 day. A correction that only added a `place` charged 2, and the list
   of days for the land manager then named ann and cy, and not di.
3. Should a permit lose its underuse rule when that's left out? `PUT /permits/park`, with a new
   `manager` and the same `method`, got 200. Next year's projection went from 4 days to all 20.
4. Should a projection suppose more use than a finished season had? With allotments of 10 and
   `keep_percent` 70, log 10 days in 2025 and 2 in 2026. Asked from 2026, it gives 2 days for 2027.
   Asked from 2025 it gives 10, even with `counting=landed`.
5. Should the owner's account be one that can't be reset or shut out? A new `OWNER_PASSWORD` is
   ignored. A new `OWNER_NAME` adds a second owner, but the first one's token still works, and no
   route closes that account. README.md doesn't say how to recover from a lost or stolen password.
6. Should `GET /healthz` say `ok` while nothing can be saved? With the data folder removed or replaced
   under the server, every emergency got 503, and `/healthz` got 200.
7. Should an emergency be refused for a slip in its form? One got 400 for a `place`, which a landing
   may have, and others for a client spelled `Ann`, or for a lone guide with no `clients` list.
8. Should group size count trips that land together? With a `max_group` of 2, one guide booked three
   trips of one client each, to the same place on the same date. All got 201, for a group of 4.
9. After a group size is cut, should a log keep the old size on any date? A trip of 4 was booked for
   one landing, and the size was cut to 2. A log of all 4 on twenty other dates got 200.

NOTES.md says that any number of trips may have the same person on the same day. With 25 people and
200 landings, the 362nd got 413, by when the data took 13 GB, and a restart 49 s. That isn't counted
as a bug, since no outfitter would book those, and the owner has heard of the cost before.

### What else was tried, and was right
- Accounts for odd ids, such as `-`, `admin` and the owner's name, and odd passwords. Changing a
  password ends the old sessions, and starting with a guide's name as `OWNER_NAME` doesn't promote them.
- Signing in on a full server, at 128M and 256M, after a restart, and once the room that's kept for
  emergencies had been used up. Voiding, canceling, changing terms and closing an account worked
  then too, at 128M.
- Filling 128M from up to 400 callers at once. At least 40 of the largest emergencies still fit.
- Emergencies at 128M while 24 callers sent the longest pages, the largest bookings, wrong logins or
  strangers' large bodies. All got 201, within 0.4 s.
- 300 rounds of canceling and reinstating one of the largest trips at 128M, and 300 refused bookings.
  Memory didn't fill, and the totals were right.
- 50 emergencies whose sender hung up at once, and SIGTERM amid 4,000 more. Each of the 50 was
  saved, as were just those of the 4,000 that got 201.
- Replacing and removing the data folder while it was in use. No write was acknowledged after that.
- The largest emergency on a day that 2,800 trips share, and emergencies in the years 0 and 9999.
- Entering a permit after 50,000 days of emergencies. At 90,000 it got the 422 that NOTES.md gives.
- A 20-year projection of 1,000 permits with 40 seasons each, which took 0.05 s.
- Sending a trip's own `route` back as a booking and as a reroute, one list's cursor to another, and
  a late retry of a cancellation under its key, after the trip was reinstated.

Not tried: a clock that's set back, and a disk that's nearly full.
