# Reviews

## 2027-01-07, after reinstating was added
There are two bugs, and both need a server whose memory is 70% full. No day was miscounted, and
nothing that was saved was lost.

### Bugs
1. **A busy guide's emergency is refused, though the room that's kept for it is free.**
   - Input: start with `STET_MEMORY=128M`. Enter `park`, which counts any landing and guides, with
     an allotment of 1,000,000 and a `max_group` of 200 for 2027 to 2199. One guide books trips of 12
     people and 7 daily landings, a week apart, until one gets 507. That's about the 4,100th. Each has
     its own `idempotency-key`, as README.md advises. The guide then sends `POST
     /trips/:id/emergencies` for one guide and one client on `park`, with a new key.
   - Right answer: 201. SPEC.md says that an emergency is always recorded, and NOTES.md that it gets
     507 for memory only once the room that's kept has been used up too.
   - It got 507 `memory` and wasn't recorded, in three runs of three. The same report got 201 with no
     key, and another guide went on to record over 100 of the largest emergencies. Sending it again
     under its key worked after 20 seconds in one run, and after a restart in another. In the third it
     still got 507 after both.
   - It doesn't matter who filled the server. If the owner did, it began once the guide had made 1,000
     writes with keys that day. Reinstating a booked trip under a new key then got 507 too, where
     NOTES.md promises 200.
2. **On a full server, a retry doesn't get its first reply.** This is minor, since nothing is saved
   twice.
   - Input: have the owner fill that server, with no keys. A guide records an emergency whose
     `what_happened` is 2,000 letters, and sends it again under the same key.
   - Right answer: the first 201, with the emergency's id and warnings. README.md promises that for
     a day after any write.
   - It got 409 `already_done`, which README.md doesn't mention, and which looks like a refusal. With
     1,000 letters it got its 201, as did 10,000 on an empty server. A repeat of `PUT
     /people/:id/account` gets that 409 even on an empty one.

### For the owner to decide
README.md or NOTES.md allows each of these. Each was tried, and could hurt someone.
1. Should a mistaken cancellation be undone when a season is over? With an allotment of 2, book 2
   days, record an emergency of 2 more for that trip, and cancel it. Now it can't be reinstated or
   logged, so the report shows 2 days though 4 were used. The way back is to enter a false allotment,
   reinstate it, and enter the true one again. This bears on question 1 in NOTES.md.
2. Should a log let an emergency make room for a booking? Before that cancellation, a second trip on
   the emergency's days gets 409. Once the first trip's log lists those days, it gets 201. Correct the
   log and void the emergency, and trips have 4 of the 2 days. The second can then be rerouted to
   other people and another date.
3. Should a trip be logged before it has set out? An empty log for a July trip, sent in January, gave
   back its days and its open seats. It then can't be sold or canceled, and booking it again gets
   `already_booked`. So a log that's sent to the wrong trip can't be taken back.
4. Should a booking that's sent again after a reroute make a second trip? With no key it does, and
   both are charged.
5. Should taking a client off use more days? One who was to leave after the first of three days took
   1. Their reopened seat held 3, which was all that the permit had.
6. Is it all right that a full server stays full? At 128M, about 4,400 week-long trips fill it, and no
   trip is ever deleted. Logs, sales and reinstating then get 507, but canceling still works, so a
   trip can be canceled and not put back. The remedy is more memory.

### What else was tried, and was right
- 14,000 random steps on the built server, with restarts, against a separate model in Python. It
  compared refusals, trips, totals, paged lists and projections, over three permits and a New Year.
- 24 callers racing to reinstate trips and to buy seats, and five kills during writes.
- Trips that were canceled under a release from before open seats, among them a double and a route
  with no guide. They came back, or were refused, as NOTES.md says.
- Strangers, other guides, closed and reset accounts, look-alike ids, and keys that were reused.
- Odd dates, years, text and cursors, and misspelled, repeated and null fields.
- 1,000 permits and 500,000 days. No request took over 0.2 s, and a restart took about 1 s.
- Entering a permit after 200,000 days of emergencies, which got the 422 that NOTES.md gives.
- A second server on the same data and a journal cut short, which were both refused at startup, and
  data that's reached through a link.
- README.md's first trip, as it's written.

Not tried: a disk that's nearly full, since that needs a mount.
