# Guided Paddling Days

This is an HTTP service that counts a sea kayaking outfitter's trips against its coastal permits.
Guides submit routes, sell their open seats, and then log what the weather allowed. The service
charges each permit by its manager's own method, refuses trips that don't fit, always records an
emergency landing, and shows the owner how underuse would shrink the allotments.

This page says how to run it, how to do each job through its API, and
[what's proved and what's only tested](#whats-proved-and-whats-tested). NOTES.md has the rules that
must always hold, the limits on size, and the rarer cases.

## Running it

    stet build
    OWNER_NAME=olga OWNER_PASSWORD='a long password' tmp/main

Those two settings create the owner's account on the first start. The server listens on `HOST`
(127.0.0.1) and `PORT` (8080), and saves in the folder `DATA` (data). One server holds one outfitter.
If you limit its memory with `STET_MEMORY`, give it at least 128M, or there's little room for
emergencies.

**If the owner's password is lost,** restarting with a new `OWNER_PASSWORD` doesn't reset it. Restart
with a new `OWNER_NAME` too, which no account has yet. That adds a second owner, who signs in with
the new password. The first account stays open, and its old password still works, since no route
closes an owner's account. So this doesn't shut out someone who has stolen that password.

## A first trip

With the server running, paste this into another shell. It enters a permit, books a trip, logs it,
records an emergency, and shows what that does to next year's allotment.

```sh
field() { sed "s/.*\"$1\":\"\([^\"]*\)\".*/\1/"; }
TOKEN=$(curl -s 127.0.0.1:8080/login --json '{"name":"olga","password":"a long password"}' | field token)
api() { curl -s -X "$1" "127.0.0.1:8080$2" -H "Authorization: Bearer $TOKEN" ${3:+--json "$3"}; echo; }

api PUT /permits/park '{"manager":"State Parks",
  "method":{"counts":"any_landing","counts_guides":false},
  "underuse":{"keep_percent":70,"headroom_percent":25}}'
api PUT /permits/park/seasons/2027 '{"allotment":10,"max_group":6}'
for id in gus ann bo; do api POST /people "{\"id\":\"$id\",\"name\":\"$id\"}"; done

# Two clients on two dates are 4 days, though there are three landings.
TRIP=$(api POST /trips '{"name":"Outer islands","party":{"guides":["gus"],"clients":["ann","bo"]},
  "landings":[{"date":"2027-07-01","permit":"park","place":"Shell Beach"},
              {"date":"2027-07-01","permit":"park","overnight":true},
              {"date":"2027-07-02","permit":"park"}]}' | field id)

# Bo went home after the first night, and Ann was windbound for a third day.
api PUT /trips/$TRIP/log '{"landings":[{"date":"2027-07-01","permit":"park","overnight":true},
  {"date":"2027-07-02","permit":"park","left_before":["bo"]}]}'
api POST /trips/$TRIP/emergencies '{"date":"2027-07-03","permit":"park",
  "party":{"guides":["gus"],"clients":["ann"]},"what_happened":"Gale"}'

api GET /seasons/2027                       # 4 of the 10 days are charged,
api GET '/seasons/2027/projection?years=1'  # so 2028 would have 5. Three more would keep all 10.
```

## The API

Bodies are JSON, and `?` marks a field that may be left out. The ids of permits and people are yours
to choose, from lower-case letters, digits and hyphens. A path with any other kind of id gets 404. A
paged list takes `?limit=` and `?from=`, which is the last page's `next`. Permits, people and trips
are never deleted.

"All staff" are the owner and any guide who has an account. "Its guides" are those on a trip's route,
along with the owner and whoever submitted the trip.

### Signing in and adding people

| Route | Who | Body, or what it does |
|-|-|-|
| `POST /login` | anyone | `name`, `password`. Returns a bearer `token` |
| `POST /logout`, `POST /password` | all staff | The second takes `old_password`, `password` |
| `POST /people`, `GET /people` | all staff | `id`, `name`, for a client or a guide. Paged |
| `PUT /people/:id/account` | owner | `password`. Lets a guide log in under their id, or resets their password |
| `DELETE /people/:id/account` | owner | Shuts a guide out |
| `GET /healthz` | anyone | Answers if the server is running |

### Entering a permit

| Route | Who | Body, or what it does |
|-|-|-|
| `PUT /permits/:id` | owner | `manager`, `method`, `underuse?` |
| `PUT /permits/:id/seasons/:year` | owner | `allotment`, `max_group` |
| `GET /permits`, `GET /permits/:id` | all staff | The second has each season's terms |

- **A method** has `counts`, which is `any_landing` or `overnight_camps`, and `counts_guides`. It
  can't be changed later.
- **An underuse rule** has `keep_percent`, `headroom_percent?` (0) and `review_seasons?` (1). If the
  best use in that many seasons is under `keep_percent` of the allotment, the next allotment is that
  use plus the headroom, rounded up, and never more than it was.
- **Leaving out `underuse`,** or sending null, keeps the permit's rule, and the reply shows it. A rule
  that's sent wholly replaces the old one, so its own fields go back to their defaults if they're left
  out. To stop a permit shrinking, send `keep_percent` 0. A new permit with no rule never shrinks.

### Booking a trip

| Route | Who | Body, or what it does |
|-|-|-|
| `POST /trips` | all staff | `name`, `party`, `landings`, `open_seats?` (0) |
| `GET /trips`, `GET /trips/:id` | all staff | Paged, newest first |

- **A party** has `guides` and `clients`, which are lists of ids.
- **A landing** has `date`, `permit`, `place?`, `overnight?` and `left_before?`, which names those
  who left early and miss this landing and all later ones. List landings in the order that they're
  made, with a camp for each night.
- **A route needs a guide at each landing,** even one that all of its clients have left before.
  Otherwise a booking or a reroute gets 400 `no_guide`, unless it has another 400.
- **A trip that doesn't fit** gets 409 `does_not_fit`, with `problems`. Each has a `kind`, which is
  `over_allotment`, `group_too_large`, `no_terms`, `unknown_permit` or `unknown_person`.
- **A booking that's sent again** gets 409 `already_booked`, if a trip that isn't canceled has the
  same name, and its route has the same party, open seats and landings, either as it stands or as it
  was last booked or rerouted. `trip` is that trip's id, or the oldest one's. It doesn't matter who
  sent it, or whether it's been logged. Lists have to be in the same order, and a field that's left
  out is the same as its default. This comes after any 400, and before `does_not_fit`. Reroutes, logs
  and emergencies are never refused as repeats.
- **Only an exact repeat is caught.** Any difference makes another trip, so a real second outing just
  needs another name. But a slip in retyping a booking makes another trip too, and so does a repeat
  that arrives after its trip was changed by a reroute, or canceled. A client that retries should
  also send an `idempotency-key`, as Retries describes.

### Selling seats

| Route | Who | Body, or what it does |
|-|-|-|
| `PUT /trips/:id/clients/:person` | its guides | Sells them an open seat |
| `DELETE /trips/:id/clients/:person` | its guides | Takes a client off |
| `PUT /trips/:id/seats` | its guides | `open_seats` |

All three return the trip, which mustn't be logged or canceled. None of them counts as a reroute, so
the booking that came before them is still a repeat. The routes in between aren't remembered.

- **An open seat** stands for a client who makes every landing. It counts toward group size and a
  trip's size, and each permit charges it by its own method, at most once on a date. It never shares
  a day with a person or another seat. A log or a cancellation gives its days back, and `GET /trips`
  then shows 0 `open_seats`, though the trip's `route` still has the seats that it had.
- **Selling a seat** puts the person at the end of `clients`, and changes nothing if they're there
  already. Its refusals, in order, are 400 `listed_twice` for one of the trip's guides, 409
  `does_not_fit` for someone who isn't registered, and 409 `trip_full`. The permits never refuse it.
- **Taking a client off** also takes them out of `left_before`, and gets 404 if they aren't one. Their
  seat reopens if a reroute to that effect would be accepted, and otherwise it's given up.
- **Setting the seats** higher is judged as a reroute is. The permits never refuse as many or fewer.

### Rerouting, canceling and reinstating

| Route | Who | Body, or what it does |
|-|-|-|
| `PUT /trips/:id` | its guides | Reroutes it, with the same body as a booking |
| `POST /trips/:id/cancel` | its guides | Gives its days back |
| `POST /trips/:id/reinstate` | its guides | Makes a canceled trip booked again |

A logged trip can't be rerouted or canceled, and a canceled one can't be changed until it's
reinstated. A reroute replaces the whole route, so one that leaves out `open_seats` has none.

- **A reroute that would undo a sale** gets 409 `seat_sold`, and changes nothing. That's one whose
  `clients` leaves out anyone who's a client now, but wasn't when the trip was last booked or
  rerouted. `people` lists them, in the trip's order. This comes after a reroute's other refusals, but
  before `does_not_fit`. To drop such a client, take them off first. Logs are never refused for it.
- **That doesn't catch every stale copy.** A reroute may drop anyone who was a client when the trip
  was last booked or rerouted. That includes a buyer whom an earlier reroute kept, and a client who has
  since been taken off and sold a seat again. An old copy can also put back a client who was taken off,
  or bring back old dates or seats. So fetch a trip before you reroute it.
- **Reinstating a trip** brings it back as it was when it was canceled, and returns it. One that's
  booked already gets 200 and doesn't change, and a logged one gets 409 `logged`.
- **A canceled trip is judged as a booking is,** by today's terms, even if it was canceled by mistake.
  Its refusals, in order, are 400 `no_guide`, 409 `already_booked` and 409 `does_not_fit`, and it then
  stays canceled. It's a repeat if a booking of its route would be, either as it stands or as it was
  last booked or rerouted. That lasts until the other trip is canceled or renamed, even if the two
  were doubles before.

### Logging a trip

| Route | Who | Body, or what it does |
|-|-|-|
| `PUT /trips/:id/log` | its guides | `landings`, and `party?` if others set out |

- **A log replaces the whole route** in what's charged, and sending another corrects it. A trip that's
  never logged stays charged as it was booked.
- **A log with no `party`,** or a null one, keeps the party of the log that it corrects, and is judged
  as if that had been sent. If it's the trip's first log, it has the route's named people.
- **A log may have a landing with no guide,** since a guide can be taken off hurt.

### Recording an emergency

| Route | Who | Body, or what it does |
|-|-|-|
| `POST /trips/:id/emergencies` | all staff | `date`, `party`, `permit?`, `overnight?`, `what_happened?` |
| `GET /emergencies`, `GET /trips/:id/emergencies` | all staff | Paged, newest first |
| `POST /emergencies/:id/void` | owner | Stops charging one that was a mistake |

An emergency needs only a well-formed request and a trip, even a canceled one. It gets 201, and is
charged to the party that it names. Any limits that it breaks are listed as `warnings`, which have
the same kinds as a trip's `problems`.

### Seeing what's used, and what next year would bring

| Route | Who | Body, or what it does |
|-|-|-|
| `GET /seasons/:year` | all staff | Each permit's `allotment`, `charged`, `held`, `landed`, `remaining` and `over_by` |
| `GET /permits/:id/seasons/:year/days` | all staff | Each person and date that's charged. Paged |
| `GET /seasons/:year/projection` | owner | `?years=` (5), `?counting=` (`charged` or `landed`) |

- **Days** are `charged` from the moment they're booked, and `landed` once a log or an emergency has
  them. A projection with `counting=landed` shows what happens if no more trips go out.
- **An open seat's days** are `charged` and `held`, but they aren't use. So `landed`, the list of days
  and every projection leave them out.

### Retries

Send each write with an `idempotency-key` header of its own, and retry under the same one. For a day
after the write is saved, a repeat gets its first reply again, and a different request under that key
gets 409 `key_reused`.

- **409 `already_done` means that the write was saved,** and only its reply wasn't kept. Don't send it
  again under a new key, but fetch what you need. A repeat gets that in three cases:
  - It's `PUT /people/:id/account`, on any server. Nothing is kept of a request that has a password,
    so any other request under that key gets `already_done` too, and isn't carried out.
  - Its reply was over 2,000 bytes, as a long trip's is, and memory was at least half full at the
    time. This doesn't apply to recording an emergency, whose retry gets its first reply even then.
  - It's an emergency with such a reply, and was recorded by an earlier release, which kept less.
- **Signing in and out go by the session.** A repeat of `POST /login` gets a new token. One of
  `POST /logout` or `POST /password` gets 401, since the first ended the session that sent it.
- **Each sender has only so many keys:** 100,000 a day, or 1,000 once memory is 70% full. A write
  under another gets 429 or 507, and isn't saved.
- **An emergency never runs out of keys,** since the server saves a receipt with it, for good. The same
  report for the same trip, from the same sender and under the same key, is never recorded again.
- **Nor does reinstating a booked trip** run out of keys. But past the limit its key isn't kept, so a
  retry is a new request, which would undo a cancellation that came in between.

## What's proved, and what's tested

**In short, the counting is proved, and the HTTP around it is tested.** It's proved that each permit
is charged by its own method for just what's on record, and that a person counts once on a date. It's
also proved that no trip takes a season past its allotment, that an emergency is saved whatever limits
of a permit it breaks, and that a projection follows its permit's rule. A trip's group is proved to
fit too, with two exceptions for a size that has since been cut.

Reading requests, writing replies, signing in and the order of refusals are only tested. So is what
happens in a race or a crash, and when memory or the disk is full. The rest of this page has the
details. To check it all, run `stet prove --thorough` and then `stet test --thorough --scripts`.

The proofs trust the store library, and data that only this server has written. They don't rule out
a panic, or running out of memory, disk or time, after which a change saves nothing. Nor do they
cover the 507 that most changes get once memory is 70% full, which NOTES.md describes.

### Proved for every request

These hold for any kind of request that's added later too.

- Each permit is charged, by its own method, for exactly the people and dates in the saved trips and
  unvoided emergencies. A booked trip is charged by its route, a logged one by its log alone, and a
  canceled one not at all. Nobody is charged after they've left. An emergency on a permit that's
  entered later is charged from then on. src/dues.stet has the exact words.
- In the same way, each permit holds exactly the days of booked trips' open seats, and keeps those
  apart from people's days.
- A trip is saved only if its group fits at each landing, open seats included. There are two
  exceptions, for a size that has since been cut. A log may have a group as large as that trip's route
  or last log had on the same permit that year. And its clients and seats may change, if no landing's
  group grows.
- A trip's clients and open seats never come to more than 100, so each seat has a place on the list.
- A client who has joined since a trip was last booked or rerouted stays on its route, unless a change
  takes just them off and alters nothing else but the open seats. So a reroute never drops them.
- A booking, a reroute or a reinstated trip is saved only if one of its guides is still there at each
  landing. A route that was already saved without one stays, and may lose a client.
- A new or reinstated trip never has the same name and route as another that isn't canceled. That
  goes for each route as it stands, and as it was last booked or rerouted. Doubles that were already
  saved stay, and a reroute or a change of seats can make one.
- Only an emergency raises a season's total past its allotment, so holding seats never does. A season
  can also be over because the owner cut its allotment.
- While a season is over, a trip can't book a day that only an emergency has, except by selling that
  person a seat that it already held for that date. But a log may take such a day, and other trips
  may then book it too. So the season can stay over once the emergency is voided.
- An emergency stays as it was recorded, unless the owner voids it, and the receipt by which its retry
  is known is never changed or removed. No trip or person is removed.
- A logged trip stays logged, and its route doesn't change. A canceled one stays as it is until it's
  reinstated. Canceling and reinstating change nothing in a trip but its status, so a reinstated
  trip is charged as if it had never been canceled.
- A permit that has an underuse rule always has one.
- Only the owner changes a permit or its terms, or gives someone their first account. Only the owner
  or a trip's own guides change that trip. Who counts as one of those is only tested, as are signing
  in, and who may close an account, reopen it or reset its password.

### Proved of the functions that requests call

Where these say that a change to a trip goes through, they suppose that it's well formed, that its
sender may make it, and that the trip's status allows it.

- A season's use counts each person on each date just once. `landed` does the same for logs and
  emergencies, and `held` for open seats. `charged` is the use plus what's held. The season report's
  numbers come from those counts, and a projection goes by the use or `landed` alone.
- A sale succeeds exactly when the person is a client already, or else is registered, isn't one of
  the trip's guides and finds a seat open. It takes one seat, puts them last among the clients, and
  raises no season's total and no landing's group. A repeat or a refusal changes nothing.
- The permits never refuse fewer open seats, or taking a client off without reopening their seat, and
  neither raises a total or a group. A seat that does reopen can take more days than its client did.
- A route is taken to lack a guide exactly when all of its guides have left by one of its landings.
- A booking is taken for a repeat exactly when a trip that isn't canceled has its name and its route,
  either as that stands or as it was last booked or rerouted. The trip that's named has the lowest id
  of those, which the store gives to the oldest. A trip that's to be reinstated is checked in the
  same way, by both of its routes.
- A reroute is taken to undo a sale for exactly the clients who have joined and whom it leaves out.
- A booking or a reroute that isn't refused as unguided, as a repeat or for undoing a sale is accepted
  exactly when it fits, and so is a log. It fits if its people are registered, its groups fit, it
  keeps the rule above on emergencies' days, and each season that it lands in ends up within its
  allotment or no higher than it was. One that doesn't fit changes nothing.
- An emergency is saved just as it was sent, whatever limits of a permit it breaks, if its trip
  exists. It can still be refused as malformed, for a key that's been used already, or for lack of
  memory or disk.
- An emergency that's saved under a key gets a receipt. While it has one, the same report from the
  same sender under that key is answered and saves nothing.
- Each projected year is what the permit's rule gives for the allotment before it and the best use
  under review, going by the days and terms on record, and the assumed use that NOTES.md describes.
  Using `more_days_to_keep` more days keeps the allotment, and using fewer doesn't.
- No projected allotment is above the previous season's, or below as much of that as was used. More
  use never gives a smaller next allotment.

### Only checked as each change runs

A permit keeps its method, and there are at most 1,000 permits. Someone who buys a seat isn't in
`left_before`, and a client whose seat is given up isn't a guide too.

### Only tested

- The server passes on what it was sent, and replies with what was worked out. Acceptances, totals
  and projections are compared with a plain model over random seasons.
- A request that's refused for any other reason changes nothing, and refusals come in the order that
  this page gives.
- A canceled trip is reinstated whenever it fits, has a guide and is no repeat. Asking for a booked
  one gets 200 and changes nothing.
- Leaving out a log's party, or a permit's underuse rule, keeps the very one that's on record.
- A client's seat reopens just when a reroute could have it, and only a reroute forgets how a trip
  was booked.
- Malformed itineraries are refused. The lists are right, and so are the `problems`, `people` and
  `warnings` in a reply.
- Bookings, sales, reinstatements and emergencies survive races, crashes and retries, so a seat is
  sold just once. A repeat is known after a restart, and however its JSON is written.
- An emergency is recorded however many keys its sender has used, its key is read from the request,
  and its retry gets the first reply. Repeats get `already_done` as Retries describes.
- The largest trips and emergencies fit a request's limits.
- A server with 128 MB of memory, once trips have filled it, still records twenty of the largest
  emergencies, and answers their retries.
- On a disk that takes no writes, an emergency gets 507 and can be sent again.

Nothing tests that an emergency can use the store's reserved space on a disk that's nearly full.
