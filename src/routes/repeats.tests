// Tests that a booking that's sent again is refused as `already_booked`.
import tasks
import server/scenarios { kill, start }
import ../bodies { log_of, plan, raw_plan, terms }
import ../itinerary { Landing, Landings }
import ../samples { camp, lunch }
import ../scenes {
  cancel, counts, keyed, open_for_business, path_of, path_of_repeated, projection_of, sell,
  set_park_rule, take_off, with_server,
}

with scenarios

test "a booking that's sent twice is one trip, so its log gives back the days that went unused" {
  with_server(() => {
    (_, gus) = open_for_business(allotment: 10)
    booking = plan(["ann", "bo"], List.filled_by(4, i => lunch("park", i + 1)))
    trip = path_of(gus.post("/trips", booking))
    again = gus.post("/trips", booking)

    expect gus.put("{trip}/log", log_of([lunch("park", 1)])).status() == 200
    expect counts(gus, "park").charged == 2
    expect path_of_repeated(again) == trip
  })
}

test "a repeat is known after a restart and after the log, and adds nothing to the season" {
  with_server(() => {
    (owner, _) = open_for_business(allotment: 10, max_group: 3)
    set_park_rule(owner, `{"keep_percent":70}`)
    landings: Landings = List.filled_by(4, i => lunch("park", i + 1))
    bare_landings = landings.map(landing => "\{\"date\":\"{landing.date}\",\"permit\":\"park\"}")
    booking = raw_plan(["ann", "bo"], "[{bare_landings.join(",")}]")

    trip = path_of(owner.post("/trips", booking))
    expect counts(owner, "park").charged == 8
    expect path_of_repeated(owner.post("/trips", booking)) == trip
    expect path_of_repeated(owner.post("/trips", plan(["ann", "bo"], landings))) == trip
    kill()
    start([])
    expect path_of_repeated(owner.post("/trips", booking)) == trip
    expect owner.get("/trips").int_at("items.size") == 1

    expect owner.put("{trip}/log", log_of([lunch("park", 1)])).status() == 200
    expect counts(owner, "park").charged == 2
    expect projection_of(owner, "park").later[0].projected == 2
    expect path_of_repeated(owner.post("/trips", booking)) == trip
  })
}

test "a second outing on one day needs another name, and a canceled one can be booked again" {
  with_server(() => {
    (owner, _) = open_for_business(allotment: 10)
    morning = plan(["ann"], [lunch("park", 1)], name: "Morning")
    first = path_of(owner.post("/trips", morning))
    expect owner.post("/trips", plan(["ann"], [lunch("park", 1)], name: "Afternoon")).status()
      == 201
    expect counts(owner, "park").charged == 1

    cancel(owner, first)
    expect path_of(owner.post("/trips", morning)) != first
    expect counts(owner, "park").charged == 1
  })
}

test "a repeat under the booking's own key gets its first reply" {
  with_server(() => {
    (owner, _) = open_for_business(allotment: 10)
    (sender, booking) = (keyed(owner, "dawn"), plan(["cy"], [lunch("park", 3)]))
    trip = path_of(sender.post("/trips", booking))
    expect path_of(sender.post("/trips", booking)) == trip
    expect counts(owner, "park").charged == 1
  })
}

test "a repeat is known whoever sends it and however it's written, even if it wouldn't fit now" {
  with_server(() => {
    (owner, gus) = open_for_business(allotment: 2)
    booking = plan(["ann", "bo"], [lunch("park", 1)])
    trip = path_of(gus.post("/trips", booking))
    expect owner.put("/permits/park/seasons/2027", terms(0, 1)).status() == 200
    kill()
    start([])

    expect path_of_repeated(owner.post("/trips", booking)) == trip
    expect path_of_repeated(
      gus.post("/trips", plan(["ann", "bo"], [lunch("park", 1)], open_seats: 0))
    ) == trip
    for defaults in ["", `,"place":null`, `,"overnight":false`, `,"left_before":[]`] {
      reworded = `{"landings":[{"permit":"park","date":"2027-07-01"`
        + defaults
        + `}], "party":{"clients":["ann","bo"],"guides":["gus"]}, "name":"Outer\u0020coast"}`
      expect path_of_repeated(gus.post("/trips", reworded)) == trip
    }
  })
}

test "any difference makes a booking another trip" {
  with_server(() => {
    (_, gus) = open_for_business(allotment: 9)
    (first, last) = (lunch("park", 1), lunch("forest", 1))
    bookings = [
      plan(["ann", "bo"], [first, last]),
      plan(["ann", "bo"], [first, last], name: "outer coast"),
      plan(["ann", "bo"], [first, last], name: "Outer coast "),
      plan(["ann", "bo"], [first, last], guides: ["cy"]),
      plan(["bo", "ann"], [first, last]),
      plan(["ann", "bo"], [first, last], open_seats: 1),
      plan(["ann", "bo"], [last, first]),
      plan(["ann", "bo"], [first, last, last]),
      plan(["ann", "bo"], [first, lunch("forest", 2)]),
      plan(["ann", "bo"], [first, camp("forest", 1)]),
      plan(["ann", "bo"], [first, Landing { ..last, place: "Shell Beach" }]),
      plan(["ann", "bo"], [first, Landing { ..last, left_before: ["ann", "bo"] }]),
      plan(["ann", "bo"], [first, Landing { ..last, left_before: ["bo", "ann"] }]),
    ]

    paths = bookings.map(sent => path_of(gus.post("/trips", sent)))
    expect bookings.map(sent => path_of_repeated(gus.post("/trips", sent))) == paths
  })
}

test "a reroute may make a double, and a repeat is told of the oldest that isn't canceled" {
  with_server(() => {
    (_, gus) = open_for_business(allotment: 9)
    (early, late) = (plan(["ann"], [lunch("park", 1)]), plan(["ann"], [lunch("park", 2)]))
    older = path_of(gus.post("/trips", early))
    newer = path_of(gus.post("/trips", late))
    expect gus.put(older, late).status() == 200
    kill()
    start([])

    expect path_of_repeated(gus.post("/trips", late)) == older
    cancel(gus, older)
    expect path_of_repeated(gus.post("/trips", late)) == newer
    expect gus.post("/trips", early).status() == 201
  })
}

test "a booking repeats a trip as it stands, or as it was last booked or rerouted" {
  with_server(() => {
    (_, gus) = open_for_business(allotment: 9)
    trip = path_of(gus.post("/trips", plan([], [], open_seats: 3)))
    expect sell(gus, trip, "ann").status() == 200
    expect take_off(gus, trip, "ann").status() == 200
    expect gus.put(trip, plan([], [], open_seats: 2)).status() == 200
    for person in ["ann", "bo"] { expect sell(gus, trip, person).status() == 200 }

    if each(true, false) { expect gus.put("{trip}/log", log_of([])).status() == 200 }
    kill()
    start([])
    expect path_of_repeated(gus.post("/trips", plan([], [], open_seats: 2))) == trip
    expect path_of_repeated(gus.post("/trips", plan(["ann", "bo"], [], open_seats: 0))) == trip
    for earlier in [
      plan([], [], open_seats: 3),
      plan(["ann"], [], open_seats: 2),
      plan(["ann"], [], open_seats: 1),
    ] {
      expect gus.post("/trips", earlier).status() == 201
    }
  })
}

test "of twenty bookings that are the same and arrive at once, just one is accepted" {
  with_server(() => {
    (owner, _) = open_for_business(allotment: 10)
    booking = plan(["bo"], [lunch("park", 2)])
    replies = tasks.map_index(20, _ => owner.post("/trips", booking))
    accepted = replies.filter(reply => reply.status() == 201)
    expect accepted.size == 1
    expect replies.filter(reply => reply.status() != 201).map(reply => path_of_repeated(reply))
      == List.filled(19, path_of(accepted[0]))
    expect counts(owner, "park").charged == 1
  })
}

test "whatever fails, a booking that's sent at once and again with no key is one trip" {
  set_time_limit(5m)
  with_server(() => {
    (owner, gus) = open_for_business(allotment: 1)
    booking = plan(["ann"], [lunch("park", 1)])
    var replies = simulate(() => tasks.map([gus, owner], sender => sender.post("/trips", booking)))
    replies.push(gus.post("/trips", booking))

    saved = gus.get("/trips")
    expect saved.int_at("items.size") == 1
    expect replies.count(reply => reply.end is :status(201)) <= 1
    for reply in replies {
      if reply.end is :status(201 | 409) { expect reply.contains(saved.text_at("items.0.id")) }
    }
  })
}
