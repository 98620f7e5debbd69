import tasks
import server/rules
import server/saved_state
import server/scenarios { Reply, TestClient, kill, start }
import ../bodies { emergency, log_of, plan, raw_plan, seats, terms }
import ../itinerary { Landing }
import ../main
import ../samples { camp, gus_with, lunch }
import ../scenes {
  counts, hire, keyed, open_for_business, owner_settings, path_of, path_of_repeated, refusal,
  with_server,
}
import ../trips { Author }

with scenarios

test "a trip that fits is saved, and one that doesn't is told why and takes nothing" {
  with_server(() => {
    (_, gus) = open_for_business(allotment: 3)
    too_long = gus.post(
      "/trips",
      plan(["ann", "bo"], [camp("forest", 1), lunch("park", 2), lunch("park", 3)]),
    )
    expect refusal(too_long) == "409 does_not_fit"
    expect too_long.json_at("problems")
      == `[{"kind":"over_allotment","permit":"park","year":2027,"charged":4,"allotment":3}]`

    // This needs all of both permits' days.
    booked = gus.post("/trips", plan(["ann", "bo", "cy"], [lunch("park", 9), camp("forest", 9)]))
    expect booked.status() == 201 and booked.text_at("submitted_by") == "gus"
    expect gus.get("/trips/{booked.text_at("id")}").body == booked.body

    listed = gus.get("/trips")
    expect listed.int_at("items.size") == 1
      and listed.text_at("items.0.first_landing") == "2027-07-09"
  })
}

test "a route that makes no sense is a bad request" {
  with_server(() => {
    (_, gus) = open_for_business(allotment: 3)
    twice = gus.post("/trips", plan(["ann", "ann"], []))
    expect refusal(twice) == "400 listed_twice"

    // A misspelled field mustn't turn a camp into a lunch stop.
    for (landings, status) in [
      (`[{"date":"2027-07-01","permit":"forest","over_night":true}]`, 400),
      (`[{"date":"2027-02-30","permit":"forest","overnight":true}]`, 400),
      (`[{"date":"2027-07-01","permit":"forest","overnight":true}]`, 201),
    ] {
      expect gus.post("/trips", raw_plan(["ann"], landings)).status() == status
    }
  })
}

test "a route on which clients land with no guide is refused" {
  with_server(() => {
    (_, gus) = open_for_business(allotment: 9)
    trip = path_of(gus.post("/trips", plan(["ann"], [lunch("park", 9)])))
    alone = plan(["ann", "bo", "cy"], [Landing { ..lunch("park", 1), left_before: ["gus"] }])
    refused = if each(true, false) { gus.post("/trips", alone) } else { gus.put(trip, alone) }

    expect refusal(refused) == "400 no_guide"
    expect counts(gus, "park").charged == 1
  })
}

test "a route's other flaws are reported before a landing with no guide" {
  with_server(() => {
    (_, gus) = open_for_business(allotment: 9)
    trip = path_of(gus.post("/trips", plan([], [])))
    alone = Landing { ..lunch("park", 2), left_before: ["gus"] }
    crowd: People = List.filled_by(100, i => "client-{i}")
    flawed: List<(Text, Text)> = [
      ("too_large", plan(crowd, [alone] + List.filled(50, lunch("park", 2)))),
      ("listed_twice", plan(["ann", "ann"], [alone])),
      ("out_of_order", plan(["ann"], [alone, lunch("park", 1)])),
      ("leaver_not_in_party", plan(["ann"], [alone, alone])),
      ("no_guide", plan([], [alone])),
    ]

    for (flaw, route) in flawed {
      for refused in [gus.post("/trips", route), gus.put(trip, route)] {
        expect refusal(refused) == "400 {flaw}"
      }
    }
  })
}

test "a log or an emergency may have clients ashore with no guide" {
  with_server(() => {
    (_, gus) = open_for_business(allotment: 9)
    trip = path_of(gus.post("/trips", plan(["ann"], [lunch("park", 1)])))
    alone = Landing { ..lunch("park", 1), left_before: ["gus"] }
    expect gus.put("{trip}/log", log_of([alone])).status() == 200

    report = emergency("park", 2, ["ann"], guides: [])
    expect gus.post("{trip}/emergencies", report).status() == 201
    expect counts(gus, "park").landed == 2
  })
}

// Saves a route that has no guide, as earlier releases could.
fn save_old_trip() {
  landings: Landings = [Landing { ..lunch("park", 1), left_before: ["gus"] }]
  route = Itinerary { party: gus_with(["ann"]), landings }
  trip = Trip { name: "Outer coast", submitted_by: Author { account: "", name: "gus" }, route }
  with saved_state.Store = database.open() {
    database.change(rules.no_caller(), (state, tx) => {
      tx.skip_proof()
      booking.book(edit state, "old", trip) catch _ { panic("the old trip doesn't fit") }
    })
  }
}

fn main_with_old_trip() -> u8 {
  if Env.get("OLD_TRIP") is not none {
    save_old_trip() catch _ { return 1 }
  }

  main.main()
}

test "a saved route with no guide can be logged, canceled, or rerouted to have one" {
  scenarios.run(main_with_old_trip, settings: owner_settings, () => {
    (_, gus) = open_for_business(allotment: 9)
    kill()
    start(["OLD_TRIP=yes"])
    alone = Landing { ..lunch("park", 1), left_before: ["gus"] }
    expect gus.put("/trips/old", plan(["ann"], [alone])).text_at("error") == "no_guide"
    expect gus.post("/trips", plan(["ann"], [alone])).text_at("error") == "no_guide"

    changed = match each(0..3) {
      0 => gus.put("/trips/old/log", log_of([alone]))
      1 => gus.post("/trips/old/cancel", "")
      else => gus.put("/trips/old", plan(["ann"], [lunch("park", 1)]))
    }

    expect changed.status() == 200
  })
}

test "a saved route with no guide can lose a client, but gets no open seat" {
  scenarios.run(main_with_old_trip, settings: owner_settings, () => {
    (_, gus) = open_for_business(allotment: 9)
    kill()
    start(["OLD_TRIP=yes"])
    expect gus.put("/trips/old/seats", seats(1)).text_at("error") == "no_guide"
    expect gus.put("/trips/old/seats", seats(0)).status() == 200
    emptied = gus.delete("/trips/old/clients/ann")
    expect emptied.status() == 200 and emptied.int_at("route.open_seats") == 0
    expect counts(gus, "park").charged == 0
  })
}

test "a saved route with no guide isn't reinstated once it's been canceled" {
  scenarios.run(main_with_old_trip, settings: owner_settings, () => {
    (_, gus) = open_for_business(allotment: 9)
    kill()
    start(["OLD_TRIP=yes"])
    expect gus.post("/trips/old/reinstate", "").status() == 200
    canceled = gus.post("/trips/old/cancel", "")
    refused = gus.post("/trips/old/reinstate", "")
    expect refusal(refused) == "400 no_guide"
    expect gus.get("/trips/old").body == canceled.body
  })
}

test "a refused change leaves the booking as it was, and canceling frees its days" {
  with_server(() => {
    (_, gus) = open_for_business(allotment: 2)
    trip = path_of(gus.post("/trips", plan(["ann"], [lunch("park", 1)])))
    expect gus.put(trip, plan(["ann", "bo"], [lunch("park", 2)])).status() == 200
    expect gus.put(trip, plan(["ann", "bo", "cy"], [lunch("park", 3)])).status() == 409
    expect gus.get(trip).text_at("route.landings.0.date") == "2027-07-02"

    other = plan(["cy"], [lunch("park", 4)])
    expect gus.post("/trips", other).status() == 409
    expect gus.post("{trip}/cancel", "").text_at("status") == "canceled"
    expect gus.post("/trips", other).status() == 201
    expect gus.put(trip, plan([], [])).text_at("error") == "canceled"
    expect gus.put("{trip}/log", log_of([])).text_at("error") == "canceled"
  })
}

test "a trip is changed by its submitter, its guides or the owner, and nobody else" {
  with_server(() => {
    (owner, gus) = open_for_business(allotment: 2)
    (hal, ida) = (hire(owner, "hal"), hire(owner, "ida"))
    route = plan(["ida"], [lunch("park", 1)])  // Gus guides it, and Ida is only a client.
    trip = path_of(hal.post("/trips", route))
    for allowed in [hal, gus, owner] { expect allowed.put(trip, route).status() == 200 }

    expect ida.put(trip, route).status() == 403
    expect ida.put("{trip}/log", log_of([])).status() == 403
    expect ida.post("{trip}/cancel", "").status() == 403
  })
}

test "a log gives back the days that weather or an early departure left unused" {
  with_server(() => {
    (_, gus) = open_for_business(allotment: 6)
    route = plan(["ann", "bo"], [lunch("park", 1), lunch("park", 2), lunch("park", 3)])
    trip = path_of(gus.post("/trips", route))

    without_bo = Landing { ..lunch("park", 2), left_before: ["bo"] }
    logged = gus.put("{trip}/log", log_of([lunch("park", 1), without_bo]))
    expect logged.text_at("status") == "logged" and logged.int_at("log.landings.size") == 2
    expect logged.int_at("route.landings.size") == 3
    expect gus.post("/trips", plan(["ann", "bo", "cy"], [lunch("park", 9)])).status() == 201

    // Those days are gone now, so a correction can't have them back.
    corrected = gus.put("{trip}/log", log_of([lunch("park", 1), lunch("park", 2)]))
    expect corrected.status() == 409 and corrected.int_at("problems.0.charged") == 7
    expect gus.put(trip, route).text_at("error") == "logged"
    expect gus.post("{trip}/cancel", "").text_at("error") == "logged"
  })
}

test "a log may have another party, and land where the route didn't" {
  with_server(() => {
    (_, gus) = open_for_business(allotment: 2)
    trip = path_of(gus.post("/trips", plan(["ann"], [lunch("park", 1)])))
    with_stranger = log_of([camp("forest", 1)], gus_with(["bo", "zed"]))
    expect gus.put("{trip}/log", with_stranger).text_at("problems.0.person") == "zed"
    log = log_of([camp("forest", 1)], gus_with(["bo", "cy"]))
    expect gus.put("{trip}/log", log).status() == 200
    expect gus.post("/trips", plan(["ann"], [camp("forest", 1)])).int_at("problems.0.charged") == 3
  })
}

test "a booking or a reroute holds open seats, until it's logged or canceled" {
  with_server(() => {
    (_, gus) = open_for_business(allotment: 9)
    trip = path_of(gus.post("/trips", plan(["ann"], [lunch("park", 1)], open_seats: 1)))
    expect gus.put(trip, plan(["ann"], [lunch("park", 1)])).int_at("route.open_seats") == 0
    expect gus.put(trip, plan(["ann"], [lunch("park", 1)], open_seats: 2))
        .int_at("route.open_seats")
      == 2
    expect gus.get("/trips").int_at("items.0.open_seats") == 2

    is_logged = each(true, false)
    ended = if is_logged {
      gus.put("{trip}/log", log_of([lunch("park", 1)]))
    } else {
      gus.post("{trip}/cancel", "")
    }

    expect ended.int_at("route.open_seats") == 2
    if is_logged { expect not ended.json_at("log").contains("open_seats") }
    expect gus.get("/trips").int_at("items.0.open_seats") == 0
    expect counts(gus, "park").charged == if is_logged { 1 } else { 0 }
  })
}

test "open seats are a whole number within a trip's size, and only a route has them" {
  with_server(() => {
    (_, gus) = open_for_business(allotment: 9)
    trip = path_of(gus.post("/trips", plan([], [], open_seats: 100)))
    for route in [
      plan([], [], open_seats: -1),
      plan([], [], open_seats: 101),
      raw_plan([], "[]", open_seats: "1.5"),
      plan(["ann"], [], open_seats: 100),
      plan([], List.filled(200, lunch("park", 1)), open_seats: 25),
    ] {
      expect gus.post("/trips", route).status() == 400 and gus.put(trip, route).status() == 400
    }

    expect gus.put("{trip}/log", `{"landings":[],"open_seats":1}`).status() == 400
    report = `{"date":"2027-07-01","open_seats":1,"party":{"guides":["gus"],"clients":[]}}`
    expect gus.post("{trip}/emergencies", report).status() == 400
  })
}

test "a booking that's sent twice is one trip, so its log gives back the days that went unused" {
  with_server(() => {
    (_, gus) = open_for_business(allotment: 10)
    booking = plan(["ann", "bo"], List.filled_by(4, i => lunch("park", i + 1)))
    trip = path_of(gus.post("/trips", booking))
    again = gus.post("/trips", booking)

    expect gus.put("{trip}/log", log_of([lunch("park", 1)])).status() == 200
    expect counts(gus, "park").charged == 2
    expect path_of_repeated(again) == trip
  })
}

test "a repeat is known whoever sends it and however it's written, even if it wouldn't fit now" {
  with_server(() => {
    (owner, gus) = open_for_business(allotment: 2)
    booking = plan(["ann", "bo"], [lunch("park", 1)])
    trip = path_of(gus.post("/trips", booking))
    expect owner.put("/permits/park/seasons/2027", terms(0, 1)).status() == 200
    kill()
    start([])

    expect path_of_repeated(owner.post("/trips", booking)) == trip
    expect path_of_repeated(
      gus.post("/trips", plan(["ann", "bo"], [lunch("park", 1)], open_seats: 0))
    ) == trip
    for defaults in ["", `,"place":null`, `,"overnight":false`, `,"left_before":[]`] {
      reworded = `{"landings":[{"permit":"park","date":"2027-07-01"`
        + defaults
        + `}], "party":{"clients":["ann","bo"],"guides":["gus"]}, "name":"Outer\u0020coast"}`
      expect path_of_repeated(gus.post("/trips", reworded)) == trip
    }
  })
}

test "any difference makes a booking another trip" {
  with_server(() => {
    (_, gus) = open_for_business(allotment: 9)
    (first, last) = (lunch("park", 1), lunch("forest", 1))
    bookings = [
      plan(["ann", "bo"], [first, last]),
      plan(["ann", "bo"], [first, last], name: "outer coast"),
      plan(["ann", "bo"], [first, last], name: "Outer coast "),
      plan(["ann", "bo"], [first, last], guides: ["cy"]),
      plan(["bo", "ann"], [first, last]),
      plan(["ann", "bo"], [first, last], open_seats: 1),
      plan(["ann", "bo"], [last, first]),
      plan(["ann", "bo"], [first, last, last]),
      plan(["ann", "bo"], [first, lunch("forest", 2)]),
      plan(["ann", "bo"], [first, camp("forest", 1)]),
      plan(["ann", "bo"], [first, Landing { ..last, place: "Shell Beach" }]),
      plan(["ann", "bo"], [first, Landing { ..last, left_before: ["ann", "bo"] }]),
      plan(["ann", "bo"], [first, Landing { ..last, left_before: ["bo", "ann"] }]),
    ]

    paths = bookings.map(sent => path_of(gus.post("/trips", sent)))
    expect bookings.map(sent => path_of_repeated(gus.post("/trips", sent))) == paths
  })
}

test "a reroute may make a double, and a repeat is told of the oldest that isn't canceled" {
  with_server(() => {
    (_, gus) = open_for_business(allotment: 9)
    (early, late) = (plan(["ann"], [lunch("park", 1)]), plan(["ann"], [lunch("park", 2)]))
    older = path_of(gus.post("/trips", early))
    newer = path_of(gus.post("/trips", late))
    expect gus.put(older, late).status() == 200
    kill()
    start([])

    expect path_of_repeated(gus.post("/trips", late)) == older
    expect gus.post("{older}/cancel", "").status() == 200
    expect path_of_repeated(gus.post("/trips", late)) == newer
    expect gus.post("/trips", early).status() == 201
  })
}

test "whatever fails, a booking that's sent at once and again with no key is one trip" {
  set_time_limit(5m)
  with_server(() => {
    (owner, gus) = open_for_business(allotment: 1)
    booking = plan(["ann"], [lunch("park", 1)])
    var replies = simulate(() => tasks.map([gus, owner], sender => sender.post("/trips", booking)))
    replies.push(gus.post("/trips", booking))

    saved = gus.get("/trips")
    expect saved.int_at("items.size") == 1
    expect replies.count(reply => reply.end is :status(201)) <= 1
    for reply in replies {
      if reply.end is :status(201 | 409) { expect reply.contains(saved.text_at("items.0.id")) }
    }
  })
}

// Each number is a trip that takes one day of the park's.
fn book_day(guide: TestClient, number: Int) -> Reply {
  keyed(guide, "key-{number}").post("/trips", plan(["ann"], [lunch("park", number + 1)]))
}

test "when guides race for the last two days, exactly two get them" {
  with_server(() => {
    (owner, gus) = open_for_business(allotment: 2)
    statuses = simulate(only: [], () => {
      tasks.map_index(4, i => book_day(if i % 2 == 0 { gus } else { owner }, i).status())
    })

    expect statuses.sorted() == [201, 201, 409, 409]
  })
}

test "whatever fails, an accepted trip is kept and a retry doesn't book it twice" {
  set_time_limit(5m)
  with_server(() => {
    (_, gus) = open_for_business(allotment: 2)
    replies = simulate(() => tasks.map_index(2, i => book_day(gus, i)))
    saved = gus.get("/trips")
    for reply in replies {
      if reply.end is :status(201) { expect saved.contains(reply.text_at("id")) }
    }

    for i in 0..2 { expect book_day(gus, i).status() == 201 }

    expect gus.get("/trips").int_at("items.size") == 2
    expect book_day(gus, 2).int_at("problems.0.charged") == 3
  })
}
