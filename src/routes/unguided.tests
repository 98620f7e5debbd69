// Tests that a route needs a guide at each landing, and what becomes of one saved without.
import server/rules
import server/saved_state
import server/scenarios { kill, start }
import ../bodies { emergency, log_of, plan }
import ../booking
import ../itinerary { Itinerary, Landing, Landings, People }
import ../main
import ../samples { gus_with, lunch }
import ../scenes {
  cancel, counts, hire, open_for_business, owner_settings, path_of, refusal, register, reinstate,
  set_seats, take_off, with_server,
}
import ../state { database }
import ../trips { Author, Trip }

with scenarios

test "a route on which clients land with no guide is refused" {
  with_server(() => {
    (_, gus) = open_for_business(allotment: 9)
    trip = path_of(gus.post("/trips", plan(["ann"], [lunch("park", 9)])))
    alone = plan(["ann", "bo", "cy"], [Landing { ..lunch("park", 1), left_before: ["gus"] }])
    refused = if each(true, false) { gus.post("/trips", alone) } else { gus.put(trip, alone) }

    expect refusal(refused) == "400 no_guide"
    expect counts(gus, "park").charged == 1
  })
}

test "a landing with no guide is refused though its group fits, and charges nothing" {
  with_server(() => {
    (owner, _) = open_for_business(allotment: 10, max_group: 3)
    alone = Landing { ..lunch("tribal", 1), left_before: ["gus"] }
    expect refusal(owner.post("/trips", plan(["ann", "bo", "cy"], [alone]))) == "400 no_guide"
    expect counts(owner, "tribal").charged == 0
  })
}

test "one of two guides may leave a route, but both may leave only a log" {
  with_server(() => {
    (owner, _) = open_for_business(allotment: 10, max_group: 3)
    register(owner, "hal")
    var landings: Landings = [
      lunch("tribal", 1),
      Landing { ..lunch("tribal", 2), left_before: ["gus"] },
    ]
    booked = owner.post("/trips", plan(["ann"], landings, guides: ["gus", "hal"]))
    trip = path_of(booked)
    expect counts(owner, "tribal").charged == 5

    landings.push(Landing { ..lunch("tribal", 3), left_before: ["hal"] })
    rerouted = owner.put(trip, plan(["ann"], landings, guides: ["gus", "hal"]))
    expect refusal(rerouted) == "400 no_guide"
    expect owner.get(trip).body == booked.body and counts(owner, "tribal").charged == 5

    expect owner.put("{trip}/log", log_of(landings)).status() == 200
    expect counts(owner, "tribal").charged == 6 and counts(owner, "tribal").landed == 6
  })
}

test "a route's other flaws are reported before a landing with no guide" {
  with_server(() => {
    (_, gus) = open_for_business(allotment: 9)
    trip = path_of(gus.post("/trips", plan([], [])))
    alone = Landing { ..lunch("park", 2), left_before: ["gus"] }
    crowd: People = List.filled_by(100, i => "client-{i}")
    flawed: List<(Text, Text)> = [
      ("too_large", plan(crowd, [alone] + List.filled(50, lunch("park", 2)))),
      ("listed_twice", plan(["ann", "ann"], [alone])),
      ("out_of_order", plan(["ann"], [alone, lunch("park", 1)])),
      ("leaver_not_in_party", plan(["ann"], [alone, alone])),
      ("no_guide", plan([], [alone])),
    ]

    for (flaw, route) in flawed {
      for refused in [gus.post("/trips", route), gus.put(trip, route)] {
        expect refusal(refused) == "400 {flaw}"
      }
    }
  })
}

test "a reroute gets no_guide before its trip is looked at" {
  with_server(() => {
    (owner, gus) = open_for_business(allotment: 20, max_group: 6)
    hal = hire(owner, "hal")
    trip = path_of(owner.post("/trips", plan(["cy"], [lunch("park", 5)], guides: ["hal"])))
    cancel(hal, trip)
    alone = plan(["cy"], [Landing { ..lunch("park", 5), left_before: ["gus"] }])
    for path in [trip, "/trips/unknown"] { expect refusal(gus.put(path, alone)) == "400 no_guide" }
  })
}

test "a log or an emergency may have clients ashore with no guide" {
  with_server(() => {
    (_, gus) = open_for_business(allotment: 9)
    trip = path_of(gus.post("/trips", plan(["ann"], [lunch("park", 1)])))
    alone = Landing { ..lunch("park", 1), left_before: ["gus"] }
    expect gus.put("{trip}/log", log_of([alone])).status() == 200

    report = emergency("park", 2, ["ann"], guides: [])
    expect gus.post("{trip}/emergencies", report).status() == 201
    expect counts(gus, "park").landed == 2
  })
}

// Saves a route that has no guide, as earlier releases could.
fn save_old_trip() {
  landings: Landings = [Landing { ..lunch("park", 1), left_before: ["gus"] }]
  route = Itinerary { party: gus_with(["ann"]), landings }
  trip = Trip { name: "Outer coast", submitted_by: Author { account: "", name: "gus" }, route }
  with saved_state.Store = database.open() {
    database.change(rules.no_caller(), (state, tx) => {
      tx.skip_proof()
      booking.book(edit state, "old", trip) catch _ { panic("the old trip doesn't fit") }
    })
  }
}

fn main_with_old_trip() -> u8 {
  if Env.get("OLD_TRIP") is not none {
    save_old_trip() catch _ { return 1 }
  }

  main.main()
}

test "a saved route with no guide can be logged, canceled, or rerouted to have one" {
  scenarios.run(main_with_old_trip, settings: owner_settings, () => {
    (_, gus) = open_for_business(allotment: 9)
    kill()
    start(["OLD_TRIP=yes"])
    alone = Landing { ..lunch("park", 1), left_before: ["gus"] }
    expect gus.put("/trips/old", plan(["ann"], [alone])).text_at("error") == "no_guide"
    expect gus.post("/trips", plan(["ann"], [alone])).text_at("error") == "no_guide"

    changed = match each(0..3) {
      0 => gus.put("/trips/old/log", log_of([alone]))
      1 => gus.post("/trips/old/cancel", "")
      else => gus.put("/trips/old", plan(["ann"], [lunch("park", 1)]))
    }

    expect changed.status() == 200
  })
}

test "a saved route with no guide can lose a client, but gets no open seat" {
  scenarios.run(main_with_old_trip, settings: owner_settings, () => {
    (_, gus) = open_for_business(allotment: 9)
    kill()
    start(["OLD_TRIP=yes"])
    expect set_seats(gus, "/trips/old", 1).text_at("error") == "no_guide"
    expect set_seats(gus, "/trips/old", 0).status() == 200
    emptied = take_off(gus, "/trips/old", "ann")
    expect emptied.status() == 200 and emptied.int_at("route.open_seats") == 0
    expect counts(gus, "park").charged == 0
  })
}

test "a saved route with no guide isn't reinstated once it's been canceled" {
  scenarios.run(main_with_old_trip, settings: owner_settings, () => {
    (_, gus) = open_for_business(allotment: 9)
    kill()
    start(["OLD_TRIP=yes"])
    expect reinstate(gus, "/trips/old").status() == 200
    canceled = gus.post("/trips/old/cancel", "")
    refused = reinstate(gus, "/trips/old")
    expect refusal(refused) == "400 no_guide"
    expect gus.get("/trips/old").body == canceled.body
  })
}
