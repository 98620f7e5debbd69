// Tests holding and selling open seats, and taking clients off.
import tasks
import server/scenarios { Reply, TestClient }
import ../bodies { emergency, log_of, plan, raw_plan, terms }
import ../itinerary { Landing, Landings }
import ../samples { camp, gus_with, lunch }
import ../scenes {
  charged_and_held, counts, hire, open_for_business, path_of, path_of_repeated, refusal, sell,
  set_seats, take_off, with_server,
}

with scenarios

test "a booking or a reroute holds open seats, until it's logged or canceled" {
  with_server(() => {
    (_, gus) = open_for_business(allotment: 9)
    trip = path_of(gus.post("/trips", plan(["ann"], [lunch("park", 1)], open_seats: 1)))
    expect gus.put(trip, plan(["ann"], [lunch("park", 1)])).int_at("route.open_seats") == 0
    expect gus.put(trip, plan(["ann"], [lunch("park", 1)], open_seats: 2))
        .int_at("route.open_seats")
      == 2
    expect gus.get("/trips").int_at("items.0.open_seats") == 2

    is_logged = each(true, false)
    ended = if is_logged {
      gus.put("{trip}/log", log_of([lunch("park", 1)]))
    } else {
      gus.post("{trip}/cancel", "")
    }

    expect ended.int_at("route.open_seats") == 2
    if is_logged { expect not ended.json_at("log").contains("open_seats") }
    expect gus.get("/trips").int_at("items.0.open_seats") == 0
    expect counts(gus, "park").charged == if is_logged { 1 } else { 0 }
  })
}

test "open seats are a whole number within a trip's size, and only a route has them" {
  with_server(() => {
    (_, gus) = open_for_business(allotment: 9)
    trip = path_of(gus.post("/trips", plan([], [], open_seats: 100)))
    for route in [
      plan([], [], open_seats: -1),
      plan([], [], open_seats: 101),
      raw_plan([], "[]", open_seats: "1.5"),
      plan(["ann"], [], open_seats: 100),
      plan([], List.filled(200, lunch("park", 1)), open_seats: 25),
    ] {
      expect gus.post("/trips", route).status() == 400 and gus.put(trip, route).status() == 400
    }

    expect gus.put("{trip}/log", `{"landings":[],"open_seats":1}`).status() == 400
    report = `{"date":"2027-07-01","open_seats":1,"party":{"guides":["gus"],"clients":[]}}`
    expect gus.post("{trip}/emergencies", report).status() == 400
  })
}

test "a seat's days become its client's, on just the dates that each permit charges" {
  with_server(() => {
    (_, gus) = open_for_business(allotment: 3)
    landings: Landings = [lunch("park", 1), lunch("park", 1), camp("forest", 1), lunch("forest", 2)]
    trip = path_of(gus.post("/trips", plan(["cy"], landings, open_seats: 2)))
    sold = sell(gus, trip, "ann")
    expect sold.status() == 200 and sold.int_at("route.open_seats") == 1
    expect sold.json_at("route.party.clients") == `["cy","ann"]`
    expect sell(gus, trip, "ann").body == sold.body and gus.get(trip).body == sold.body

    expect charged_and_held(gus, "park") == (3, 1)
    expect gus.get("/permits/forest/seasons/2027/days").int_at("items.size") == 2
  })
}

test "a sale's refusals come in order, and a client who's aboard gets none" {
  with_server(() => {
    (_, gus) = open_for_business(allotment: 3)
    trip = path_of(gus.post("/trips", plan(["ann"], [lunch("park", 1)], open_seats: 0)))
    expect sell(gus, trip, "ann").status() == 200
    expect refusal(sell(gus, trip, "gus")) == "400 listed_twice"
    expect refusal(sell(gus, trip, "zed")) == "409 does_not_fit"
    expect sell(gus, trip, "zed").json_at("problems")
      == `[{"kind":"unknown_person","person":"zed"}]`
    expect refusal(sell(gus, trip, "bo")) == "409 trip_full"
    expect sell(gus, trip, "Bo").status() == 404
  })
}

test "a seat is sold after any cut and on an emergency's day, which makes no room for more" {
  with_server(() => {
    (owner, gus) = open_for_business(allotment: 2)
    trip = path_of(gus.post("/trips", plan([], [lunch("park", 1)], open_seats: 2)))
    storm = gus.post("{trip}/emergencies", emergency("park", 1, ["ann"])).text_at("emergency.id")
    expect owner.put("/permits/park/seasons/2027", terms(0, 1)).status() == 200
    expect charged_and_held(gus, "park") == (3, 2)

    expect sell(gus, trip, "ann").status() == 200 and charged_and_held(gus, "park") == (2, 1)
    expect sell(gus, trip, "bo").status() == 200 and charged_and_held(gus, "park") == (2, 0)
    expect owner.post("/emergencies/{storm}/void", "").status() == 200
      and charged_and_held(gus, "park") == (2, 0)
  })
}

test "a client who's taken off leaves an open seat, which makes every landing if it fits" {
  with_server(() => {
    (allotment, open_seats) = each((4, 1), (3, 0))
    (_, gus) = open_for_business(allotment)
    second = Landing { ..lunch("park", 2), left_before: ["ann"] }
    booking = plan(["ann", "bo"], [lunch("park", 1), second], open_seats: 0)
    trip = path_of(gus.post("/trips", booking))
    left = take_off(gus, trip, "ann")
    expect left.status() == 200 and left.int_at("route.open_seats") == open_seats
    expect left.json_at("route.party.clients") == `["bo"]`
    expect left.json_at("route.landings.1.left_before") == "[]"
    expect charged_and_held(gus, "park") == (2 + 2 * open_seats, 2 * open_seats)

    for person in ["ann", "gus", "zed"] { expect take_off(gus, trip, person).status() == 404 }

    expect path_of_repeated(gus.post("/trips", booking)) == trip
  })
}

test "after a cut, a client's seat reopens unless the group is too large or the total would rise" {
  with_server(() => {
    (owner, gus) = open_for_business(allotment: 9)
    trip = path_of(gus.post("/trips", plan(["ann", "bo", "cy"], [lunch("park", 1)], open_seats: 0)))
    expect gus.post("{trip}/emergencies", emergency("park", 1, ["bo"])).status() == 201
    expect owner.put("/permits/park/seasons/2027", terms(0, 4)).status() == 200
    expect take_off(gus, trip, "ann").int_at("route.open_seats") == 1
    expect take_off(gus, trip, "bo").int_at("route.open_seats") == 1
      and charged_and_held(gus, "park") == (3, 1)

    expect owner.put("/permits/park/seasons/2027", terms(9, 1)).status() == 200
    expect take_off(gus, trip, "cy").int_at("route.open_seats") == 1
      and charged_and_held(gus, "park") == (2, 1)
  })
}

test "more seats have to fit, and as many or fewer are never refused" {
  with_server(() => {
    (owner, gus) = open_for_business(allotment: 9)
    booking = plan([], [lunch("park", 1), lunch("park", 2)], open_seats: 1)
    trip = path_of(gus.post("/trips", booking))
    expect set_seats(gus, trip, 4).text_at("problems.0.kind") == "group_too_large"
    expect set_seats(gus, trip, 3).int_at("route.open_seats") == 3
      and charged_and_held(gus, "park") == (6, 6)

    expect owner.put("/permits/park/seasons/2027", terms(0, 1)).status() == 200
    expect set_seats(gus, trip, 3).status() == 200 and charged_and_held(gus, "park") == (6, 6)
    expect set_seats(gus, trip, 2).status() == 200 and charged_and_held(gus, "park") == (4, 4)
    expect refusal(set_seats(gus, trip, 3)) == "409 does_not_fit"
      and charged_and_held(gus, "park") == (4, 4)
    expect path_of_repeated(gus.post("/trips", booking)) == trip
  })
}

test "after a cut, a log can't have back a seat that was given up" {
  with_server(() => {
    (owner, gus) = open_for_business(allotment: 9)
    landings: Landings = [lunch("park", 1)]
    trip = path_of(gus.post("/trips", plan(["ann", "bo"], landings, open_seats: 1)))
    expect owner.put("/permits/park/seasons/2027", terms(9, 1)).status() == 200
    given_up = if each(true, false) { set_seats(gus, trip, 0) } else { take_off(gus, trip, "bo") }
    expect given_up.status() == 200

    as_first_accepted = log_of(landings, gus_with(["ann", "bo", "cy"]))
    expect gus.put("{trip}/log", as_first_accepted).text_at("problems.0.kind") == "group_too_large"
    as_it_stands = log_of(landings, gus_with(["ann", "cy"]))
    expect gus.put("{trip}/log", as_it_stands).status() == 200
  })
}

test "seats can't be set past a trip's size, and at that size they're still sold and reopened" {
  with_server(() => {
    (_, gus) = open_for_business(allotment: 9)
    long = path_of(gus.post("/trips", plan([], List.filled(200, lunch("park", 1)), open_seats: 0)))
    expect refusal(set_seats(gus, long, 25)) == "400 too_large"

    wide = path_of(gus.post("/trips", plan([], [], open_seats: 100)))
    expect sell(gus, wide, "ann").int_at("route.open_seats") == 99
    for open_seats in [-1, 100, 101] { expect set_seats(gus, wide, open_seats).status() == 400 }

    expect gus.put("{wide}/seats", `{}`).status() == 400
    expect take_off(gus, wide, "ann").int_at("route.open_seats") == 100
  })
}

test "when two trips race to hold the last day, one gets it" {
  with_server(() => {
    (_, gus) = open_for_business(allotment: 1)
    paths =
      [1, 2].map(day => path_of(gus.post("/trips", plan([], [lunch("park", day)], open_seats: 0))))
    statuses = simulate(only: [], () => tasks.map(paths, trip => set_seats(gus, trip, 1).status()))
    expect statuses.sorted() == [200, 409] and charged_and_held(gus, "park") == (1, 1)
  })
}

// Each of these would succeed on a booked trip that has Ann.
fn change_seats(client: TestClient, trip: Text) -> List<Reply> {
  [sell(client, trip, "ann"), take_off(client, trip, "ann"), set_seats(client, trip, 0)]
}

test "only its own guides change who is on a trip, and only while it's booked" {
  with_server(() => {
    (owner, gus) = open_for_business(allotment: 3)
    trip = path_of(owner.post("/trips", plan(["ann"], [lunch("park", 1)], open_seats: 1)))
    expect change_seats(hire(owner, "hal"), trip)
      .all(reply => refusal(reply) == "403 not_your_trip")
    expect change_seats(gus, "/trips/unknown").all(reply => reply.status() == 404)
    expect change_seats(gus, trip).all(reply => reply.status() == 200)

    ended = if each(true, false) {
      gus.put("{trip}/log", log_of([]))
    } else {
      gus.post("{trip}/cancel", "")
    }

    expect change_seats(gus, trip).all(reply => refusal(reply) == "409 {ended.text_at("status")}")
  })
}

test "whatever fails, two seats that three people ask for at once are each sold once" {
  set_time_limit(5m)
  with_server(() => {
    (_, gus) = open_for_business(allotment: 2)
    trip = path_of(gus.post("/trips", plan([], [lunch("park", 1)], open_seats: 2)))
    people: List<Text> = ["ann", "bo", "cy"]
    replies = simulate(() => tasks.map(people, person => sell(gus, trip, person)))
    saved = gus.get(trip)
    for i, reply in replies {
      if reply.end is :status(200) { expect saved.contains("\"{people[i]}\"") }
    }

    expect saved.int_at("route.party.clients.size") + saved.int_at("route.open_seats") == 2
    expect charged_and_held(gus, "park") == (2, saved.int_at("route.open_seats"))
    expect people.map(person => sell(gus, trip, person).status()).sorted() == [200, 200, 409]
    expect charged_and_held(gus, "park") == (2, 0)
  })
}
