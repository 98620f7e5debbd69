// Tests putting a canceled trip back on.
import json { Json }
import tasks
import server/scenarios { Reply, TestClient, anonymous, kill, start }
import ../bodies { emergency, log_of, plan, terms }
import ../itinerary { Landing, Landings }
import ../samples { camp, lunch }
import ../scenes {
  Counts, cancel, charged_and_held, counts, hire, open_for_business, path_of, path_of_repeated,
  refusal, reinstate, sell, take_off, with_server,
}

with scenarios

data Day is Json {
  date: Text,
  person: Text,
  has_landed: Bool,
  trips: List<Text>,
  emergencies: List<Text>,
}

// A day's ids are listed in no set order, so they're sorted here.
fn days_of(client: TestClient, permit: Text) -> Text {
  days = json.decode<List<Day>>(client.get("/permits/{permit}/seasons/2027/days").json_at("items"))
  json.encode(days.map(day => Day {
    ..day,
    trips: day.trips.sorted(),
    emergencies: day.emergencies.sorted(),
  }))
}

// All that staff can read of a trip, and of what's charged.
fn records(client: TestClient, trip: Text) -> List<Text> {
  [
    client.get(trip).body,
    client.get("{trip}/emergencies").body,
    client.get("/trips").body,
    client.get("/seasons/2027").body,
    days_of(client, "park"),
    days_of(client, "forest"),
  ]
}

// Tries to reinstate a trip, which has to get this refusal and stay as it was.
fn refused(client: TestClient, trip: Text, expected: Str) -> Reply {
  before = records(client, trip)
  reply = reinstate(client, trip)
  expect refusal(reply) == expected
  expect records(client, trip) == before
  reply
}

// The counts on the park, which charges only clients, and on the tribal land, which charges guides.
fn park_and_tribal(client: TestClient) -> (Counts, Counts) {
  (counts(client, "park"), counts(client, "tribal"))
}

const nothing = Counts { charged: 0, held: 0, landed: 0 }

const when_booked =
  (Counts { charged: 3, held: 1, landed: 0 }, Counts { charged: 4, held: 1, landed: 0 })

fn two_landings() -> Landings { [lunch("park", 1), lunch("tribal", 2)] }

// Books a trip for Ann, sells Bo one of its two open seats, and cancels it.
fn canceled_trip(owner: TestClient) -> Text {
  trip = path_of(owner.post("/trips", plan(["ann"], two_landings(), open_seats: 2)))
  expect sell(owner, trip, "bo").status() == 200
  cancel(owner, trip)
  expect park_and_tribal(owner) == (nothing, nothing)
  trip
}

test "a reinstated trip has its clients and its open seat back, and asking again changes nothing" {
  with_server(() => {
    (owner, _) = open_for_business(allotment: 20, max_group: 6)
    trip = canceled_trip(owner)
    back = reinstate(owner, trip)
    expect back.status() == 200 and "/trips/{back.text_at("id")}" == trip
    expect back.text_at("status") == "booked" and back.int_at("route.open_seats") == 1
    expect back.json_at("route.party.clients") == `["ann","bo"]`
    expect park_and_tribal(owner) == when_booked
    listed = owner.get("/trips")
    expect listed.int_at("items.size") == 1 and listed.int_at("items.0.open_seats") == 1

    again = reinstate(owner, trip)
    expect again.status() == 200 and again.body == back.body
    expect park_and_tribal(owner) == when_booked
    expect reinstate(owner, "/trips/unknown").status() == 404
  })
}

test "a canceled trip takes nothing until its guide reinstates it, and keeps its submitter" {
  with_server(() => {
    (owner, gus) = open_for_business(allotment: 20, max_group: 6)
    trip = canceled_trip(owner)
    expect refusal(reinstate(hire(owner, "hal"), trip)) == "403 not_your_trip"
    expect reinstate(anonymous(), trip).status() == 401
    expect refusal(sell(owner, trip, "cy")) == "409 canceled"
    expect park_and_tribal(owner) == (nothing, nothing)

    back = reinstate(gus, trip)
    expect back.status() == 200 and back.text_at("submitted_by") == "olga"
    expect park_and_tribal(owner) == when_booked
  })
}

fn expect_back_with_emergency(owner: TestClient, trip: Text, id: Text) {
  expect counts(owner, "park") == Counts { charged: 4, held: 1, landed: 1 }
  expect counts(owner, "tribal") == Counts { charged: 4, held: 1, landed: 0 }
  listed = owner.get("{trip}/emergencies")
  expect listed.int_at("items.size") == 1 and listed.text_at("items.0.id") == id
}

test "a reinstated trip keeps an emergency from while it was canceled, and can be sold and logged" {
  with_server(() => {
    (owner, _) = open_for_business(allotment: 20, max_group: 6)
    trip = canceled_trip(owner)
    id = owner.post("{trip}/emergencies", emergency("park", 3, ["cy"])).text_at("emergency.id")
    expect counts(owner, "park").charged == 1 and counts(owner, "tribal").charged == 0
    expect reinstate(owner, trip).status() == 200
    expect_back_with_emergency(owner, trip, id)
    kill()
    start([])
    expect_back_with_emergency(owner, trip, id)

    sold = sell(owner, trip, "cy")
    expect sold.status() == 200 and sold.int_at("route.open_seats") == 0
    expect charged_and_held(owner, "park") == (4, 0) and charged_and_held(owner, "tribal") == (4, 0)

    expect owner.put("{trip}/log", log_of(two_landings())).status() == 200
    all_landed = Counts { charged: 4, held: 0, landed: 4 }
    expect park_and_tribal(owner) == (all_landed, all_landed)
    expect refusal(reinstate(owner, trip)) == "409 logged"
    expect owner.get(trip).text_at("status") == "logged"
  })
}

test "a trip comes back just as it was, however often it's canceled and reinstated" {
  with_server(() => {
    (owner, gus) = open_for_business(allotment: 9)
    last = Landing { ..lunch("park", 2), left_before: ["ann"] }
    trip = path_of(
      gus.post("/trips", plan(["ann"], [lunch("park", 1), camp("forest", 1), last], open_seats: 2))
    )
    expect sell(gus, trip, "bo").status() == 200

    // Ann's day is shared with a later trip, and Bo's with an emergency.
    expect gus.post("/trips", plan(["ann"], [lunch("park", 1)])).status() == 201
    expect gus.post("{trip}/emergencies", emergency("park", 2, ["bo"])).status() == 201
    before = records(gus, trip)
    for _ in 0..2 {
      cancel(gus, trip)
      expect counts(gus, "park").charged == 2
      for _ in 0..2 {
        reply = reinstate(owner, trip)
        expect reply.status() == 200 and reply.body == before[0]
        expect records(gus, trip) == before and counts(gus, "park").charged == 5
      }
    }

    expect take_off(gus, trip, "bo").status() == 200
    expect gus.put(trip, plan(["cy"], [])).status() == 200 and counts(gus, "park").charged == 2
  })
}

test "whoever could cancel a trip may reinstate it, and nobody else, whatever its status" {
  with_server(() => {
    (owner, gus) = open_for_business(allotment: 2)
    (hal, ida) = (hire(owner, "hal"), hire(owner, "ida"))
    trip = path_of(hal.post("/trips", plan(["ida"], [lunch("park", 1)])))
    _ = refused(ida, trip, "403 not_your_trip")
    for allowed in [hal, gus, owner] {
      cancel(owner, trip)
      _ = refused(ida, trip, "403 not_your_trip")
      expect reinstate(allowed, trip).text_at("status") == "booked"
    }

    expect gus.put("{trip}/log", log_of([])).status() == 200
    _ = refused(ida, trip, "403 not_your_trip")
    _ = refused(owner, trip, "409 logged")
    expect reinstate(ida, "/trips/unknown").status() == 404
  })
}

test "a trip whose days or seats have gone to another isn't reinstated until there's room" {
  with_server(() => {
    (_, gus) = open_for_business(allotment: 2)
    booking =
      each(plan(["ann", "bo"], [lunch("park", 1)]), plan([], [lunch("park", 1)], open_seats: 2))
    trip = path_of(gus.post("/trips", booking))
    cancel(gus, trip)
    other = path_of(gus.post("/trips", plan(["cy"], [lunch("park", 2)])))
    expect refused(gus, trip, "409 does_not_fit").json_at("problems")
      == `[{"kind":"over_allotment","permit":"park","year":2027,"charged":3,"allotment":2}]`

    cancel(gus, other)
    expect reinstate(gus, trip).status() == 200 and counts(gus, "park").charged == 2
  })
}

test "after a cut, a booked trip still gets 200, but a canceled one has to meet the new terms" {
  with_server(() => {
    (owner, gus) = open_for_business(allotment: 9)
    trip = path_of(gus.post("/trips", plan(["ann"], [lunch("park", 1)], open_seats: 1)))
    (cut, kind) = each((terms(1, 3), "over_allotment"), (terms(2, 2), "group_too_large"))
    expect owner.put("/permits/park/seasons/2027", cut).status() == 200
    expect reinstate(gus, trip).status() == 200

    cancel(gus, trip)
    expect refused(gus, trip, "409 does_not_fit").text_at("problems.0.kind") == kind
    expect owner.put("/permits/park/seasons/2027", terms(2, 3)).status() == 200
    expect reinstate(gus, trip).status() == 200
  })
}

test "an emergency makes no room for a trip to be reinstated" {
  with_server(() => {
    (_, gus) = open_for_business(allotment: 1)
    trip = path_of(gus.post("/trips", plan(["ann"], [lunch("park", 1)])))
    cancel(gus, trip)
    expect gus.post("/trips", plan(["bo"], [lunch("park", 2)])).status() == 201
    expect gus.post("{trip}/emergencies", emergency("park", 1, ["ann"])).status() == 201
    expect refused(gus, trip, "409 does_not_fit").text_at("problems.0.kind") == "over_allotment"
  })
}

test "a trip isn't reinstated while it's been typed in again, as it stood or as it was booked" {
  with_server(() => {
    (owner, gus) = open_for_business(allotment: 2)
    as_booked = plan([], [lunch("park", 1)], open_seats: 2)
    trip = path_of(gus.post("/trips", as_booked))
    expect sell(gus, trip, "ann").status() == 200
    cancel(gus, trip)

    // There's no room for both either, but that's said second.
    retyped = each(as_booked, plan(["ann"], [lunch("park", 1)], open_seats: 1))
    other = path_of(owner.post("/trips", retyped))
    if each(true, false) { expect sell(gus, other, "bo").status() == 200 }
    expect path_of_repeated(refused(gus, trip, "409 already_booked")) == other

    cancel(gus, other)
    expect reinstate(gus, trip).status() == 200
    kill()
    start([])
    expect path_of_repeated(gus.post("/trips", retyped)) == trip
    expect path_of_repeated(refused(gus, other, "409 already_booked")) == trip
  })
}

test "a trip is told of its oldest double, even a logged one, but another name is another trip" {
  with_server(() => {
    (_, gus) = open_for_business(allotment: 9)
    landings: Landings = [lunch("park", 1)]
    (open, sold) = (plan([], landings, open_seats: 1), plan(["ann"], landings))
    trip = path_of(gus.post("/trips", open))
    expect sell(gus, trip, "ann").status() == 200
    cancel(gus, trip)
    (first, second, first_renamed) = each(
      (open, sold, plan([], landings, open_seats: 1, name: "Inner coast")),
      (sold, open, plan(["ann"], landings, name: "Inner coast")),
    )
    (older, newer) = (path_of(gus.post("/trips", first)), path_of(gus.post("/trips", second)))
    expect path_of_repeated(reinstate(gus, trip)) == older

    expect gus.put(older, first_renamed).status() == 200
    if each(true, false) {
      expect gus.put("{newer}/log", log_of([])).status() == 200
      expect path_of_repeated(reinstate(gus, trip)) == newer
    } else {
      cancel(gus, newer)
      expect reinstate(gus, trip).status() == 200
    }
  })
}

test "a trip that's reinstated and typed in again at once is booked just once" {
  with_server(() => {
    (owner, gus) = open_for_business(allotment: 9)
    booking = plan([], [lunch("park", 1)], open_seats: 2)
    trip = path_of(gus.post("/trips", booking))
    cancel(gus, trip)
    statuses = simulate(only: [], () => tasks.map_index(2, i => {
      if i == 0 { reinstate(gus, trip).status() } else { owner.post("/trips", booking).status() }
    }))

    expect (statuses == [200, 409] or statuses == [409, 201]) and counts(gus, "park").charged == 2
  })
}

test "when two canceled trips and a new one race for the last day, one gets it" {
  with_server(() => {
    (_, gus) = open_for_business(allotment: 1)
    paths = [1, 2].map(day => {
      trip = path_of(gus.post("/trips", plan(["ann"], [lunch("park", day)])))
      cancel(gus, trip)
      trip
    })

    replies = simulate(only: [], () => tasks.map_index(3, i => {
      if i < 2 {
        reinstate(gus, paths[i])
      } else {
        gus.post("/trips", plan(["bo"], [lunch("park", 3)]))
      }
    }))

    expect replies.count(reply => reply.status() is 200 | 201) == 1
    expect replies.count(reply => reply.status() == 409) == 2 and counts(gus, "park").charged == 1
  })
}

test "whatever fails, a trip that two people reinstate at once is charged once" {
  set_time_limit(5m)
  with_server(() => {
    (owner, gus) = open_for_business(allotment: 2)
    trip = path_of(gus.post("/trips", plan(["ann"], [lunch("park", 1)], open_seats: 1)))
    as_booked = records(gus, trip)
    cancel(gus, trip)
    as_canceled = records(gus, trip)

    replies = simulate(() => tasks.map([gus, owner], sender => reinstate(sender, trip)))
    saved = records(gus, trip)
    expect replies.all(reply => reply.end is not :status(409))
    expect saved == as_booked
      or saved == as_canceled and replies.all(reply => reply.end is not :status(200))
    expect reinstate(gus, trip).status() == 200 and records(gus, trip) == as_booked
  })
}
