// Follows three departures from their open seats to their sales and logs, on one server.
import json
import tasks
import server/scenarios { Reply, TestClient, kill, start }
import ./bodies { person, seats, terms }
import ./itinerary { Landings, Party, People }
import ./samples { any_landing, camp, camps_only, gus_with, lunch, with_guides }
import ./scenes { hire, log_in_owner, path_of, path_of_repeated, with_server }

with scenarios

const permits: List<Text> = ["forest", "park", "tribe"]

fn island_landings() -> Landings {
  [lunch("park", 1), lunch("park", 1), camp("forest", 1), lunch("forest", 2), lunch("tribe", 2)]
}

fn booking(name: Str, party: Party, open_seats: Int, landings: Landings) -> Text {
  json.object()
    .put("name", name)
    .put("party", party)
    .put("open_seats", open_seats)
    .put("landings", landings)
    .finish()
}

fn islands_with(take clients: People, open_seats: Int) -> Text {
  booking("Outer islands", gus_with(clients), open_seats, island_landings())
}

// Hal lands on the park, with no clients so far.
fn outing(name: Str, open_seats: Int, day: Int) -> Text {
  booking(name, Party { guides: ["hal"], clients: [] }, open_seats, [lunch("park", day)])
}

fn count(owner: TestClient, permit: Text, field: Str) -> Int {
  at = permits.find(permit) else panic("that's one of the permits")
  owner.get("/seasons/2027").int_at("permits.{at}.{field}")
}

fn charged_and_held(owner: TestClient, permit: Text = "park") -> (Int, Int) {
  (count(owner, permit, "charged"), count(owner, permit, "held"))
}

fn expect_aboard(reply: Reply, clients: Str, open_seats: Int) {
  expect reply.status() == 200 and reply.json_at("route.party.clients") == clients
  expect reply.int_at("route.open_seats") == open_seats
}

fn expect_problem(reply: Reply, kind: Str) {
  expect reply.status() == 409 and reply.text_at("error") == "does_not_fit"
  expect reply.text_at("problems.0.kind") == kind
}

fn listed_seats(owner: TestClient) -> Text {
  listed = owner.get("/trips")
  List
    .filled_by(
      listed.int_at("items.size"),
      i => "{listed.text_at("items.{i}.name")} {listed.int_at("items.{i}.open_seats")}",
    )
    .join(", ")
}

// Returns the owner and Hal.
fn set_up() -> (TestClient, TestClient) {
  owner = log_in_owner()
  park = bodies.permit(any_landing, underuse: `{"keep_percent":70}`)
  tribe = bodies.permit(with_guides)
  for (id, permit) in [("park", park), ("forest", bodies.permit(camps_only)), ("tribe", tribe)] {
    expect owner.put("/permits/{id}", permit).status() == 201
    expect owner.put("/permits/{id}/seasons/2027", terms(10, 6)).status() == 201
  }

  for id in ["gus", "ann", "bo", "cy", "di"] {
    expect owner.post("/people", person(id)).status() == 201
  }

  for i in 0..20 {
    expect owner.post("/people", person("other-{i}")).status() == 201
  }

  (owner, hire(owner, "hal"))
}

fn book_the_islands(owner: TestClient) -> Text {
  islands = path_of(owner.post("/trips", islands_with(["ann"], 3)))
  expect permits.map(permit => charged_and_held(owner, permit)) == [(4, 3), (4, 3), (5, 3)]

  days = owner.get("/permits/park/seasons/2027/days")
  expect days.int_at("items.size") == 1
  expect days.text_at("items.0.person") == "ann" and days.text_at("items.0.date") == "2027-07-01"

  projection = owner.get("/seasons/2027/projection")
  expect projection.int_at("permits.1.use") == 1
  expect projection.int_at("permits.1.more_days_to_keep") == 6
  expect projection.int_at("permits.1.later.0.projected") == 1
  islands
}

fn book_the_sunset(owner: TestClient) -> Text {
  expect_problem(owner.post("/trips", outing("Sunset", 6, day: 1)), "group_too_large")
  expect owner.post("/trips", outing("Sunset", 101, day: 1)).status() == 400
  sunset = path_of(owner.post("/trips", outing("Sunset", 5, day: 1)))
  expect charged_and_held(owner) == (9, 8)

  refused = owner.post("/trips", outing("Dawn", 2, day: 2))
  expect_problem(refused, "over_allotment")
  expect refused.int_at("problems.0.charged") == 11
  sunset
}

fn sell_one_seat(owner: TestClient, hal: TestClient, islands: Text) {
  for _ in 0..2 {
    expect_aboard(owner.put("{islands}/clients/bo", ""), `["ann","bo"]`, 2)
    expect charged_and_held(owner) == (9, 7)
  }

  guide = owner.put("{islands}/clients/gus", "")
  expect guide.status() == 400 and guide.text_at("error") == "listed_twice"
  expect_problem(owner.put("{islands}/clients/zed", ""), "unknown_person")

  expect hal.put("{islands}/clients/cy", "").status() == 403
  expect hal.delete("{islands}/clients/bo").status() == 403
  expect hal.put("{islands}/seats", seats(1)).status() == 403

  expect path_of_repeated(owner.post("/trips", islands_with(["ann"], 3))) == islands
  expect path_of_repeated(owner.post("/trips", islands_with(["ann", "bo"], 2))) == islands
}

// Returns "Dawn", which fits once Ann shares a day between two trips.
fn take_clients_off(owner: TestClient, islands: Text, sunset: Text) -> Text {
  expect_aboard(owner.put("{sunset}/clients/ann", ""), `["ann"]`, 4)
  expect charged_and_held(owner) == (8, 6)
  dawn = path_of(owner.post("/trips", outing("Dawn", 2, day: 2)))
  expect charged_and_held(owner) == (10, 8)

  expect_aboard(owner.delete("{sunset}/clients/ann"), "[]", 4)
  expect_aboard(owner.delete("{islands}/clients/bo"), `["ann"]`, 3)
  expect charged_and_held(owner) == (10, 9)
  expect owner.delete("{islands}/clients/bo").status() == 404
  dawn
}

fn sell_after_a_cut(owner: TestClient, sunset: Text, dawn: Text) {
  expect owner.put("/permits/park/seasons/2027", terms(5, 2)).status() == 200
  report = `{"date":"2027-07-02","permit":"park","party":{"guides":["hal"],"clients":["cy"]}}`
  expect owner.post("{dawn}/emergencies", report).status() == 201
  expect count(owner, "park", "charged") == 11

  expect_aboard(owner.put("{dawn}/clients/cy", ""), `["cy"]`, 1)
  expect charged_and_held(owner) == (10, 8)
  expect_aboard(owner.put("{sunset}/seats", seats(3)), "[]", 3)
  expect charged_and_held(owner) == (9, 7)
  expect_problem(owner.put("{sunset}/seats", seats(4)), "group_too_large")
}

fn sell_all_at_once(owner: TestClient, sunset: Text) {
  replies = tasks.map_index(20, i => owner.put("{sunset}/clients/other-{i}", ""))
  expect replies.count(reply => reply.status() == 200) == 3
  expect replies.count(reply => reply.status() == 409 and reply.text_at("error") == "trip_full")
    == 17
  expect charged_and_held(owner) == (9, 4)

  kill()
  start([])
  expect charged_and_held(owner) == (9, 4)
  expect listed_seats(owner) == "Dawn 1, Sunset 0, Outer islands 3"
}

fn log_the_islands(owner: TestClient, islands: Text) {
  log = json.object().put("party", gus_with(["ann", "bo", "di"])).put("landings", island_landings())
  expect owner.put("{islands}/log", log.finish()).status() == 200
  expect charged_and_held(owner) == (8, 1) and count(owner, "park", "landed") == 4

  correction = json.object().put("party", gus_with(["ann"])).put("landings", island_landings())
  expect owner.put("{islands}/log", correction.finish()).status() == 200
  expect permits.map(permit => count(owner, permit, "charged")) == [1, 6, 2]
  late = owner.put("{islands}/clients/bo", "")
  expect late.status() == 409 and late.text_at("error") == "logged"
}

fn cancel_the_dawn(owner: TestClient, dawn: Text) {
  expect owner.post("{dawn}/cancel", "").status() == 200
  expect charged_and_held(owner) == (5, 0) and count(owner, "park", "landed") == 2
  expect listed_seats(owner) == "Dawn 0, Sunset 0, Outer islands 0"
}

test "a season's counts stay right as seats are held, sold and given back" {
  with_server(() => {
    (owner, hal) = set_up()
    islands = book_the_islands(owner)
    sunset = book_the_sunset(owner)
    sell_one_seat(owner, hal, islands)
    dawn = take_clients_off(owner, islands, sunset)
    sell_after_a_cut(owner, sunset, dawn)
    sell_all_at_once(owner, sunset)
    log_the_islands(owner, islands)
    cancel_the_dawn(owner, dawn)
  })
}
