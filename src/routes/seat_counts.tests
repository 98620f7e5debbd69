// Tests the counts of a season in which three trips hold, sell and give back seats on the same
// days. Each step goes on from the last. seats.tests has the rules for one trip.
import tasks
import server/scenarios { Reply, TestClient, kill, start }
import ../bodies { emergency, log_of, plan, terms }
import ../itinerary { Landings, People }
import ../samples { camp, gus_with, lunch }
import ../scenes {
  cancel, charged_and_held, counts, hire, open_for_business, path_of, path_of_repeated,
  projection_of, refusal, register, sell, set_park_rule, set_seats, take_off, with_server,
}

with scenarios

const permits: List<Text> = ["forest", "park", "tribal"]

fn island_landings() -> Landings {
  [lunch("park", 1), lunch("park", 1), camp("forest", 1), lunch("forest", 2), lunch("tribal", 2)]
}

fn islands_with(take clients: People, open_seats: Int) -> Text {
  plan(clients, island_landings(), open_seats: open_seats, name: "Outer islands")
}

// Hal lands on the park, with no clients so far.
fn outing(name: Str, open_seats: Int, day: Int) -> Text {
  plan([], [lunch("park", day)], open_seats: open_seats, name: name, guides: ["hal"])
}

fn expect_aboard(reply: Reply, clients: Str, open_seats: Int) {
  expect reply.status() == 200 and reply.json_at("route.party.clients") == clients
  expect reply.int_at("route.open_seats") == open_seats
}

fn expect_problem(reply: Reply, kind: Str) {
  expect refusal(reply) == "409 does_not_fit"
  expect reply.text_at("problems.0.kind") == kind
}

fn listed_seats(owner: TestClient) -> Text {
  listed = owner.get("/trips")
  List
    .filled_by(
      listed.int_at("items.size"),
      i => "{listed.text_at("items.{i}.name")} {listed.int_at("items.{i}.open_seats")}",
    )
    .join(", ")
}

fn book_the_islands(owner: TestClient) -> Text {
  islands = path_of(owner.post("/trips", islands_with(["ann"], 3)))
  expect permits.map(id => charged_and_held(owner, id)) == [(4, 3), (4, 3), (5, 3)]

  days = owner.get("/permits/park/seasons/2027/days")
  expect days.int_at("items.size") == 1
  expect days.text_at("items.0.person") == "ann" and days.text_at("items.0.date") == "2027-07-01"

  shown = projection_of(owner, "park")
  expect shown.use == 1 and shown.more_days_to_keep == 6 and shown.later[0].projected == 1
  islands
}

fn book_the_sunset(owner: TestClient) -> Text {
  expect_problem(owner.post("/trips", outing("Sunset", 6, day: 1)), "group_too_large")
  expect owner.post("/trips", outing("Sunset", 101, day: 1)).status() == 400
  sunset = path_of(owner.post("/trips", outing("Sunset", 5, day: 1)))
  expect charged_and_held(owner, "park") == (9, 8)

  refused = owner.post("/trips", outing("Dawn", 2, day: 2))
  expect_problem(refused, "over_allotment")
  expect refused.int_at("problems.0.charged") == 11
  sunset
}

fn sell_one_seat(owner: TestClient, hal: TestClient, islands: Text) {
  for _ in 0..2 {
    expect_aboard(sell(owner, islands, "bo"), `["ann","bo"]`, 2)
    expect charged_and_held(owner, "park") == (9, 7)
  }

  expect refusal(sell(owner, islands, "gus")) == "400 listed_twice"
  expect_problem(sell(owner, islands, "zed"), "unknown_person")

  expect sell(hal, islands, "cy").status() == 403
  expect take_off(hal, islands, "bo").status() == 403
  expect set_seats(hal, islands, 1).status() == 403

  expect path_of_repeated(owner.post("/trips", islands_with(["ann"], 3))) == islands
  expect path_of_repeated(owner.post("/trips", islands_with(["ann", "bo"], 2))) == islands
}

// Returns "Dawn", which fits once Ann shares a day between two trips.
fn take_clients_off(owner: TestClient, islands: Text, sunset: Text) -> Text {
  expect_aboard(sell(owner, sunset, "ann"), `["ann"]`, 4)
  expect charged_and_held(owner, "park") == (8, 6)
  dawn = path_of(owner.post("/trips", outing("Dawn", 2, day: 2)))
  expect charged_and_held(owner, "park") == (10, 8)

  expect_aboard(take_off(owner, sunset, "ann"), "[]", 4)
  expect_aboard(take_off(owner, islands, "bo"), `["ann"]`, 3)
  expect charged_and_held(owner, "park") == (10, 9)
  expect take_off(owner, islands, "bo").status() == 404
  dawn
}

fn sell_after_a_cut(owner: TestClient, sunset: Text, dawn: Text) {
  expect owner.put("/permits/park/seasons/2027", terms(5, 2)).status() == 200
  report = emergency("park", 2, ["cy"], guides: ["hal"])
  expect owner.post("{dawn}/emergencies", report).status() == 201
  expect counts(owner, "park").charged == 11

  expect_aboard(sell(owner, dawn, "cy"), `["cy"]`, 1)
  expect charged_and_held(owner, "park") == (10, 8)
  expect_aboard(set_seats(owner, sunset, 3), "[]", 3)
  expect charged_and_held(owner, "park") == (9, 7)
  expect_problem(set_seats(owner, sunset, 4), "group_too_large")
}

fn sell_all_at_once(owner: TestClient, sunset: Text) {
  replies = tasks.map_index(20, i => sell(owner, sunset, "other-{i}"))
  expect replies.count(reply => reply.status() == 200) == 3
  expect replies.count(reply => reply.status() == 409 and reply.text_at("error") == "trip_full")
    == 17
  expect charged_and_held(owner, "park") == (9, 4)

  kill()
  start([])
  expect charged_and_held(owner, "park") == (9, 4)
  expect listed_seats(owner) == "Dawn 1, Sunset 0, Outer islands 3"
}

fn log_the_islands(owner: TestClient, islands: Text) {
  log = log_of(island_landings(), gus_with(["ann", "bo", "di"]))
  expect owner.put("{islands}/log", log).status() == 200
  expect charged_and_held(owner, "park") == (8, 1) and counts(owner, "park").landed == 4

  correction = log_of(island_landings(), gus_with(["ann"]))
  expect owner.put("{islands}/log", correction).status() == 200
  expect permits.map(id => counts(owner, id).charged) == [1, 6, 2]
  expect refusal(sell(owner, islands, "bo")) == "409 logged"
}

fn cancel_the_dawn(owner: TestClient, dawn: Text) {
  cancel(owner, dawn)
  expect charged_and_held(owner, "park") == (5, 0) and counts(owner, "park").landed == 2
  expect listed_seats(owner) == "Dawn 0, Sunset 0, Outer islands 0"
}

test "a season's counts stay right as seats are held, sold and given back" {
  with_server(() => {
    (owner, _) = open_for_business(allotment: 10, max_group: 6)
    set_park_rule(owner, `{"keep_percent":70}`)
    hal = hire(owner, "hal")
    register(owner, "di")
    for i in 0..20 { register(owner, "other-{i}") }

    islands = book_the_islands(owner)
    sunset = book_the_sunset(owner)
    sell_one_seat(owner, hal, islands)
    dawn = take_clients_off(owner, islands, sunset)
    sell_after_a_cut(owner, sunset, dawn)
    sell_all_at_once(owner, sunset)
    log_the_islands(owner, islands)
    cancel_the_dawn(owner, dawn)
  })
}
