// Follows the owner as she sends things again with something left out, all on one server.
import json
import server/scenarios { Reply, TestClient, kill, start }
import ./bodies { log_of, permit, person, plan, terms }
import ./itinerary { Landing, People }
import ./samples { any_landing, gus_with, lunch }
import ./scenes { log_in_owner, path_of, with_server }

with scenarios

fn refusal(reply: Reply) -> Text { "{reply.status()} {reply.text_at("error")}" }

// The park's days that are charged, and how many of those are held.
fn park_days(owner: TestClient) -> (Int, Int) {
  report = owner.get("/seasons/2027")
  (report.int_at("permits.0.charged"), report.int_at("permits.0.held"))
}

fn set_up() -> TestClient {
  owner = log_in_owner()
  expect owner.put("/permits/park", permit(any_landing, underuse: `{"keep_percent":70}`)).status()
    == 201
  expect owner.put("/permits/park/seasons/2027", terms(20, 6)).status() == 201
  for id in ["gus", "ann", "bo", "cy", "di"] {
    expect owner.post("/people", person(id)).status() == 201
  }

  owner
}

fn outer_islands(day: Int, take clients: People, open_seats: Int) -> Text {
  plan(clients, [lunch("park", day)], open_seats: open_seats, name: "Outer islands")
}

fn expect_bos_seat_sold(reply: Reply) {
  expect refusal(reply) == "409 seat_sold" and reply.json_at("people") == `["bo"]`
}

// Returns the trip's path.
fn reroute_without_a_buyer(owner: TestClient) -> Text {
  trip = path_of(owner.post("/trips", outer_islands(1, ["ann"], 2)))
  sold = owner.put("{trip}/clients/bo", "")
  expect sold.status() == 200
  for open_seats in [2, 9] {
    expect_bos_seat_sold(owner.put(trip, outer_islands(2, ["ann"], open_seats)))
  }

  saved = owner.get(trip)
  expect saved.body == sold.body and saved.text_at("route.landings.0.date") == "2027-07-01"
  expect saved.json_at("route.party.clients") == `["ann","bo"]`
  expect saved.int_at("route.open_seats") == 1 and park_days(owner) == (3, 1)

  for action in ["cancel", "reinstate"] { expect owner.post("{trip}/{action}", "").status() == 200 }

  kill()
  start([])
  expect_bos_seat_sold(owner.put(trip, outer_islands(2, ["ann"], 2)))
  trip
}

fn reroute_with_him_and_then_without(owner: TestClient, trip: Text) {
  expect owner.put(trip, outer_islands(2, ["bo", "ann"], 1)).status() == 200
  expect owner.put("{trip}/clients/cy", "").status() == 200
  expect owner.delete("{trip}/clients/cy").status() == 200
  expect owner.put(trip, outer_islands(2, ["ann"], 2)).status() == 200
  expect park_days(owner) == (3, 2)
  expect owner.post("{trip}/cancel", "").status() == 200 and park_days(owner) == (0, 0)
}

fn correct_a_log_without_its_party(owner: TestClient) {
  landing = lunch("park", 5)
  trip = path_of(owner.post("/trips", plan(["ann", "cy"], [landing], name: "Sea caves")))
  log = json.object().put("landings", [landing])
  expect owner.put("{trip}/log", log.put("party", gus_with(["di"])).finish()).status() == 200

  corrected = owner.put("{trip}/log", log_of([Landing { ..landing, place: "Shell Beach" }]))
  expect corrected.status() == 200 and corrected.text_at("log.landings.0.place") == "Shell Beach"
  expect park_days(owner) == (1, 0)
  days = owner.get("/permits/park/seasons/2027/days")
  expect days.int_at("items.size") == 1 and days.text_at("items.0.person") == "di"

  ann_left = log_of([Landing { ..landing, left_before: ["ann"] }])
  expect refusal(owner.put("{trip}/log", ann_left)) == "400 leaver_not_in_party"
  expect owner.put("{trip}/log", log.put("party", gus_with(["ann", "cy"])).finish()).status() == 200
  expect park_days(owner) == (2, 0)
}

fn days_in_2028(owner: TestClient) -> Int {
  owner.get("/seasons/2027/projection").int_at("permits.0.later.0.projected")
}

fn rename_a_manager_without_the_rule(owner: TestClient) {
  expect days_in_2028(owner) == 2
  for (manager, underuse) in [("State Parks", ""), ("Coast Parks", "null")] {
    renamed = owner.put("/permits/park", permit(any_landing, manager, underuse))
    expect renamed.status() == 200 and renamed.text_at("manager") == manager
    expect days_in_2028(owner) == 2 and renamed.int_at("underuse.keep_percent") == 70
  }

  never_shrinks = permit(any_landing, "Coast Parks", `{"keep_percent":0}`)
  expect owner.put("/permits/park", never_shrinks).status() == 200 and days_in_2028(owner) == 20
}

test "what's on record isn't lost by being left out of a later request" {
  with_server(() => {
    owner = set_up()
    trip = reroute_without_a_buyer(owner)
    reroute_with_him_and_then_without(owner, trip)
    correct_a_log_without_its_party(owner)
    rename_a_manager_without_the_rule(owner)
  })
}
