// Follows the owner as she sends things again with something left out, all on one server.
import server/scenarios { Reply, TestClient, kill, start }
import ./itinerary { People }
import ./samples { lunch }
import ./scenes { departure, log_in_owner, path_of, person, terms, with_server }

with scenarios

fn refusal(reply: Reply) -> Text { "{reply.status()} {reply.text_at("error")}" }

// The park's days that are charged, and how many of those are held.
fn park_days(owner: TestClient) -> (Int, Int) {
  report = owner.get("/seasons/2027")
  (report.int_at("permits.0.charged"), report.int_at("permits.0.held"))
}

// `more` is the end of the body, after the method.
fn park(manager: Str, more: Str) -> Text {
  scenes.park.replace("Parks", manager).replace("}}", "}{more}}")
}

fn set_up() -> TestClient {
  owner = log_in_owner()
  expect owner.put("/permits/park", park("Parks", `,"underuse":{"keep_percent":70}`)).status()
    == 201
  expect owner.put("/permits/park/seasons/2027", terms(20, 6)).status() == 201
  for id in ["gus", "ann", "bo", "cy", "di"] {
    expect owner.post("/people", person(id)).status() == 201
  }

  owner
}

fn outer_islands(day: Int, take clients: People, open_seats: Int) -> Text {
  departure(clients, open_seats, [lunch("park", day)]).replace("Outer coast", "Outer islands")
}

fn expect_bos_seat_sold(reply: Reply) {
  expect refusal(reply) == "409 seat_sold" and reply.json_at("people") == `["bo"]`
}

// Returns the trip's path.
fn reroute_without_a_buyer(owner: TestClient) -> Text {
  trip = path_of(owner.post("/trips", outer_islands(1, ["ann"], 2)))
  sold = owner.put("{trip}/clients/bo", "")
  expect sold.status() == 200
  for open_seats in [2, 9] {
    expect_bos_seat_sold(owner.put(trip, outer_islands(2, ["ann"], open_seats)))
  }

  saved = owner.get(trip)
  expect saved.body == sold.body and saved.text_at("route.landings.0.date") == "2027-07-01"
  expect saved.json_at("route.party.clients") == `["ann","bo"]`
  expect saved.int_at("route.open_seats") == 1 and park_days(owner) == (3, 1)

  for action in ["cancel", "reinstate"] { expect owner.post("{trip}/{action}", "").status() == 200 }

  kill()
  start([])
  expect_bos_seat_sold(owner.put(trip, outer_islands(2, ["ann"], 2)))
  trip
}

fn reroute_with_him_and_then_without(owner: TestClient, trip: Text) {
  expect owner.put(trip, outer_islands(2, ["bo", "ann"], 1)).status() == 200
  expect owner.put("{trip}/clients/cy", "").status() == 200
  expect owner.delete("{trip}/clients/cy").status() == 200
  expect owner.put(trip, outer_islands(2, ["ann"], 2)).status() == 200
  expect park_days(owner) == (3, 2)
  expect owner.post("{trip}/cancel", "").status() == 200 and park_days(owner) == (0, 0)
}

test "what's on record isn't lost by being left out of a later request" {
  with_server(() => {
    owner = set_up()
    trip = reroute_without_a_buyer(owner)
    reroute_with_him_and_then_without(owner, trip)
  })
}
