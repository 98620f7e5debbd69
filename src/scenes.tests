// Helpers for the tests that run the real server on a simulated network, disk and clock.
import json { Json }
import server/scenarios { Reply, TestClient, anonymous, as_user }
import ./bodies { permit, person, seats, terms }
import ./main
import ./projection { Projection }
import ./samples { any_landing, camps_only, with_guides }

pub const owner_settings: [Str] = ["OWNER_NAME=olga", "OWNER_PASSWORD=olga password"]

pub fn with_server(scene: fn()) { scenarios.run(main.main, settings: owner_settings, scene) }

pub fn log_in(name: Str) -> TestClient {
  as_user(name)
    .with_login(anonymous().post("/login", "name={name}&password={name}+password", :form))
}

pub fn log_in_owner() -> TestClient { log_in("olga") }

pub fn register(owner: TestClient, id: Str) {
  expect owner.post("/people", person(id)).status() == 201
}

// Registers a guide, gives them an account and logs them in.
pub fn hire(owner: TestClient, id: Str) -> TestClient {
  register(owner, id)
  password = json.object().put("password", "{id} password").finish()
  expect owner.put("/people/{id}/account", password).status() == 204
  log_in(id)
}

// Enters SPEC.md's three kinds of permit, each on these terms for 2027, and three clients. Returns
// the owner, and the guide Gus.
pub fn open_for_business(allotment: Int, max_group: Int = 4) -> (TestClient, TestClient) {
  owner = log_in_owner()
  for (id, method) in [("park", any_landing), ("forest", camps_only), ("tribal", with_guides)] {
    expect owner.put("/permits/{id}", permit(method)).status() == 201
    expect owner.put("/permits/{id}/seasons/2027", terms(allotment, max_group)).status() == 201
  }

  for id in ["ann", "bo", "cy"] { register(owner, id) }

  (owner, hire(owner, "gus"))
}

pub fn set_park_rule(owner: TestClient, underuse: Str) {
  expect owner.put("/permits/park", permit(any_landing, underuse: underuse)).status() == 200
}

// Requests. Each `trip` is a trip's path.

pub fn keyed(client: TestClient, key: Str) -> TestClient {
  client.with_header("idempotency-key", key)
}

pub fn cancel(client: TestClient, trip: Text) {
  expect client.post("{trip}/cancel", "").status() == 200
}

pub fn reinstate(client: TestClient, trip: Text) -> Reply { client.post("{trip}/reinstate", "") }

pub fn sell(client: TestClient, trip: Text, id: Str) -> Reply {
  client.put("{trip}/clients/{id}", "")
}

pub fn take_off(client: TestClient, trip: Text, id: Str) -> Reply {
  client.delete("{trip}/clients/{id}")
}

pub fn set_seats(client: TestClient, trip: Text, open_seats: Int) -> Reply {
  client.put("{trip}/seats", seats(open_seats))
}

// Replies.

pub fn path_of(booked: Reply) -> Text {
  expect booked.status() == 201
  "/trips/{booked.text_at("id")}"
}

// The path of the trip that a booking was refused for repeating.
pub fn path_of_repeated(refused: Reply) -> Text {
  expect refusal(refused) == "409 already_booked"
  "/trips/{refused.text_at("trip")}"
}

// The status and the error, as in "409 does_not_fit".
pub fn refusal(reply: Reply) -> Text { "{reply.status()} {reply.text_at("error")}" }

// The JSON of one permit's entry in a season's report or a projection.
pub fn entry_for(report: Reply, permit_id: Str) -> Text {
  for at in 0..report.int_at("permits.size") {
    if report.text_at("permits.{at}.permit") == permit_id { return report.json_at("permits.{at}") }
  }

  panic("the report leaves out {permit_id}")
}

pub data Counts is Json { charged: Int, held: Int, landed: Int }

pub fn counts(client: TestClient, permit_id: Str, year: Int = 2027) -> Counts {
  json.decode<Counts>(entry_for(client.get("/seasons/{year}"), permit_id))
}

// A permit's days that are charged, and how many of those are held for open seats.
pub fn charged_and_held(client: TestClient, permit_id: Str) -> (Int, Int) {
  Counts { charged, held, .. } = counts(client, permit_id)
  (charged, held)
}

pub fn projection_of(owner: TestClient, permit_id: Str, query: Str = "") -> Projection {
  json.decode<Projection>(entry_for(owner.get("/seasons/2027/projection{query}"), permit_id))
}
