// Helpers for the tests that run the real server on a simulated network, disk and clock.
import json
import server/scenarios { Reply, TestClient, anonymous, as_user }
import ./itinerary { Landings, People }
import ./main
import ./samples { gus_with, july }

pub const owner_settings: [Str] = ["OWNER_NAME=olga", "OWNER_PASSWORD=olga password"]

pub fn with_server(scene: fn()) { scenarios.run(main.main, settings: owner_settings, scene) }

pub fn log_in(name: Str) -> TestClient {
  as_user(name)
    .with_login(anonymous().post("/login", "name={name}&password={name}+password", :form))
}

pub fn log_in_owner() -> TestClient { log_in("olga") }

pub const park: Str = `{"manager":"Parks","method":{"counts":"any_landing","counts_guides":false}}`

pub const forest: Str =
  `{"manager":"Forests","method":{"counts":"overnight_camps","counts_guides":false}}`

pub fn terms(allotment: Int, max_group: Int) -> Text {
  json.object().put("allotment", allotment).put("max_group", max_group).finish()
}

pub fn person(id: Str) -> Text {
  json.object().put("id", id).put("name", "Paddler {id}").finish()
}

// Registers a guide, gives them an account and logs them in.
pub fn hire(owner: TestClient, id: Str) -> TestClient {
  expect owner.post("/people", person(id)).status() == 201
  password = json.object().put("password", "{id} password").finish()
  expect owner.put("/people/{id}/account", password).status() == 204
  log_in(id)
}

// Enters two permits for 2027 and three clients. Returns the owner, and the guide Gus.
pub fn open_for_business(allotment: Int) -> (TestClient, TestClient) {
  owner = log_in_owner()
  for (id, permit) in [("park", park), ("forest", forest)] {
    expect owner.put("/permits/{id}", permit).status() == 201
    expect owner.put("/permits/{id}/seasons/2027", terms(allotment, 4)).status() == 201
  }

  for id in ["ann", "bo", "cy"] { expect owner.post("/people", person(id)).status() == 201 }

  (owner, hire(owner, "gus"))
}

// The body for a trip that Gus guides.
pub fn plan(take clients: People, landings: Landings) -> Text {
  json.object()
    .put("name", "Outer coast")
    .put("party", gus_with(clients))
    .put("landings", landings)
    .finish()
}

// The same, with open seats.
pub fn departure(take clients: People, open_seats: Int, landings: Landings) -> Text {
  plan(clients, landings).replace(`"party"`, "\"open_seats\":{open_seats},\"party\"")
}

pub fn seats(open_seats: Int) -> Text { json.object().put("open_seats", open_seats).finish() }

pub fn path_of(booked: Reply) -> Text {
  expect booked.status() == 201
  "/trips/{booked.text_at("id")}"
}

// The path of the trip that a booking was refused for repeating.
pub fn path_of_repeated(refused: Reply) -> Text {
  expect refused.status() == 409 and refused.text_at("error") == "already_booked"
  "/trips/{refused.text_at("trip")}"
}

pub fn log_of(landings: Landings) -> Text { json.object().put("landings", landings).finish() }

// The body for an emergency landing by Gus and these clients, on a day in July.
pub fn emergency(permit: Text?, day: Int, take clients: People) -> Text {
  json.object()
    .put("date", july(day))
    .put("permit", permit)
    .put("party", gus_with(clients))
    .finish()
}
