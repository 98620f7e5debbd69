// Helpers for the tests that run the real server on a simulated network, disk and clock.
import json
import server/scenarios { Reply, TestClient, anonymous, as_user }
import ./bodies { permit, person, terms }
import ./main
import ./samples { any_landing, camps_only }

pub const owner_settings: [Str] = ["OWNER_NAME=olga", "OWNER_PASSWORD=olga password"]

pub fn with_server(scene: fn()) { scenarios.run(main.main, settings: owner_settings, scene) }

pub fn log_in(name: Str) -> TestClient {
  as_user(name)
    .with_login(anonymous().post("/login", "name={name}&password={name}+password", :form))
}

pub fn log_in_owner() -> TestClient { log_in("olga") }

// Registers a guide, gives them an account and logs them in.
pub fn hire(owner: TestClient, id: Str) -> TestClient {
  expect owner.post("/people", person(id)).status() == 201
  password = json.object().put("password", "{id} password").finish()
  expect owner.put("/people/{id}/account", password).status() == 204
  log_in(id)
}

// Enters two permits for 2027 and three clients. Returns the owner, and the guide Gus.
pub fn open_for_business(allotment: Int) -> (TestClient, TestClient) {
  owner = log_in_owner()
  for (id, method) in [("park", any_landing), ("forest", camps_only)] {
    expect owner.put("/permits/{id}", permit(method)).status() == 201
    expect owner.put("/permits/{id}/seasons/2027", terms(allotment, 4)).status() == 201
  }

  for id in ["ann", "bo", "cy"] { expect owner.post("/people", person(id)).status() == 201 }

  (owner, hire(owner, "gus"))
}

pub fn path_of(booked: Reply) -> Text {
  expect booked.status() == 201
  "/trips/{booked.text_at("id")}"
}

// The path of the trip that a booking was refused for repeating.
pub fn path_of_repeated(refused: Reply) -> Text {
  expect refused.status() == 409 and refused.text_at("error") == "already_booked"
  "/trips/{refused.text_at("trip")}"
}
