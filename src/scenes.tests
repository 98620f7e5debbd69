// Helpers for the tests that run the real server on a simulated network, disk and clock.
import json
import server/scenarios { TestClient, anonymous, as_user }
import ./main

pub fn with_server(scene: fn()) {
  scenarios.run(main.main, settings: ["OWNER_NAME=olga", "OWNER_PASSWORD=olga password"], scene)
}

pub fn log_in(name: Str) -> TestClient {
  as_user(name)
    .with_login(anonymous().post("/login", "name={name}&password={name}+password", :form))
}

pub fn log_in_owner() -> TestClient { log_in("olga") }

pub const park: Str = `{"manager":"Parks","method":{"counts":"any_landing","counts_guides":false}}`

pub const forest: Str =
  `{"manager":"Forests","method":{"counts":"overnight_camps","counts_guides":false}}`

pub fn terms(allotment: Int, max_group: Int) -> Text {
  json.object().put("allotment", allotment).put("max_group", max_group).finish()
}

pub fn person(id: Str) -> Text {
  json.object().put("id", id).put("name", "Paddler {id}").finish()
}

// Registers a guide, gives them an account and logs them in.
pub fn hire(owner: TestClient, id: Str) -> TestClient {
  expect owner.post("/people", person(id)).status() == 201
  password = json.object().put("password", "{id} password").finish()
  expect owner.put("/people/{id}/account", password).status() == 204
  log_in(id)
}
