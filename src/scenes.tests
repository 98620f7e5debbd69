// Helpers for the tests that run the real server on a simulated network, disk and clock.
import json
import server/scenarios { TestClient, anonymous, as_user }
import ./main

pub fn with_server(scene: fn()) {
  scenarios.run(main.main, settings: ["OWNER_NAME=olga", "OWNER_PASSWORD=olga password"], scene)
}

pub fn log_in(name: Str) -> TestClient {
  as_user(name)
    .with_login(anonymous().post("/login", "name={name}&password={name}+password", :form))
}

pub fn log_in_owner() -> TestClient { log_in("olga") }

pub const park: Str = `{"manager":"Parks","method":{"counts":"any_landing","counts_guides":false}}`

pub const forest: Str =
  `{"manager":"Forests","method":{"counts":"overnight_camps","counts_guides":false}}`

pub fn terms(allotment: Int, max_group: Int) -> Text {
  json.object().put("allotment", allotment).put("max_group", max_group).finish()
}

pub fn person(id: Str) -> Text {
  json.object().put("id", id).put("name", "Paddler {id}").finish()
}
