// These tests find each route by themselves. If one can't make a request work, send that route one
// in `set_up_customer`.
import json
import server/access_test { Customer }
import server/request_search
import server/scenarios
import ./bodies { emergency, permit, person, plan, terms }
import ./samples { any_landing, camps_only, lunch }
import ./scenes {
  cancel, hire, log_in_owner, path_of, reinstate, sell, set_seats, take_off, with_server,
}

with scenarios

// There's only one outfitter, so each "customer" is a guide who works for it.
fn set_up_customer(name: Str) -> Customer {
  owner = log_in_owner()
  _ = owner.put("/permits/{name}", permit(any_landing))
  _ = owner.put("/permits/{name}/seasons/2027", terms(6, 3))
  guide = hire(owner, name)
  underuse = `{"keep_percent":70,"headroom_percent":15,"review_seasons":2}`
  _ = owner.put("/permits/{name}-camps", permit(camps_only, underuse: underuse))
  _ = guide.post("/people", person("{name}-client"))
  trip = plan(["{name}-client"], [lunch(name, 1)], open_seats: 1, name: name, guides: [name])
  path = path_of(guide.post("/trips", trip))
  expect set_seats(guide, path, 0).status() == 200
  expect take_off(guide, path, "{name}-client").status() == 200
  expect sell(guide, path, "{name}-client").status() == 200
  cancel(guide, path)
  expect reinstate(guide, path).status() == 200
  expect guide.post("{path}/emergencies", emergency(name, 2, [])).status() == 201
  spare = hire(owner, "{name}-spare")
  passwords =
    json.object().put("old_password", "{name}-spare password").put("password", "a new password")
  expect spare.post("/password", passwords.finish()).status() == 200
  Customer {
    people: [owner, guide],
    refused: [
      (guide, "PUT /permits/*"),
      (guide, "/people/:id/account"),
      (guide, "/emergencies/:id/void"),
      (guide, "/seasons/:year/projection"),
    ],
  }
}

test "strangers are kept out, and guides are kept from the owner's routes" {
  set_time_limit(5m)
  access_test.run(with_server, set_up_customer, [:shared("/*")])
}

// This sends thousands of generated requests, and fails if one breaks a rule in state_rules.stet,
// causes a panic or gets a 500.
test "no sequence of requests breaks a rule" (seed: request_search.Seed) {
  set_time_limit(5m)
  request_search.run(with_server, seed, set_up_customer)
}
