// These tests find each route by themselves. If one can't make a request work, send that route one
// in `set_up_customer`.
import server/access_test { Customer }
import server/request_search
import server/scenarios
import ./scenes { log_in_owner, with_server }

with scenarios

fn set_up_customer(name: Str) -> Customer {
  owner = log_in_owner()
  _ = owner.put("/permits/{name}", scenes.park)
  _ = owner.put("/permits/{name}/seasons/2027", scenes.terms(6, 3))
  Customer { people: [owner] }
}

// This sends thousands of generated requests, and fails if one breaks a rule in state.stet, causes
// a panic or gets a 500.
test "no sequence of requests breaks a rule" (seed: request_search.Seed) {
  request_search.run(with_server, seed, set_up_customer)
}
