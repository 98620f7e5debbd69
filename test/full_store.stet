// Books trips until the built server has no memory left for them, and checks that a guide can still
// record the largest emergencies. A simulation has no real memory limit.
import exec
import json { Json }
import web
import ./support/built { Plan, daily_landings, longest_id, party_of }

data Trip is Json { id: Text }
data Usage is Json { charged: Int, landed: Int }
data Report is Json { permits: List<Usage> }

const permit: Text = longest_id(0)
const emergency_count = 20

// Returns the status and the body of the reply.
fn post(api: web.Client, path: Url, key: Text, body: Str) -> (Int, List<u8>) {
  request = web.Request {
    method: "POST",
    headers: [("idempotency-key", key)],
    body: :bytes("application/json", copy body.bytes),
  }

  :response(reply) = api.send(path, request) else panic("the server didn't reply")
  (reply.status, reply.full_body())
}

// Books the largest party, in a new year each time, until that's refused. Returns the last trip.
fn book_until_full(owner: web.Client, guide: web.Client, first_year: Int, landings: Int) -> Text? {
  var last: Text? = none
  for year in first_year..first_year + 1_000 {
    built.enter_terms(owner, permit, year)
    plan = Plan {
      name: "Long",
      party: party_of(200),
      landings: daily_landings(permit, year, landings),
    }

    (status, body) = post(guide, "/trips", "trip-{year}", json.encode(plan))
    if status == 507 { return last }
    if status != 201 { panic("a trip got {status}") }
    last = json.decode<Trip>(body).id
  }

  panic("the store never filled")
}

fn main() {
  limit = [exec.EnvVar { name: "STET_MEMORY", value: "128M" }]
  var server = built.start(limit)
  owner = built.log_in("olga")
  built.enter_people(owner)
  built.enter_permit(owner, permit)
  account = json.object().put("password", built.password).finish()
  built.put(owner, "/people/{longest_id(0)}/account", account)

  // The short trips take up what the long ones leave.
  var guide = built.log_in(longest_id(0))
  trip = book_until_full(owner, guide, 3000, landings: 25) else panic("no trip was booked")
  _ = book_until_full(owner, guide, 4000, landings: 1)

  guide = built.log_in(longest_id(0))
  for i, landing in daily_landings(permit, 2027, emergency_count) {
    report = json.object()
      .put("date", landing.date)
      .put("permit", permit)
      .put("party", party_of(200))
      .put("what_happened", "\u{1}".repeat(10_000))
    (status, _) = post(guide, "/trips/{trip}/emergencies", "storm-{i}", report.finish())
    if status != 201 { panic("emergency {i} got {status}") }
  }

  _ = exec.stop(server, :kill, 0s)
  server = built.start(limit)
  days = 200 * emergency_count
  if guide.get_json<Report>("/seasons/2027").permits != [Usage { charged: days, landed: days }] {
    panic("the emergencies are miscounted")
  }

  _ = exec.stop(server, :kill, 0s)
}
