// Books trips until the built server has no memory left for them, and checks that a guide can still
// record the largest emergencies. A simulation has no real memory limit.
import exec
import json
import web
import ./support/built { Plan, Report, Row, Usage, daily_landings, longest_id, party_of, send }

const permit: Text = longest_id(0)
const first_year = 2999
const emergency_count = 20

fn book(guide: web.Client, year: Int, landings: Int, key: Str = "trip") -> (Int, List<u8>) {
  plan = Plan {
    name: "Long",
    party: party_of(200),
    landings: daily_landings(permit, year, landings),
  }

  send(guide, "POST", "/trips", "{key}-{year}", json.encode(plan))
}

// Books the largest party, in a new year each time, until that's refused.
fn book_until_full(owner: web.Client, guide: web.Client, from_year: Int, landings: Int) {
  for year in from_year..from_year + 1_000 {
    built.enter_terms(owner, permit, year)
    (status, _) = book(guide, year, landings)
    if status == 507 { return }
    if status != 201 { panic("a trip got {status}") }
  }

  panic("the store never filled")
}

// Nothing else that a guide sends may use up the emergencies' room. A short trip can still be
// canceled, and its booking still gets its first reply, or 409 under another key. Canceling a long
// one may need more memory than a request gets by now. Reinstating needs no room while it's booked.
fn check_other_writes(guide: web.Client, trip: Text) {
  plan = json.encode(Plan { name: "Short", party: party_of(2), landings: [] })
  statuses = [
    send(guide, "POST", "/people", "person", `{"id": "ann", "name": "Ann"}`).0,
    send(guide, "PUT", "/trips/{trip}", "reroute", plan).0,
    send(guide, "PUT", "/trips/{trip}/log", "log", `{"landings": []}`).0,
    send(guide, "PUT", "/trips/{trip}/clients/{longest_id(199)}", "sell", "").0,
    send(guide, "DELETE", "/trips/{trip}/clients/{longest_id(199)}", "take-off", "").0,
    send(guide, "PUT", "/trips/{trip}/seats", "seats", `{"open_seats": 0}`).0,
    book(guide, first_year, landings: 1).0,
    book(guide, first_year, landings: 1, key: "again").0,
    send(guide, "POST", "/trips/{trip}/reinstate", "still-on", "").0,
    send(guide, "POST", "/trips/{trip}/cancel", "cancel", "").0,
    send(guide, "POST", "/trips/{trip}/reinstate", "back-on", "").0,
  ]

  if statuses != [507, 507, 507, 507, 507, 507, 201, 409, 200, 200, 507] {
    panic("the other writes got {statuses}")
  }

  unguided = `{"name": "Alone", "party": {"guides": ["gus"], "clients": []},`
    + `"landings": [{"date": "2027-07-01", "permit": "park", "left_before": ["gus"]}]}`
  if send(guide, "POST", "/trips", "alone", unguided).0 != 400
      or send(guide, "PUT", "/trips/{trip}", "alone", unguided).0 != 400 {
    panic("a route with no guide wasn't a bad request")
  }
}

fn main() {
  var server = built.start_with_little_memory()
  owner = built.log_in("olga")
  built.enter_people(owner)
  built.enter_permit(owner, permit)
  built.open_account(owner, longest_id(0))

  var guide = built.log_in(longest_id(0))
  built.enter_terms(owner, permit, first_year)
  trip = json.decode<Row>(book(guide, first_year, landings: 1).1).id

  // The short trips take up what the long ones leave.
  book_until_full(owner, guide, 3000, landings: 25)
  book_until_full(owner, guide, 4000, landings: 1)

  guide = built.log_in(longest_id(0))
  for i, landing in daily_landings(permit, 2027, emergency_count) {
    report = json.object()
      .put("date", landing.date)
      .put("permit", permit)
      .put("party", party_of(200))
      .put("what_happened", "\u{1}".repeat(10_000))
      .finish()
    first = send(guide, "POST", "/trips/{trip}/emergencies", "storm-{i}", report)
    if first.0 != 201 { panic("emergency {i} got {first.0}") }
    if send(guide, "POST", "/trips/{trip}/emergencies", "storm-{i}", report) != first {
      panic("a retry of emergency {i} got another reply")
    }
  }

  check_other_writes(guide, trip)

  _ = exec.stop(server, :kill, 0s)
  server = built.start_with_little_memory()
  days = 200 * emergency_count
  if guide.get_json<Report>("/seasons/2027").permits != [Usage { charged: days, landed: days }] {
    panic("the emergencies are miscounted")
  }

  _ = exec.stop(server, :kill, 0s)
}
