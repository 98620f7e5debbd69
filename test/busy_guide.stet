// Has one guide fill the built server, each trip under its own idempotency key, so that the store
// takes no more of his keys. A simulation has no real memory limit.
import exec
import json { Json }
import time
import web
import ./support/built { Landing, Party, Plan, send }

data Row is Json { id: Text }
data Page is Json { items: List<Row> }

const first_year = 2027
const last_year = 2199

fn clients() -> List<Text> { List.filled_by(11, i => "client-{i}") }

fn set_up(owner: web.Client) {
  built.enter_permit(owner, "park")
  for year in first_year..=last_year { built.enter_terms(owner, "park", year) }

  guides: List<Text> = ["gus", "hal"]
  for id in guides + clients() {
    _ = owner.post_json<Row>("/people", json.object().put("id", id).put("name", id).finish())
  }

  for id in guides {
    built.put(owner, "/people/{id}/account", json.object().put("password", built.password).finish())
  }
}

fn week_long_trip(week: Int) -> Plan {
  landings = List.filled_by(7, day => {
    date = time.Date.of(first_year, 1, 1)?.plus_days(7 * week + day) else panic("that's a date")
    Landing { date, permit: "park", place: "Cove" }
  })

  Plan { name: "A week out", party: Party { guides: ["gus"], clients: clients() }, landings }
}

// Returns the id of the last trip that there was room for.
fn book_until_full(gus: web.Client) -> Text {
  var last = ""
  for week in 0..52 * (last_year - first_year) {
    (status, body) = send(gus, "POST", "/trips", "week-{week}", json.encode(week_long_trip(week)))
    if status == 507 { return last }
    if status != 201 { panic("a trip got {status}") }
    last = json.decode<Row>(body).id
  }

  panic("the store never filled")
}

// It's sent under the same key each time. Returns the body of the reply.
fn report_emergency(guide: web.Client, trip: Text, what_happened: Text) -> List<u8> {
  report = json.object()
    .put("date", "2027-07-01")
    .put("permit", "park")
    .put("party", Party { guides: ["gus"], clients: ["client-0"] })
    .put("what_happened", what_happened)
  (status, body) = send(guide, "POST", "/trips/{trip}/emergencies", "storm", report.finish())
  if status != 201 { panic("an emergency got {status}") }
  body
}

fn check_emergency_count(guide: web.Client, trip: Text, expected: Int) {
  count = guide.get_json<Page>("/trips/{trip}/emergencies").items.size
  if count != expected {
    panic("the trip has {count} emergencies, and not {expected}")
  }
}

fn check_reinstating(gus: web.Client, trip: Text, key: Text) {
  (status, _) = send(gus, "POST", "/trips/{trip}/reinstate", key, "")
  if status != 200 { panic("reinstating a booked trip got {status}") }
}

fn main() {
  limit = [exec.EnvVar { name: "STET_MEMORY", value: "128M" }]
  var server = built.start(limit)
  set_up(built.log_in("olga"))
  gus = built.log_in("gus")
  trip = book_until_full(gus)

  first = report_emergency(gus, trip, "Gale")
  if report_emergency(gus, trip, "Gale") != first { panic("a retry got another reply") }
  check_reinstating(gus, trip, "still-on")

  _ = exec.stop(server, :kill, 0s)
  server = built.start(limit)
  if report_emergency(gus, trip, "Gale") != first { panic("a restart changed a retry's reply") }
  check_emergency_count(gus, trip, 1)
  check_reinstating(gus, trip, "still-on-after-a-restart")

  // By now the store keeps no reply of over 2,000 bytes.
  (hal, long_story) = (built.log_in("hal"), "x".repeat(2_000))
  long_reply = report_emergency(hal, trip, long_story)
  if report_emergency(hal, trip, long_story) != long_reply { panic("a long reply wasn't kept") }
  check_emergency_count(hal, trip, 2)

  _ = exec.stop(server, :kill, 0s)
}
