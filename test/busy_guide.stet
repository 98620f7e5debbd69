// Has one guide fill the built server, each trip under its own idempotency key, so that the store
// takes no more of his keys. A simulation has no real memory limit.
import exec
import json { Json }
import web
import ./support/built { Party, Row, send }
import ./support/filling

data Page is Json { items: List<Row> }

// It's sent under the same key each time. Returns the body of the reply.
fn report_emergency(guide: web.Client, trip: Text, what_happened: Text) -> List<u8> {
  report = json.object()
    .put("date", "2027-07-01")
    .put("permit", "park")
    .put("party", Party { guides: ["gus"], clients: ["client-0"] })
    .put("what_happened", what_happened)
  (status, body) = send(guide, "POST", "/trips/{trip}/emergencies", "storm", report.finish())
  if status != 201 { panic("an emergency got {status}") }
  body
}

fn check_emergency_count(guide: web.Client, trip: Text, expected: Int) {
  count = guide.get_json<Page>("/trips/{trip}/emergencies").items.size
  if count != expected {
    panic("the trip has {count} emergencies, and not {expected}")
  }
}

fn check_reinstating(gus: web.Client, trip: Text, key: Text) {
  (status, _) = send(gus, "POST", "/trips/{trip}/reinstate", key, "")
  if status != 200 { panic("reinstating a booked trip got {status}") }
}

fn main() {
  var server = built.start_with_little_memory()
  filling.set_up(built.log_in("olga"))
  gus = built.log_in("gus")
  trip = filling.book_until_full(gus)

  first = report_emergency(gus, trip, "Gale")
  if report_emergency(gus, trip, "Gale") != first { panic("a retry got another reply") }
  check_reinstating(gus, trip, "still-on")

  _ = exec.stop(server, :kill, 0s)
  server = built.start_with_little_memory()
  if report_emergency(gus, trip, "Gale") != first { panic("a restart changed a retry's reply") }
  check_emergency_count(gus, trip, 1)
  check_reinstating(gus, trip, "still-on-after-a-restart")

  // By now the store keeps no reply of over 2,000 bytes.
  (hal, long_story) = (built.log_in("hal"), "x".repeat(2_000))
  long_reply = report_emergency(hal, trip, long_story)
  if report_emergency(hal, trip, long_story) != long_reply { panic("a long reply wasn't kept") }
  check_emergency_count(hal, trip, 2)

  _ = exec.stop(server, :kill, 0s)
}
