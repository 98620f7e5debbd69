// Checks which refusal comes first once trips have filled the built server's memory. A simulation
// has no real memory limit.
import exec
import json { Json }
import web
import ./support/built { Plan, Row, send }
import ./support/filling

data Refusal is Json { error: Text = "" }

fn book(owner: web.Client, name: Text) -> Text {
  owner.post_json<Row>("/trips", json.encode(Plan { ..filling.week_long_trip(0), name })).id
}

// Returns the status and any error, as in "200" or "409 logged".
fn outcome(reply: (Int, List<u8>)) -> Text {
  (status, body) = reply
  if status < 400 { "{status}" } else { "{status} {json.decode<Refusal>(body).error}" }
}

fn log(guide: web.Client, trip: Text) -> Text {
  outcome(send(guide, "PUT", "/trips/{trip}/log", "log-{trip}", `{"landings": []}`))
}

fn cancel(guide: web.Client, trip: Text) -> Text {
  outcome(send(guide, "POST", "/trips/{trip}/cancel", "cancel-{trip}", ""))
}

fn reinstate(guide: web.Client, trip: Text) -> Text {
  outcome(send(guide, "POST", "/trips/{trip}/reinstate", "reinstate-{trip}", ""))
}

fn check(what: Str, got: Text, expected: Str) {
  if got != expected { panic("{what} got {got}, and not {expected}") }
}

fn main() {
  server = built.start_with_little_memory()
  owner = built.log_in("olga")
  filling.set_up(owner)
  (booked, logged, canceled) = (book(owner, "Booked"), book(owner, "Logged"), book(owner, "Off"))
  check("a log", log(owner, logged), "200")
  check("a cancellation", cancel(owner, canceled), "200")
  _ = filling.book_until_full(owner)

  // The trips aren't Hal's.
  hal = built.log_in("hal")
  check("Hal's log", log(hal, booked), "507 memory")
  check("Hal's cancellation", cancel(hal, booked), "403 not_your_trip")
  check("Hal's reinstating", reinstate(hal, booked), "403 not_your_trip")

  gus = built.log_in("gus")
  check("reinstating a booked trip", reinstate(gus, booked), "200")
  check("reinstating a logged trip", reinstate(gus, logged), "409 logged")
  check("reinstating a canceled trip", reinstate(gus, canceled), "507 memory")

  _ = exec.stop(server, :kill, 0s)
}
