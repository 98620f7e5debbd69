// Runs the built server with the largest trips that it allows, for what a simulation can't show:
// real files, and the real limits on a request's size and CPU time.
import exec
import json { Json }
import unix
import web
import ./support/built {
  Party, Plan, Report, Row, Usage, daily_landings, longest_id, party_of, put,
}

data Repeat is Json { trip: Text }
data Sold is Json { people: List<Text> }
data Later is Json { projected: Int }
data Projection is Json { later: List<Later> }
data Projections is Json { permits: List<Projection> }

fn check_repeat(api: web.Client, plan: Plan, id: Text) {
  body = json.encode(plan).into_bytes()
  request = web.Request { method: "POST", body: :bytes("application/json", body) }
  :response(reply) = api.send("/trips", request) else panic("the server didn't reply")
  if reply.status != 409 or json.decode<Repeat>(reply.full_body()).trip != id {
    panic("a repeat wasn't refused")
  }
}

fn cancel_and_reinstate(api: web.Client, id: Text) {
  _ = api.request("/trips/{id}/cancel", web.Request { method: "POST" })
  _ = api.request("/trips/{id}/reinstate", web.Request { method: "POST" })
}

// Books a trip on one permit, and then reroutes it, logs it and corrects that, each time onto
// another permit, so that every day moves.
fn run_trip(api: web.Client, people: Int, landings: Int) {
  party = party_of(people)
  plans = List.filled_by(2, i => Plan {
    name: "Long",
    party,
    landings: daily_landings(longest_id(i), 2027, landings),
  })

  id = api.post_json<Row>("/trips", json.encode(plans[0])).id
  put(api, "/trips/{id}", json.encode(plans[1]))
  cancel_and_reinstate(api, id)
  check_repeat(api, plans[1], id)
  for i in [0, 2] {
    log = json.object().put("landings", daily_landings(longest_id(i), 2027, landings))
    put(api, "/trips/{id}/log", log.finish())
  }

  emergency =
    json.object().put("date", "2027-12-01").put("permit", longest_id(2)).put("party", party)
  _ = api.post_json<json.Tree>(
    "/trips/{id}/emergencies",
    emergency.put("what_happened", "x".repeat(10_000)).finish(),
  )
}

// Holds every client's place as an open seat, in a year of its own, and ends with one seat sold.
fn run_departure(api: web.Client, year: Int, guides: Int, open_seats: Int, landings: Int) {
  built.enter_terms(api, longest_id(0), year)
  plan = Plan {
    name: "Open",
    party: Party { guides: List.filled_by(guides, i => longest_id(i)), clients: [] },
    landings: daily_landings(longest_id(0), year, landings),
    open_seats,
  }

  id = api.post_json<Row>("/trips", json.encode(plan)).id
  put(api, "/trips/{id}/seats", `{"open_seats": 0}`)
  put(api, "/trips/{id}/seats", json.object().put("open_seats", open_seats).finish())
  for i in 100..102 { put(api, "/trips/{id}/clients/{longest_id(i)}", "") }

  _ = api.request("/trips/{id}/clients/{longest_id(100)}", web.Request { method: "DELETE" })
  cancel_and_reinstate(api, id)
  check_repeat(api, plan, id)

  (status, body) = built.send(api, "PUT", "/trips/{id}", "stale-{year}", json.encode(plan))
  if status != 409 or json.decode<Sold>(body).people != [longest_id(101)] {
    panic("a reroute that leaves out a buyer wasn't refused")
  }
}

fn main() {
  var server = built.start()
  api = built.log_in("olga")
  built.enter_people(api)
  for i in 0..3 {
    built.enter_permit(api, longest_id(i))
    built.enter_terms(api, longest_id(i), 2027)
  }

  run_trip(api, people: 200, landings: 25)
  run_trip(api, people: 25, landings: 200)
  run_departure(api, 2050, guides: 100, open_seats: 100, landings: 25)
  run_departure(api, 2051, guides: 1, open_seats: 24, landings: 200)

  _ = exec.stop(server, :kill, 0s)
  server = built.start()

  // The trips share 25 people on 25 dates, and the emergencies add 200 people on one date.
  days = 5_000 + 5_000 - 25 * 25 + 200
  unused = Usage { charged: 0, landed: 0 }
  report = api.get_json<Report>("/seasons/2027")
  if report.permits != [unused, unused, Usage { charged: days, landed: days }] {
    panic("the days are miscounted")
  }

  for (year, held) in [(2050, 99 * 25), (2051, 23 * 200)] {
    if api.get_json<Report>("/seasons/{year}").permits[0]
        != Usage { charged: 5_000, landed: 0, held } {
      panic("the seats are miscounted")
    }
  }

  projections = api.get_json<Projections>("/seasons/2027/projection?years=20")
  if projections.permits[2].later != List.filled(20, Later { projected: days }) {
    panic("the projection is wrong")
  }

  // On Windows, :term is a kill.
  stopped = exec.stop(server, :term, 10s)
  if stopped is not :exited(0) and Process.system() is not :windows {
    panic("the server didn't stop cleanly")
  }
}
