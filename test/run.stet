// Runs the built server with the largest trips that it allows, for what a simulation can't show:
// real files, and the real limits on a request's size and CPU time.
import exec
import json { Json }
import settings
import time
import unix
import web

data Login is Json { name: Text, password: Text }
data Session is Json { token: Text }
data Party is Json { guides: List<Text>, clients: List<Text> }
data Landing is Json { date: time.Date, permit: Text, place: Text }
data Plan is Json { name: Text, party: Party, landings: List<Landing> }
data Trip is Json { id: Text }
data Usage is Json { charged: Int, landed: Int }
data Report is Json { permits: List<Usage> }
data Later is Json { projected: Int }
data Projection is Json { later: List<Later> }
data Projections is Json { permits: List<Projection> }

const permit: Str = """
  \{"manager": "Tribe", "method": \{"counts": "any_landing", "counts_guides": true},
   "underuse": \{"keep_percent": 70, "review_seasons": 20}}
  """

// Starts the server, and waits until it says that it's ready.
fn start() -> exec.Child {
  program = settings.program("PROGRAM") else panic("PROGRAM isn't set")
  options = exec.Start {
    output: :pipe,
    error: :inherit,
    overrides: exec.any_environment(),
    settings: [
      exec.EnvVar { name: "OWNER_NAME", value: "olga" },
      exec.EnvVar { name: "OWNER_PASSWORD", value: "a long password" },
    ],
  }

  :started(server) = exec.start(program, options) else panic("the server didn't start")
  if Exec.stream(server, :output)?.next() is none { panic("the server didn't start") }
  server
}

fn put(api: web.Client, path: Url, body: Str) {
  _ = api.request(path, web.Request {
    method: "PUT",
    body: :bytes("application/json", copy body.bytes),
  })
}

fn longest_id(number: Int) -> Text { number.zero_pad(40) }

fn party_of(size: Int) -> Party {
  ids = List.filled_by(size, i => longest_id(i))
  Party { guides: ids[..size / 2], clients: ids[size / 2..] }
}

fn daily_landings(permit_id: Text, count: Int) -> List<Landing> {
  List.filled_by(count, i => {
    date = time.Date.of(2027, 1, 1)?.plus_days(i) else panic("that's in 2027")
    Landing { date, permit: permit_id, place: "x".repeat(200) }
  })
}

// Books a trip on one permit, and then reroutes and logs it onto others, so that every day moves.
fn run_trip(api: web.Client, people: Int, landings: Int) {
  party = party_of(people)
  plans = List.filled_by(2, i => Plan {
    name: "Long",
    party,
    landings: daily_landings(longest_id(i), landings),
  })

  id = api.post_json<Trip>("/trips", json.encode(plans[0])).id
  put(api, "/trips/{id}", json.encode(plans[1]))
  put(
    api,
    "/trips/{id}/log",
    json.object().put("landings", daily_landings(longest_id(2), landings)).finish(),
  )

  emergency =
    json.object().put("date", "2027-12-01").put("permit", longest_id(2)).put("party", party)
  _ = api.post_json<json.Tree>(
    "/trips/{id}/emergencies",
    emergency.put("what_happened", "x".repeat(10_000)).finish(),
  )
}

fn main() {
  url = settings.url("URL") else panic("URL isn't set")
  var api = web.Client { site: web.site(url) }, server = start()
  login = Login { name: "olga", password: "a long password" }
  token = api.post_json<Session>("/login", json.encode(login)).token
  api.auth = web.bearer_from_secret(copy token, url)

  for i in 0..3 {
    put(api, "/permits/{longest_id(i)}", permit)
    put(api, "/permits/{longest_id(i)}/seasons/2027", `{"allotment": 1000000, "max_group": 200}`)
  }

  for i in 0..200 {
    person = json.object().put("id", longest_id(i)).put("name", "x".repeat(200))
    _ = api.post_json<json.Tree>("/people", person.finish())
  }

  run_trip(api, people: 200, landings: 25)
  run_trip(api, people: 25, landings: 200)

  _ = exec.stop(server, :kill, 0s)
  server = start()

  // The trips share 25 people on 25 dates, and the emergencies add 200 people on one date.
  days = 5_000 + 5_000 - 25 * 25 + 200
  unused = Usage { charged: 0, landed: 0 }
  report = api.get_json<Report>("/seasons/2027")
  if report.permits != [unused, unused, Usage { charged: days, landed: days }] {
    panic("the days are miscounted")
  }

  projections = api.get_json<Projections>("/seasons/2027/projection?years=20")
  if projections.permits[2].later != List.filled(20, Later { projected: days }) {
    panic("the projection is wrong")
  }

  // On Windows, :term is a kill.
  stopped = exec.stop(server, :term, 10s)
  if stopped is not :exited(0) and Process.system() is not :windows {
    panic("the server didn't stop cleanly")
  }
}
