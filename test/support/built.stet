// Helpers for the scripts that run the built server.
import exec
import json { Json }
import settings
import time
import web

data Login is Json { name: Text, password: Text }
data Session is Json { token: Text }

// A trip, a person or an emergency, of which only the id is read.
pub data Row is Json { id: Text }

pub data Usage is Json { charged: Int, landed: Int, held: Int = 0 }
pub data Report is Json { permits: List<Usage> }

pub data Party is Json { guides: List<Text>, clients: List<Text> }
pub data Landing is Json { date: time.Date, permit: Text, place: Text }
pub data Plan is Json { name: Text, party: Party, landings: List<Landing>, open_seats: Int = 0 }

// Every account has this one.
pub const password: Setting = "a long password"

const permit: Str = """
  \{"manager": "Tribe", "method": \{"counts": "any_landing", "counts_guides": true},
   "underuse": \{"keep_percent": 70, "review_seasons": 20}}
  """

// Starts the server, and waits until it says that it's ready.
pub fn start(more_settings: [exec.EnvVar] = []) -> exec.Child {
  program = settings.program("PROGRAM") else panic("PROGRAM isn't set")
  owner: List<exec.EnvVar> = [
    exec.EnvVar { name: "OWNER_NAME", value: "olga" },
    exec.EnvVar { name: "OWNER_PASSWORD", value: password },
  ]

  options = exec.Start {
    output: :pipe,
    error: :inherit,
    overrides: exec.any_environment(),
    settings: owner + more_settings,
  }

  :started(server) = exec.start(program, options) else panic("the server didn't start")
  if Exec.stream(server, :output)?.next() is none { panic("the server didn't start") }
  server
}

pub fn start_with_little_memory() -> exec.Child {
  start([exec.EnvVar { name: "STET_MEMORY", value: "128M" }])
}

pub fn log_in(name: Text) -> web.Client {
  url = settings.url("URL") else panic("URL isn't set")
  var api = web.Client { site: web.site(url) }
  token = api.post_json<Session>("/login", json.encode(Login {
    name,
    password: copy Str(password),
  })).token

  api.auth = web.bearer_from_secret(copy token, url)
  api
}

pub fn put(api: web.Client, path: Url, body: Str) {
  _ = api.request(path, web.Request {
    method: "PUT",
    body: :bytes("application/json", copy body.bytes),
  })
}

pub fn open_account(owner: web.Client, id: Text) {
  put(owner, "/people/{id}/account", json.object().put("password", password).finish())
}

// Makes a write under an idempotency key, and returns the status and the body of the reply.
pub fn send(api: web.Client, method: Literal, path: Url, key: Text, body: Str) -> (Int, List<u8>) {
  request = web.Request {
    method,
    headers: [("idempotency-key", key)],
    body: :bytes("application/json", copy body.bytes),
  }

  :response(reply) = api.send(path, request) else panic("the server didn't reply")
  (reply.status, reply.full_body())
}

pub fn longest_id(number: Int) -> Text { number.zero_pad(40) }

// Registers everyone in the largest party.
pub fn enter_people(owner: web.Client) {
  for i in 0..200 {
    person = json.object().put("id", longest_id(i)).put("name", "x".repeat(200))
    _ = owner.post_json<json.Tree>("/people", person.finish())
  }
}

// The permit counts any landing, and guides too.
pub fn enter_permit(owner: web.Client, id: Text) { put(owner, "/permits/{id}", permit) }

pub fn enter_terms(owner: web.Client, id: Text, year: Int) {
  put(owner, "/permits/{id}/seasons/{year}", `{"allotment": 1000000, "max_group": 200}`)
}

pub fn party_of(size: Int) -> Party {
  ids = List.filled_by(size, i => longest_id(i))
  Party { guides: ids[..size / 2], clients: ids[size / 2..] }
}

pub fn daily_landings(permit_id: Text, year: Int, count: Int) -> List<Landing> {
  List.filled_by(count, i => {
    date = time.Date.of(year, 1, 1)?.plus_days(i) else panic("that's a date")
    Landing { date, permit: permit_id, place: "x".repeat(200) }
  })
}
