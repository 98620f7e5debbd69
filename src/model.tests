// Runs random seasons through the server and through a slow, plain model, and compares every
// answer. The model is written from SPEC.md and NOTES.md, and calls none of the server's code.
import json { Json }
import random { Rng }
import server/scenarios { TestClient }
import ./scenes { log_in_owner, person, terms, with_server }

with scenarios

const permits: List<Text> = ["forest", "park", "tribal"]
const people: List<Text> = ["ann", "bo", "cy", "gus", "hal"]
const dates: List<Text> = ["2027-12-30", "2027-12-31", "2028-01-01"]
const years: List<Text> = ["2027", "2028"]

data Group is Json { guides: List<Text>, clients: List<Text> }
data Stop is Json { date: Text, permit: Text, overnight: Bool, left_before: List<Text> }
data Journey { party: Group, landings: List<Stop> }

// `path` is empty for an emergency, and `void_path` for a trip.
data Entry {
  path: Text = "",
  void_path: Text = "",
  route: Journey,
  actual: Journey? = none,
  is_dropped: Bool = false,
}

data Limit { allotment: Int, max_group: Int }
data Model { entries: List<Entry> = [], limits: Map<(Text, Text), Limit> = Map() }

fn is_there(journey: Journey, who: Text, at: Int) -> Bool {
  (journey.party.guides + journey.party.clients).has(who)
    and not journey.landings[..at + 1].any(stop => stop.left_before.has(who))
}

fn group_at(journey: Journey, at: Int) -> Int { people.count(who => is_there(journey, who, at)) }

fn counts(journey: Journey, permit: Text, date: Text, who: Text) -> Bool {
  if journey.party.guides.has(who) and permit != "tribal" { return false }
  for at, stop in journey.landings {
    if permit == "forest" and not stop.overnight { continue }
    if stop.permit == permit and stop.date == date and is_there(journey, who, at) { return true }
  }

  false
}

fn Model.days(self, permit: Text, year: Text, only_landed: Bool = false) -> Int {
  live =
    @entries.filter(entry => not entry.is_dropped and (entry.actual is not none or not only_landed))
  dates.filter(date => date.starts_with(year)).sum(date => {
    people.count(who => live.any(entry => counts(entry.actual else entry.route, permit, date, who)))
  })
}

fn largest_group(journey: Journey, permit: Text, year: Text) -> Int {
  var largest = 0
  for at, stop in journey.landings {
    if stop.permit == permit and stop.date.starts_with(year) {
      largest = max(largest, group_at(journey, at))
    }
  }

  largest
}

// Saves the entry and returns true if the limits allow it. `at` may be one past the last.
fn Model.try_trip(edit self, at: Int, entry: Entry) -> Bool {
  var next = copy self
  if at == @entries.size { next.entries.push(entry) } else { next.entries[at] = entry }

  for (permit, year), limit in @limits {
    if next.days(permit, year) > max(limit.allotment, @days(permit, year)) { return false }

    var max_group = limit.max_group
    if entry.actual is not none {
      last_log = @entries[at].actual else entry.route
      max_group = max(
        max_group,
        max(largest_group(entry.route, permit, year), largest_group(last_log, permit, year)),
      )
    }

    if largest_group(entry.actual else entry.route, permit, year) > max_group { return false }
  }

  self = next
  true
}

fn pick(edit rng: Rng, choices: [Text]) -> Text { choices[rng.below(choices.size)] }

fn any_journey(edit rng: Rng, landing_count: Int) -> Journey {
  var present = copy people
  rng.shuffle(edit present)
  present.truncate(2 + rng.below(3))
  guide_count = 1 + rng.below(2)
  party = Group { guides: present[..guide_count], clients: present[guide_count..] }

  var landings = List<Stop>()
  for date in List.filled_by(landing_count, _ => pick(edit rng, dates)).sorted() {
    var left_before = List<Text>()
    if rng.below(4) == 0 and present.pop() is some(leaver) { left_before.push(leaver) }
    landings.push(Stop {
      date,
      permit: pick(edit rng, permits),
      overnight: rng.below(2) == 0,
      left_before,
    })
  }

  Journey { party, landings }
}

fn Journey.body(self) -> json.Writer {
  json.object().put("party", @party).put("landings", @landings)
}

fn set_limit(edit model: Model, edit rng: Rng, owner: TestClient, permit: Text, year: Text) {
  limit = Limit { allotment: rng.below(10), max_group: 2 + rng.below(4) }
  reply = owner.put("/permits/{permit}/seasons/{year}", terms(limit.allotment, limit.max_group))
  expect reply.status() == if model.limits.has((permit, year)) { 200 } else { 201 }
  model.limits[(permit, year)] = limit
}

fn submit(edit model: Model, owner: TestClient, route: Journey) {
  reply = owner.post("/trips", route.body().put("name", "Trip").finish())
  fits = model.try_trip(model.entries.size, Entry { route })
  expect reply.status() == if fits { 201 } else { 409 }
  if fits {
    model.entries[model.entries.size - 1].path = "/trips/{reply.text_at("id")}"
  }
}

fn record_emergency(edit model: Model, edit rng: Rng, owner: TestClient, trip: Text) {
  var journey = any_journey(edit rng, 1)
  journey.landings[0].left_before = []
  Stop { date, permit, overnight, .. } = journey.landings[0]
  body = json.object().put("date", date).put("permit", permit).put("overnight", overnight)
  reply = owner.post("{trip}/emergencies", body.put("party", journey.party).finish())
  expect reply.status() == 201
  void_path = "/emergencies/{reply.text_at("emergency.id")}/void"
  model.entries.push(Entry { void_path, route: journey, actual: journey })
}

fn take_step(edit model: Model, edit rng: Rng, owner: TestClient) {
  (kind, landing_count) = (rng.below(10), rng.below(5))
  journey = any_journey(edit rng, landing_count)
  if kind < 2 or model.entries.is_empty() { return submit(edit model, owner, journey) }
  if kind == 2 {
    (permit, year) = (pick(edit rng, permits), pick(edit rng, years))
    return set_limit(edit model, edit rng, owner, permit, year)
  }

  at = rng.below(model.entries.size)
  entry = copy model.entries[at]
  if entry.path.is_empty() {
    expect owner.post(entry.void_path, "").status() == 200
    model.entries[at].is_dropped = true
    return
  }

  is_open = not entry.is_dropped and entry.actual is none
  match kind {
    3 => record_emergency(edit model, edit rng, owner, entry.path)
    4 => {
      expect owner.post("{entry.path}/cancel", "").status() == if is_open { 200 } else { 409 }
      if is_open { model.entries[at].is_dropped = true }
    }
    5 | 6 => {
      fits = is_open and model.try_trip(at, Entry { ..entry, route: journey })
      reply = owner.put(entry.path, journey.body().put("name", "Trip").finish())
      expect reply.status() == if fits { 200 } else { 409 }
    }
    else => {
      log = if kind == 7 { entry.route } else { journey }
      fits = not entry.is_dropped and model.try_trip(at, Entry { ..entry, actual: log })
      reply = owner.put("{entry.path}/log", log.body().finish())
      expect reply.status() == if fits { 200 } else { 409 }

      // Whatever has happened since it was booked, a trip that went to plan can be logged.
      if kind == 7 and is_open { expect fits }
    }
  }
}

const with_guides: Str =
  `{"manager":"Tribe","method":{"counts":"any_landing","counts_guides":true}}`

test "the server accepts, refuses and counts just as a plain model does" {
  set_time_limit(5m)
  seed = each(0..40)
  with_server(() => {
    owner = log_in_owner()
    var model = Model {}, rng = random.new(seed)
    for id in people { expect owner.post("/people", person(id)).status() == 201 }

    for (id, permit) in [
      ("forest", scenes.forest),
      ("park", scenes.park),
      ("tribal", with_guides),
    ] {
      expect owner.put("/permits/{id}", permit).status() == 201
      for year in years { set_limit(edit model, edit rng, owner, id, year) }
    }

    for _ in 0..60 {
      take_step(edit model, edit rng, owner)
      for year in years {
        report = owner.get("/seasons/{year}")
        for i, permit in permits {
          expect report.int_at("permits.{i}.charged") == model.days(permit, year)
          expect report.int_at("permits.{i}.landed") == model.days(permit, year, only_landed: true)
        }
      }
    }
  })
}
