// Runs random seasons through the server and through a slow, plain model, and compares every
// answer. The model is written from SPEC.md and NOTES.md, and calls none of the server's code.
import json { Json }
import random { Rng }
import server/scenarios { Reply, TestClient }
import ./bodies { terms }
import ./scenes {
  Counts, entry_for, log_in_owner, path_of_repeated, refusal, register, reinstate, sell, set_seats,
  take_off, with_server,
}

with scenarios

const permits: List<Text> = ["forest", "park", "tribal"]
const people: List<Text> = ["ann", "bo", "cy", "gus", "hal"]
const dates: List<Text> = ["2027-12-30", "2027-12-31", "2028-01-01"]
const years: List<Text> = ["2027", "2028"]
const names: List<Text> = ["Trip", "trip"]

data Group is Json { guides: List<Text>, clients: List<Text> }
data Stop is Json { date: Text, permit: Text, overnight: Bool, left_before: List<Text> }
data Journey is Json { party: Group, landings: List<Stop>, open_seats: Int = 0 }

// `as_booked` is the route as it was last booked or rerouted.
data Trip {
  path: Text = "",
  name: Text,
  route: Journey,
  as_booked: Journey,
  log: Journey? = none,
  is_canceled: Bool = false,
}

// Its journey has just one landing.
data Emergency { id: Text, journey: Journey, is_void: Bool = false }

data Limit { allotment: Int, max_group: Int }
data Underuse is Json { keep_percent: Int, headroom_percent: Int, review_seasons: Int }
data ShownPermit is Json { underuse: Underuse? = none }

data Model {
  trips: List<Trip> = [],
  emergencies: List<Emergency> = [],
  limits: Map<(Text, Text), Limit> = Map(),
  rules: Map<Text, Underuse> = Map(),
}

data Later is Json { year: Int, projected: Int, granted: Int?, assumed_use: Int }

data Outlook is Json {
  permit: Text,
  allotment: Int,
  use: Int,
  more_days_to_keep: Int,
  later: List<Later>,
}

fn is_there(journey: Journey, who: Text, at: Int) -> Bool {
  (journey.party.guides + journey.party.clients).has(who)
    and not journey.landings[..at + 1].any(stop => stop.left_before.has(who))
}

fn group_at(journey: Journey, at: Int) -> Int {
  people.count(who => is_there(journey, who, at)) + journey.open_seats
}

fn lacks_guide(journey: Journey) -> Bool {
  for at in 0..journey.landings.size {
    if not journey.party.guides.any(who => is_there(journey, who, at)) { return true }
  }

  false
}

fn uses_day(journey: Journey, permit: Text, date: Text, who: Text) -> Bool {
  if journey.party.guides.has(who) and permit != "tribal" { return false }
  for at, stop in journey.landings {
    if permit == "forest" and not stop.overnight { continue }
    if stop.permit == permit and stop.date == date and is_there(journey, who, at) { return true }
  }

  false
}

fn Trip.is_booked(self) -> Bool { not @is_canceled and @log is none }

// A log replaces the route.
fn Trip.journey(self) -> Journey { @log else @route }

// The journeys that trips are charged for.
fn Model.trip_journeys(self, only_landed: Bool = false) -> List<Journey> {
  @trips
    .filter(trip => not trip.is_canceled and (trip.log is not none or not only_landed))
    .map(trip => trip.journey())
}

fn Model.emergency_journeys(self) -> List<Journey> {
  @emergencies.filter(emergency => not emergency.is_void).map(emergency => emergency.journey)
}

// Each open seat is a client of its own, who never leaves.
fn Model.held(self, permit: Text, year: Text) -> Int {
  @trips.filter(trip => trip.is_booked()).sum(trip => {
    alone = Journey {
      party: Group { guides: [], clients: ["seat"] },
      landings: trip.route.landings,
    }

    trip.route.open_seats
      * dates.count(date => date.starts_with(year) and uses_day(alone, permit, date, "seat"))
  })
}

fn Model.charged(self, permit: Text, year: Text) -> Int {
  @days(permit, year) + @held(permit, year)
}

// The days that named people use.
fn Model.days(self, permit: Text, year: Text, only_landed: Bool = false) -> Int {
  journeys = @trip_journeys(only_landed) + @emergency_journeys()
  dates.filter(date => date.starts_with(year)).sum(date => {
    people.count(who => journeys.any(journey => uses_day(journey, permit, date, who)))
  })
}

fn Model.without_emergencies(self) -> Model { Model { ..self, emergencies: [] } }

fn largest_group(journey: Journey, permit: Text, year: Text) -> Int {
  var largest = 0
  for at, stop in journey.landings {
    if stop.permit == permit and stop.date.starts_with(year) {
      largest = max(largest, group_at(journey, at))
    }
  }

  largest
}

// Whether a route has a day that's only charged for emergencies so far.
fn Model.takes_emergency_day(self, route: Journey, permit: Text, year: Text) -> Bool {
  dates.filter(date => date.starts_with(year)).any(date => people.any(who => {
    uses_day(route, permit, date, who)
      and @emergency_journeys().any(journey => uses_day(journey, permit, date, who))
      and not @trip_journeys().any(journey => uses_day(journey, permit, date, who))
  }))
}

// Saves the trip and returns true if the limits allow it. `at` may be one past the last.
fn Model.try_trip(edit self, at: Int, trip: Trip) -> Bool {
  var next = copy self
  if at == @trips.size { next.trips.push(trip) } else { next.trips[at] = trip }

  for (permit, year), limit in @limits {
    if next.charged(permit, year) > max(limit.allotment, @charged(permit, year)) { return false }
    is_over = next.charged(permit, year) > limit.allotment
    if is_over and trip.log is none and @takes_emergency_day(trip.route, permit, year) {
      return false
    }

    var max_group = limit.max_group
    if trip.log is not none {
      last_log = @trips[at].log else trip.route
      max_group = max(
        max_group,
        max(largest_group(trip.route, permit, year), largest_group(last_log, permit, year)),
      )
    }

    if largest_group(trip.journey(), permit, year) > max_group { return false }
  }

  self = next
  true
}

// `uses` has each year's use, and `year` is the one that has just ended.
fn Model.next_allotment(self, permit: Text, held: Int, uses: Map<Int, Int>, year: Int) -> Int {
  rule = @rules.get(permit) else return held
  var best = 0
  for ago in 0..rule.review_seasons { best = max(best, uses.get(year - ago) else 0) }

  if best * 100 >= held * rule.keep_percent { return held }
  var days = 0
  while days < held and days * 100 < best * 100 + best * rule.headroom_percent { days += 1 }

  days
}

fn Model.outlook(self, permit: Text, year: Int, ahead: Int, only_landed: Bool) -> Outlook? {
  allotment = (try @limits.get((permit, "{year}"))).allotment
  var uses = Map<Int, Int>()
  for past in 2027..=year { uses[past] = @days(permit, "{past}", only_landed) }

  use = uses[year]
  var busier = copy uses
  while @next_allotment(permit, allotment, busier, year) < allotment { busier[year] += 1 }

  var later = List<Later>(), held = allotment
  for next in year + 1..=year + ahead {
    projected = @next_allotment(permit, held, uses, next - 1)
    granted = @limits.get((permit, "{next}"))?.allotment
    held = granted else projected
    uses[next] = max(min(use, held), @days(permit, "{next}", only_landed))
    later.push(Later { year: next, projected, granted, assumed_use: uses[next] })
  }

  Outlook { permit, allotment, use, more_days_to_keep: busier[year] - use, later }
}

fn pick(edit rng: Rng, choices: [Text]) -> Text { choices[rng.below(choices.size)] }

fn any_journey(edit rng: Rng, landing_count: Int) -> Journey {
  var present = copy people
  rng.shuffle(edit present)
  present.truncate(2 + rng.below(3))
  guide_count = 1 + rng.below(2)
  party = Group { guides: present[..guide_count], clients: present[guide_count..] }

  rng.shuffle(edit present)  // Guides are as likely to leave first as clients.
  var landings = List<Stop>()
  for date in List.filled_by(landing_count, _ => pick(edit rng, dates)).sorted() {
    var left_before = List<Text>()
    if rng.below(4) == 0 and present.pop() is some(leaver) { left_before.push(leaver) }
    landings.push(Stop {
      date,
      permit: pick(edit rng, permits),
      overnight: rng.below(2) == 0,
      left_before,
    })
  }

  Journey { party, landings }
}

// One of the routes, logs or emergencies on record. There has to be a trip.
fn earlier_journey(model: Model, edit rng: Rng) -> Journey {
  at = rng.below(model.trips.size + model.emergencies.size)
  trip = model.trips.get(at) else return model.emergencies[at - model.trips.size].journey
  match rng.below(4) {
    0 => trip.journey()
    1 => trip.as_booked
    else => trip.route
  }
}

// Half are new. The rest are an earlier one again, some with one small difference.
fn next_journey(model: Model, edit rng: Rng) -> Journey {
  landing_count = rng.below(5)
  if model.trips.is_empty() or rng.below(2) == 0 {
    fresh = any_journey(edit rng, landing_count)
    return Journey { ..fresh, open_seats: rng.below(2) * rng.below(4) }
  }

  var journey = earlier_journey(model, edit rng)
  match rng.below(8) {
    0 => journey.party.guides.reverse()
    1 => journey.party.clients.reverse()
    2 => _ = journey.landings.pop()
    3 => for edit stop in journey.landings { stop.overnight = true }
    4 => journey.open_seats = rng.below(3)
    else => {}
  }

  journey
}

fn Journey.body(self) -> json.Writer {
  json.object().put("party", @party).put("landings", @landings)
}

fn Journey.plan(self, name: Text) -> Text {
  @body().put("name", name).put("open_seats", @open_seats).finish()
}

fn set_limit(edit model: Model, edit rng: Rng, owner: TestClient, permit: Text, year: Text) {
  limit = Limit { allotment: rng.below(10), max_group: 2 + rng.below(4) }
  reply = owner.put("/permits/{permit}/seasons/{year}", terms(limit.allotment, limit.max_group))
  expect reply.status() == if model.limits.has((permit, year)) { 200 } else { 201 }
  model.limits[(permit, year)] = limit
}

// Any emergency may be voided later, so a route mustn't overbook a season even without them.
fn expect_trips_alone_fit(before: Model, after: Model) {
  (was, now) = (before.without_emergencies(), after.without_emergencies())
  for (permit, year), limit in after.limits {
    expect now.charged(permit, year) <= max(limit.allotment, was.charged(permit, year))
  }
}

fn expect_no_guide(reply: Reply) { expect refusal(reply) == "400 no_guide" }

fn submit(edit model: Model, owner: TestClient, name: Text, route: Journey) {
  reply = owner.post("/trips", route.plan(name))
  if lacks_guide(route) { return expect_no_guide(reply) }
  for trip in model.trips {
    if not trip.is_canceled
        and trip.name == name
        and (trip.route == route or trip.as_booked == route) {
      expect path_of_repeated(reply) == trip.path
      return
    }
  }

  before = copy model
  fits = model.try_trip(model.trips.size, Trip { name, route, as_booked: route })
  expect reply.status() == if fits { 201 } else { 409 }
  expect_trips_alone_fit(before, model)
  if fits {
    model.trips[model.trips.size - 1].path = "/trips/{reply.text_at("id")}"
  } else {
    expect reply.text_at("error") == "does_not_fit"
  }
}

fn record_emergency(edit model: Model, edit rng: Rng, owner: TestClient, trip: Text) {
  var journey = any_journey(edit rng, 1)
  journey.landings[0].left_before = []
  Stop { date, permit, overnight, .. } = journey.landings[0]
  body = json.object().put("date", date).put("permit", permit).put("overnight", overnight)
  reply = owner.post("{trip}/emergencies", body.put("party", journey.party).finish())
  expect reply.status() == 201
  model.emergencies.push(Emergency { id: reply.text_at("emergency.id"), journey })
}

fn take_step(edit model: Model, edit rng: Rng, owner: TestClient) {
  (kind, name) = (rng.below(12), pick(edit rng, names))
  journey = next_journey(model, edit rng)
  if kind is 0 | 1 | 10 | 11 or model.trips.is_empty() {
    return submit(edit model, owner, name, journey)
  }

  if kind == 2 {
    (permit, year) = (pick(edit rng, permits), pick(edit rng, years))
    return set_limit(edit model, edit rng, owner, permit, year)
  }

  at = rng.below(model.trips.size + model.emergencies.size)
  if at >= model.trips.size {
    edit mistake = model.emergencies[at - model.trips.size]
    expect owner.post("/emergencies/{mistake.id}/void", "").status() == 200
    mistake.is_void = true
    return
  }

  trip = copy model.trips[at]
  is_booked = trip.is_booked()
  match kind {
    3 => record_emergency(edit model, edit rng, owner, trip.path)
    4 => {
      expect owner.post("{trip.path}/cancel", "").status() == if is_booked { 200 } else { 409 }
      if is_booked { model.trips[at].is_canceled = true }
    }
    5 | 6 => {
      reply = owner.put(trip.path, journey.plan(name))
      if lacks_guide(journey) { return expect_no_guide(reply) }

      sold = trip.route.party.clients.filter(who => not trip.as_booked.party.clients.has(who))
      left_out = sold.filter(who => not journey.party.clients.has(who))
      if is_booked and not left_out.is_empty() {
        expect refusal(reply) == "409 seat_sold"
        expect json.decode<List<Text>>(reply.json_at("people")) == left_out
        return
      }

      before = copy model
      fits =
        is_booked and model.try_trip(at, Trip { ..trip, name, route: journey, as_booked: journey })
      expect reply.status() == if fits { 200 } else { 409 }
      expect_trips_alone_fit(before, model)
    }
    else => {
      if kind != 7 and rng.below(2) == 0 {
        return log_without_party(edit model, edit rng, owner, at, journey.landings)
      }

      log = Journey { ..if kind == 7 { trip.route } else { journey }, open_seats: 0 }
      fits = not trip.is_canceled and model.try_trip(at, Trip { ..trip, log: log })
      reply = owner.put("{trip.path}/log", log.body().finish())
      expect reply.status() == if fits { 200 } else { 409 }

      // Whatever has happened since it was booked, a trip that went to plan can be logged.
      if kind == 7 and is_booked { expect fits }
    }
  }
}

// The party is left out or null, and it's judged as if the one on record had been sent.
fn log_without_party(
  edit model: Model,
  edit rng: Rng,
  owner: TestClient,
  at: Int,
  landings: List<Stop>,
) {
  trip = copy model.trips[at]
  var body = json.object().put("landings", landings)
  no_party: Group? = none
  if rng.below(2) == 0 { body = body.put("party", no_party) }
  reply = owner.put("{trip.path}/log", body.finish())

  party = trip.journey().party
  leavers = landings.flat_map(stop => stop.left_before)
  if trip.is_canceled {
    expect refusal(reply) == "409 canceled"
  } else if leavers.any(who => not (party.guides + party.clients).has(who)) {
    expect refusal(reply) == "400 leaver_not_in_party"
  } else if model.try_trip(at, Trip { ..trip, log: Journey { party, landings } }) {
    expect reply.status() == 200 and json.decode<Group>(reply.json_at("log.party")) == party
  } else {
    expect refusal(reply) == "409 does_not_fit"
  }
}

fn sell_seat(edit model: Model, owner: TestClient, at: Int, who: Text) {
  edit trip = model.trips[at]
  reply = sell(owner, trip.path, who)
  if trip.route.party.clients.has(who) {
    expect reply.status() == 200
  } else if trip.route.party.guides.has(who) {
    expect refusal(reply) == "400 listed_twice"
  } else if trip.route.open_seats == 0 {
    expect refusal(reply) == "409 trip_full"
  } else {
    expect reply.status() == 200
    trip.route.party.clients.push(who)
    trip.route.open_seats -= 1
  }
}

fn remove_client(edit model: Model, owner: TestClient, at: Int, who: Text) {
  var trip = model.trips[at]
  reply = take_off(owner, trip.path, who)
  is_client = trip.route.party.clients.has(who)
  expect reply.status() == if is_client { 200 } else { 404 }
  if not is_client { return }

  trip.route.party.clients.retain(client => client != who)
  for edit stop in trip.route.landings { stop.left_before.retain(leaver => leaver != who) }

  reopened = Journey { ..trip.route, open_seats: trip.route.open_seats + 1 }
  if not model.try_trip(at, Trip { ..trip, route: reopened }) { model.trips[at] = trip }
}

fn change_open_seats(edit model: Model, owner: TestClient, at: Int, open_seats: Int) {
  var trip = model.trips[at]
  reply = set_seats(owner, trip.path, open_seats)
  is_higher = open_seats > trip.route.open_seats
  trip.route.open_seats = open_seats
  if is_higher {
    expect reply.status() == if model.try_trip(at, trip) { 200 } else { 409 }
  } else {
    expect reply.status() == 200
    model.trips[at] = trip
  }
}

// Changes who is on one of the booked trips, if there is one.
fn change_seats(edit model: Model, edit rng: Rng, owner: TestClient) {
  booked = List.filled_by(model.trips.size, at => at).filter(at => model.trips[at].is_booked())
  at = rng.choice(booked) else return
  before = copy model
  match rng.below(3) {
    0 => sell_seat(edit model, owner, at, pick(edit rng, people))
    1 => remove_client(edit model, owner, at, pick(edit rng, people))
    else => change_open_seats(edit model, owner, at, rng.below(4))
  }

  trip = model.trips[at]
  expect json.decode<Journey>(owner.get(trip.path).json_at("route")) == trip.route
  expect_trips_alone_fit(before, model)
}

// Asks for one of the trips to be reinstated. Half the time it's picked from the canceled ones.
fn reinstate_one(edit model: Model, edit rng: Rng, owner: TestClient) {
  only_canceled = rng.below(2) == 0
  choices = List
    .filled_by(model.trips.size, at => at)
    .filter(at => { model.trips[at].is_canceled or not only_canceled })

  at = rng.choice(choices) else return
  trip = copy model.trips[at]
  reply = reinstate(owner, trip.path)
  if trip.log is not none {
    expect refusal(reply) == "409 logged"
    return
  }

  if trip.is_canceled {
    for other in model.trips {
      if not other.is_canceled
          and other.name == trip.name
          and [other.route, other.as_booked].any(it => it == trip.route or it == trip.as_booked) {
        expect path_of_repeated(reply) == other.path
        return
      }
    }

    before = copy model
    if not model.try_trip(at, Trip { ..trip, is_canceled: false }) {
      expect refusal(reply) == "409 does_not_fit"
      return
    }

    expect_trips_alone_fit(before, model)
  }

  expect reply.status() == 200 and reply.text_at("status") == "booked"
  expect json.decode<Journey>(reply.json_at("route")) == trip.route
}

// Enters a permit, or sends it again. A rule that's left out or null stays as it was, and one
// that's sent replaces the whole of the last.
fn set_permit(edit model: Model, edit rng: Rng, owner: TestClient, permit: Text) -> Int {
  method = json.object()
    .put("counts", if permit == "forest" { "overnight_camps" } else { "any_landing" })
    .put("counts_guides", permit == "tribal")
  var body = json.object().put("manager", "Manager").object("method", method)
  no_rule: Underuse? = none
  match rng.below(8) {
    0 => {}
    1 => body = body.put("underuse", no_rule)
    2 => {
      keep_percent = rng.below(2) * 70
      model.rules[permit] = Underuse { keep_percent, headroom_percent: 0, review_seasons: 1 }
      body = body.object("underuse", json.object().put("keep_percent", keep_percent))
    }
    else => {
      model.rules[permit] = Underuse {
        keep_percent: 50 + rng.below(51),
        headroom_percent: rng.below(3) * 25,
        review_seasons: 1 + rng.below(3),
      }

      body = body.put("underuse", model.rules[permit])
    }
  }

  reply = owner.put("/permits/{permit}", body.finish())
  expect json.decode<ShownPermit>(reply.body).underuse == model.rules.get(permit)
  reply.status()
}

fn compare_projection(model: Model, edit rng: Rng, owner: TestClient) {
  (year, ahead, counting) =
    (2026 + rng.below(3), 1 + rng.below(5), pick(edit rng, ["charged", "landed"]))
  reply = owner.get("/seasons/{year}/projection?years={ahead}&counting={counting}")
  expect json.decode<List<Outlook>>(reply.json_at("permits"))
    == permits.filter_map(permit => model.outlook(permit, year, ahead, counting == "landed"))
}

test "the server accepts, refuses, counts and projects just as a plain model does" {
  set_time_limit(5m)
  seed = each(0..40)
  with_server(() => {
    owner = log_in_owner()
    var model = Model {}, rng = random.new(seed)
    for id in people { register(owner, id) }

    for id in permits {
      expect set_permit(edit model, edit rng, owner, id) == 201
      for year in years { set_limit(edit model, edit rng, owner, id, year) }
    }

    for _ in 0..72 {
      take_step(edit model, edit rng, owner)
      if rng.below(2) == 0 { change_seats(edit model, edit rng, owner) }
      if rng.below(4) == 0 { reinstate_one(edit model, edit rng, owner) }
      if rng.below(10) == 0 {
        permit = pick(edit rng, permits)
        expect set_permit(edit model, edit rng, owner, permit) == 200
      }

      compare_projection(model, edit rng, owner)
      for year in years {
        report = owner.get("/seasons/{year}")
        for permit in permits {
          expect json.decode<Counts>(entry_for(report, permit)) == Counts {
            charged: model.charged(permit, year),
            held: model.held(permit, year),
            landed: model.days(permit, year, only_landed: true),
          }
        }
      }
    }
  })
}
