// Runs random seasons through the server and through a slow, plain model, and compares every
// answer. The model is written from SPEC.md and NOTES.md, and calls none of the server's code.
import json { Json }
import random { Rng }
import server/scenarios { TestClient }
import ./bodies { terms }
import ./scenes {
  Counts, cancel, entry_for, log_in_owner, path_of, path_of_repeated, refusal, register, reinstate,
  sell, set_seats, take_off, with_server,
}

with scenarios

const permits: List<Text> = ["forest", "park", "tribal"]
const people: List<Text> = ["ann", "bo", "cy", "gus", "hal"]
const dates: List<Text> = ["2027-12-30", "2027-12-31", "2028-01-01"]
const years: List<Text> = ["2027", "2028"]
const names: List<Text> = ["Trip", "trip"]

data Group is Json { guides: List<Text>, clients: List<Text> }
data Stop is Json { date: Text, permit: Text, overnight: Bool, left_before: List<Text> }
data Journey is Json { party: Group, landings: List<Stop>, open_seats: Int = 0 }

// `as_booked` is the route as it was last booked or rerouted.
data Trip {
  path: Text = "",
  name: Text,
  route: Journey,
  as_booked: Journey,
  log: Journey? = none,
  is_canceled: Bool = false,
}

// Its journey has just one landing.
data Emergency { id: Text, journey: Journey, is_void: Bool = false }

data Limit { allotment: Int, max_group: Int }
data Underuse is Json { keep_percent: Int, headroom_percent: Int, review_seasons: Int }
data ShownPermit is Json { underuse: Underuse? = none }

data Model {
  trips: List<Trip> = [],
  emergencies: List<Emergency> = [],
  limits: Map<(Text, Text), Limit> = Map(),
  rules: Map<Text, Underuse> = Map(),
}

data Later is Json { year: Int, projected: Int, granted: Int?, assumed_use: Int }

data Outlook is Json {
  permit: Text,
  allotment: Int,
  use: Int,
  more_days_to_keep: Int,
  later: List<Later>,
}

fn is_there(journey: Journey, who: Text, at: Int) -> Bool {
  (journey.party.guides + journey.party.clients).has(who)
    and not journey.landings[..at + 1].any(stop => stop.left_before.has(who))
}

fn group_at(journey: Journey, at: Int) -> Int {
  people.count(who => is_there(journey, who, at)) + journey.open_seats
}

fn lacks_guide(journey: Journey) -> Bool {
  for at in 0..journey.landings.size {
    if not journey.party.guides.any(who => is_there(journey, who, at)) { return true }
  }

  false
}

fn uses_day(journey: Journey, permit: Text, date: Text, who: Text) -> Bool {
  if journey.party.guides.has(who) and permit != "tribal" { return false }
  for at, stop in journey.landings {
    if permit == "forest" and not stop.overnight { continue }
    if stop.permit == permit and stop.date == date and is_there(journey, who, at) { return true }
  }

  false
}

fn Trip.is_booked(self) -> Bool { not @is_canceled and @log is none }

// A log replaces the route.
fn Trip.journey(self) -> Journey { @log else @route }

// The journeys that trips are charged for.
fn Model.trip_journeys(self, only_landed: Bool = false) -> List<Journey> {
  @trips
    .filter(trip => not trip.is_canceled and (trip.log is not none or not only_landed))
    .map(trip => trip.journey())
}

fn Model.emergency_journeys(self) -> List<Journey> {
  @emergencies.filter(emergency => not emergency.is_void).map(emergency => emergency.journey)
}

// Each open seat is a client of its own, who never leaves.
fn Model.held(self, permit: Text, year: Text) -> Int {
  @trips.filter(trip => trip.is_booked()).sum(trip => {
    alone = Journey {
      party: Group { guides: [], clients: ["seat"] },
      landings: trip.route.landings,
    }

    trip.route.open_seats
      * dates.count(date => date.starts_with(year) and uses_day(alone, permit, date, "seat"))
  })
}

fn Model.charged(self, permit: Text, year: Text) -> Int {
  @days(permit, year) + @held(permit, year)
}

// The days that named people use.
fn Model.days(self, permit: Text, year: Text, only_landed: Bool = false) -> Int {
  journeys = @trip_journeys(only_landed) + @emergency_journeys()
  dates.filter(date => date.starts_with(year)).sum(date => {
    people.count(who => journeys.any(journey => uses_day(journey, permit, date, who)))
  })
}

fn Model.without_emergencies(self) -> Model { Model { ..self, emergencies: [] } }

fn largest_group(journey: Journey, permit: Text, year: Text) -> Int {
  var largest = 0
  for at, stop in journey.landings {
    if stop.permit == permit and stop.date.starts_with(year) {
      largest = max(largest, group_at(journey, at))
    }
  }

  largest
}

// Whether a route has a day that's only charged for emergencies so far.
fn Model.takes_emergency_day(self, route: Journey, permit: Text, year: Text) -> Bool {
  dates.filter(date => date.starts_with(year)).any(date => people.any(who => {
    uses_day(route, permit, date, who)
      and @emergency_journeys().any(journey => uses_day(journey, permit, date, who))
      and not @trip_journeys().any(journey => uses_day(journey, permit, date, who))
  }))
}

// The oldest trip that isn't canceled and has this one's name and one of its routes.
fn Model.double_of(self, trip: Trip) -> Trip? {
  @trips.first_where(other => {
    not other.is_canceled
      and other.name == trip.name
      and [other.route, other.as_booked].any(
        route => route == trip.route or route == trip.as_booked
      )
  })
}

// Saves the trip and returns true if the limits allow it. `at` may be one past the last.
fn Model.try_trip(edit self, at: Int, trip: Trip) -> Bool {
  var next = copy self
  if at == @trips.size { next.trips.push(trip) } else { next.trips[at] = trip }

  for (permit, year), limit in @limits {
    if next.charged(permit, year) > max(limit.allotment, @charged(permit, year)) { return false }
    is_over = next.charged(permit, year) > limit.allotment
    if is_over and trip.log is none and @takes_emergency_day(trip.route, permit, year) {
      return false
    }

    var max_group = limit.max_group
    if trip.log is not none {
      last_log = @trips[at].log else trip.route
      max_group = max(
        max_group,
        max(largest_group(trip.route, permit, year), largest_group(last_log, permit, year)),
      )
    }

    if largest_group(trip.journey(), permit, year) > max_group { return false }
  }

  self = next
  true
}

// `uses` has each year's use, and `year` is the one that has just ended.
fn Model.next_allotment(self, permit: Text, held: Int, uses: Map<Int, Int>, year: Int) -> Int {
  rule = @rules.get(permit) else return held
  var best = 0
  for ago in 0..rule.review_seasons { best = max(best, uses.get(year - ago) else 0) }

  if best * 100 >= held * rule.keep_percent { return held }
  var days = 0
  while days < held and days * 100 < best * 100 + best * rule.headroom_percent { days += 1 }

  days
}

fn Model.outlook(self, permit: Text, year: Int, ahead: Int, only_landed: Bool) -> Outlook? {
  allotment = (try @limits.get((permit, "{year}"))).allotment
  var uses = Map<Int, Int>()
  for past in 2027..=year { uses[past] = @days(permit, "{past}", only_landed) }

  use = uses[year]
  var busier = copy uses
  while @next_allotment(permit, allotment, busier, year) < allotment { busier[year] += 1 }

  var later = List<Later>(), held = allotment
  for next in year + 1..=year + ahead {
    projected = @next_allotment(permit, held, uses, next - 1)
    granted = @limits.get((permit, "{next}"))?.allotment
    held = granted else projected
    uses[next] = max(min(use, held), @days(permit, "{next}", only_landed))
    later.push(Later { year: next, projected, granted, assumed_use: uses[next] })
  }

  Outlook { permit, allotment, use, more_days_to_keep: busier[year] - use, later }
}

// One random season. Each of its steps sends a request, checks the reply against the model, and
// brings the model up to date.
data Run { owner: TestClient, rng: Rng, model: Model = Model {} }

// A step's weight says how often it's drawn.
table Step          | weight: Int {
  book              | 20
  reroute           | 10
  cancel            | 5
  reinstate         | 15
  log_as_planned    | 5
  log_otherwise     | 5
  log_without_party | 5
  sell_seat         | 10
  take_client_off   | 10
  set_open_seats    | 10
  record_emergency  | 5
  void_emergency    | 9
  resend_permit     | 6
  change_terms      | 5
}

test "the server accepts, refuses, counts and projects just as a plain model does" {
  set_time_limit(5m)
  seed = each(0..40)
  with_server(() => {
    var run = Run { owner: log_in_owner(), rng: random.new(seed) }
    for id in people { register(run.owner, id) }

    for id in permits {
      run.put_permit(id, expected_status: 201)
      for year in years { run.put_terms(id, year) }
    }

    weighted_steps = Step.all.flat_map(step => List.filled(step.weight, step))
    for _ in 0..144 {
      run.take_step(run.pick(weighted_steps))
      run.compare_counts()
      run.compare_projection()
    }
  })
}

// Until a trip has been accepted, every step is a booking. After that, a step that finds no trip or
// emergency of the kind that it needs does nothing.
fn Run.take_step(edit self, step: Step) {
  if @model.trips.is_empty() { return @book() }
  match step {
    :book => @book()
    :reroute => @reroute(@any_trip())
    :cancel => @cancel(@any_trip())
    :reinstate => if @trip_to_reinstate() is some(at) { @reinstate(at) }
    :log_as_planned => @log_as_planned(@any_trip())
    :log_otherwise => @log(@any_trip(), @next_journey())
    :log_without_party => @log_without_party(@any_trip())
    :sell_seat => if @booked_trip() is some(at) { @sell_seat(at) }
    :take_client_off => if @booked_trip() is some(at) { @take_client_off(at) }
    :set_open_seats => if @booked_trip() is some(at) { @set_open_seats(at) }
    :record_emergency => @record_emergency(@any_trip())
    :void_emergency => @void_emergency()
    :resend_permit => @put_permit(@pick(permits), expected_status: 200)
    :change_terms => @put_terms(@pick(permits), @pick(years))
  }
}

fn Run.compare_counts(self) {
  for year in years {
    report = @owner.get("/seasons/{year}")
    for permit in permits {
      expect json.decode<Counts>(entry_for(report, permit)) == Counts {
        charged: @model.charged(permit, year),
        held: @model.held(permit, year),
        landed: @model.days(permit, year, only_landed: true),
      }
    }
  }
}

fn Run.compare_projection(edit self) {
  (year, ahead, only_landed) = (2026 + @rng.below(3), 1 + @rng.below(5), @one_in(2))
  counting = if only_landed { "landed" } else { "charged" }
  reply = @owner.get("/seasons/{year}/projection?years={ahead}&counting={counting}")
  expect json.decode<List<Outlook>>(reply.json_at("permits"))
    == permits.filter_map(permit => @model.outlook(permit, year, ahead, only_landed))
}

// The steps. `at` is a trip's place in the model's list.

fn Run.book(edit self) {
  (name, route) = (@pick(names), @next_journey())
  reply = @owner.post("/trips", route.plan(name))
  trip = Trip { name, route, as_booked: route }
  at = @model.trips.size
  if lacks_guide(route) {
    expect refusal(reply) == "400 no_guide"
  } else if @model.double_of(trip) is some(other) {
    expect path_of_repeated(reply) == other.path
  } else if @try_route(at, trip) {
    @model.trips[at].path = path_of(reply)
  } else {
    expect refusal(reply) == "409 does_not_fit"
  }
}

fn Run.reroute(edit self, at: Int) {
  (trip, name, route) = (copy @model.trips[at], @pick(names), @next_journey())
  reply = @owner.put(trip.path, route.plan(name))
  sold = trip.route.party.clients.filter(who => not trip.as_booked.party.clients.has(who))
  left_out = sold.filter(who => not route.party.clients.has(who))
  if lacks_guide(route) {
    expect refusal(reply) == "400 no_guide"
  } else if not trip.is_booked() {
    expect reply.status() == 409
  } else if not left_out.is_empty() {
    expect refusal(reply) == "409 seat_sold"
    expect json.decode<List<Text>>(reply.json_at("people")) == left_out
  } else {
    fits = @try_route(at, Trip { ..trip, name, route, as_booked: route })
    expect reply.status() == if fits { 200 } else { 409 }
  }
}

fn Run.cancel(edit self, at: Int) {
  trip = copy @model.trips[at]
  expect @owner.post("{trip.path}/cancel", "").status() == if trip.is_booked() { 200 } else { 409 }
  if trip.is_booked() { @model.trips[at].is_canceled = true }
}

fn Run.reinstate(edit self, at: Int) {
  trip = copy @model.trips[at]
  reply = reinstate(@owner, trip.path)
  if trip.log is not none {
    expect refusal(reply) == "409 logged"
  } else if trip.is_canceled and @model.double_of(trip) is some(other) {
    expect path_of_repeated(reply) == other.path
  } else if trip.is_booked() or @try_route(at, Trip { ..trip, is_canceled: false }) {
    expect reply.status() == 200 and reply.text_at("status") == "booked"
    expect json.decode<Journey>(reply.json_at("route")) == trip.route
  } else {
    expect refusal(reply) == "409 does_not_fit"
  }
}

// Whatever has happened since it was booked, a trip that went to plan can be logged.
fn Run.log_as_planned(edit self, at: Int) {
  trip = copy @model.trips[at]
  @log(at, trip.route)
  if trip.is_booked() { expect @model.trips[at].log is not none }
}

fn Run.log(edit self, at: Int, journey: Journey) {
  (trip, log) = (copy @model.trips[at], Journey { ..journey, open_seats: 0 })
  reply = @owner.put("{trip.path}/log", log.body().finish())
  fits = not trip.is_canceled and @model.try_trip(at, Trip { ..trip, log })
  expect reply.status() == if fits { 200 } else { 409 }
}

// The party is left out or null, and it's judged as if the one on record had been sent.
fn Run.log_without_party(edit self, at: Int) {
  (trip, landings) = (copy @model.trips[at], @next_journey().landings)
  var body = json.object().put("landings", landings)
  if @one_in(2) { body = body.raw("party", "null") }
  reply = @owner.put("{trip.path}/log", body.finish())

  party = trip.journey().party
  leavers = landings.flat_map(stop => stop.left_before)
  if trip.is_canceled {
    expect refusal(reply) == "409 canceled"
  } else if leavers.any(who => not (party.guides + party.clients).has(who)) {
    expect refusal(reply) == "400 leaver_not_in_party"
  } else if @model.try_trip(at, Trip { ..trip, log: Journey { party, landings } }) {
    expect reply.status() == 200 and json.decode<Group>(reply.json_at("log.party")) == party
  } else {
    expect refusal(reply) == "409 does_not_fit"
  }
}

fn Run.sell_seat(edit self, at: Int) {
  var trip = copy @model.trips[at]
  who = @pick(people)
  reply = sell(@owner, trip.path, who)
  if trip.route.party.clients.has(who) {
    expect reply.status() == 200
  } else if trip.route.party.guides.has(who) {
    expect refusal(reply) == "400 listed_twice"
  } else if trip.route.open_seats == 0 {
    expect refusal(reply) == "409 trip_full"
  } else {
    expect reply.status() == 200
    trip.route.party.clients.push(who)
    trip.route.open_seats -= 1
    @save_unjudged(at, trip)
  }

  @compare_route(at)
}

fn Run.take_client_off(edit self, at: Int) {
  var trip = copy @model.trips[at]
  who = @pick(people)
  is_client = trip.route.party.clients.has(who)
  expect take_off(@owner, trip.path, who).status() == if is_client { 200 } else { 404 }
  if is_client {
    trip.route.party.clients.retain(client => client != who)
    for edit stop in trip.route.landings { stop.left_before.retain(leaver => leaver != who) }

    reopened = Journey { ..trip.route, open_seats: trip.route.open_seats + 1 }
    if not @try_route(at, Trip { ..trip, route: reopened }) { @save_unjudged(at, trip) }
  }

  @compare_route(at)
}

fn Run.set_open_seats(edit self, at: Int) {
  var trip = copy @model.trips[at]
  open_seats = @rng.below(4)
  reply = set_seats(@owner, trip.path, open_seats)
  is_higher = open_seats > trip.route.open_seats
  trip.route.open_seats = open_seats
  if is_higher {
    fits = @try_route(at, trip)
    expect reply.status() == if fits { 200 } else { 409 }
  } else {
    expect reply.status() == 200
    @save_unjudged(at, trip)
  }

  @compare_route(at)
}

fn Run.record_emergency(edit self, at: Int) {
  var journey = @new_journey(landing_count: 1)
  journey.landings[0].left_before = []
  Stop { date, permit, overnight, .. } = journey.landings[0]
  body = json.object().put("date", date).put("permit", permit).put("overnight", overnight)
  path = "{@model.trips[at].path}/emergencies"
  reply = @owner.post(path, body.put("party", journey.party).finish())
  expect reply.status() == 201
  @model.emergencies.push(Emergency { id: reply.text_at("emergency.id"), journey })
}

fn Run.void_emergency(edit self) {
  if @model.emergencies.is_empty() { return }
  at = @rng.below(@model.emergencies.size)
  expect @owner.post("/emergencies/{@model.emergencies[at].id}/void", "").status() == 200
  @model.emergencies[at].is_void = true
}

type SentRule = left_out | null | only_keep_percent | in_full

// A rule that's left out or null stays as it was, and one that's sent replaces the whole of the
// last.
fn Run.put_permit(edit self, permit: Text, expected_status: Int) {
  method = json.object()
    .put("counts", if permit == "forest" { "overnight_camps" } else { "any_landing" })
    .put("counts_guides", permit == "tribal")
  var body = json.object().put("manager", "Manager").object("method", method)
  sent = if @one_in(2) { SentRule.in_full } else { @pick(SentRule.all) }
  match sent {
    :left_out => {}
    :null => body = body.raw("underuse", "null")
    :only_keep_percent => {
      keep_percent = @rng.below(2) * 70
      @model.rules[permit] = Underuse { keep_percent, headroom_percent: 0, review_seasons: 1 }
      body = body.object("underuse", json.object().put("keep_percent", keep_percent))
    }
    :in_full => {
      rule = Underuse {
        keep_percent: 50 + @rng.below(51),
        headroom_percent: @rng.below(3) * 25,
        review_seasons: 1 + @rng.below(3),
      }

      @model.rules[permit] = rule
      body = body.put("underuse", rule)
    }
  }

  reply = @owner.put("/permits/{permit}", body.finish())
  expect reply.status() == expected_status
  expect json.decode<ShownPermit>(reply.body).underuse == @model.rules.get(permit)
}

fn Run.put_terms(edit self, permit: Text, year: Text) {
  limit = Limit { allotment: @rng.below(10), max_group: 2 + @rng.below(4) }
  reply = @owner.put("/permits/{permit}/seasons/{year}", terms(limit.allotment, limit.max_group))
  expect reply.status() == if @model.limits.has((permit, year)) { 200 } else { 201 }
  @model.limits[(permit, year)] = limit
}

// Saves a trip that's booked, and returns true, if the limits allow it.
fn Run.try_route(edit self, at: Int, trip: Trip) -> Bool {
  before = copy @model
  fits = @model.try_trip(at, trip)
  expect_trips_alone_fit(before, @model)
  fits
}

// Saves a change of seats that the permits have no say in.
fn Run.save_unjudged(edit self, at: Int, trip: Trip) {
  before = copy @model
  @model.trips[at] = trip
  expect_trips_alone_fit(before, @model)
}

// Any emergency may be voided later, so a route mustn't overbook a season even without them.
fn expect_trips_alone_fit(before: Model, after: Model) {
  (was, now) = (before.without_emergencies(), after.without_emergencies())
  for (permit, year), limit in after.limits {
    expect now.charged(permit, year) <= max(limit.allotment, was.charged(permit, year))
  }
}

fn Run.compare_route(self, at: Int) {
  trip = @model.trips[at]
  expect json.decode<Journey>(@owner.get(trip.path).json_at("route")) == trip.route
}

fn Journey.body(self) -> json.Writer {
  json.object().put("party", @party).put("landings", @landings)
}

fn Journey.plan(self, name: Text) -> Text {
  @body().put("name", name).put("open_seats", @open_seats).finish()
}

// What the steps draw.

fn Run.one_in(edit self, times: Int) -> Bool { @rng.below(times) == 0 }

fn Run.pick<T: Copy + Owned>(edit self, choices: [T]) -> T { choices[@rng.below(choices.size)] }

fn Run.any_trip(edit self) -> Int { @rng.below(@model.trips.size) }

fn Run.booked_trip(edit self) -> Int? { @trip_where(trip => trip.is_booked()) }

// Half the time it's one of the canceled ones.
fn Run.trip_to_reinstate(edit self) -> Int? {
  if @one_in(2) { @trip_where(trip => trip.is_canceled) } else { @any_trip() }
}

fn Run.trip_where(edit self, is_wanted: fn(Trip) -> Bool) -> Int? {
  wanted = List.filled_by(@model.trips.size, at => at).filter(at => is_wanted(@model.trips[at]))
  if wanted.is_empty() { none } else { @pick(wanted) }
}

type Difference = guides_reversed | clients_reversed | one_less_landing | all_camps | other_seats

// Half are new. The rest are an earlier one again, most with one small difference.
fn Run.next_journey(edit self) -> Journey {
  if @model.trips.is_empty() or @one_in(2) {
    fresh = @new_journey(landing_count: @rng.below(5))
    return Journey { ..fresh, open_seats: if @one_in(2) { 0 } else { @rng.below(4) } }
  }

  var journey = @earlier_journey()
  if @rng.below(8) < 3 { return journey }
  match @pick(Difference.all) {
    :guides_reversed => journey.party.guides.reverse()
    :clients_reversed => journey.party.clients.reverse()
    :one_less_landing => _ = journey.landings.pop()
    :all_camps => for edit stop in journey.landings { stop.overnight = true }
    :other_seats => journey.open_seats = @rng.below(3)
  }

  journey
}

// One of the routes, logs or emergencies on record.
fn Run.earlier_journey(edit self) -> Journey {
  at = @rng.below(@model.trips.size + @model.emergencies.size)
  if at >= @model.trips.size { return @model.emergencies[at - @model.trips.size].journey }
  trip = copy @model.trips[at]
  if @one_in(2) { trip.route } else { @pick([trip.as_booked, trip.journey()]) }
}

fn Run.new_journey(edit self, landing_count: Int) -> Journey {
  var present = copy people
  @rng.shuffle(edit present)
  present.truncate(2 + @rng.below(3))
  guide_count = 1 + @rng.below(2)
  party = Group { guides: present[..guide_count], clients: present[guide_count..] }

  @rng.shuffle(edit present)  // Guides are as likely to leave first as clients.
  var landings = List<Stop>()
  for date in List.filled_by(landing_count, _ => @pick(dates)).sorted() {
    var left_before = List<Text>()
    if @one_in(4) and present.pop() is some(leaver) { left_before.push(leaver) }
    landings.push(Stop { date, permit: @pick(permits), overnight: @one_in(2), left_before })
  }

  Journey { party, landings }
}
