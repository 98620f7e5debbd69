// Runs random seasons through the server and through the model in model.tests, and compares every
// answer.
import json { Json }
import random { Rng }
import server/scenarios { TestClient }
import ./bodies { terms }
import ./model {
  Emergency, Group, Journey, Limit, Model, Outlook, Stop, Trip, Underuse, dates, lacks_guide,
  people,
}
import ./scenes {
  Counts, entry_for, log_in_owner, path_of, path_of_repeated, refusal, register, reinstate, sell,
  set_seats, take_off, with_server,
}

with scenarios

const permits: List<Text> = ["forest", "park", "tribal"]
const years: List<Text> = ["2027", "2028"]
const names: List<Text> = ["Trip", "trip"]

// One random season. Each of its steps sends a request, checks the reply against the model, and
// brings the model up to date.
data Run { owner: TestClient, rng: Rng, model: Model = Model {} }

// A step's weight says how often it's drawn.
table Step          | weight: Int {
  book              | 22
  reroute           | 10
  cancel            | 5
  reinstate         | 15
  log_as_planned    | 5
  log_otherwise     | 5
  log_without_party | 5
  sell_seat         | 10
  take_client_off   | 10
  set_open_seats    | 10
  record_emergency  | 5
  void_emergency    | 9
  resend_permit     | 6
  change_terms      | 5
}

test "the server accepts, refuses, counts and projects just as a plain model does" {
  set_time_limit(5m)
  seed = each(0..40)
  with_server(() => {
    var run = Run { owner: log_in_owner(), rng: random.new(seed) }
    for id in people { register(run.owner, id) }

    for id in permits {
      run.put_permit(id, expected_status: 201)
      for year in years { run.put_terms(id, year) }
    }

    weighted_steps = Step.all.flat_map(step => List.filled(step.weight, step))
    for _ in 0..150 {
      run.take_step(run.pick(weighted_steps))
      run.compare_counts()
      run.compare_projection()
    }
  })
}

// Until a trip has been accepted, every step is a booking. After that, a step that finds no trip or
// emergency of the kind that it needs does nothing.
fn Run.take_step(edit self, step: Step) {
  if @model.trips.is_empty() { return @book() }
  match step {
    :book => @book()
    :reroute => @reroute(@any_trip())
    :cancel => @cancel(@any_trip())
    :reinstate => if @trip_to_reinstate() is some(at) { @reinstate(at) }
    :log_as_planned => @log_as_planned(@any_trip())
    :log_otherwise => @log(@any_trip(), @next_journey())
    :log_without_party => @log_without_party(@any_trip())
    :sell_seat => if @booked_trip() is some(at) { @sell_seat(at) }
    :take_client_off => if @booked_trip() is some(at) { @take_client_off(at) }
    :set_open_seats => if @booked_trip() is some(at) { @set_open_seats(at) }
    :record_emergency => @record_emergency(@any_trip())
    :void_emergency => @void_emergency()
    :resend_permit => @put_permit(@pick(permits), expected_status: 200)
    :change_terms => @put_terms(@pick(permits), @pick(years))
  }
}

fn Run.compare_counts(self) {
  for year in years {
    report = @owner.get("/seasons/{year}")
    for permit in permits {
      expect json.decode<Counts>(entry_for(report, permit)) == Counts {
        charged: @model.charged(permit, year),
        held: @model.held(permit, year),
        landed: @model.days(permit, year, only_landed: true),
      }
    }
  }
}

fn Run.compare_projection(edit self) {
  (year, ahead, only_landed) = (2026 + @rng.below(3), 1 + @rng.below(5), @one_in(2))
  counting = if only_landed { "landed" } else { "charged" }
  reply = @owner.get("/seasons/{year}/projection?years={ahead}&counting={counting}")
  expect json.decode<List<Outlook>>(reply.json_at("permits"))
    == permits.filter_map(permit => @model.outlook(permit, year, ahead, only_landed))
}

// The steps. `at` is a trip's place in the model's list.

fn Run.book(edit self) {
  (name, route) = (@pick(names), @next_journey())
  reply = @owner.post("/trips", plan_of(route, name))
  trip = Trip { name, route, as_booked: route }
  at = @model.trips.size
  if lacks_guide(route) {
    expect refusal(reply) == "400 no_guide"
  } else if @model.double_of(trip) is some(other) {
    expect path_of_repeated(reply) == other.path
  } else if @try_route(at, trip) {
    @model.trips[at].path = path_of(reply)
  } else {
    expect refusal(reply) == "409 does_not_fit"
  }
}

fn Run.reroute(edit self, at: Int) {
  (trip, name, route) = (copy @model.trips[at], @pick(names), @next_journey())
  reply = @owner.put(trip.path, plan_of(route, name))
  sold = trip.route.party.clients.filter(who => not trip.as_booked.party.clients.has(who))
  left_out = sold.filter(who => not route.party.clients.has(who))
  if lacks_guide(route) {
    expect refusal(reply) == "400 no_guide"
  } else if not trip.is_booked() {
    expect reply.status() == 409
  } else if not left_out.is_empty() {
    expect refusal(reply) == "409 seat_sold"
    expect json.decode<List<Text>>(reply.json_at("people")) == left_out
  } else {
    fits = @try_route(at, Trip { ..trip, name, route, as_booked: route })
    expect reply.status() == if fits { 200 } else { 409 }
  }
}

fn Run.cancel(edit self, at: Int) {
  trip = copy @model.trips[at]
  expect @owner.post("{trip.path}/cancel", "").status() == if trip.is_booked() { 200 } else { 409 }
  if trip.is_booked() { @model.trips[at].is_canceled = true }
}

fn Run.reinstate(edit self, at: Int) {
  trip = copy @model.trips[at]
  reply = reinstate(@owner, trip.path)
  if trip.log is not none {
    expect refusal(reply) == "409 logged"
  } else if trip.is_canceled and @model.double_of(trip) is some(other) {
    expect path_of_repeated(reply) == other.path
  } else if trip.is_booked() or @try_route(at, Trip { ..trip, is_canceled: false }) {
    expect reply.status() == 200 and reply.text_at("status") == "booked"
    expect json.decode<Journey>(reply.json_at("route")) == trip.route
  } else {
    expect refusal(reply) == "409 does_not_fit"
  }
}

// Whatever has happened since it was booked, a trip that went to plan can be logged.
fn Run.log_as_planned(edit self, at: Int) {
  trip = copy @model.trips[at]
  @log(at, trip.route)
  if trip.is_booked() { expect @model.trips[at].log is not none }
}

fn Run.log(edit self, at: Int, journey: Journey) {
  (trip, log) = (copy @model.trips[at], Journey { ..journey, open_seats: 0 })
  reply = @owner.put("{trip.path}/log", body_of(log).finish())
  fits = not trip.is_canceled and @model.try_trip(at, Trip { ..trip, log })
  expect reply.status() == if fits { 200 } else { 409 }
}

// The party is left out or null, and it's judged as if the one on record had been sent.
fn Run.log_without_party(edit self, at: Int) {
  (trip, landings) = (copy @model.trips[at], @next_journey().landings)
  var body = json.object().put("landings", landings)
  if @one_in(2) { body = body.raw("party", "null") }
  reply = @owner.put("{trip.path}/log", body.finish())

  party = trip.journey().party
  leavers = landings.flat_map(stop => stop.left_before)
  if trip.is_canceled {
    expect refusal(reply) == "409 canceled"
  } else if leavers.any(who => not (party.guides + party.clients).has(who)) {
    expect refusal(reply) == "400 leaver_not_in_party"
  } else if @model.try_trip(at, Trip { ..trip, log: Journey { party, landings } }) {
    expect reply.status() == 200 and json.decode<Group>(reply.json_at("log.party")) == party
  } else {
    expect refusal(reply) == "409 does_not_fit"
  }
}

fn Run.sell_seat(edit self, at: Int) {
  var trip = copy @model.trips[at]
  who = @pick(people)
  reply = sell(@owner, trip.path, who)
  if trip.route.party.clients.has(who) {
    expect reply.status() == 200
  } else if trip.route.party.guides.has(who) {
    expect refusal(reply) == "400 listed_twice"
  } else if trip.route.open_seats == 0 {
    expect refusal(reply) == "409 trip_full"
  } else {
    expect reply.status() == 200
    trip.route.party.clients.push(who)
    trip.route.open_seats -= 1
    @save_unjudged(at, trip)
  }

  @compare_route(at)
}

fn Run.take_client_off(edit self, at: Int) {
  var trip = copy @model.trips[at]
  who = @pick(people)
  is_client = trip.route.party.clients.has(who)
  expect take_off(@owner, trip.path, who).status() == if is_client { 200 } else { 404 }
  if is_client {
    trip.route.party.clients.retain(client => client != who)
    for edit stop in trip.route.landings { stop.left_before.retain(leaver => leaver != who) }

    reopened = Journey { ..trip.route, open_seats: trip.route.open_seats + 1 }
    if not @try_route(at, Trip { ..trip, route: reopened }) { @save_unjudged(at, trip) }
  }

  @compare_route(at)
}

fn Run.set_open_seats(edit self, at: Int) {
  var trip = copy @model.trips[at]
  open_seats = @rng.below(4)
  reply = set_seats(@owner, trip.path, open_seats)
  is_higher = open_seats > trip.route.open_seats
  trip.route.open_seats = open_seats
  if is_higher {
    fits = @try_route(at, trip)
    expect reply.status() == if fits { 200 } else { 409 }
  } else {
    expect reply.status() == 200
    @save_unjudged(at, trip)
  }

  @compare_route(at)
}

fn Run.record_emergency(edit self, at: Int) {
  var journey = @new_journey(landing_count: 1)
  journey.landings[0].left_before = []
  Stop { date, permit, overnight, .. } = journey.landings[0]
  body = json.object().put("date", date).put("permit", permit).put("overnight", overnight)
  path = "{@model.trips[at].path}/emergencies"
  reply = @owner.post(path, body.put("party", journey.party).finish())
  expect reply.status() == 201
  @model.emergencies.push(Emergency { id: reply.text_at("emergency.id"), journey })
}

fn Run.void_emergency(edit self) {
  if @model.emergencies.is_empty() { return }
  at = @rng.below(@model.emergencies.size)
  expect @owner.post("/emergencies/{@model.emergencies[at].id}/void", "").status() == 200
  @model.emergencies[at].is_void = true
}

data ShownPermit is Json { underuse: Underuse? = none }

type SentRule = left_out | null | only_keep_percent | in_full

// A rule that's left out or null stays as it was, and one that's sent replaces the whole of the
// last.
fn Run.put_permit(edit self, permit: Text, expected_status: Int) {
  method = json.object()
    .put("counts", if permit == "forest" { "overnight_camps" } else { "any_landing" })
    .put("counts_guides", permit == "tribal")
  var body = json.object().put("manager", "Manager").object("method", method)
  sent = if @one_in(2) { SentRule.in_full } else { @pick(SentRule.all) }
  match sent {
    :left_out => {}
    :null => body = body.raw("underuse", "null")
    :only_keep_percent => {
      keep_percent = @rng.below(2) * 70
      @model.rules[permit] = Underuse { keep_percent, headroom_percent: 0, review_seasons: 1 }
      body = body.object("underuse", json.object().put("keep_percent", keep_percent))
    }
    :in_full => {
      rule = Underuse {
        keep_percent: 50 + @rng.below(51),
        headroom_percent: @rng.below(3) * 25,
        review_seasons: 1 + @rng.below(3),
      }

      @model.rules[permit] = rule
      body = body.put("underuse", rule)
    }
  }

  reply = @owner.put("/permits/{permit}", body.finish())
  expect reply.status() == expected_status
  expect json.decode<ShownPermit>(reply.body).underuse == @model.rules.get(permit)
}

fn Run.put_terms(edit self, permit: Text, year: Text) {
  limit = Limit { allotment: @rng.below(10), max_group: 2 + @rng.below(4) }
  reply = @owner.put("/permits/{permit}/seasons/{year}", terms(limit.allotment, limit.max_group))
  expect reply.status() == if @model.limits.has((permit, year)) { 200 } else { 201 }
  @model.limits[(permit, year)] = limit
}

// Saves a trip that's booked, and returns true, if the limits allow it.
fn Run.try_route(edit self, at: Int, trip: Trip) -> Bool {
  before = copy @model
  fits = @model.try_trip(at, trip)
  expect_trips_alone_fit(before, @model)
  fits
}

// Saves a change of seats that the permits have no say in.
fn Run.save_unjudged(edit self, at: Int, trip: Trip) {
  before = copy @model
  @model.trips[at] = trip
  expect_trips_alone_fit(before, @model)
}

// Any emergency may be voided later, so a route mustn't overbook a season even without them.
fn expect_trips_alone_fit(before: Model, after: Model) {
  (was, now) = (before.without_emergencies(), after.without_emergencies())
  for (permit, year), limit in after.limits {
    expect now.charged(permit, year) <= max(limit.allotment, was.charged(permit, year))
  }
}

fn Run.compare_route(self, at: Int) {
  trip = @model.trips[at]
  expect json.decode<Journey>(@owner.get(trip.path).json_at("route")) == trip.route
}

fn body_of(journey: Journey) -> json.Writer {
  json.object().put("party", journey.party).put("landings", journey.landings)
}

fn plan_of(journey: Journey, name: Text) -> Text {
  body_of(journey).put("name", name).put("open_seats", journey.open_seats).finish()
}

// What the steps draw.

fn Run.one_in(edit self, times: Int) -> Bool { @rng.below(times) == 0 }

fn Run.pick<T: Copy + Owned>(edit self, choices: [T]) -> T { choices[@rng.below(choices.size)] }

fn Run.any_trip(edit self) -> Int { @rng.below(@model.trips.size) }

fn Run.booked_trip(edit self) -> Int? { @trip_where(trip => trip.is_booked()) }

// Half the time it's one of the canceled ones.
fn Run.trip_to_reinstate(edit self) -> Int? {
  if @one_in(2) { @trip_where(trip => trip.is_canceled) } else { @any_trip() }
}

fn Run.trip_where(edit self, is_wanted: fn(Trip) -> Bool) -> Int? {
  wanted = List.filled_by(@model.trips.size, at => at).filter(at => is_wanted(@model.trips[at]))
  if wanted.is_empty() { none } else { @pick(wanted) }
}

type Difference = guides_reversed | clients_reversed | one_less_landing | all_camps | other_seats

// Half are new. The rest are an earlier one again, most with one small difference.
fn Run.next_journey(edit self) -> Journey {
  if @model.trips.is_empty() or @one_in(2) {
    fresh = @new_journey(landing_count: @rng.below(5))
    return Journey { ..fresh, open_seats: if @one_in(2) { 0 } else { @rng.below(4) } }
  }

  var journey = @earlier_journey()
  if @rng.below(8) < 3 { return journey }
  match @pick(Difference.all) {
    :guides_reversed => journey.party.guides.reverse()
    :clients_reversed => journey.party.clients.reverse()
    :one_less_landing => _ = journey.landings.pop()
    :all_camps => for edit stop in journey.landings { stop.overnight = true }
    :other_seats => journey.open_seats = @rng.below(3)
  }

  journey
}

// One of the routes, logs or emergencies on record.
fn Run.earlier_journey(edit self) -> Journey {
  at = @rng.below(@model.trips.size + @model.emergencies.size)
  if at >= @model.trips.size { return @model.emergencies[at - @model.trips.size].journey }
  trip = copy @model.trips[at]
  if @one_in(2) { trip.route } else { @pick([trip.as_booked, trip.journey()]) }
}

fn Run.new_journey(edit self, landing_count: Int) -> Journey {
  var present = copy people
  @rng.shuffle(edit present)
  present.truncate(2 + @rng.below(3))
  guide_count = 1 + @rng.below(2)
  party = Group { guides: present[..guide_count], clients: present[guide_count..] }

  @rng.shuffle(edit present)  // Guides are as likely to leave first as clients.
  var landings = List<Stop>()
  for date in List.filled_by(landing_count, _ => @pick(dates)).sorted() {
    var left_before = List<Text>()
    if @one_in(4) and present.pop() is some(leaver) { left_before.push(leaver) }
    landings.push(Stop { date, permit: @pick(permits), overnight: @one_in(2), left_before })
  }

  Journey { party, landings }
}
