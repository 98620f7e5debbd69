// These tests break each rule that runs on purpose. The routes never do, so nothing else
// would notice if a rule were weakened or removed.
import ./emergencies { Receipt }
import ./itinerary { Itinerary, People, Visit }
import ./permits { Method, Permit, Terms }
import ./samples { gus_with, july }
import ./state { Person }
import ./trips { Author }
import ./underuse

const guide = 0
const owner = access.owner_role

const park = Permit {
  manager: "Parks",
  method: Method { counts: :any_landing, counts_guides: false },
}

fn starting_state() -> State {
  var state = State {}
  state.permits.put("park", park)
  state.permits.put("tribal", Permit { ..park, underuse: underuse.Rule { keep_percent: 70 } })
  state.people.put("ann", Person { name: "Ann" })
  state.seasons.put(samples.season("park"), Terms { allotment: 1, max_group: 9 })
  state.trips.put("trip", trip_by("someone"))
  state.trips.put("other", trip_by("someone else"))
  state.emergencies.put("storm", storm())
  state.receipts.put(("someone", "key", "storm"), Receipt {
    recorded_at: Moment.epoch(),
    warnings: [],
  })

  state
}

fn storm() -> Emergency {
  Emergency {
    trip: "trip",
    date: july(1),
    permit: "park",
    overnight: false,
    party: gus_with(["ann", "bo"]),
    what_happened: "",
    recorded_by: Author { account: "someone", name: "gus" },
  }
}

fn trip_by(account: Text) -> Trip {
  route = Itinerary { party: gus_with(["ann"]), landings: [] }
  Trip { name: "Outer coast", submitted_by: Author { account, name: "gus" }, route }
}

// Returns whether the rules let someone in this role make the edit.
fn is_allowed(role: Int, make_edit: fn(edit State)) -> Bool {
  before = starting_state()
  var after = copy before, tx = saved_state.fake_tx("someone", Moment.epoch(), role)
  make_edit(edit after)
  saved_state.run_rules(before, after, edit tx)
  tx.broken_rule is none
}

test "only the owner changes a permit" {
  id = each("park", "forest")
  expect is_allowed(owner, state => state.permits.put(id, Permit { ..park, manager: "State" }))
  expect not is_allowed(guide, state => state.permits.put(id, Permit { ..park, manager: "State" }))
}

test "only the owner sets a season's terms" {
  (season, terms) = (Season { permit: "park", year: 2028 }, Terms { allotment: 9, max_group: 9 })
  expect is_allowed(owner, state => state.seasons.put(season, terms))
  expect not is_allowed(guide, state => state.seasons.put(season, terms))
}

test "a permit keeps its method, and isn't removed" {
  method = Method { counts: :overnight_camps, counts_guides: false }
  expect not is_allowed(owner, state => state.permits.put("park", Permit { ..park, method }))
  expect not is_allowed(owner, state => state.permits.remove("park"))
}

test "a permit never loses its underuse rule" {
  never_shrinks = Permit { ..park, underuse: underuse.never_shrinks }
  expect is_allowed(owner, state => state.permits.put("tribal", never_shrinks))
  expect not is_allowed(owner, state => state.permits.put("tribal", park))
}

test "there are at most 1,000 permits" {
  expect is_allowed(owner, state => for i in 2..1_000 { state.permits.put("p{i}", park) })
  expect not is_allowed(owner, state => for i in 2..1_001 { state.permits.put("p{i}", park) })
}

test "nobody is removed from the register" {
  expect is_allowed(guide, state => state.people.insert("bo", Person { name: "Bo" }))
  expect not is_allowed(owner, state => state.people.remove("ann"))
}

test "only the owner gives someone an account" {
  ann = Person { name: "Ann", account: "someone" }
  expect is_allowed(owner, state => state.people.put("ann", ann))
  expect not is_allowed(guide, state => state.people.put("ann", ann))
}

test "no trip is removed" {
  expect not is_allowed(owner, state => state.trips.remove("trip"))
}

fn cancel(edit state: State, id: Str) {
  _ = state.trips.update(id, trip => { trip.status = :canceled })
}

test "only the owner or a trip's own guides change it" {
  expect is_allowed(guide, state => cancel(edit state, "trip"))
  expect is_allowed(owner, state => cancel(edit state, "other"))
  expect not is_allowed(guide, state => cancel(edit state, "other"))
}

// Returns whether the rules let the owner save one version of a trip over another.
fn may_replace(was: Trip?, now: Trip) -> Bool {
  var before = State {}, tx = saved_state.fake_tx("someone", Moment.epoch(), owner)
  if was is some(trip) { before.trips.put("trip", trip) }
  var after = copy before
  after.trips.put("trip", now)
  saved_state.run_rules(before, after, edit tx)
  tx.broken_rule is none
}

test "a trip is logged for good, and reinstated just as it was canceled" {
  booked = trip_by("someone")
  other = Itinerary { party: gus_with(["ann", "bo"]), landings: [] }
  logged = Trip { ..booked, status: :logged(booked.route) }
  canceled = Trip { ..booked, status: :canceled }
  expect may_replace(none, booked) and may_replace(booked, Trip { ..booked, route: other })
  expect may_replace(logged, Trip { ..booked, status: :logged(other) })
  expect not may_replace(logged, canceled) and not may_replace(canceled, logged)
  expect may_replace(canceled, booked) and not may_replace(logged, booked)
  for changed in [
    Trip { ..booked, name: "Inner coast" },
    trip_by("someone else"),
    Trip { ..booked, route: other },
    Trip { ..booked, as_booked: other },
  ] {
    expect not may_replace(booked, Trip { ..changed, status: :canceled })
    expect not may_replace(canceled, changed)
  }

  ended = each(logged, canceled)
  expect may_replace(booked, ended)
  expect not may_replace(none, ended)
  expect not may_replace(each(booked, ended), Trip { ..ended, route: other })
  expect not may_replace(each(booked, ended), Trip { ..ended, as_booked: other })
}

fn charge(edit state: State, source: Text, take clients: People) {
  visit = Visit { permit: "park", date: july(1), overnight: false, party: gus_with(clients) }
  state.ledger.charge_visit(source, :booked, park.method, visit)
}

test "only an emergency takes a season past its allotment" {
  expect is_allowed(guide, state => charge(edit state, "trip", ["ann"]))
  expect not is_allowed(owner, state => charge(edit state, "trip", ["ann", "bo"]))
  expect is_allowed(guide, state => charge(edit state, "storm", ["ann", "bo"]))
}

fn hold(edit state: State, source: Text, open_seats: itinerary.Seats) {
  visit = Visit { permit: "park", date: july(1), overnight: false, party: gus_with([]), open_seats }
  state.ledger.charge_visit(source, :booked, park.method, visit)
}

test "no open seat takes a season past its allotment" {
  expect is_allowed(guide, state => hold(edit state, "trip", 1))
  expect not is_allowed(owner, state => hold(edit state, each("trip", "storm"), 2))
  expect not is_allowed(owner, state => {
    hold(edit state, "trip", 1)
    charge(edit state, "storm", ["ann"])
  })
}

test "an emergency stays as recorded, unless the owner voids it" {
  voided = Emergency { ..storm(), is_void: true }
  moved = Emergency { ..voided, date: july(2) }
  expect is_allowed(owner, state => state.emergencies.put("storm", voided))
  expect not is_allowed(guide, state => state.emergencies.put("storm", voided))
  expect not is_allowed(owner, state => state.emergencies.put("storm", moved))
  expect not is_allowed(owner, state => state.emergencies.remove("storm"))
}

test "an emergency's receipt is kept for good" {
  later = Receipt { recorded_at: Moment.epoch() + 1s, warnings: [] }
  expect is_allowed(guide, state => state.receipts.put(("someone", "other key", "storm"), later))
  expect not is_allowed(owner, state => state.receipts.put(("someone", "key", "storm"), later))
  expect not is_allowed(owner, state => state.receipts.remove(("someone", "key", "storm")))
}
