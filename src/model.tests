// A slow, plain model of the server, which random_seasons.tests compares it with. It's written from
// SPEC.md, README.md and NOTES.md, and calls none of the server's code.
import json { Json }

pub const people: List<Text> = ["ann", "bo", "cy", "gus", "hal"]
pub const dates: List<Text> = ["2027-12-30", "2027-12-31", "2028-01-01"]

pub data Group is Json { guides: List<Text>, clients: List<Text> }
pub data Stop is Json { date: Text, permit: Text, overnight: Bool, left_before: List<Text> }
pub data Journey is Json { party: Group, landings: List<Stop>, open_seats: Int = 0 }

// `as_booked` is the route as it was last booked or rerouted.
pub data Trip {
  path: Text = "",
  name: Text,
  route: Journey,
  as_booked: Journey,
  log: Journey? = none,
  is_canceled: Bool = false,
}

// Its journey has just one landing.
pub data Emergency { id: Text, journey: Journey, is_void: Bool = false }

pub data Limit { allotment: Int, max_group: Int }
pub data Underuse is Json { keep_percent: Int, headroom_percent: Int, review_seasons: Int }

pub data Model {
  trips: List<Trip> = [],
  emergencies: List<Emergency> = [],
  limits: Map<(Text, Text), Limit> = Map(),
  rules: Map<Text, Underuse> = Map(),
}

pub data Later is Json { year: Int, projected: Int, granted: Int?, assumed_use: Int }

pub data Outlook is Json {
  permit: Text,
  allotment: Int,
  use: Int,
  more_days_to_keep: Int,
  later: List<Later>,
}

fn is_there(journey: Journey, who: Text, at: Int) -> Bool {
  (journey.party.guides + journey.party.clients).has(who)
    and not journey.landings[..at + 1].any(stop => stop.left_before.has(who))
}

fn group_at(journey: Journey, at: Int) -> Int {
  people.count(who => is_there(journey, who, at)) + journey.open_seats
}

pub fn lacks_guide(journey: Journey) -> Bool {
  for at in 0..journey.landings.size {
    if not journey.party.guides.any(who => is_there(journey, who, at)) { return true }
  }

  false
}

// Only "tribal" counts guides, and "forest" counts only camps.
fn uses_day(journey: Journey, permit: Text, date: Text, who: Text) -> Bool {
  if journey.party.guides.has(who) and permit != "tribal" { return false }
  for at, stop in journey.landings {
    if permit == "forest" and not stop.overnight { continue }
    if stop.permit == permit and stop.date == date and is_there(journey, who, at) { return true }
  }

  false
}

pub fn Trip.is_booked(self) -> Bool { not @is_canceled and @log is none }

// A log replaces the route.
pub fn Trip.journey(self) -> Journey { @log else @route }

// The journeys that trips are charged for.
fn Model.trip_journeys(self, only_landed: Bool = false) -> List<Journey> {
  @trips
    .filter(trip => not trip.is_canceled and (trip.log is not none or not only_landed))
    .map(trip => trip.journey())
}

fn Model.emergency_journeys(self) -> List<Journey> {
  @emergencies.filter(emergency => not emergency.is_void).map(emergency => emergency.journey)
}

// Each open seat is a client of its own, who never leaves.
pub fn Model.held(self, permit: Text, year: Text) -> Int {
  @trips.filter(trip => trip.is_booked()).sum(trip => {
    alone = Journey {
      party: Group { guides: [], clients: ["seat"] },
      landings: trip.route.landings,
    }

    trip.route.open_seats
      * dates.count(date => date.starts_with(year) and uses_day(alone, permit, date, "seat"))
  })
}

pub fn Model.charged(self, permit: Text, year: Text) -> Int {
  @days(permit, year) + @held(permit, year)
}

// The days that named people use.
pub fn Model.days(self, permit: Text, year: Text, only_landed: Bool = false) -> Int {
  journeys = @trip_journeys(only_landed) + @emergency_journeys()
  dates.filter(date => date.starts_with(year)).sum(date => {
    people.count(who => journeys.any(journey => uses_day(journey, permit, date, who)))
  })
}

pub fn Model.without_emergencies(self) -> Model { Model { ..self, emergencies: [] } }

fn largest_group(journey: Journey, permit: Text, year: Text) -> Int {
  var largest = 0
  for at, stop in journey.landings {
    if stop.permit == permit and stop.date.starts_with(year) {
      largest = max(largest, group_at(journey, at))
    }
  }

  largest
}

// Whether a route has a day that's only charged for emergencies so far.
fn Model.takes_emergency_day(self, route: Journey, permit: Text, year: Text) -> Bool {
  dates.filter(date => date.starts_with(year)).any(date => people.any(who => {
    uses_day(route, permit, date, who)
      and @emergency_journeys().any(journey => uses_day(journey, permit, date, who))
      and not @trip_journeys().any(journey => uses_day(journey, permit, date, who))
  }))
}

// The oldest trip that isn't canceled and has this one's name and one of its routes.
pub fn Model.double_of(self, trip: Trip) -> Trip? {
  @trips.first_where(other => {
    not other.is_canceled
      and other.name == trip.name
      and [other.route, other.as_booked].any(
        route => route == trip.route or route == trip.as_booked
      )
  })
}

// Saves the trip and returns true if the limits allow it. `at` may be one past the last.
pub fn Model.try_trip(edit self, at: Int, trip: Trip) -> Bool {
  var next = copy self
  if at == @trips.size { next.trips.push(trip) } else { next.trips[at] = trip }

  for (permit, year), limit in @limits {
    if next.charged(permit, year) > max(limit.allotment, @charged(permit, year)) { return false }
    is_over = next.charged(permit, year) > limit.allotment
    if is_over and trip.log is none and @takes_emergency_day(trip.route, permit, year) {
      return false
    }

    var max_group = limit.max_group
    if trip.log is not none {
      last_log = @trips[at].log else trip.route
      max_group = max(
        max_group,
        max(largest_group(trip.route, permit, year), largest_group(last_log, permit, year)),
      )
    }

    if largest_group(trip.journey(), permit, year) > max_group { return false }
  }

  self = next
  true
}

// `uses` has each year's use, and `year` is the one that has just ended.
fn Model.next_allotment(
  self,
  permit: Text,
  last_allotment: Int,
  uses: Map<Int, Int>,
  year: Int,
) -> Int {
  rule = @rules.get(permit) else return last_allotment
  var best = 0
  for ago in 0..rule.review_seasons { best = max(best, uses.get(year - ago) else 0) }

  if best * 100 >= last_allotment * rule.keep_percent { return last_allotment }
  var days = 0
  while days < last_allotment and days * 100 < best * 100 + best * rule.headroom_percent {
    days += 1
  }

  days
}

pub fn Model.outlook(self, permit: Text, year: Int, ahead: Int, only_landed: Bool) -> Outlook? {
  allotment = (try @limits.get((permit, "{year}"))).allotment
  var uses = Map<Int, Int>()
  for past in 2027..=year { uses[past] = @days(permit, "{past}", only_landed) }

  use = uses[year]
  var busier = copy uses
  while @next_allotment(permit, allotment, busier, year) < allotment { busier[year] += 1 }

  var later = List<Later>(), last_allotment = allotment
  for next in year + 1..=year + ahead {
    projected = @next_allotment(permit, last_allotment, uses, next - 1)
    granted = @limits.get((permit, "{next}"))?.allotment
    last_allotment = granted else projected
    uses[next] = max(min(use, last_allotment), @days(permit, "{next}", only_landed))
    later.push(Later { year: next, projected, granted, assumed_use: uses[next] })
  }

  Outlook { permit, allotment, use, more_days_to_keep: busier[year] - use, later }
}
