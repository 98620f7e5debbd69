// Everything that charges the permits: trips, which have to fit, and emergencies, which don't.
import ./dues { due, is_settled }
import ./emergencies { Emergency }
import ./ids { Name, PermitId }
import ./itinerary { Itinerary, Visit }
import ./ledger { Basis, Ledger, PersonDay, SeatDay }
import ./limits { Problem }
import ./permits { Permit, Season }
import ./state { State }
import ./trips { Trip }

pub data Refusal { problems: List<Problem> }

// Returns the id of the oldest trip that a booking repeats, if there is one. Ids sort by age.
pub fn already_booked(state: State, name: Name, route: Itinerary) -> Text? {
  claim if result is some(id) { is_repeat_of(state, id, name, route) }
  claim every id: Text {
    if is_repeat_of(state, id, name, route) { result is some(oldest) and oldest <= id }
  }

  alike = state.trips.all_with_key(it => it.booking, trips.fingerprint(name, route))
  for id in alike.keys() {
    trip = state.trips.get(id) else continue
    if trip.name == name and (trip.route == route or trip.as_booked == route) { return id }
  }

  none
}

// Returns the id of the oldest trip that a canceled one would double if it were reinstated. That's
// one which its route repeats, either as it stands or as it was last booked or rerouted.
pub fn booked_in_place_of(state: State, trip: Trip) -> Text? {
  claim if result is some(id) { is_double_of(state, id, trip) }
  claim every id: Text {
    if is_double_of(state, id, trip) { result is some(oldest) and oldest <= id }
  }

  by_route = already_booked(state, trip.name, trip.route)
  as_booked = trip.as_booked else return by_route
  by_booking = already_booked(state, trip.name, as_booked) else return by_route
  if by_route is some(id) and id < by_booking { id } else { by_booking }
}

spec fn is_double_of(state: State, id: Text, trip: Trip) -> Bool {
  is_repeat_of(state, id, trip.name, trip.route)
    or trip.as_booked is some(route) and is_repeat_of(state, id, trip.name, route)
}

spec fn is_repeat_of(state: State, id: Text, name: Name, route: Itinerary) -> Bool {
  state.trips.row(id) is some(trip)
    and trip.status is not :canceled
    and trip.name == name
    and (trip.route == route or trip.as_booked == route)
}

// Saves a new trip, or a new version of one, whose charges replace the last version's.
pub fn book(edit state: State, id: Text, trip: Trip) {
  // A log or a cancellation keeps the route that was accepted.
  proved require trip.status is :booked or state.trips.row(id)?.route == trip.route

  // It's saved exactly when it fits, and takes nothing if it's refused.
  spec draft = with_trip(old state, id, trip)
  claim succeeds == fits(old state, draft, id, trip)
  claim identical(state, if succeeds { draft } else { old state })

  // No season goes past its allotment, whether or not the trip lands there.
  claim every season: Season { limits.total_fits(state, (old state).ledger, season) }

  claim if is_settled(old state) { is_settled(state) }

  if state.emergencies.has(id) { panic("no id is given out twice") }
  after = with_trip(state, id, trip)
  log = trip.log()

  // A trip that went as it was accepted can be logged, even if the group size has since been cut.
  accepted = if log is none { List<Visit>() } else { trip.route.visits() + saved_visits(state, id) }
  party = log?.party else trip.route.party
  visits = trip.visits()
  problems = limits.problems(after, state.ledger, party, visits, accepted)
  overbookings = limits.overbookings(state, after, id, visits)
  if not problems.is_empty() or not overbookings.is_empty() {
    fail Refusal { problems: problems + overbookings.filter(problem => not problems.has(problem)) }
  }

  state = after
}

// Returns the state as it would be with this trip saved and charged, whether or not it fits.
fn with_trip(state: State, id: Text, trip: Trip) -> State {
  // The trip is charged for the days that are now due for it, in place of those it had. Nothing
  // else's days change.
  claim every source: Text, day: PersonDay {
    result.ledger.basis(source, day)
      == if source == id and is_due(state, trip.visits(), day) {
        some(if trip.status is :logged(_) { Basis.landed } else { Basis.booked })
      } else if source == id and is_among(saved_visits(state, id), day) {
        none
      } else {
        state.ledger.basis(source, day)
      }
  }

  claim every seat: SeatDay {
    result.ledger.holds_seat(seat)
      == (is_seat_due(state, id, trip.visits(), seat)
        or state.ledger.holds_seat(seat) and not is_seat_among(id, saved_visits(state, id), seat))
  }

  claim every season: Season {
    result.ledger.day_count(season) <= state.ledger.day_count(season)
      or any visit in trip.visits() { visit.season() == season }
  }

  claim result.trips.row(id) == trip and result.trips.differs_only_at(state.trips, id)
  claim identical(result, State { ..state, trips: result.trips, ledger: result.ledger })
  claim if is_settled(state) and state.emergencies.row(id) is none {
    every day: PersonDay { result.ledger.basis(id, day) == due(result, id, day) }
  }

  claim if is_settled(state) {
    every seat: SeatDay {
      result.ledger.holds_seat(seat) == dues.is_seat_due(result, seat)
    }
  }

  (old_visits, visits) = (saved_visits(state, id), trip.visits())
  var draft = copy state
  release_visits(edit draft, id, old_visits)
  charge_visits(edit draft, id, if trip.status is :logged(_) { :landed } else { :booked }, visits)
  draft.trips.put(id, trip)
  prove if is_settled(state) and state.emergencies.row(id) is none {
    every day: PersonDay { draft.ledger.basis(id, day) == due(draft, id, day) }
  } by {
    visits_are_due(state, trip, visits)
    if state.trips.row(id) is some(saved) { visits_are_due(state, saved, old_visits) }
  }

  draft
}

// The visits of the version of a trip that's saved now, if there is one.
fn saved_visits(state: State, id: Text) -> List<Visit> { state.trips.get(id)?.visits() else [] }

// Whether a version of a trip is within the limits. `draft` is `state` with that version charged.
spec fn fits(state: State, draft: State, id: Text, trip: Trip) -> Bool {
  party = if trip.status is :logged(log) { log.party } else { trip.route.party }
  limits.is_registered(state, party)
    and limits.groups_fit(state, id, trip)
    and (every visit in trip.visits() { limits.total_fits(draft, state.ledger, visit.season()) })
    and every day: PersonDay { not limits.overbooks(state, draft, id, day) }
}

// Records and charges an emergency landing, and returns the limits that it broke.
pub fn record_emergency(edit state: State, id: Text, emergency: Emergency) -> List<Problem> {
  claim never fails
  claim if is_settled(old state) { is_settled(state) }
  claim state.emergencies.row(id) == emergency
  claim state.ledger.changed_only_for(id, (old state).ledger)
  claim every day: PersonDay {
    state.ledger.basis(id, day)
      == if is_due(state, emergency.visits(), day) {
        some(Basis.landed)
      } else {
        (old state).ledger.basis(id, day)
      }
  }

  if state.trips.has(id) { panic("no id is given out twice") }
  before = copy state.ledger
  visits = emergency.visits()
  charge_visits(edit state, id, :landed, visits)
  state.emergencies.insert(id, emergency)

  // Unlike a route, a report is accepted even if it names someone twice.
  party = emergency.party.without_repeats()
  limits.problems(state, before, party, visits.map(visit => Visit { ..visit, party }), accepted: [])
}

// Returns the emergency as it now is, or none if there's no such emergency.
pub fn void_emergency(edit state: State, id: Text) -> Emergency? {
  claim result
    == (old state).emergencies.row(id).map(recorded => Emergency { ..recorded, is_void: true })
  claim state.emergencies.row(id) == result
  claim if is_settled(old state) { is_settled(state) }

  var emergency = try state.emergencies.get(id)
  release_visits(edit state, id, emergency.visits())
  emergency.is_void = true
  state.emergencies.put(id, emergency)
  emergency
}

// Adds a permit, and charges it for any emergencies that were recorded there before it was entered.
pub fn add_permit(edit state: State, id: PermitId, take permit: Permit) {
  claim state.permits.row(id) == old permit
    and state.permits.differs_only_at((old state).permits, id)
  claim changed_only_for_emergencies(state, (old state).ledger)
  claim every seat: SeatDay {
    state.ledger.holds_seat(seat) == (old state).ledger.holds_seat(seat)
  }

  claim every source: Text, day: PersonDay {
    state.ledger.basis(source, day) is some(:landed)
      or state.ledger.basis(source, day) == (old state).ledger.basis(source, day)
  }

  claim if is_settled(old state) { is_settled(state) }

  state.permits.insert(id, permit)
  recorded = state.emergencies.all_with_key(it => it.permit, id).to_list()
  for at, (emergency_id, emergency) in recorded {
    // All is settled, but for this permit's emergencies that are still to come.
    invariant if is_settled(old state) {
      every source: Text, day: PersonDay {
        (season, _, _) = day
        is_waiting = season.permit == id and not is_listed(source, recorded[..at])
        state.ledger.basis(source, day) == if is_waiting { none } else { due(state, source, day) }
      }
    }

    prove state.emergencies.row(emergency_id) == emergency and emergency.permit == id
    charge_visits(edit state, emergency_id, :landed, emergency.visits())
  }

  prove every source: Text {
    if state.emergencies.row(source)?.permit == id { is_listed(source, recorded) }
  }
}

spec fn is_listed(id: Text, rows: [(Text, Emergency)]) -> Bool {
  any row in rows {
    (row_id, _) = row
    row_id == id
  }
}

spec fn changed_only_for_emergencies(state: State, before: Ledger) -> Bool {
  every day: PersonDay {
    identical(state.ledger.days.row(day), before.days.row(day)) or any id: Text {
      state.emergencies.row(id) is not none and state.ledger.basis(id, day) is not none
    }
  }
}

// Whether one of the visits uses this day, by the method of the permit that it's on.
spec fn is_due(state: State, visits: [Visit], day: PersonDay) -> Bool {
  any visit in visits {
    state.permits.row(visit.permit) is some(permit) and ledger.is_charged(permit.method, visit, day)
  }
}

spec fn is_among(visits: [Visit], day: PersonDay) -> Bool {
  any visit in visits { ledger.is_present(visit, day) }
}

spec fn is_seat_due(state: State, trip: Text, visits: [Visit], seat: SeatDay) -> Bool {
  any visit in visits {
    state.permits.row(visit.permit) is some(permit)
      and ledger.is_seat_charged(permit.method, trip, visit, seat)
  }
}

spec fn is_seat_among(trip: Text, visits: [Visit], seat: SeatDay) -> Bool {
  any visit in visits { ledger.is_seat_at(trip, visit, seat) }
}

fn charge_visits(edit state: State, source: Text, basis: Basis, visits: [Visit]) {
  claim every id: Text, day: PersonDay {
    state.ledger.basis(id, day)
      == if id == source and is_due(old state, visits, day) {
        some(basis)
      } else {
        (old state).ledger.basis(id, day)
      }
  }

  claim every seat: SeatDay {
    state.ledger.holds_seat(seat)
      == ((old state).ledger.holds_seat(seat) or is_seat_due(old state, source, visits, seat))
  }

  claim every season: Season {
    state.ledger.day_count(season) == (old state).ledger.day_count(season)
      or any visit in visits { visit.season() == season }
  }

  claim state.ledger.changed_only_for(source, (old state).ledger)

  for visit in visits {
    // There's no method for an unknown permit, and limits.problems reports it.
    permit = state.permits.get(visit.permit) else continue
    state.ledger.charge_visit(source, basis, permit.method, visit)
  }
}

fn release_visits(edit state: State, source: Text, visits: [Visit]) {
  claim every id: Text, day: PersonDay {
    state.ledger.basis(id, day)
      == if id == source and is_among(visits, day) {
        none
      } else {
        (old state).ledger.basis(id, day)
      }
  }

  claim every seat: SeatDay {
    state.ledger.holds_seat(seat)
      == ((old state).ledger.holds_seat(seat) and not is_seat_among(source, visits, seat))
  }

  claim every season: Season {
    state.ledger.day_count(season) <= (old state).ledger.day_count(season)
  }

  for visit in visits { state.ledger.release_visit(source, visit) }
}

// Charging a trip's visits one by one comes to what `dues` says of the whole trip.
proof fn visits_are_due(state: State, trip: Trip, visits: [Visit]) {
  require trip.has_visits(visits)
  claim every day: PersonDay {
    (season, _, _) = day
    is_due(state, visits, day)
      == (state.permits.row(season.permit) is some(permit)
        and dues.due_for_trip(permit.method, trip, day) is not none)
  }
}
