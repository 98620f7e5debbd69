// Everything that charges the permits: trips, which have to fit, and emergencies, which don't.
//
// `book` charges first and then looks at the totals, so a refusal leaves the State part changed.
// Call it inside a change to the store, which is then rolled back.
import ./emergencies { Emergency }
import ./ids { PermitId }
import ./itinerary { Visit }
import ./ledger { Basis, PersonDay }
import ./limits { Problem }
import ./permits { Permit, Season }
import ./state { State }
import ./trips { Trip }

pub data Refusal { problems: List<Problem> }

// Saves a new trip, or a new version of one, whose charges replace the last version's.
pub fn book(edit state: State, id: Text, trip: Trip) {
  // No season goes past its allotment, whether or not the trip lands there.
  claim if succeeds {
    every season: Season { limits.total_fits(state, (old state).ledger, season) }
  }

  // A route is accepted exactly when it fits.
  claim if trip.status is :booked {
    succeeds
      == (limits.is_registered(state, trip.route.party) and every visit in trip.route.visits() {
        limits.group_fits(state, visit)
          and limits.total_fits(state, (old state).ledger, visit.season())
      })
  }

  // The trip holds the days that are due for it in place of those it held, and no other's change.
  claim every holder: Text, day: PersonDay {
    state.ledger.basis(holder, day)
      == if holder == id and is_due(old state, trip.visits(), day) {
        some(if trip.status is :logged(_) { Basis.landed } else { Basis.booked })
      } else if holder == id and is_among((old state).trips.row(id)?.visits() else [], day) {
        none
      } else {
        (old state).ledger.basis(holder, day)
      }
  }

  claim if succeeds { state.trips.row(id) == trip }
  claim identical(state.seasons, (old state).seasons)

  before = copy state.ledger
  held = state.trips.get(id)?.visits() else []
  visits = trip.visits()
  log = trip.log()
  recharge(edit state, id, if log is none { :booked } else { :landed }, held, visits)

  // A trip that went as it was accepted can be logged, even if the group size has since been cut.
  accepted = if log is none { List<Visit>() } else { trip.route.visits() + held }
  party = log?.party else trip.route.party
  problems = limits.problems(state, before, party, visits, accepted)
  if not problems.is_empty() { fail Refusal { problems } }
  state.trips.put(id, trip)
}

// Records and charges an emergency landing, and returns the limits that it broke.
pub fn record_emergency(edit state: State, id: Text, emergency: Emergency) -> List<Problem> {
  claim never fails
  claim state.emergencies.row(id) == emergency
  claim every day: PersonDay {
    state.ledger.basis(id, day)
      == if is_due(state, emergency.visits(), day) {
        some(Basis.landed)
      } else {
        (old state).ledger.basis(id, day)
      }
  }

  before = copy state.ledger
  visits = emergency.visits()
  charge(edit state, id, :landed, visits)
  state.emergencies.insert(id, emergency)
  limits.problems(state, before, emergency.party, visits, accepted: [])
}

// Returns the emergency as it now is, or none if there's no such emergency.
pub fn void_emergency(edit state: State, id: Text) -> Emergency? {
  var emergency = try state.emergencies.get(id)
  release(edit state, id, emergency.visits())
  emergency.is_void = true
  state.emergencies.put(id, emergency)
  emergency
}

// Adds a permit, and charges it for any emergencies that were recorded there before it was entered.
pub fn add_permit(edit state: State, id: PermitId, take permit: Permit) {
  state.permits.insert(id, permit)
  for (emergency_id, emergency) in state.emergencies.all_with_key(it => it.permit, id).to_list() {
    charge(edit state, emergency_id, :landed, emergency.visits())
  }
}

// Whether one of the visits uses this day, by the method of the permit that it's on.
spec fn is_due(state: State, visits: [Visit], day: PersonDay) -> Bool {
  any visit in visits {
    state.permits.row(visit.permit) is some(permit) and ledger.is_charged(permit.method, visit, day)
  }
}

spec fn is_among(visits: [Visit], day: PersonDay) -> Bool {
  any visit in visits { ledger.is_present(visit, day) }
}

fn recharge(edit state: State, holder: Text, basis: Basis, held: [Visit], visits: [Visit]) {
  claim every id: Text, day: PersonDay {
    state.ledger.basis(id, day)
      == if id == holder and is_due(old state, visits, day) {
        some(basis)
      } else if id == holder and is_among(held, day) {
        none
      } else {
        (old state).ledger.basis(id, day)
      }
  }

  claim every season: Season {
    state.ledger.day_count(season) <= (old state).ledger.day_count(season)
      or any visit in visits { visit.season() == season }
  }

  release(edit state, holder, held)
  charge(edit state, holder, basis, visits)
}

fn charge(edit state: State, holder: Text, basis: Basis, visits: [Visit]) {
  claim every id: Text, day: PersonDay {
    state.ledger.basis(id, day)
      == if id == holder and is_due(old state, visits, day) {
        some(basis)
      } else {
        (old state).ledger.basis(id, day)
      }
  }

  claim every season: Season {
    state.ledger.day_count(season) == (old state).ledger.day_count(season)
      or any visit in visits { visit.season() == season }
  }

  for visit in visits {
    // There's no method for an unknown permit, and limits.problems reports it.
    permit = state.permits.get(visit.permit) else continue
    state.ledger.charge(holder, basis, permit.method, visit)
  }
}

fn release(edit state: State, holder: Text, visits: [Visit]) {
  claim every id: Text, day: PersonDay {
    state.ledger.basis(id, day)
      == if id == holder and is_among(visits, day) {
        none
      } else {
        (old state).ledger.basis(id, day)
      }
  }

  claim every season: Season {
    state.ledger.day_count(season) <= (old state).ledger.day_count(season)
  }

  for visit in visits { state.ledger.release(holder, visit) }
}
