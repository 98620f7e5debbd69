// Everything that charges the permits: trips, which have to fit, and emergencies, which don't.
//
// `book` charges first and then looks at the totals, so a refusal leaves the State part changed.
// Call it inside a change to the store, which is then rolled back.
import ./emergencies { Emergency }
import ./ids { PermitId }
import ./itinerary { Visit }
import ./ledger { Basis, PersonDay }
import ./limits { Problem }
import ./permits { Permit, Season }
import ./state { State }
import ./trips { Trip }

pub data Refusal { problems: List<Problem> }

// Saves a new trip, or a new version of one, whose charges replace the last version's.
pub fn book(edit state: State, id: Text, take trip: Trip) {
  before = copy state.ledger
  held = state.trips.get(id)?.visits() else []
  visits = trip.visits()
  for visit in held { state.ledger.release(id, visit) }

  log = trip.log()
  charge(edit state, id, if log is none { :booked } else { :landed }, visits)

  // A trip that went as it was accepted can be logged, even if the group size has since been cut.
  accepted = if log is none { List<Visit>() } else { trip.route.visits() + held }
  party = log?.party else trip.route.party
  problems = limits.problems(state, before, party, visits, accepted)
  if not problems.is_empty() { fail Refusal { problems } }
  state.trips.put(id, trip)
}

// Records and charges an emergency landing, and returns the limits that it broke.
pub fn record_emergency(edit state: State, id: Text, emergency: Emergency) -> List<Problem> {
  before = copy state.ledger
  visits = emergency.visits()
  charge(edit state, id, :landed, visits)
  state.emergencies.insert(id, emergency)
  limits.problems(state, before, emergency.party, visits, accepted: [])
}

// Returns the emergency as it now is, or none if there's no such emergency.
pub fn void_emergency(edit state: State, id: Text) -> Emergency? {
  var emergency = try state.emergencies.get(id)
  for visit in emergency.visits() { state.ledger.release(id, visit) }

  emergency.is_void = true
  state.emergencies.put(id, emergency)
  emergency
}

// Adds a permit, and charges it for any emergencies that were recorded there before it was entered.
pub fn add_permit(edit state: State, id: PermitId, take permit: Permit) {
  state.permits.insert(id, permit)
  for (emergency_id, emergency) in state.emergencies.all_with_key(it => it.permit, id).to_list() {
    charge(edit state, emergency_id, :landed, emergency.visits())
  }
}

fn charge(edit state: State, holder: Text, basis: Basis, visits: [Visit]) {
  for visit in visits {
    // There's no method for an unknown permit, and limits.problems reports it.
    permit = state.permits.get(visit.permit) else continue
    state.ledger.charge(holder, basis, permit.method, visit)
  }
}
