// Accepting a trip, which charges it to the permits if it fits them.
//
// These functions charge first and then look at the totals, so one that fails leaves the State part
// changed. Call them inside a change to the store, which is then rolled back.
import ./itinerary { Visit }
import ./ledger { Basis, PersonDay }
import ./limits { Problem }
import ./permits { Season }
import ./state { State }
import ./trips { Trip }

pub data Refusal { problems: List<Problem> }

// Saves a new trip, or a new version of one, whose charges replace the last version's.
pub fn book(edit state: State, id: Text, take trip: Trip) {
  before = copy state.ledger
  held = state.trips.get(id)?.visits() else []
  visits = trip.visits()
  for visit in held { state.ledger.release(id, visit) }

  log = trip.log()
  charge(edit state, id, if log is none { :booked } else { :landed }, visits)

  // A trip that went as it was accepted can be logged, even if the group size has since been cut.
  accepted = if log is none { List<Visit>() } else { trip.route.visits() + held }
  party = log?.party else trip.route.party
  problems = limits.problems(state, before, party, visits, accepted)
  if not problems.is_empty() { fail Refusal { problems } }
  state.trips.put(id, trip)
}

fn charge(edit state: State, holder: Text, basis: Basis, visits: [Visit]) {
  for visit in visits {
    // There's no method for an unknown permit, and limits.problems reports it.
    permit = state.permits.get(visit.permit) else continue
    state.ledger.charge(holder, basis, permit.method, visit)
  }
}
