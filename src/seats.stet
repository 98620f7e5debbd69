// Changes to who is on a booked trip. Those that take nothing more from the permits edit its days
// in place, and can't be refused by them. A seat that's added goes through `booking.book`.
import ./booking
import ./dues { is_settled }
import ./ids { PersonId }
import ./itinerary { Itinerary, Seats }
import ./permits { Season }
import ./state { State }
import ./trips { Trip }

pub type NotSold = listed_twice | unknown_person | trip_full

// Puts someone in an open seat, unless they're a client already. Returns the trip as it now is.
pub fn sell(edit state: State, id: Text, trip: Trip, person: PersonId) -> Trip {
  proved require state.trips.row(id) == trip and trip.status is :booked

  // The permits have no say in it.
  claim succeeds
    == (trip.route.party.clients.has(person)
      or not trip.route.party.guides.has(person)
        and state.people.row(person) is not none
        and trip.route.open_seats > 0)
  claim if fails or trip.route.party.clients.has(person) { identical(state, old state) }
  claim if succeeds { state.trips.row(id) == result }
  claim if succeeds and not trip.route.party.clients.has(person) {
    trips.is_sale(trip, result, person) and trips.is_reseating(trip, result)
  }

  claim no_total_rises(state, old state)
  claim if is_settled(old state) { is_settled(state) }

  Itinerary { party, landings, open_seats } = trip.route
  if party.clients.has(person) { return trip }
  if party.guides.has(person) { fail NotSold.listed_twice }
  if not state.people.has(person) { fail NotSold.unknown_person }
  if open_seats == 0 { fail NotSold.trip_full }
  if landings.any(landing => landing.left_before.has(person)) {
    panic("only those in a party can leave it")
  }

  var route = Itinerary { ..trip.route, open_seats: open_seats - 1 }
  route.party.clients.push(person)
  for landing in landings {
    state.ledger.fill((landing.season(), landing.date, id, route.open_seats), person)
  }

  sold = trip.reseated(route)
  state.trips.put(id, sold)
  sold
}

// Takes a client off. Their seat reopens if a reroute could have it, and otherwise it's given up.
pub fn take_off(edit state: State, id: Text, trip: Trip, person: PersonId) -> Trip {
  proved require state.trips.row(id) == trip and trip.status is :booked
  require trip.route.party.clients.has(person) and not trip.route.party.guides.has(person)

  claim never fails
  claim state.trips.row(id) == result
  claim if is_settled(old state) { is_settled(state) }

  route = trip.route.without_client(person)
  reopened = trip.reseated(Itinerary { ..route, open_seats: route.open_seats + 1 })
  if reopened.route.has_guide_at_each_landing() and try_to_book(edit state, id, reopened) {
    return reopened
  }

  for landing in route.landings {
    state.ledger.let_go(id, (landing.season(), landing.date, person))
  }

  smaller = trip.reseated(route)
  state.trips.put(id, smaller)
  smaller
}

// Gives up all but this many of a trip's open seats.
pub fn keep_only(edit state: State, id: Text, trip: Trip, open_seats: Seats) -> Trip {
  proved require state.trips.row(id) == trip and trip.status is :booked
  proved require open_seats <= trip.route.open_seats

  claim never fails
  claim state.trips.row(id) == result and result.route == Itinerary { ..trip.route, open_seats }
  claim no_total_rises(state, old state)
  claim if is_settled(old state) { is_settled(state) }

  if open_seats == trip.route.open_seats { return trip }
  for visit in trip.route.visits() { state.ledger.release_seats(id, visit, keep: open_seats) }

  smaller = trip.reseated(Itinerary { ..trip.route, open_seats })
  state.trips.put(id, smaller)
  smaller
}

fn try_to_book(edit state: State, id: Text, trip: Trip) -> Bool {
  proved require trip.status is :booked

  booking.book(edit state, id, trip) catch _ { return false }
  true
}

spec fn no_total_rises(state: State, before: State) -> Bool {
  every season: Season {
    state.ledger.day_count(season) <= before.ledger.day_count(season)
  }
}
