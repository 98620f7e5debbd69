// Changes to who is on a booked trip. Those that take nothing more from the permits edit its days
// in place, and can't be refused by them. A seat that's added goes through `booking.book`.
import time
import ./booking
import ./dues { is_settled }
import ./ids { PersonId }
import ./itinerary { Itinerary, Landing, Seats }
import ./ledger { Basis, PersonDay, SeatDay }
import ./permits { Season }
import ./state { State }
import ./trips { Trip, is_reseating }

pub type NotSold = listed_twice | unknown_person | trip_full

// Puts someone in an open seat, unless they're a client already. Returns the trip as it now is.
pub fn sell(edit state: State, id: Text, trip: Trip, person: PersonId) -> Trip {
  proved require state.trips.row(id) == trip and trip.status is :booked

  // The permits have no say in it.
  claim succeeds
    == (trip.route.party.clients.has(person)
      or not trip.route.party.guides.has(person)
        and state.people.row(person) is not none
        and trip.route.open_seats > 0)
  claim if fails or trip.route.party.clients.has(person) { identical(state, old state) }
  claim if succeeds { state.trips.row(id) == result }
  claim if succeeds and not trip.route.party.clients.has(person) {
    trips.is_sale(trip, result, person) and is_reseating(trip, result)
  }

  // The only days that are new are the buyer's, where the seat had one.
  claim every source: Text, day: PersonDay {
    (season, date, who) = day
    state.ledger.basis(source, day) == (old state).ledger.basis(source, day)
      or source == id
        and who == person
        and (old state).ledger.holds_seat((season, date, id, trip.route.open_seats - 1))
  }

  claim no_total_rises(state, old state)
  claim if is_settled(old state) { is_settled(state) }

  Itinerary { party, landings, open_seats } = trip.route
  if party.clients.has(person) { return trip }
  if party.guides.has(person) { fail NotSold.listed_twice }
  if not state.people.has(person) { fail NotSold.unknown_person }
  if open_seats == 0 { fail NotSold.trip_full }
  if landings.any(landing => landing.left_before.has(person)) {
    panic("only those in a party can leave it")
  }

  var route = Itinerary { ..trip.route, open_seats: open_seats - 1 }
  route.party.clients.push(person)
  for at, landing in landings {
    invariant every seat: SeatDay {
      (season, date, seat_trip, number) = seat
      state.ledger.holds_seat(seat)
        == ((old state).ledger.holds_seat(seat)
          and not (seat_trip == id
            and number == open_seats - 1
            and lands(landings[..at], season, date)))
    }

    invariant every source: Text, day: PersonDay {
      (season, date, who) = day
      state.ledger.basis(source, day)
        == if source == id
            and who == person
            and lands(landings[..at], season, date)
            and (old state).ledger.holds_seat((season, date, id, open_seats - 1)) {
              some(Basis.booked)
            } else {
              (old state).ledger.basis(source, day)
            }
    }

    state.ledger.fill_seat((landing.season(), landing.date, id, route.open_seats), person)
  }

  sold = trip.reseated(route)
  state.trips.put(id, sold)
  sold
}

// Takes a client off. Their seat reopens if a reroute could have it, and otherwise it's given up.
pub fn take_off(edit state: State, id: Text, trip: Trip, person: PersonId) -> Trip {
  proved require state.trips.row(id) == trip and trip.status is :booked
  proved require trip.route.party.clients.has(person)

  route = trip.route.without_client(person)
  reopened = trip.reseated(Itinerary { ..route, open_seats: route.open_seats + 1 })
  if not reopened.route.has_guide_at_each_landing() {
    return take_off_without_reopening(edit state, id, trip, person)
  }

  booking.book(edit state, id, reopened) catch _ {
    return take_off_without_reopening(edit state, id, trip, person)
  }

  reopened
}

// Takes a client off, and gives up their seat.
fn take_off_without_reopening(edit state: State, id: Text, trip: Trip, person: PersonId) -> Trip {
  proved require state.trips.row(id) == trip and trip.status is :booked
  require not trip.route.party.guides.has(person)

  claim never fails
  claim state.trips.row(id) == result and is_reseating(trip, result)
  claim result.route.party.clients == trip.route.party.clients.filter(client => client != person)
  claim result.route.open_seats == trip.route.open_seats
    and trips.is_taking_off(trip, result, person)
  claim if trip.route.is_guided() { result.route.is_guided() }
  claim takes_no_day(state, old state) and no_total_rises(state, old state)
  claim if is_settled(old state) { is_settled(state) }

  landings = trip.route.landings
  for at, landing in landings {
    invariant every source: Text, day: PersonDay {
      (season, date, who) = day
      state.ledger.basis(source, day)
        == if source == id and who == person and lands(landings[..at], season, date) {
          none
        } else {
          (old state).ledger.basis(source, day)
        }
    }

    state.ledger.release_day(id, (landing.season(), landing.date, person))
  }

  smaller = trip.reseated(trip.route.without_client(person))
  state.trips.put(id, smaller)
  smaller
}

// Gives up all but this many of a trip's open seats.
pub fn keep_only(edit state: State, id: Text, trip: Trip, open_seats: Seats) -> Trip {
  proved require state.trips.row(id) == trip and trip.status is :booked
  proved require open_seats <= trip.route.open_seats

  claim never fails
  claim state.trips.row(id) == result and result.route == Itinerary { ..trip.route, open_seats }
  claim result == trip or is_reseating(trip, result)
  claim no_total_rises(state, old state)
  claim if is_settled(old state) { is_settled(state) }

  if open_seats == trip.route.open_seats { return trip }
  visits = trip.route.visits()
  for at, visit in visits {
    invariant every seat: SeatDay {
      (_, _, _, number) = seat
      state.ledger.holds_seat(seat)
        == ((old state).ledger.holds_seat(seat)
          and not (number >= open_seats
            and any done in visits[..at] { ledger.is_seat_at(id, done, seat) }))
    }

    state.ledger.release_seats(id, visit, keep: open_seats)
  }

  smaller = trip.reseated(Itinerary { ..trip.route, open_seats })
  state.trips.put(id, smaller)
  smaller
}

spec fn no_total_rises(state: State, before: State) -> Bool {
  every season: Season {
    state.ledger.day_count(season) <= before.ledger.day_count(season)
  }
}

spec fn takes_no_day(state: State, before: State) -> Bool {
  every source: Text, day: PersonDay {
    state.ledger.basis(source, day) is none
      or state.ledger.basis(source, day) == before.ledger.basis(source, day)
  }
}

spec fn lands(landings: [Landing], season: Season, date: time.Date) -> Bool {
  any landing in landings {
    season.permit == landing.permit and season.year == landing.date.year and date == landing.date
  }
}
