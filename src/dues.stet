// What the permits are due, going only by the trips and emergencies on record. It's written from
// SPEC.md and NOTES.md, for proofs, and shares no code with what keeps the ledger.
import time
import ./emergencies { Emergency }
import ./ids { PermitId }
import ./itinerary { Itinerary, Party }
import ./ledger { Basis, PersonDay, SeatDay }
import ./permits { Method, Season }
import ./state { State }
import ./trips { Trip }

// The ledger has just what's due. `State.rules` proves that every change keeps this true.
pub spec fn is_settled(state: State) -> Bool {
  (every source: Text, day: PersonDay {
    state.ledger.basis(source, day) == due(state, source, day)
  })
    and (every seat: SeatDay { state.ledger.holds_seat(seat) == is_seat_due(state, seat) })
    and is_well_formed(state)
}

pub proof fn new_state_is_settled() { claim is_settled(State {}) }

// A season's use counts each person on each date once, if any trip or emergency is due that day.
pub proof fn used_counts_what_is_due(state: State, season: Season) {
  require is_settled(state)

  spec days = state.ledger.days.keys_in(:under(season))
  claim state.ledger.used_count(season) == days.size and days.all_distinct(day => day)
  claim every day: PersonDay {
    (day_season, _, _) = day
    days.has(day) == (day_season == season and any id: Text { due(state, id, day) is not none })
  }

  prove every day: PersonDay {
    (state.ledger.days.row(day) is not none)
      == any id: Text { state.ledger.basis(id, day) is not none }
  } by {
    if state.ledger.days.row(day) is some(sources) {
      prove state.ledger.basis(sources.by_id.keys()[0], day) is not none
    }
  }
}

// Its landed days are just those that a log or an emergency is due, also counted once each.
pub proof fn landed_counts_what_is_due(state: State, season: Season) {
  require is_settled(state)

  spec days = state.ledger.days.all_with_key(it => it.landed, season).keys()
  claim state.ledger.landed_count(season) == min(days.size, 1 << 50)
    and days.all_distinct(day => day)
  claim every day: PersonDay {
    (day_season, _, _) = day
    days.has(day)
      == (day_season == season and any id: Text { due(state, id, day) is some(:landed) })
  }
}

// Its held days are just those that open seats are due, each seat once on a date.
pub proof fn held_counts_what_is_due(state: State, season: Season) {
  require is_settled(state)

  spec seats = state.ledger.seats.keys_in(:under(season))
  claim state.ledger.held_count(season) == seats.size and seats.all_distinct(seat => seat)
  claim every seat: SeatDay {
    (seat_season, _, _, _) = seat
    seats.has(seat) == (seat_season == season and is_seat_due(state, seat))
  }
}

pub spec fn is_seat_due(state: State, seat: SeatDay) -> Bool {
  (season, _, trip_id, _) = seat
  state.permits.row(season.permit) is some(permit)
    and state.trips.row(trip_id) is some(trip)
    and is_seat_due_for_trip(permit.method, trip, seat)
}

// An open seat makes every landing, for as long as its trip is booked.
pub spec fn is_seat_due_for_trip(method: Method, trip: Trip, seat: SeatDay) -> Bool {
  (season, date, _, number) = seat
  trip.status is :booked
    and 0 <= number < trip.route.open_seats
    and any landing in trip.route.landings {
      season.permit == landing.permit
        and season.year == landing.date.year
        and date == landing.date
        and (method.counts is :any_landing or landing.overnight)
    }
}

// How a day is due for the trip or the emergency that has this id, or none if it isn't.
pub spec fn due(state: State, id: Text, day: PersonDay) -> Basis? {
  (season, _, _) = day
  method = (try state.permits.row(season.permit)).method
  if state.trips.row(id) is some(trip) { return due_for_trip(method, trip, day) }
  if state.emergencies.row(id) is some(emergency) and is_due_for_emergency(method, emergency, day) {
    return :landed
  }

  none
}

// A log replaces the whole route, and a canceled trip is charged nothing.
pub spec fn due_for_trip(method: Method, trip: Trip, day: PersonDay) -> Basis? {
  match trip.status {
    :booked => if is_due_for_itinerary(method, trip.route, day) { :booked } else { none }
    :logged(log) => if is_due_for_itinerary(method, log, day) { :landed } else { none }
    :canceled => none
  }
}

spec fn is_due_for_itinerary(method: Method, plan: Itinerary, day: PersonDay) -> Bool {
  (_, _, person) = day
  any i, landing in plan.landings {
    counts(method, landing.permit, landing.date, landing.overnight, plan.party, day)
      and not itinerary.has_left(person, plan.landings[..i + 1])
  }
}

spec fn is_due_for_emergency(method: Method, emergency: Emergency, day: PersonDay) -> Bool {
  not emergency.is_void
    and emergency.permit is some(permit)
    and counts(method, permit, emergency.date, emergency.overnight, emergency.party, day)
}

spec fn counts(
  method: Method,
  permit: PermitId,
  date: time.Date,
  overnight: Bool,
  party: Party,
  day: PersonDay,
) -> Bool {
  (season, day_date, person) = day
  season.permit == permit
    and season.year == date.year
    and day_date == date
    and (method.counts is :any_landing or overnight)
    and (party.clients.has(person) or method.counts_guides and party.guides.has(person))
}

// No id is both a trip's and an emergency's, and only an emergency can be on a permit that hasn't
// been entered. So entering a permit makes nothing due for a trip.
spec fn is_well_formed(state: State) -> Bool {
  (every id: Text {
    if state.trips.row(id) is some(trip) {
      state.emergencies.row(id) is none and is_on_known_permits(state, trip)
    }
  })
    and every season: Season {
      state.seasons.row(season) is none or state.permits.row(season.permit) is not none
    }
}

spec fn is_on_known_permits(state: State, trip: Trip) -> Bool {
  (every landing in trip.route.landings { state.permits.row(landing.permit) is not none })
    and if trip.status is :logged(log) {
      every landing in log.landings { state.permits.row(landing.permit) is not none }
    }
}
