// A guided trip, from its booking to its log.
import json
import xxh
import server/store
import ./ids { Name, PersonId }
import ./itinerary { Itinerary, Landing, Visit }

// Who recorded something. `account` is their member id, and `name` is what they log in with.
pub data Author { account: Text, name: Text }

pub type Log = Itinerary where it.open_seats == 0

pub type Status = booked | logged(Log) | canceled

pub fn Status.label(self) -> Text {
  match self {
    :booked => "booked"
    :logged(_) => "logged"
    :canceled => "canceled"
  }
}

// `as_booked` is the route as it was last booked or rerouted, if its clients or seats have changed
// since.
pub data Trip {
  name: Name,
  submitted_by: Author,
  route: Itinerary,
  status: Status = :booked,
  as_booked: Itinerary? = none,
}

// Returns the trip with a route that differs only in its clients and open seats.
pub fn Trip.reseated(self, route: Itinerary) -> Trip {
  Trip { ..self, route, as_booked: @as_booked else @route }
}

// Whether `now` is a booked trip with other clients or seats, and no larger a group at any landing.
// Unlike a reroute, it remembers how it was booked.
pub spec fn is_reseating(was: Trip, now: Trip) -> Bool {
  was.status is :booked
    and now == Trip { ..was, route: now.route, as_booked: was.as_booked else was.route }
    and now.route.party.guides == was.route.party.guides
    and now.route.landings.size == was.route.landings.size
    and every i, landing in now.route.landings {
      landing == Landing { ..was.route.landings[i], left_before: landing.left_before }
        and now.route.group_at(i) <= was.route.group_at(i)
    }
}

// Whether `now` has this person last among its clients, in place of one open seat.
pub spec fn is_sale(was: Trip, now: Trip, person: PersonId) -> Bool {
  now.route.party.clients == was.route.party.clients + [person]
    and now.route.open_seats == was.route.open_seats - 1
    and now.route.landings == was.route.landings
}

// Whether this person is a client now, but wasn't when the trip was last booked or rerouted.
pub spec fn has_joined(trip: Trip, person: PersonId) -> Bool {
  trip.route.party.clients.has(person)
    and trip.as_booked is some(route)
    and not route.party.clients.has(person)
}

// Returns the clients who have joined and aren't among these, in the trip's order.
pub fn Trip.joiners_missing_from(self, clients: [PersonId]) -> List<PersonId> {
  claim every person: PersonId {
    result.has(person) == (has_joined(self, person) and not clients.has(person))
  }

  booked = @as_booked else return []
  @route.party.clients.filter(
    client => not booked.party.clients.has(client) and not clients.has(client)
  )
}

// Whether `now` is the trip with this person off it, and nothing else changed but its open seats.
pub spec fn is_taking_off(was: Trip, now: Trip, person: PersonId) -> Bool {
  route = Itinerary { ..was.route.without_client(person), open_seats: now.route.open_seats }
  now == was.reseated(route)
}

pub fn Trip.log(self) -> Itinerary? {
  if @status is :logged(log) { log } else { none }
}

// The visits that the trip is charged for. A log replaces the whole route.
pub fn Trip.visits(self) -> List<Visit> {
  claim @has_visits(result)

  match @status {
    :booked => @route.visits()
    :logged(log) => log.visits()
    :canceled => []
  }
}

pub spec fn Trip.has_visits(self, visits: [Visit]) -> Bool {
  match @status {
    :booked => @route.has_visits(visits)
    :logged(log) => log.has_visits(visits)
    :canceled => visits.size == 0
  }
}

// A whole route can be too long for an index's key, so a booking is looked up by this. Different
// bookings may share one.
pub fn fingerprint(name: Name, route: Itinerary) -> u64 { xxh.xxh64(json.encode((name, route))) }

pub data TripIndexes { booking: store.Index<u64> }

pub TripIndexes is store.Indexes<Text, Trip> {
  fn add_keys(edit self, _id: Text, trip: Trip) {
    if trip.status is :canceled { return }
    @booking.add(fingerprint(trip.name, trip.route))
    if trip.as_booked is some(route) { @booking.add(fingerprint(trip.name, route)) }
  }
}
