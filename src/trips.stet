// A guided trip, from its booking to its log.
import json
import xxh
import server/store
import ./ids { Name }
import ./itinerary { Itinerary, Visit }

// Who recorded something. `account` is their member id, and `name` is what they log in with.
pub data Author { account: Text, name: Text }

pub type Log = Itinerary where it.open_seats == 0

pub type Status = booked | logged(Log) | canceled

pub fn Status.label(self) -> Text {
  match self {
    :booked => "booked"
    :logged(_) => "logged"
    :canceled => "canceled"
  }
}

pub data Trip { name: Name, submitted_by: Author, route: Itinerary, status: Status = :booked }

pub fn Trip.log(self) -> Itinerary? {
  if @status is :logged(log) { log } else { none }
}

// The visits that the trip is charged for. A log replaces the whole route.
pub fn Trip.visits(self) -> List<Visit> {
  claim @has_visits(result)

  match @status {
    :booked => @route.visits()
    :logged(log) => log.visits()
    :canceled => []
  }
}

pub spec fn Trip.has_visits(self, visits: [Visit]) -> Bool {
  match @status {
    :booked => @route.has_visits(visits)
    :logged(log) => log.has_visits(visits)
    :canceled => visits.size == 0
  }
}

// A whole route can be too long for an index's key, so a booking is looked up by this. Different
// bookings may share one.
pub fn fingerprint(name: Name, route: Itinerary) -> u64 { xxh.xxh64(json.encode((name, route))) }

pub data TripIndexes { booking: store.Index<u64> }

pub TripIndexes is store.Indexes<Text, Trip> {
  fn add_keys(edit self, _id: Text, trip: Trip) {
    if trip.status is not :canceled { @booking.add(fingerprint(trip.name, trip.route)) }
  }
}
