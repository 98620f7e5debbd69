// How a trip is shown, by itself and in a list.
import json { Json }
import time
import server/http { Response }
import ../itinerary { Itinerary, Landings, Party, People }
import ../trips { Trip }

// A log has no open seats.
pub data LogView is Json { party: Party, landings: Landings }

pub data TripView is Json {
  id: Text,
  name: Text,
  status: Text,
  submitted_by: Text,
  route: Itinerary,
  log: LogView?,
}

pub fn view(id: Text, trip: Trip) -> TripView {
  TripView {
    id,
    name: trip.name,
    status: trip.status.label(),
    submitted_by: trip.submitted_by.name,
    route: trip.route,
    log: trip.log().map(log => LogView { party: log.party, landings: log.landings }),
  }
}

// Every change to a trip replies with the trip as it now is.
pub fn reply(status: http.Success, id: Text, trip: Trip) -> Response {
  http.json_of(status, view(id, trip))
}

pub data ListedTrip is Json {
  id: Text,
  name: Text,
  status: Text,
  first_landing: time.Date?,
  guides: People,
  open_seats: Int,
}

pub fn listed(id: Text, trip: Trip) -> ListedTrip {
  Itinerary { party, landings, open_seats } = trip.route
  ListedTrip {
    id,
    name: trip.name,
    status: trip.status.label(),
    first_landing: landings.first()?.date,
    guides: party.guides,
    open_seats: if trip.status is :booked { open_seats } else { 0 },
  }
}
