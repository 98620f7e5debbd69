// A guided trip, from its booking on.
import ./ids { Name }
import ./itinerary { Itinerary, Visit }

// Who recorded something. `account` is their member id, and `name` is what they log in with.
pub data Author { account: Text, name: Text }

pub type Status = booked | canceled

pub fn Status.label(self) -> Text {
  match self {
    :booked => "booked"
    :canceled => "canceled"
  }
}

pub data Trip { name: Name, submitted_by: Author, route: Itinerary, status: Status = :booked }

// The visits that the trip is charged for.
pub fn Trip.visits(self) -> List<Visit> {
  match @status {
    :booked => @route.visits()
    :canceled => []
  }
}
