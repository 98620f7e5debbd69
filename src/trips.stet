// A guided trip, from its booking on.
import ./ids { Name }
import ./itinerary { Itinerary }

// Who recorded something. `account` is their member id, and `name` is what they log in with.
pub data Author { account: Text, name: Text }

pub data Trip { name: Name, submitted_by: Author, route: Itinerary }
