// The wording of the refusals that a change to a trip can get.
import error
import json { Json }
import server/http { Response }
import ../ids { PersonId }
import ../itinerary { Itinerary }
import ../limits { Problem }
import ../trips { Trip }

// Returns the itinerary, unless it has a flaw.
pub fn checked(take itinerary: Itinerary) -> Itinerary {
  flaw = itinerary.flaw() else return itinerary
  fail match flaw {
    :too_many_seats =>
      error.bad_request("clients and open seats can be at most 100", code: "too_large")
    :too_large => error.bad_request("people times landings can be at most 5,000", code: "too_large")
    :no_guide => error.bad_request("a trip needs a guide", code: "no_guide")
    :listed_twice => error.bad_request("someone is in the party twice", code: "listed_twice")
    :out_of_order => error.bad_request("landings must be in date order", code: "out_of_order")
    :leaver_not_in_party => error.bad_request(
      "someone in left_before isn't in the party, or has already left",
      code: "leaver_not_in_party",
    )
  }
}

// A log needs no guide, since a guide can be taken off hurt. It's checked inside the change, so
// that a retry of any route that was saved still gets its first reply.
pub fn check_guided(route: Itinerary) {
  if not route.has_guide_at_each_landing() {
    fail error.bad_request("a route needs a guide at each landing", code: "no_guide")
  }
}

pub fn check_not_logged(trip: Trip) {
  if trip.status is :logged(_) {
    fail error.conflict("the trip has been logged", code: "logged")
  }
}

pub fn check_not_canceled(trip: Trip) {
  if trip.status is :canceled {
    fail error.conflict("the trip was canceled", code: "canceled")
  }
}

pub fn does_not_fit(problems: List<Problem>) -> Response {
  conflict("does_not_fit", "the trip doesn't fit the permits", "problems", problems)
}

pub fn already_booked(trip: Text) -> Response {
  message = "a trip with this name, party and landings is already booked"
  conflict("already_booked", message, "trip", trip)
}

pub fn seat_sold(people: List<PersonId>) -> Response {
  message = "the route leaves out a client who has joined since it was last booked or rerouted"
  conflict("seat_sold", message, "people", people)
}

// A 409 that has one more field than an `error.Error` can carry.
fn conflict<T: Json>(code: Str, message: Str, field: Str, value: T) -> Response {
  body = json.object().put("error", code).put("message", message).put(field, value)
  http.json(409, body.finish())
}
