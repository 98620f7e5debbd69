// What the routes that change a trip share: their limits, finding the trip, and saving it.
import error
import server/http { Response }
import server/saved_state { Tx }
import ../access
import ../booking
import ../state { State }
import ../trips { Trip }
import ./refusals { check_not_canceled, check_not_logged }
import ./trip_views

// These are sized for the largest itinerary, which test/run.stet sends.
pub const options = http.Options { max_body: 1 << 20, cpu: 1s }

// Returns a trip that the caller may change, whatever its status.
pub fn own_trip(state: State, tx: Tx, id: Str) -> Trip {
  trip = error.found(state.trips.get(id))
  if not access.may_change(state, tx, trip) {
    fail error.forbidden(
      "only the owner or this trip's guides can change it",
      code: "not_your_trip",
    )
  }

  trip
}

// Returns a trip that the caller may change, and that's neither logged nor canceled.
pub fn own_booked_trip(state: State, tx: Tx, id: Str) -> Trip {
  trip = own_trip(state, tx, id)
  check_not_canceled(trip)
  check_not_logged(trip)
  trip
}

// Saves this version of a trip if it fits the permits, and otherwise says why it doesn't.
pub fn book_and_reply(edit state: State, id: Text, trip: Trip, status: http.Success) -> Response {
  proved require trip.status is :booked or state.trips.row(id)?.route == trip.route

  booking.book(edit state, id, trip) catch refusal {
    return refusals.does_not_fit(refusal.problems)
  }

  trip_views.reply(status, id, trip)
}
