// The routes by which guides read trips, and book, reroute, cancel or reinstate them.
import error
import json { Json }
import server/http { Request, Response }
import server/verbs { Verbs }
import ../access { Employee }
import ../booking
import ../ids { Name }
import ../itinerary { Itinerary, Landings, Party, Seats }
import ../state { database }
import ../trips { Trip }
import ./keys
import ./paging { Page, PageWanted }
import ./refusals { check_guided, check_not_logged, checked }
import ./room
import ./trip_changes { book_and_reply, own_booked_trip, own_trip }
import ./trip_views { ListedTrip, TripView }

pub fn add_routes(edit router: http.Router<Text>) {
  router.read("GET /trips", list_trips)
  router.read("GET /trips/:id", show_trip)

  router.with(trip_changes.options, group => {
    group.write("POST /trips", submit)
    group.write("PUT /trips/:id", reroute)
    group.write("POST /trips/:id/cancel", cancel)
    group.write("POST /trips/:id/reinstate", reinstate)
  })
}

fn show_trip(_: Employee, request: Request, id: Str) -> TripView {
  database.read(request, state => trip_views.view(id, error.found(state.trips.get(id))))
}

fn list_trips(_: Employee, request: Request, wanted: PageWanted) -> Page<ListedTrip> {
  database.read(request, state => {
    newest_first = state.trips.all().reversed()
    paging.reply(
      newest_first.page(wanted.from, wanted.limit, (id, trip) => trip_views.listed(id, trip))
    )
  })
}

data Plan is Json { name: Name, party: Party, landings: Landings, open_seats: Seats = 0 }

fn Plan.route(self) -> Itinerary {
  checked(Itinerary { party: @party, landings: @landings, open_seats: @open_seats })
}

fn submit(caller: Employee, request: Request, plan: Plan) -> Response {
  route = plan.route()
  room.write(request, caller, (state, tx, memory) => {
    check_guided(route)

    // A guide is told that the trip is booked, even if there would be no room for it now.
    if booking.already_booked(state, plan.name, route) is some(trip) {
      return refusals.already_booked(trip)
    }

    memory.refuse_if_full()

    id = tx.new_id()
    if state.trips.has(id) { panic("no id is given out twice") }
    book_and_reply(
      edit state,
      id,
      Trip { name: plan.name, submitted_by: access.author(tx), route },
      201,
    )
  })
}

fn reroute(caller: Employee, request: Request, id: Str, plan: Plan) -> Response {
  route = plan.route()
  room.write(request, caller, (state, tx, memory) => {
    check_guided(route)
    memory.refuse_if_full()

    trip = own_booked_trip(state, tx, id)
    left_out = trip.joiners_missing_from(route.party.clients)
    if not left_out.is_empty() { return refusals.seat_sold(left_out) }
    book_and_reply(edit state, id, Trip { ..trip, name: plan.name, route, as_booked: none }, 200)
  })
}

fn cancel(caller: Employee, request: Request, id: Str) -> Response {
  database.write(request, caller, (state, tx) => {
    trip = own_booked_trip(state, tx, id)
    book_and_reply(edit state, id, Trip { ..trip, status: :canceled }, 200)
  })
}

// A canceled trip gave its days back, so it's judged as a booking is.
fn reinstate(caller: Employee, request: Request, id: Str) -> Response {
  room.write(request, caller, (state, tx, memory) => {
    trip = own_trip(state, tx, id)
    check_not_logged(trip)
    if trip.status is :booked { return trip_views.reply(200, id, trip) }

    check_guided(trip.route)
    if booking.booked_in_place_of(state, trip) is some(other) {
      return refusals.already_booked(other)
    }

    memory.refuse_if_full()
    book_and_reply(edit state, id, Trip { ..trip, status: :booked }, 200)
  }) catch refusal {
    // One that's booked already has nothing to save, so it can do without its key.
    keys.retry_without_key(refusal, caller, (state, tx) => {
      trip = own_trip(state, tx, id)
      if trip.status is not :booked { fail refusal }
      trip_views.reply(200, id, trip)
    })
  }
}
