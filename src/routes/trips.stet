// The routes by which guides submit trips, change, cancel or reinstate them, and log what happened.
import error
import json { Json }
import time
import server/http { Request, Response }
import server/saved_state { Tx }
import server/verbs { Verbs }
import ../access { Employee }
import ../booking
import ../ids { Name, PersonId }
import ../itinerary { Itinerary, Landings, Party, People, Seats }
import ../limits { UnknownPerson }
import ../seats
import ../state { database, State }
import ../trips { Trip }
import ./keys
import ./paging { Page, PageWanted }
import ./refusals { check_guided, check_not_canceled, check_not_logged, checked }
import ./room

pub fn add_routes(edit router: http.Router<Text>) {
  router.read("GET /trips", list_trips)
  router.read("GET /trips/:id", show_trip)

  // These are sized for the largest itinerary, which test/run.stet sends.
  router.with(http.Options { max_body: 1 << 20, cpu: 1s }, group => {
    group.write("POST /trips", submit)
    group.write("PUT /trips/:id", reroute)
    group.write("POST /trips/:id/cancel", cancel)
    group.write("POST /trips/:id/reinstate", reinstate)
    group.write("PUT /trips/:id/log", put_log)
    group.write("PUT /trips/:id/clients/:person", put_client)
    group.write("DELETE /trips/:id/clients/:person", delete_client)
    group.write("PUT /trips/:id/seats", put_seats)
  })
}

// A log has no open seats.
data LogView is Json { party: Party, landings: Landings }

data TripView is Json {
  id: Text,
  name: Text,
  status: Text,
  submitted_by: Text,
  route: Itinerary,
  log: LogView?,
}

fn view(id: Text, trip: Trip) -> TripView {
  TripView {
    id,
    name: trip.name,
    status: trip.status.label(),
    submitted_by: trip.submitted_by.name,
    route: trip.route,
    log: trip.log().map(log => LogView { party: log.party, landings: log.landings }),
  }
}

fn show_trip(_: Employee, request: Request, id: Str) -> TripView {
  database.read(request, state => view(id, error.found(state.trips.get(id))))
}

data ListedTrip is Json {
  id: Text,
  name: Text,
  status: Text,
  first_landing: time.Date?,
  guides: People,
  open_seats: Int,
}

fn list_trips(_: Employee, request: Request, wanted: PageWanted) -> Page<ListedTrip> {
  database.read(request, state => {
    newest_first = state.trips.all().reversed()
    paging.reply(newest_first.page(wanted.from, wanted.limit, (id, trip) => {
      Itinerary { party, landings, open_seats } = trip.route
      ListedTrip {
        id,
        name: trip.name,
        status: trip.status.label(),
        first_landing: landings.first()?.date,
        guides: party.guides,
        open_seats: if trip.status is :booked { open_seats } else { 0 },
      }
    }))
  })
}

data Plan is Json { name: Name, party: Party, landings: Landings, open_seats: Seats = 0 }

fn Plan.route(self) -> Itinerary {
  checked(Itinerary { party: @party, landings: @landings, open_seats: @open_seats })
}

fn submit(caller: Employee, request: Request, plan: Plan) -> Response {
  route = plan.route()
  room.write(request, caller, (state, tx, memory) => {
    check_guided(route)

    // A guide is told that the trip is booked, even if there would be no room for it now.
    if booking.already_booked(state, plan.name, route) is some(trip) {
      return refusals.already_booked(trip)
    }

    memory.refuse_if_full()

    id = tx.new_id()
    if state.trips.has(id) { panic("no id is given out twice") }
    save(edit state, id, Trip { name: plan.name, submitted_by: access.author(tx), route }, 201)
  })
}

fn reroute(caller: Employee, request: Request, id: Str, plan: Plan) -> Response {
  route = plan.route()
  room.write(request, caller, (state, tx, memory) => {
    check_guided(route)
    memory.refuse_if_full()

    trip = own_booked_trip(state, tx, id)
    left_out = trip.joiners_missing_from(route.party.clients)
    if not left_out.is_empty() { return refusals.seat_sold(left_out) }
    save(edit state, id, Trip { ..trip, name: plan.name, route, as_booked: none }, 200)
  })
}

fn cancel(caller: Employee, request: Request, id: Str) -> Response {
  database.write(request, caller, (state, tx) => {
    trip = own_booked_trip(state, tx, id)
    save(edit state, id, Trip { ..trip, status: :canceled }, 200)
  })
}

// A canceled trip gave its days back, so it's judged as a booking is.
fn reinstate(caller: Employee, request: Request, id: Str) -> Response {
  room.write(request, caller, (state, tx, memory) => {
    trip = own_trip(state, tx, id)
    check_not_logged(trip)
    if trip.status is :booked { return http.json_of(200, view(id, trip)) }

    check_guided(trip.route)
    if booking.booked_in_place_of(state, trip) is some(other) {
      return refusals.already_booked(other)
    }

    memory.refuse_if_full()
    save(edit state, id, Trip { ..trip, status: :booked }, 200)
  }) catch refusal {
    if not keys.had_no_room(refusal) { fail refusal }

    // One that's booked already has nothing to save, so it can do without its key.
    database.change(caller, (state, tx) => {
      trip = own_trip(state, tx, id)
      if trip.status is not :booked { fail refusal }
      http.json_of(200, view(id, trip))
    })
  }
}

// `party` is only needed if those who set out weren't those in the last log, or else on the route.
data SentLog is Json { party: Party? = none, landings: Landings }

// Sending a log again corrects it.
fn put_log(caller: Employee, request: Request, id: Str, sent: SentLog) -> Response {
  room.write(request, caller, (state, tx, memory) => {
    memory.refuse_if_full()
    trip = own_trip(state, tx, id)
    check_not_canceled(trip)
    party = sent.party else (trip.log() else trip.route).party
    log = checked(Itinerary { party, landings: sent.landings, open_seats: 0 })
    save(edit state, id, Trip { ..trip, status: :logged(log) }, 200)
  })
}

fn put_client(caller: Employee, request: Request, id: Str, person: PersonId) -> Response {
  room.write(request, caller, (state, tx, memory) => {
    memory.refuse_if_full()
    trip = own_booked_trip(state, tx, id)
    sold = seats.sell(edit state, id, trip, person) catch reason {
      match reason {
        :listed_twice => fail error.bad_request("that's one of its guides", code: "listed_twice")
        :unknown_person => return refusals.does_not_fit([:unknown_person(UnknownPerson { person })])
        :trip_full => fail error.conflict("the trip has no open seat", code: "trip_full")
      }
    }

    http.json_of(200, view(id, sold))
  })
}

fn delete_client(caller: Employee, request: Request, id: Str, person: PersonId) -> Response {
  room.write(request, caller, (state, tx, memory) => {
    memory.refuse_if_full()
    trip = own_booked_trip(state, tx, id)
    if not trip.route.party.clients.has(person) { fail error.not_found() }
    http.json_of(200, view(id, seats.take_off(edit state, id, trip, person)))
  })
}

data SentSeats is Json { open_seats: Seats }

fn put_seats(caller: Employee, request: Request, id: Str, sent: SentSeats) -> Response {
  room.write(request, caller, (state, tx, memory) => {
    memory.refuse_if_full()
    trip = own_booked_trip(state, tx, id)
    if sent.open_seats <= trip.route.open_seats {
      return http.json_of(200, view(id, seats.keep_only(edit state, id, trip, sent.open_seats)))
    }

    route = checked(Itinerary { ..trip.route, open_seats: sent.open_seats })
    check_guided(route)
    save(edit state, id, trip.reseated(route), 200)
  })
}

// Returns a trip that the caller may change, and that's neither logged nor canceled.
fn own_booked_trip(state: State, tx: Tx, id: Str) -> Trip {
  trip = own_trip(state, tx, id)
  check_not_canceled(trip)
  check_not_logged(trip)
  trip
}

// Returns a trip that the caller may change, whatever its status.
fn own_trip(state: State, tx: Tx, id: Str) -> Trip {
  trip = error.found(state.trips.get(id))
  if not access.may_change(state, tx, trip) {
    fail error.forbidden(
      "only the owner or this trip's guides can change it",
      code: "not_your_trip",
    )
  }

  trip
}

fn save(edit state: State, id: Text, trip: Trip, status: http.Success) -> Response {
  proved require trip.status is :booked or state.trips.row(id)?.route == trip.route

  booking.book(edit state, id, trip) catch refusal {
    return refusals.does_not_fit(refusal.problems)
  }

  http.json_of(status, view(id, trip))
}
