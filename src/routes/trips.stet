// The routes by which guides submit trips, change, cancel or reinstate them, and log what happened.
import error
import json { Json }
import time
import server/http { Request, Response }
import server/saved_state { Tx }
import server/verbs { Verbs }
import ../access { Employee }
import ../booking { Refusal }
import ../ids { Name, PersonId }
import ../itinerary { Flaw, Itinerary, Landings, Party, People, Seats }
import ../limits { Problem, UnknownPerson }
import ../seats
import ../state { database, State }
import ../trips { Trip }
import ./keys
import ./paging { Page, PageWanted }
import ./room

pub fn add_routes(edit router: http.Router<Text>) {
  router.read("GET /trips", list_trips)
  router.read("GET /trips/:id", show_trip)

  // These are sized for the largest itinerary, which test/run.stet sends.
  router.with(http.Options { max_body: 1 << 20, cpu: 1s }, group => {
    group.write("POST /trips", submit)
    group.write("PUT /trips/:id", reroute)
    group.write("POST /trips/:id/cancel", cancel)
    group.write("POST /trips/:id/reinstate", reinstate)
    group.write("PUT /trips/:id/log", put_log)
    group.write("PUT /trips/:id/clients/:person", put_client)
    group.write("DELETE /trips/:id/clients/:person", delete_client)
    group.write("PUT /trips/:id/seats", put_seats)
  })
}

// A log has no open seats.
data LogView is Json { party: Party, landings: Landings }

data TripView is Json {
  id: Text,
  name: Text,
  status: Text,
  submitted_by: Text,
  route: Itinerary,
  log: LogView?,
}

fn view(id: Text, trip: Trip) -> TripView {
  TripView {
    id,
    name: trip.name,
    status: trip.status.label(),
    submitted_by: trip.submitted_by.name,
    route: trip.route,
    log: trip.log().map(log => LogView { party: log.party, landings: log.landings }),
  }
}

fn show_trip(_: Employee, request: Request, id: Str) -> TripView {
  database.read(request, state => view(id, error.found(state.trips.get(id))))
}

data ListedTrip is Json {
  id: Text,
  name: Text,
  status: Text,
  first_landing: time.Date?,
  guides: People,
  open_seats: Int,
}

fn list_trips(_: Employee, request: Request, wanted: PageWanted) -> Page<ListedTrip> {
  database.read(request, state => {
    newest_first = state.trips.all().reversed()
    paging.reply(newest_first.page(wanted.from, wanted.limit, (id, trip) => {
      Itinerary { party, landings, open_seats } = trip.route
      ListedTrip {
        id,
        name: trip.name,
        status: trip.status.label(),
        first_landing: landings.first()?.date,
        guides: party.guides,
        open_seats: if trip.status is :booked { open_seats } else { 0 },
      }
    }))
  })
}

data Plan is Json { name: Name, party: Party, landings: Landings, open_seats: Seats = 0 }

fn Plan.route(self) -> Itinerary {
  checked(Itinerary { party: @party, landings: @landings, open_seats: @open_seats })
}

fn submit(caller: Employee, request: Request, plan: Plan) -> Response {
  route = plan.route()
  room.write(request, caller, (state, tx, memory) => {
    check_guided(route)

    // A guide is told that the trip is booked, even if there would be no room for it now.
    if booking.already_booked(state, plan.name, route) is some(trip) { return repeated(trip) }
    memory.refuse_if_full()

    id = tx.new_id()
    if state.trips.has(id) { panic("no id is given out twice") }
    save(edit state, id, Trip { name: plan.name, submitted_by: access.author(tx), route }, 201)
  })
}

fn reroute(caller: Employee, request: Request, id: Str, plan: Plan) -> Response {
  route = plan.route()
  room.write(request, caller, (state, tx, memory) => {
    check_guided(route)
    memory.refuse_if_full()

    trip = trip_to_replan(state, tx, id)
    left_out = trip.joiners_missing_from(route.party.clients)
    if not left_out.is_empty() { return seat_sold(left_out) }
    save(edit state, id, Trip { ..trip, name: plan.name, route, as_booked: none }, 200)
  })
}

fn cancel(caller: Employee, request: Request, id: Str) -> Response {
  database.write(request, caller, (state, tx) => {
    trip = trip_to_replan(state, tx, id)
    save(edit state, id, Trip { ..trip, status: :canceled }, 200)
  })
}

// A canceled trip gave its days back, so it's judged as a booking is.
fn reinstate(caller: Employee, request: Request, id: Str) -> Response {
  room.write(request, caller, (state, tx, memory) => {
    trip = own_trip(state, tx, id)
    check_not_logged(trip)
    if trip.status is :booked { return http.json_of(200, view(id, trip)) }

    check_guided(trip.route)
    if booking.booked_in_place_of(state, trip) is some(other) { return repeated(other) }
    memory.refuse_if_full()
    save(edit state, id, Trip { ..trip, status: :booked }, 200)
  }) catch refusal {
    if not keys.had_no_room(refusal) { fail refusal }

    // One that's booked already has nothing to save, so it can do without its key.
    database.change(caller, (state, tx) => {
      trip = own_trip(state, tx, id)
      if trip.status is not :booked { fail refusal }
      http.json_of(200, view(id, trip))
    })
  }
}

// `party` is only needed if those who set out weren't those in the last log, or else on the route.
data SentLog is Json { party: Party? = none, landings: Landings }

// Sending a log again corrects it.
fn put_log(caller: Employee, request: Request, id: Str, sent: SentLog) -> Response {
  room.write(request, caller, (state, tx, memory) => {
    memory.refuse_if_full()
    trip = trip_to_change(state, tx, id)
    party = sent.party else (trip.log() else trip.route).party
    log = checked(Itinerary { party, landings: sent.landings, open_seats: 0 })
    save(edit state, id, Trip { ..trip, status: :logged(log) }, 200)
  })
}

fn put_client(caller: Employee, request: Request, id: Str, person: PersonId) -> Response {
  room.write(request, caller, (state, tx, memory) => {
    memory.refuse_if_full()
    trip = trip_to_replan(state, tx, id)
    sold = seats.sell(edit state, id, trip, person) catch reason {
      match reason {
        :listed_twice => fail error.bad_request("that's one of its guides", code: "listed_twice")
        :unknown_person =>
          return refused(Refusal { problems: [:unknown_person(UnknownPerson { person })] })
        :trip_full => fail error.conflict("the trip has no open seat", code: "trip_full")
      }
    }

    http.json_of(200, view(id, sold))
  })
}

fn delete_client(caller: Employee, request: Request, id: Str, person: PersonId) -> Response {
  room.write(request, caller, (state, tx, memory) => {
    memory.refuse_if_full()
    trip = trip_to_replan(state, tx, id)
    if not trip.route.party.clients.has(person) { fail error.not_found() }
    http.json_of(200, view(id, seats.take_off(edit state, id, trip, person)))
  })
}

data SentSeats is Json { open_seats: Seats }

fn put_seats(caller: Employee, request: Request, id: Str, sent: SentSeats) -> Response {
  room.write(request, caller, (state, tx, memory) => {
    memory.refuse_if_full()
    trip = trip_to_replan(state, tx, id)
    if sent.open_seats <= trip.route.open_seats {
      return http.json_of(200, view(id, seats.keep_only(edit state, id, trip, sent.open_seats)))
    }

    route = checked(Itinerary { ..trip.route, open_seats: sent.open_seats })
    check_guided(route)
    save(edit state, id, trip.reseated(route), 200)
  })
}

fn trip_to_replan(state: State, tx: Tx, id: Str) -> Trip {
  trip = trip_to_change(state, tx, id)
  check_not_logged(trip)
  trip
}

fn check_not_logged(trip: Trip) {
  if trip.status is :logged(_) {
    fail error.conflict("the trip has been logged", code: "logged")
  }
}

fn trip_to_change(state: State, tx: Tx, id: Str) -> Trip {
  trip = own_trip(state, tx, id)
  if trip.status is :canceled {
    fail error.conflict("the trip was canceled", code: "canceled")
  }

  trip
}

fn own_trip(state: State, tx: Tx, id: Str) -> Trip {
  trip = error.found(state.trips.get(id))
  if not access.may_change(state, tx, trip) {
    fail error.forbidden(
      "only the owner or this trip's guides can change it",
      code: "not_your_trip",
    )
  }

  trip
}

fn save(edit state: State, id: Text, trip: Trip, status: http.Success) -> Response {
  proved require trip.status is :booked or state.trips.row(id)?.route == trip.route

  booking.book(edit state, id, trip) catch refusal { return refused(refusal) }
  http.json_of(status, view(id, trip))
}

fn checked(take itinerary: Itinerary) -> Itinerary {
  flaw = itinerary.flaw() else return itinerary
  fail match flaw {
    :too_many_seats =>
      error.bad_request("clients and open seats can be at most 100", code: "too_large")
    :too_large => error.bad_request("people times landings can be at most 5,000", code: "too_large")
    :no_guide => error.bad_request("a trip needs a guide", code: "no_guide")
    :listed_twice => error.bad_request("someone is in the party twice", code: "listed_twice")
    :out_of_order => error.bad_request("landings must be in date order", code: "out_of_order")
    :leaver_not_in_party => error.bad_request(
      "someone in left_before isn't in the party, or has already left",
      code: "leaver_not_in_party",
    )
  }
}

// A log needs no guide, since a guide can be taken off hurt. It's checked inside the change, so
// that a retry of any route that was saved still gets its first reply.
fn check_guided(route: Itinerary) {
  if not route.has_guide_at_each_landing() {
    fail error.bad_request("a route needs a guide at each landing", code: "no_guide")
  }
}

data RefusalView is Json { error: Text, message: Text, problems: List<Problem> }

fn refused(refusal: Refusal) -> Response {
  message = "the trip doesn't fit the permits"
  http.json(409, json.encode(RefusalView {
    error: "does_not_fit",
    message,
    problems: refusal.problems,
  }))
}

data RepeatView is Json { error: Text, message: Text, trip: Text }

fn repeated(trip: Text) -> Response {
  message = "a trip with this name, party and landings is already booked"
  http.json(409, json.encode(RepeatView { error: "already_booked", message, trip }))
}

data SoldView is Json { error: Text, message: Text, people: List<PersonId> }

fn seat_sold(people: List<PersonId>) -> Response {
  message = "the route leaves out a client who has joined since it was last booked or rerouted"
  http.json(409, json.encode(SoldView { error: "seat_sold", message, people }))
}
