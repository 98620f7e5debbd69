// The routes that change who is on a booked trip, and how many of its seats are open.
import error
import json { Json }
import server/http { Request, Response }
import server/verbs { Verbs }
import ../access { Employee }
import ../ids { PersonId }
import ../itinerary { Itinerary, Seats }
import ../limits { UnknownPerson }
import ../seats
import ./refusals { check_guided, checked }
import ./room
import ./trip_changes { book_and_reply, own_booked_trip }
import ./trip_views

pub fn add_routes(edit router: http.Router<Text>) {
  router.with(trip_changes.options, group => {
    group.write("PUT /trips/:id/clients/:person", put_client)
    group.write("DELETE /trips/:id/clients/:person", delete_client)
    group.write("PUT /trips/:id/seats", put_seats)
  })
}

fn put_client(caller: Employee, request: Request, id: Str, person: PersonId) -> Response {
  room.write(request, caller, (state, tx, memory) => {
    memory.refuse_if_full()
    trip = own_booked_trip(state, tx, id)
    sold = seats.sell(edit state, id, trip, person) catch reason {
      match reason {
        :listed_twice => fail error.bad_request("that's one of its guides", code: "listed_twice")
        :unknown_person => return refusals.does_not_fit([:unknown_person(UnknownPerson { person })])
        :trip_full => fail error.conflict("the trip has no open seat", code: "trip_full")
      }
    }

    trip_views.reply(200, id, sold)
  })
}

fn delete_client(caller: Employee, request: Request, id: Str, person: PersonId) -> Response {
  room.write(request, caller, (state, tx, memory) => {
    memory.refuse_if_full()
    trip = own_booked_trip(state, tx, id)
    if not trip.route.party.clients.has(person) { fail error.not_found() }
    trip_views.reply(200, id, seats.take_off(edit state, id, trip, person))
  })
}

data SentSeats is Json { open_seats: Seats }

fn put_seats(caller: Employee, request: Request, id: Str, sent: SentSeats) -> Response {
  room.write(request, caller, (state, tx, memory) => {
    memory.refuse_if_full()
    trip = own_booked_trip(state, tx, id)
    if sent.open_seats <= trip.route.open_seats {
      return trip_views.reply(200, id, seats.keep_only(edit state, id, trip, sent.open_seats))
    }

    route = checked(Itinerary { ..trip.route, open_seats: sent.open_seats })
    check_guided(route)
    book_and_reply(edit state, id, trip.reseated(route), 200)
  })
}
