// The route by which a guide logs what a trip really did.
import json { Json }
import server/http { Request, Response }
import server/verbs { Verbs }
import ../access { Employee }
import ../itinerary { Itinerary, Landings, Party }
import ../trips { Trip }
import ./refusals { check_not_canceled, checked }
import ./room
import ./trip_changes { book_and_reply, own_trip }

pub fn add_routes(edit router: http.Router<Text>) {
  router.with(trip_changes.options, group => { group.write("PUT /trips/:id/log", put_log) })
}

// `party` is only needed if those who set out weren't those in the last log, or else on the route.
data SentLog is Json { party: Party? = none, landings: Landings }

// Sending a log again corrects it.
fn put_log(caller: Employee, request: Request, id: Str, sent: SentLog) -> Response {
  room.write(request, caller, (state, tx, memory) => {
    memory.refuse_if_full()
    trip = own_trip(state, tx, id)
    check_not_canceled(trip)
    party = sent.party else (trip.log() else trip.route).party
    log = checked(Itinerary { party, landings: sent.landings, open_seats: 0 })
    book_and_reply(edit state, id, Trip { ..trip, status: :logged(log) }, 200)
  })
}
