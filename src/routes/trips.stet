// The routes by which guides submit trips.
import error
import json { Json }
import time
import server/http { Created, Reply, Request, Response }
import server/verbs { Verbs }
import ../access { Employee }
import ../booking { Refusal }
import ../ids { Name }
import ../itinerary { Flaw, Itinerary, Landings, Party }
import ../limits { Problem }
import ../state { database }
import ../trips { Trip }
import ./paging { Page, PageWanted }

pub fn add_routes(edit router: http.Router<Text>) {
  router.read("GET /trips", list_trips)
  router.read("GET /trips/:id", show_trip)

  // The largest itinerary has 200 landings, each with 200 people.
  router.with(http.Options { max_body: 1 << 20, cpu: 1s }, group => {
    group.write("POST /trips", submit)
  })
}

data TripView is Json { id: Text, name: Text, submitted_by: Text, route: Itinerary }

fn view(id: Text, trip: Trip) -> TripView {
  TripView { id, name: trip.name, submitted_by: trip.submitted_by.name, route: trip.route }
}

fn show_trip(_: Employee, request: Request, id: Str) -> TripView {
  database.read(request, state => view(id, error.found(state.trips.get(id))))
}

data ListedTrip is Json { id: Text, name: Text, first_landing: time.Date?, guides: List<Text> }

fn list_trips(_: Employee, request: Request, wanted: PageWanted) -> Page<ListedTrip> {
  database.read(request, state => {
    newest_first = state.trips.all().reversed()
    paging.reply(newest_first.page(wanted.from, wanted.limit, (id, trip) => {
      Itinerary { party, landings } = trip.route
      ListedTrip {
        id,
        name: trip.name,
        first_landing: landings.first()?.date,
        guides: party.guides.map(guide => copy guide),
      }
    }))
  })
}

data Plan is Json { name: Name, party: Party, landings: Landings }

fn submit(caller: Employee, request: Request, plan: Plan) -> Response {
  route = checked(Itinerary { party: plan.party, landings: plan.landings })
  database.write(request, caller, (state, tx) => {
    id = tx.new_id()
    trip = Trip { name: plan.name, submitted_by: access.author(tx), route }
    booking.book(edit state, id, trip) catch refusal { return refused(refusal) }
    Created(view(id, trip)).respond()
  })
}

fn checked(take itinerary: Itinerary) -> Itinerary {
  flaw = itinerary.flaw() else return itinerary
  fail match flaw {
    :no_guide => error.bad_request("a trip needs a guide", code: "no_guide")
    :listed_twice => error.bad_request("someone is in the party twice", code: "listed_twice")
    :out_of_order => error.bad_request("landings must be in date order", code: "out_of_order")
    :leaver_not_in_party => error.bad_request(
      "someone in left_before isn't in the party, or has already left",
      code: "leaver_not_in_party",
    )
  }
}

data RefusalView is Json { error: Text, message: Text, problems: List<Problem> }

// The store rolls back a change that responds with this.
fn refused(refusal: Refusal) -> Response {
  message = "the trip doesn't fit the permits"
  http.json(409, json.encode(RefusalView {
    error: "does_not_fit",
    message,
    problems: refusal.problems,
  }))
}
