// The routes for emergency landings.
import error
import json { Json }
import time
import server/http { Request, Response }
import server/verbs { Verbs }
import ../access { Employee, Owner }
import ../booking
import ../emergencies { Emergency, Story }
import ../ids { PermitId }
import ../itinerary { Party }
import ../limits { Problem }
import ../state { database, State }
import ../trips { Author }
import ./paging { Page, PageWanted }

pub fn add_routes(edit router: http.Router<Text>) {
  router.read("GET /emergencies", list_all)
  router.read("GET /trips/:id/emergencies", list_for_trip)
  router.write("POST /emergencies/:id/void", void)

  // It's saved even if the server is busy and the guide's connection drops while it waits. The
  // largest report takes about 110 KB if its JSON escapes every character.
  router.with(http.Options { slow: :finish, max_body: 256 << 10 }, group => {
    group.write("POST /trips/:id/emergencies", record)
  })
}

data EmergencyView is Json {
  id: Text,
  trip: Text,
  date: time.Date,
  permit: Text?,
  overnight: Bool,
  party: Party,
  what_happened: Text,
  recorded_by: Text,
  is_void: Bool,
}

fn view(id: Text, emergency: Emergency) -> EmergencyView {
  Emergency { trip, date, permit, overnight, party, what_happened, recorded_by, is_void } =
    emergency
  EmergencyView {
    id,
    trip,
    date,
    permit,
    overnight,
    party,
    what_happened,
    recorded_by: recorded_by.name,
    is_void,
  }
}

fn list_all(_: Employee, request: Request, wanted: PageWanted) -> Page<EmergencyView> {
  database.read(request, state => {
    newest_first = state.emergencies.all().reversed()
    paging.reply(newest_first.page(wanted.from, wanted.limit, (id, row) => view(id, row)))
  })
}

fn list_for_trip(
  _: Employee,
  request: Request,
  id: Str,
  wanted: PageWanted,
) -> Page<EmergencyView> {
  database.read(request, state => {
    if not state.trips.has(id) { fail error.not_found() }
    newest_first = state.emergencies.all_with_key(it => it.trip, id).reversed()
    paging.reply(newest_first.page(wanted.from, wanted.limit, (key, row) => view(key, row)))
  })
}

// `party` is those who came ashore, who may not be the whole trip.
data Report is Json {
  date: time.Date,
  permit: PermitId? = none,
  overnight: Bool = false,
  party: Party,
  what_happened: Story = "",
}

data Recorded is Json { emergency: EmergencyView, warnings: List<Problem> }

// Any guide may record one for any trip, since they may be relaying a radio call.
fn record(caller: Employee, request: Request, id: Str, report: Report) -> Response {
  database.write(request, caller, (state, tx) => {
    tx.allow_when_full()
    emergency_id = tx.new_id()
    http.json_of(201, save(edit state, emergency_id, id, report, access.author(tx)))
  })
}

fn save(edit state: State, id: Text, trip: Text, report: Report, recorded_by: Author) -> Recorded {
  // Only a trip that doesn't exist refuses it, and it's saved just as it was sent.
  claim fails == ((old state).trips.row(trip) is none)
  claim if succeeds {
    state.emergencies.row(id) is some(saved)
      and (saved.trip, saved.date, saved.permit) == (trip, report.date, report.permit)
      and (saved.overnight, saved.party) == (report.overnight, report.party)
      and saved.what_happened == report.what_happened
      and not saved.is_void
  }

  claim state.ledger.changed_only_for(id, (old state).ledger)

  if not state.trips.has(trip) { fail error.not_found() }
  Report { date, permit, overnight, party, what_happened } = report
  emergency = Emergency { trip, date, permit, overnight, party, what_happened, recorded_by }
  warnings = booking.record_emergency(edit state, id, emergency)
  Recorded { emergency: view(id, emergency), warnings }
}

fn void(caller: Owner, request: Request, id: Str) -> Response {
  database.write(request, caller, (state, _) => {
    http.json_of(200, view(id, error.found(booking.void_emergency(edit state, id))))
  })
}
