// The routes for emergency landings.
import error
import json { Json }
import time
import server/http { Request, Response }
import server/saved_state { Tx }
import server/verbs { Verbs }
import ../access { Employee, Owner }
import ../booking
import ../emergencies { Emergency, Receipt, Story }
import ../ids { PermitId }
import ../itinerary { Party }
import ../limits { Problem }
import ../state { database, State }
import ../trips { Author }
import ./keys
import ./paging { Page, PageWanted }

pub fn add_routes(edit router: http.Router<Text>) {
  router.read("GET /emergencies", list_all)
  router.read("GET /trips/:id/emergencies", list_for_trip)
  router.write("POST /emergencies/:id/void", void)

  // It's saved even if the server is busy and the guide's connection drops while it waits. The
  // largest report takes about 110 KB if its JSON escapes every character.
  router.with(http.Options { slow: :finish, max_body: 256 << 10 }, group => {
    group.write("POST /trips/:id/emergencies", record)
  })
}

data EmergencyView is Json {
  id: Text,
  trip: Text,
  date: time.Date,
  permit: Text?,
  overnight: Bool,
  party: Party,
  what_happened: Text,
  recorded_by: Text,
  is_void: Bool,
}

fn view(id: Text, emergency: Emergency) -> EmergencyView {
  Emergency { trip, date, permit, overnight, party, what_happened, recorded_by, is_void } =
    emergency
  EmergencyView {
    id,
    trip,
    date,
    permit,
    overnight,
    party,
    what_happened,
    recorded_by: recorded_by.name,
    is_void,
  }
}

fn list_all(_: Employee, request: Request, wanted: PageWanted) -> Page<EmergencyView> {
  database.read(request, state => {
    newest_first = state.emergencies.all().reversed()
    paging.reply(newest_first.page(wanted.from, wanted.limit, (id, row) => view(id, row)))
  })
}

fn list_for_trip(
  _: Employee,
  request: Request,
  id: Str,
  wanted: PageWanted,
) -> Page<EmergencyView> {
  database.read(request, state => {
    if not state.trips.has(id) { fail error.not_found() }
    newest_first = state.emergencies.all_with_key(it => it.trip, id).reversed()
    paging.reply(newest_first.page(wanted.from, wanted.limit, (key, row) => view(key, row)))
  })
}

// `party` is those who came ashore, who may not be the whole trip.
data Report is Json {
  date: time.Date,
  permit: PermitId? = none,
  overnight: Bool = false,
  party: Party,
  what_happened: Story = "",
}

data Recorded is Json { emergency: EmergencyView, warnings: List<Problem> }

// Any guide may record one for any trip, since they may be relaying a radio call.
fn record(caller: Employee, request: Request, id: Str, report: Report) -> Response {
  key = keys.sent(request)
  database.write(
    request,
    caller,
    (state, tx) => respond(edit state, edit tx, id, report, key),
  ) catch refusal {
    if keys.had_no_room(refusal) {
      // This leaves any key out of the store's own table. The receipt is enough to know a retry by.
      return database.change(caller, (state, tx) => respond(edit state, edit tx, id, report, key))
    }

    // The store knows the key, but may not have kept the reply. Nothing is recorded here, since an
    // emergency that an earlier release saved has no receipt.
    if refusal.status != 409 { fail refusal }
    hash = key else fail refusal
    database.change(caller, (state, tx) => {
      first = first_reply(state, access.author(tx), hash, id, report) else fail refusal
      http.json_of(201, first).as_repeat()
    })
  }
}

fn respond(edit state: State, edit tx: Tx, trip: Text, report: Report, key: Text?) -> Response {
  tx.allow_when_full()
  (id, author) = (tx.new_id(), access.author(tx))
  hash = key else return http.json_of(201, save(edit state, id, trip, report, author))
  recorded = save_once(edit state, id, trip, report, author, hash, tx.now)
  reply = http.json_of(201, recorded)
  if recorded.emergency.id == id { reply } else { reply.as_repeat() }
}

// A key can't be used for another emergency for this long, as with the store's own keys.
const key_lifetime = 24h

fn save_once(
  edit state: State,
  id: Text,
  trip: Text,
  report: Report,
  author: Author,
  key: Text,
  now: Moment,
) -> Recorded {
  // A retry is answered, and saves nothing.
  claim if was_recorded(old state, author, key, trip, report) {
    succeeds and identical(state, old state)
  }

  // Under a new key, only a trip that doesn't exist refuses it. From then on it's a retry.
  claim if every earlier: Text {
    (old state).receipts.row((author.account, key, earlier)) is none
  } {
    fails == ((old state).trips.row(trip) is none)
  }

  claim if succeeds { was_recorded(state, author, key, trip, report) }

  if first_reply(state, author, key, trip, report) is some(first) { return first }
  for ((_, _, other), earlier) in state.receipts.all().under((author.account, key)).to_list() {
    prove state.receipts.row((author.account, key, other)) is not none
    if now < earlier.recorded_at + key_lifetime { fail keys.reused() }
  }

  recorded = save(edit state, id, trip, report, author)
  receipt = Receipt { recorded_at: now, warnings: recorded.warnings }
  state.receipts.insert((author.account, key, id), receipt)
  recorded
}

spec fn was_recorded(state: State, author: Author, key: Text, trip: Text, report: Report) -> Bool {
  any id: Text {
    state.receipts.row((author.account, key, id)) is not none
      and state.emergencies.row(id) is some(saved)
      and is_as_sent(saved, trip, report)
  }
}

// Returns the reply that this report got, if its author has sent it under this key before.
fn first_reply(state: State, author: Author, key: Text, trip: Text, report: Report) -> Recorded? {
  claim (result is not none) == was_recorded(state, author, key, trip, report)

  for ((_, _, id), receipt) in state.receipts.all().under((author.account, key)).to_list() {
    saved = state.emergencies.get(id) else panic("a receipt's emergency is never removed")
    Emergency { date, permit, overnight, party, what_happened, .. } = saved
    if saved.trip == trip and report == Report { date, permit, overnight, party, what_happened } {
      as_recorded = Emergency { ..saved, is_void: false }
      return Recorded { emergency: view(id, as_recorded), warnings: receipt.warnings }
    }
  }

  none
}

spec fn is_as_sent(saved: Emergency, trip: Text, report: Report) -> Bool {
  (saved.trip, saved.date, saved.permit) == (trip, report.date, report.permit)
    and (saved.overnight, saved.party) == (report.overnight, report.party)
    and saved.what_happened == report.what_happened
}

fn save(edit state: State, id: Text, trip: Text, report: Report, recorded_by: Author) -> Recorded {
  // Only a trip that doesn't exist refuses it, and it's saved just as it was sent.
  claim fails == ((old state).trips.row(trip) is none)
  claim if succeeds {
    state.emergencies.row(id) is some(saved)
      and is_as_sent(saved, trip, report)
      and not saved.is_void
  }

  claim state.ledger.changed_only_for(id, (old state).ledger)

  if not state.trips.has(trip) { fail error.not_found() }
  Report { date, permit, overnight, party, what_happened } = report
  emergency = Emergency { trip, date, permit, overnight, party, what_happened, recorded_by }
  warnings = booking.record_emergency(edit state, id, emergency)
  Recorded { emergency: view(id, emergency), warnings }
}

fn void(caller: Owner, request: Request, id: Str) -> Response {
  database.write(request, caller, (state, _) => {
    http.json_of(200, view(id, error.found(booking.void_emergency(edit state, id))))
  })
}
