// The routes for emergency landings.
import error
import json { Json }
import time
import server/http { Request, Response }
import server/saved_state { Tx }
import server/verbs { Verbs }
import ../access { Employee, Owner }
import ../booking
import ../emergencies { Emergency, Report }
import ../itinerary { Party }
import ../limits { Problem }
import ../recording { NotRecorded, Recorded }
import ../state { database, State }
import ./keys
import ./paging { Page, PageWanted }

pub fn add_routes(edit router: http.Router<Text>) {
  router.read("GET /emergencies", list_all)
  router.read("GET /trips/:id/emergencies", list_for_trip)
  router.write("POST /emergencies/:id/void", void)

  // It's saved even if the server is busy and the guide's connection drops while it waits. The
  // largest report takes about 110 KB if its JSON escapes every character.
  router.with(http.Options { slow: :finish, max_body: 256 << 10 }, group => {
    group.write("POST /trips/:id/emergencies", record)
  })
}

data EmergencyView is Json {
  id: Text,
  trip: Text,
  date: time.Date,
  permit: Text?,
  overnight: Bool,
  party: Party,
  what_happened: Text,
  recorded_by: Text,
  is_void: Bool,
}

fn view(id: Text, emergency: Emergency) -> EmergencyView {
  Emergency { trip, date, permit, overnight, party, what_happened, recorded_by, is_void } =
    emergency
  EmergencyView {
    id,
    trip,
    date,
    permit,
    overnight,
    party,
    what_happened,
    recorded_by: recorded_by.name,
    is_void,
  }
}

fn list_all(_: Employee, request: Request, wanted: PageWanted) -> Page<EmergencyView> {
  database.read(request, state => {
    newest_first = state.emergencies.all().reversed()
    paging.reply(newest_first.page(wanted.from, wanted.limit, (id, row) => view(id, row)))
  })
}

fn list_for_trip(
  _: Employee,
  request: Request,
  id: Str,
  wanted: PageWanted,
) -> Page<EmergencyView> {
  database.read(request, state => {
    if not state.trips.has(id) { fail error.not_found() }
    newest_first = state.emergencies.all_with_key(it => it.trip, id).reversed()
    paging.reply(newest_first.page(wanted.from, wanted.limit, (key, row) => view(key, row)))
  })
}

data RecordedView is Json { emergency: EmergencyView, warnings: List<Problem> }

fn created(take recorded: Recorded) -> Response {
  Recorded { id, emergency, warnings } = take recorded
  http.json_of(201, RecordedView { emergency: view(id, emergency), warnings })
}

// Any guide may record one for any trip, since they may be relaying a radio call.
fn record(caller: Employee, request: Request, id: Str, report: Report) -> Response {
  key_hash = keys.hash_of(request)
  database.write(request, caller, (state, tx) => {
    record_and_reply(edit state, edit tx, id, report, key_hash)
  }) catch refusal {
    reply_despite(refusal, caller, id, report, key_hash)
  }
}

// An emergency has a receipt, so it needs neither the reply nor the key that the store would keep.
fn reply_despite(
  refusal: error.Error,
  caller: Employee,
  trip: Text,
  report: Report,
  key_hash: Text?,
) -> Response {
  if keys.was_used(refusal) {
    return reply_from_receipt(refusal, caller, trip, report, key_hash else fail refusal)
  }

  keys.retry_without_key(refusal, caller, (state, tx) => {
    record_and_reply(edit state, edit tx, trip, report, key_hash)
  })
}

// This never records a report that it can't find, since one that an earlier release recorded has no
// receipt. The store's refusal then stands.
fn reply_from_receipt(
  refusal: error.Error,
  caller: Employee,
  trip: Text,
  report: Report,
  key_hash: Text,
) -> Response {
  database.change(caller, (state, tx) => {
    first =
      recording.find_by_receipt(state, access.author(tx), key_hash, trip, report) else fail refusal
    created(first).as_repeat()
  })
}

fn record_and_reply(
  edit state: State,
  edit tx: Tx,
  trip: Text,
  report: Report,
  key_hash: Text?,
) -> Response {
  tx.allow_when_full()
  (id, author) = (tx.new_id(), access.author(tx))
  recorded = match key_hash {
    none => recording.record(edit state, id, trip, report, author)
    some(sent_hash) =>
      recording.record_once(edit state, id, trip, report, author, sent_hash, tx.now)
  } catch reason {
    fail refusal_for(reason)
  }

  is_retry = recorded.id != id
  reply = created(recorded)
  if is_retry { reply.as_repeat() } else { reply }
}

fn refusal_for(reason: NotRecorded) -> error.Error {
  match reason {
    :no_such_trip => error.not_found()
    :key_reused =>
      error.conflict("this key was already used for a different request", code: "key_reused")
  }
}

fn void(caller: Owner, request: Request, id: Str) -> Response {
  database.write(request, caller, (state, _) => {
    http.json_of(200, view(id, error.found(booking.void_emergency(edit state, id))))
  })
}
