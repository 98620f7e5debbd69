// Turns a guide's report into an emergency on record. One that's sent under an idempotency key gets
// a receipt, so that a retry is answered and never recorded again.
import ./booking
import ./emergencies { Emergency, Receipt, Report }
import ./limits { Problem }
import ./state { State }
import ./trips { Author }

// An emergency as it was when it was recorded, and the limits that it broke.
pub data Recorded { id: Text, emergency: Emergency, warnings: List<Problem> }

pub type NotRecorded = no_such_trip | key_reused

// Records a report under this id, whether or not it's been sent before.
pub fn record(
  edit state: State,
  id: Text,
  trip: Text,
  report: Report,
  recorded_by: Author,
) -> Recorded {
  // Only a trip that doesn't exist refuses it, and it's saved just as it was sent.
  claim fails == ((old state).trips.row(trip) is none)
  claim if succeeds {
    state.emergencies.row(id) is some(saved)
      and is_as_sent(saved, trip, report)
      and not saved.is_void
  }

  claim state.ledger.changed_only_for(id, (old state).ledger)

  if not state.trips.has(trip) { fail NotRecorded.no_such_trip }
  Report { date, permit, overnight, party, what_happened } = report
  emergency = Emergency { trip, date, permit, overnight, party, what_happened, recorded_by }
  warnings = booking.record_emergency(edit state, id, emergency)
  Recorded { id, emergency, warnings }
}

// A key can't be used for another emergency for this long, as with the store's own keys.
const key_lifetime = 24h

// Records a report under this id and saves its receipt. If it has a receipt already, this returns
// what was recorded then, which has another id.
pub fn record_once(
  edit state: State,
  id: Text,
  trip: Text,
  report: Report,
  author: Author,
  key_hash: Text,
  now: Moment,
) -> Recorded {
  // A retry is answered, and saves nothing.
  claim if has_receipt(old state, author, key_hash, trip, report) {
    succeeds and identical(state, old state)
  }

  // Under a new key, only a trip that doesn't exist refuses it. From then on it's a retry.
  claim if every earlier: Text {
    (old state).receipts.row((author.account, key_hash, earlier)) is none
  } {
    fails == ((old state).trips.row(trip) is none)
  }

  claim if succeeds { has_receipt(state, author, key_hash, trip, report) }

  if find_by_receipt(state, author, key_hash, trip, report) is some(first) { return first }
  for ((_, _, other), earlier) in state.receipts.all().under((author.account, key_hash)).to_list() {
    prove state.receipts.row((author.account, key_hash, other)) is not none
    if now < earlier.recorded_at + key_lifetime { fail NotRecorded.key_reused }
  }

  recorded = record(edit state, id, trip, report, author)
  receipt = Receipt { recorded_at: now, warnings: recorded.warnings }
  state.receipts.insert((author.account, key_hash, id), receipt)
  recorded
}

// Returns what was recorded for this report, if its author has sent it under this key before.
pub fn find_by_receipt(
  state: State,
  author: Author,
  key_hash: Text,
  trip: Text,
  report: Report,
) -> Recorded? {
  claim (result is not none) == has_receipt(state, author, key_hash, trip, report)

  for ((_, _, id), receipt) in state.receipts.all().under((author.account, key_hash)).to_list() {
    saved = state.emergencies.get(id) else panic("a receipt's emergency is never removed")
    Emergency { date, permit, overnight, party, what_happened, .. } = saved
    if saved.trip == trip and report == Report { date, permit, overnight, party, what_happened } {
      as_recorded = Emergency { ..saved, is_void: false }
      return Recorded { id, emergency: as_recorded, warnings: receipt.warnings }
    }
  }

  none
}

spec fn has_receipt(
  state: State,
  author: Author,
  key_hash: Text,
  trip: Text,
  report: Report,
) -> Bool {
  any id: Text {
    state.receipts.row((author.account, key_hash, id)) is not none
      and state.emergencies.row(id) is some(saved)
      and is_as_sent(saved, trip, report)
  }
}

spec fn is_as_sent(saved: Emergency, trip: Text, report: Report) -> Bool {
  (saved.trip, saved.date, saved.permit) == (trip, report.date, report.permit)
    and (saved.overnight, saved.party) == (report.overnight, report.party)
    and saved.what_happened == report.what_happened
}
