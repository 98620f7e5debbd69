// The rules that every change to the stored data has to follow, by subject. `State.rules` calls
// each `for_` function. NOTES.md says which of these keep each of its rules. There are three kinds:
// - A `keeps_rule` is proved for every route, and is also checked as each change runs.
// - A `guard_rule` is only checked as each change runs, since an honest request can break it.
// - One under `if not tx.skips_proof` is proved for every route but never runs, and tests skip it.
import server/saved_state { Tx }
import ./access
import ./dues
import ./emergencies { Emergency }
import ./ids { PersonId }
import ./ledger { PersonDay }
import ./limits
import ./permits { Season }
import ./state { State }
import ./trips { Trip, has_joined, is_reseating, is_sale, is_taking_off }

const max_permits = 1_000

pub fn for_permits(before: State, after: State, edit tx: Tx) {
  by_owner = tx.keeps_rule("only the owner changes a permit", owner_sets_permits(before, after, tx))
  proved require by_owner

  tx.guard_rule(
    "a permit keeps its method",
    methods_are_kept(before, after),
    message: "A permit's method can't change. Add a new permit instead.",
  )

  has_rule =
    tx.keeps_rule("a permit never loses its underuse rule", underuse_is_kept(before, after))
  proved require has_rule

  tx.guard_rule(
    "there are at most 1,000 permits",
    after.permits.size() <= max_permits,
    message: "There can be at most 1,000 permits.",
  )
}

fn owner_sets_permits(before: State, after: State, tx: Tx) -> Bool {
  after.permits.all_changes(before.permits, (_, _, _) => access.is_owner(tx))
    and after.seasons.all_changes(before.seasons, (_, _, _) => access.is_owner(tx))
}

// Days that were charged by one method couldn't be given back by another.
fn methods_are_kept(before: State, after: State) -> Bool {
  after.permits.all_changes(
    before.permits,
    (_, was, now) => was is none or was?.method == now?.method,
  )
}

// Losing it would hide the next cut. The owner stops a permit shrinking by a rule that says so.
fn underuse_is_kept(before: State, after: State) -> Bool {
  after.permits.all_changes(
    before.permits,
    (_, was, now) => was?.underuse is none or now?.underuse is not none,
  )
}

pub fn for_people(before: State, after: State, edit tx: Tx) {
  are_kept = tx.keeps_rule("nobody is removed from the register", people_are_kept(before, after))
  proved require are_kept

  by_owner = tx.keeps_rule(
    "only the owner gives someone an account",
    owner_gives_accounts(before, after, tx),
  )
  proved require by_owner
}

fn people_are_kept(before: State, after: State) -> Bool {
  after.people.all_changes(before.people, (_, _, now) => now is not none)
}

fn owner_gives_accounts(before: State, after: State, tx: Tx) -> Bool {
  after.people.all_changes(
    before.people,
    (_, was, now) => was?.account == now?.account or access.is_owner(tx),
  )
}

pub fn for_trips(before: State, after: State, edit tx: Tx) {
  are_kept = tx.keeps_rule("no trip is removed", trips_are_kept(before, after))
  proved require are_kept

  by_its_guides = tx.keeps_rule(
    "only the owner or a trip's own guides change it",
    guides_change_own_trips(before, after, tx),
  )
  proved require by_its_guides

  in_order = tx.keeps_rule(
    "a trip is logged for good, and reinstated just as it was canceled",
    statuses_are_in_order(before, after),
  )
  proved require in_order

  if not tx.skips_proof {
    proved require saved_groups_fit(before, after)
    proved require routes_are_guided(before, after)
    proved require no_trip_is_doubled(before, after)
    proved require seats_fit_client_lists(before, after)
    proved require buyers_stay_aboard(before, after)
  }
}

fn trips_are_kept(before: State, after: State) -> Bool {
  after.trips.all_changes(before.trips, (_, _, now) => now is not none)
}

fn guides_change_own_trips(before: State, after: State, tx: Tx) -> Bool {
  after.trips.all_old_rows(before.trips, trip => access.may_change(before, tx, trip))
}

// A log's group is judged by the route, so that can only change while the trip is booked. Canceling
// and reinstating change nothing but the status.
fn statuses_are_in_order(before: State, after: State) -> Bool {
  after.trips.all_changes(before.trips, (_, was, now) => {
    match (was?.status, now?.status) {
      (none | some(:booked), some(:booked)) => true
      (some(:booked), some(:canceled)) => now == was.map(trip => Trip { ..trip, status: :canceled })
      (some(:canceled), some(:booked)) => now == was.map(trip => Trip { ..trip, status: :booked })
      (some(:booked | :logged(_)), some(:logged(_))) =>
        was?.route == now?.route and was?.as_booked == now?.as_booked
      else => false
    }
  })
}

// A trip is saved only if its group fits at each landing, or a change of seats makes none larger.
spec fn saved_groups_fit(before: State, after: State) -> Bool {
  every id: Text {
    if after.trips.row(id) is some(trip) and before.trips.row(id) != trip {
      limits.groups_fit(before, id, trip)
        or before.trips.row(id) is some(saved) and is_reseating(saved, trip)
    }
  }
}

// A route is accepted only with a guide at each landing. One that was saved without can still be
// logged or canceled, or lose a client.
spec fn routes_are_guided(before: State, after: State) -> Bool {
  every id: Text {
    if after.trips.row(id) is some(trip)
        and trip.status is :booked
        and before.trips.row(id) != trip {
      trip.route.is_guided()
        or before.trips.row(id) is some(saved)
          and not saved.route.is_guided()
          and is_reseating(saved, trip)
    }
  }
}

// A new or reinstated trip never has the name and a route of another, as either stands or as it was
// booked, unless that one is canceled.
spec fn no_trip_is_doubled(before: State, after: State) -> Bool {
  every id: Text, other_id: Text {
    if before.trips.row(id)?.status is none | some(:canceled)
        and after.trips.row(id) is some(trip)
        and trip.status is not :canceled
        and other_id != id
        and after.trips.row(other_id) is some(other) {
      other.status is :canceled
        or other.name != trip.name
        or every route in [trip.route, trip.as_booked else trip.route] {
          other.route != route and other.as_booked != route
        }
    }
  }
}

// No trip comes to have more open seats than its list of clients could take.
spec fn seats_fit_client_lists(before: State, after: State) -> Bool {
  every id: Text {
    if after.trips.row(id) is some(trip) and not trip.route.has_room_for_seats() {
      before.trips.row(id) is some(saved) and not saved.route.has_room_for_seats()
    }
  }
}

// A client who has joined a trip stays on it, unless a change does nothing but take them off.
spec fn buyers_stay_aboard(before: State, after: State) -> Bool {
  every id: Text, person: PersonId {
    if before.trips.row(id) is some(saved)
        and after.trips.row(id) is some(trip)
        and has_joined(saved, person) {
      trip.route.party.clients.has(person) or is_taking_off(saved, trip, person)
    }
  }
}

pub fn for_emergencies(before: State, after: State, edit tx: Tx) {
  as_recorded = tx.keeps_rule(
    "an emergency stays as recorded, unless the owner voids it",
    emergencies_are_kept(before, after, tx),
  )
  proved require as_recorded

  has_receipts =
    tx.keeps_rule("an emergency's receipt is kept for good", receipts_are_kept(before, after))
  proved require has_receipts
}

fn emergencies_are_kept(before: State, after: State, tx: Tx) -> Bool {
  after.emergencies.all_changes(before.emergencies, (_, was, now) => {
    recorded = was else return true
    access.is_owner(tx) and now == Emergency { ..recorded, is_void: true }
  })
}

fn receipts_are_kept(before: State, after: State) -> Bool {
  after.receipts.all_old_rows(before.receipts, _ => false)
}

pub fn for_ledger(before: State, after: State, edit tx: Tx) {
  days_fit = tx.keeps_rule(
    "only an emergency takes a season past its allotment",
    days_fit_allotments(before, after),
  )
  proved require days_fit

  seats_fit = tx.keeps_rule(
    "no open seat takes a season past its allotment",
    seats_fit_allotments(before, after),
  )
  proved require seats_fit

  if not tx.skips_proof {
    proved require emergencies_make_no_room(before, after)
    proved require sales_raise_no_total(before, after)
  }
}

fn days_fit_allotments(before: State, after: State) -> Bool {
  after.ledger.days.all_changes(before.ledger.days, ((season, _, _), _, now) => {
    sources = now else return true
    charged = after.ledger.charged(season)
    charged <= before.ledger.charged(season)
      or after.seasons.get(season) is some(terms) and charged <= terms.allotment
      or sources.by_id.any((id, _) => after.emergencies.has(id))
  })
}

fn seats_fit_allotments(before: State, after: State) -> Bool {
  after.ledger.seats.all_changes(before.ledger.seats, ((season, _, _, _), _, now) => {
    now is none or limits.total_problem(after, before.ledger, season) is none
  })
}

// The ledger has just what dues.stet says is due. A change of method is refused, so it's never
// saved.
pub spec fn ledger_stays_settled(before: State, after: State) -> Bool {
  if methods_are_kept(before, after) and dues.is_settled(before) { dues.is_settled(after) }
}

// An emergency never makes room for a booking. A seat that's sold had its room already.
spec fn emergencies_make_no_room(before: State, after: State) -> Bool {
  every id: Text, day: PersonDay {
    not limits.overbooks(before, after, id, day) or limits.is_sold(before, after, id, day)
  }
}

// Selling a seat never raises a season's total.
spec fn sales_raise_no_total(before: State, after: State) -> Bool {
  every id: Text, person: PersonId, season: Season {
    if before.trips.row(id) is some(saved)
        and after.trips.row(id) is some(trip)
        and is_reseating(saved, trip)
        and is_sale(saved, trip, person) {
      after.ledger.day_count(season) <= before.ledger.day_count(season)
    }
  }
}
