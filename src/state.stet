// The stored data, and the rules that every change to it has to follow.
import server/saved_state { Tx }
import server/store
import ./access
import ./dues
import ./emergencies { Emergency, EmergencyIndexes, Receipt, ReceiptId }
import ./ids { Name, PermitId, PersonId }
import ./ledger { Ledger, PersonDay }
import ./limits
import ./permits { Permit, Season, Terms }
import ./trips { Trip, TripIndexes, has_joined, is_reseating, is_sale, is_taking_off }

// Clients and guides share one register, since someone may guide one trip and pay for another.
// `account` is the member id of a guide who has been given a login.
pub data Person { name: Name, account: Text? = none }

pub type State {
  pub permits: store.Table<PermitId, Permit> = store.Table(),
  pub seasons: store.Table<Season, Terms> = store.Table(),
  pub people: store.Table<PersonId, Person> = store.Table(),
  pub trips: store.Table<Text, Trip, store.InMemory, TripIndexes> = store.Table(),
  pub emergencies: store.Table<Text, Emergency, store.InMemory, EmergencyIndexes> = store.Table(),
  pub receipts: store.Table<ReceiptId, Receipt> = store.Table(),
  pub ledger: Ledger = Ledger(),
}

pub State is store.Tables

pub const database = saved_state.Database<State>.new()

// Returns the seasons that a permit has terms for, earliest first.
pub fn State.seasons_of(self, permit: PermitId) -> List<(Season, Terms)> {
  @seasons.all().from(Season { permit, year: 0 }).through(Season { permit, year: 9999 }).to_list()
}

const max_permits = 1_000

pub State is saved_state.Stored {
  keeps_members = true

  fn rules(before: State, after: State, edit tx: Tx) {
    // A new table won't compile until it's listed here.
    State { permits, seasons, people, trips, emergencies, receipts, ledger } = after

    is_owners_change = permits.all_changes(before.permits, (_, _, _) => access.is_owner(tx))
      and seasons.all_changes(before.seasons, (_, _, _) => access.is_owner(tx))
    kept_owners_change = tx.keeps_rule("only the owner changes a permit", is_owners_change)
    proved require kept_owners_change

    // Days that were charged by one method couldn't be given back by another.
    keeps_method = permits.all_changes(
      before.permits,
      (_, was, now) => was is none or was?.method == now?.method,
    )
    tx.guard_rule(
      "a permit keeps its method",
      keeps_method,
      message: "A permit's method can't change. Add a new permit instead.",
    )

    // Losing it would hide the next cut. The owner stops a permit shrinking by a rule that says so.
    keeps_underuse = permits.all_changes(
      before.permits,
      (_, was, now) => was?.underuse is none or now?.underuse is not none,
    )
    kept_underuse = tx.keeps_rule("a permit never loses its underuse rule", keeps_underuse)
    proved require kept_underuse

    tx.guard_rule(
      "there are at most 1,000 permits",
      permits.size() <= max_permits,
      message: "There can be at most 1,000 permits.",
    )

    keeps_people = people.all_changes(before.people, (_, _, now) => now is not none)
    kept_people = tx.keeps_rule("nobody is removed from the register", keeps_people)
    proved require kept_people

    is_owners_hire = people.all_changes(
      before.people,
      (_, was, now) => was?.account == now?.account or access.is_owner(tx),
    )
    kept_owners_hire = tx.keeps_rule("only the owner gives someone an account", is_owners_hire)
    proved require kept_owners_hire

    keeps_trips = trips.all_changes(before.trips, (_, _, now) => now is not none)
    kept_trips = tx.keeps_rule("no trip is removed", keeps_trips)
    proved require kept_trips

    is_own_trip = trips.all_old_rows(before.trips, trip => access.may_change(before, tx, trip))
    kept_own_trip = tx.keeps_rule("only the owner or a trip's own guides change it", is_own_trip)
    proved require kept_own_trip

    // A log's group is judged by the route, so that can only change while the trip is booked.
    // Canceling and reinstating change nothing but the status.
    is_in_order = trips.all_changes(before.trips, (_, was, now) => {
      match (was?.status, now?.status) {
        (none | some(:booked), some(:booked)) => true
        (some(:booked), some(:canceled)) =>
          now == was.map(trip => Trip { ..trip, status: :canceled })
        (some(:canceled), some(:booked)) => now == was.map(trip => Trip { ..trip, status: :booked })
        (some(:booked | :logged(_)), some(:logged(_))) =>
          was?.route == now?.route and was?.as_booked == now?.as_booked
        else => false
      }
    })

    kept_in_order = tx.keeps_rule(
      "a trip is logged for good, and reinstated just as it was canceled",
      is_in_order,
    )
    proved require kept_in_order

    keeps_emergencies = emergencies.all_changes(before.emergencies, (_, was, now) => {
      recorded = was else return true
      access.is_owner(tx) and now == Emergency { ..recorded, is_void: true }
    })

    kept_emergencies =
      tx.keeps_rule("an emergency stays as recorded, unless the owner voids it", keeps_emergencies)
    proved require kept_emergencies

    keeps_receipts = receipts.all_old_rows(before.receipts, _ => false)
    kept_receipts = tx.keeps_rule("an emergency's receipt is kept for good", keeps_receipts)
    proved require kept_receipts

    within_allotments = ledger.days.all_changes(before.ledger.days, ((season, _, _), _, now) => {
      sources = now else return true
      charged = ledger.charged(season)
      charged <= before.ledger.charged(season)
        or seasons.get(season) is some(terms) and charged <= terms.allotment
        or sources.by_id.any((id, _) => emergencies.has(id))
    })

    kept_within_allotments =
      tx.keeps_rule("only an emergency takes a season past its allotment", within_allotments)
    proved require kept_within_allotments

    seats_fit = ledger.seats.all_changes(before.ledger.seats, ((season, _, _, _), _, now) => {
      now is none or limits.total_problem(after, before.ledger, season) is none
    })

    kept_seats_fit = tx.keeps_rule("no open seat takes a season past its allotment", seats_fit)
    proved require kept_seats_fit

    // What follows is proved for every route, and never runs. Only the tests skip it.
    if not tx.skips_proof {
      // A change of method was refused above, so it's never saved.
      proved require if keeps_method and dues.is_settled(before) { dues.is_settled(after) }

      // A trip is saved only if its group fits at each landing, or a change of seats makes none
      // larger.
      proved require every id: Text {
        if trips.row(id) is some(trip) and before.trips.row(id) != trip {
          limits.groups_fit(before, id, trip)
            or before.trips.row(id) is some(saved) and is_reseating(saved, trip)
        }
      }

      // A route is accepted only with a guide at each landing. One that was saved without can
      // still be logged or canceled, or lose a client.
      proved require every id: Text {
        if trips.row(id) is some(trip) and trip.status is :booked and before.trips.row(id) != trip {
          trip.route.is_guided()
            or before.trips.row(id) is some(saved)
              and not saved.route.is_guided()
              and is_reseating(saved, trip)
        }
      }

      // An emergency never makes room for a booking. A seat that's sold had its room already.
      proved require every id: Text, day: PersonDay {
        not limits.overbooks(before, after, id, day) or limits.is_sold(before, after, id, day)
      }

      // Selling a seat never raises a season's total.
      proved require every id: Text, person: PersonId, season: Season {
        if before.trips.row(id) is some(saved)
            and trips.row(id) is some(trip)
            and is_reseating(saved, trip)
            and is_sale(saved, trip, person) {
          ledger.day_count(season) <= before.ledger.day_count(season)
        }
      }

      // A client who has joined a trip stays on it, unless a change does nothing but take them off.
      proved require every id: Text, person: PersonId {
        if before.trips.row(id) is some(saved)
            and trips.row(id) is some(trip)
            and has_joined(saved, person) {
          trip.route.party.clients.has(person) or is_taking_off(saved, trip, person)
        }
      }

      // No trip comes to have more open seats than its list of clients could take.
      proved require every id: Text {
        if trips.row(id) is some(trip) and not trip.route.has_room_for_seats() {
          before.trips.row(id) is some(saved) and not saved.route.has_room_for_seats()
        }
      }

      // A new or reinstated trip never has the name and a route of another, as either stands or as
      // it was booked, unless that one is canceled.
      proved require every id: Text, other_id: Text {
        if before.trips.row(id)?.status is none | some(:canceled)
            and trips.row(id) is some(trip)
            and trip.status is not :canceled
            and other_id != id
            and trips.row(other_id) is some(other) {
          other.status is :canceled
            or other.name != trip.name
            or every route in [trip.route, trip.as_booked else trip.route] {
              other.route != route and other.as_booked != route
            }
        }
      }
    }
  }
}
