// Whether a party's visits are within the permits' limits.
import json { Json }
import time
import ./itinerary { Party, Visit }
import ./ledger { Ledger, PersonDay }
import ./permits { Season, Terms }
import ./state { State }
import ./trips { Trip }

pub type Problem =
  | unknown_person(UnknownPerson)
  | unknown_permit(UnknownPermit)
  | no_terms(Season)
  | group_too_large(GroupTooLarge)
  | over_allotment(OverAllotment)

pub data UnknownPerson { person: Text }
pub data UnknownPermit { permit: Text }
pub data GroupTooLarge { permit: Text, date: time.Date, group: Int, max_group: Int }
pub data OverAllotment { permit: Text, year: Int, charged: Int, allotment: Int }

pub Problem is Json { tag = :member("kind") }

pub spec fn group_fits(state: State, visit: Visit) -> Bool {
  state.seasons.row(visit.season()) is some(terms) and group_size(visit) <= terms.max_group
}

pub spec fn group_size(visit: Visit) -> Int {
  visit.party.guides.size + visit.party.clients.size + visit.open_seats
}

// Whether the group fits at each landing of a new version of a trip. A log may also have one as
// large as the saved trip's route or its last log had, in case the size has since been cut.
pub spec fn groups_fit(state: State, id: Text, trip: Trip) -> Bool {
  every visit in trip.visits() {
    group_fits(state, visit)
      or trip.status is :logged(_)
        and state.trips.row(id) is some(saved)
        and (is_within(visit, saved.route.visits()) or is_within(visit, saved.visits()))
  }
}

// A season that's already over, after an emergency or a cut, stays open to changes that add
// nothing to it. Otherwise its trips couldn't be logged or made smaller.
pub spec fn total_fits(state: State, before: Ledger, season: Season) -> Bool {
  state.ledger.day_count(season) <= before.day_count(season) or is_within_allotment(state, season)
}

spec fn is_within_allotment(state: State, season: Season) -> Bool {
  state.seasons.row(season) is some(terms) and state.ledger.day_count(season) <= terms.allotment
}

// Whether a trip has just booked a day that was charged only for emergencies, in a season that's
// over. That doesn't raise the total, but the trip would keep the day if they were voided.
pub spec fn overbooks(before: State, after: State, id: Text, day: PersonDay) -> Bool {
  (season, _, _) = day
  after.ledger.basis(id, day) is some(:booked)
    and before.ledger.basis(id, day) is none
    and before.ledger.days.row(day) is not none
    and (every source: Text {
      before.ledger.basis(source, day) is none or before.trips.row(source) is none
    })
    and not is_within_allotment(after, season)
}

// Whether a day was an open seat's, which the trip has just sold to that person.
pub spec fn is_sold(before: State, after: State, id: Text, day: PersonDay) -> Bool {
  (season, date, person) = day
  before.trips.row(id) is some(was)
    and after.trips.row(id) is some(now)
    and trips.is_reseating(was, now)
    and trips.is_sale(was, now, person)
    and before.ledger.holds_seat((season, date, id, now.route.open_seats))
}

pub fn group_problem(state: State, visit: Visit) -> Problem? {
  claim (result is none) == group_fits(state, visit)

  Visit { permit, date, .. } = visit
  terms = state.seasons.get(visit.season()) else {
    if state.permits.has(permit) { return :no_terms(visit.season()) }
    return :unknown_permit(UnknownPermit { permit })
  }

  group = visit.group()
  if group <= terms.max_group { return none }
  :group_too_large(GroupTooLarge { permit, date, group, max_group: terms.max_group })
}

// `before` is the ledger as it was before the change that's being judged.
pub fn total_problem(state: State, before: Ledger, season: Season) -> Problem? {
  claim (result is none) == total_fits(state, before, season)

  if state.ledger.charged(season) <= before.charged(season) { return none }
  allotment_problem(state, season)
}

// Returns the seasons that a trip overbooks. `after` is `before` with its visits charged.
pub fn overbookings(before: State, after: State, id: Text, visits: [Visit]) -> List<Problem> {
  claim result.is_empty() == every visit in visits {
    every day: PersonDay {
      not (ledger.is_present(visit, day) and overbooks(before, after, id, day))
    }
  }

  var found = List<Problem>()
  for visit in visits {
    if overbooking(before, after, id, visit) is some(problem) { found.push_unique(problem) }
  }

  found
}

fn overbooking(before: State, after: State, id: Text, visit: Visit) -> Problem? {
  claim (result is none) == every day: PersonDay {
    not (ledger.is_present(visit, day) and overbooks(before, after, id, day))
  }

  season = visit.season()
  problem = try allotment_problem(after, season)
  for person in visit.party.everyone() {
    if books_emergency_day(before, after, id, (season, visit.date, person)) { return problem }
  }

  none
}

fn books_emergency_day(before: State, after: State, id: Text, day: PersonDay) -> Bool {
  was = before.ledger.days.get(day) else return false
  now = after.ledger.days.get(day) else return false
  now.by_id.get(id) is some(:booked)
    and was.by_id.all((source, _) => source != id and not before.trips.has(source))
}

fn allotment_problem(state: State, season: Season) -> Problem? {
  charged = state.ledger.charged(season)
  Terms { allotment, .. } = state.seasons.get(season) else return :no_terms(season)
  if charged <= allotment { return none }
  :over_allotment(OverAllotment { permit: season.permit, year: season.year, charged, allotment })
}

pub spec fn is_registered(state: State, party: Party) -> Bool {
  every person in party.guides + party.clients { state.people.row(person) is not none }
}

// Whether one of the accepted visits has a group at least this large, on the same permit that year.
pub spec fn is_within(visit: Visit, accepted: [Visit]) -> Bool {
  any earlier in accepted {
    earlier.permit == visit.permit
      and earlier.date.year == visit.date.year
      and group_size(visit) <= group_size(earlier)
  }
}

fn was_accepted(visit: Visit, accepted: [Visit]) -> Bool {
  claim result == is_within(visit, accepted)

  accepted.any(earlier => earlier.season() == visit.season() and visit.group() <= earlier.group())
}

// Returns each limit that the visits break, now that they've been charged. A group that's no
// larger than one in `accepted` isn't judged again.
pub fn problems(
  state: State,
  before: Ledger,
  party: Party,
  visits: [Visit],
  accepted: [Visit],
) -> List<Problem> {
  claim result.is_empty()
    == (is_registered(state, party) and every visit in visits {
      (group_fits(state, visit) or is_within(visit, accepted))
        and total_fits(state, before, visit.season())
    })

  var found = List<Problem>()
  for person in party.everyone() {
    if not state.people.has(person) { found.push_unique(:unknown_person(UnknownPerson { person })) }
  }

  for visit in visits {
    if group_problem(state, visit) is some(problem) and not was_accepted(visit, accepted) {
      found.push_unique(problem)
    }

    if total_problem(state, before, visit.season()) is some(problem) { found.push_unique(problem) }
  }

  found
}
