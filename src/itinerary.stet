// Where a party lands, and who is still with it at each landing. A trip's route and its log are
// both itineraries.
import json { Json }
import time
import ./ids { Name, PermitId, PersonId }
import ./permits { Season }

const max_people = 100

pub type People = List<PersonId> where it.size <= max_people, "can have at most 100 people"

pub type Seats = Int where 0 <= it <= max_people

pub data Party is Json { guides: People, clients: People }

pub fn Party.everyone(self) -> List<PersonId> { @guides + @clients }

pub fn Party.size(self) -> Int { @guides.size + @clients.size }

// Someone who's in both lists is kept as a client.
pub fn Party.without_repeats(self) -> Party {
  guides = Set.of(@guides).difference(Set.of(@clients))
  Party { guides: guides.keys(), clients: Set.of(@clients).keys() }
}

// `left_before` has those who left the trip early, and for whom this is the first landing missed.
pub data Landing is Json {
  date: time.Date,
  permit: PermitId,
  place: Name? = none,
  overnight: Bool = false,
  left_before: People = [],
}

pub fn Landing.season(self) -> Season { Season { permit: @permit, year: @date.year } }

pub type Landings = List<Landing> where it.size <= 200, "can have at most 200 landings"

// `party` is everyone who set out. An open seat stands for a client who makes every landing.
pub data Itinerary is Json { party: Party, landings: Landings, open_seats: Seats = 0 }

// A landing, with just the people who were there, and the seats that are held for it.
pub data Visit {
  permit: PermitId,
  date: time.Date,
  overnight: Bool,
  party: Party,
  open_seats: Seats = 0,
}

pub fn Visit.group(self) -> Int { @party.size() + @open_seats }

pub fn Visit.season(self) -> Season { Season { permit: @permit, year: @date.year } }

pub spec fn has_left(person: PersonId, landings: [Landing]) -> Bool {
  any landing in landings { landing.left_before.has(person) }
}

// At each landing, one of the guides who set out has yet to leave.
pub spec fn Itinerary.is_guided(self) -> Bool {
  every i in 0..@landings.size {
    any guide in @party.guides { not has_left(guide, @landings[..i + 1]) }
  }
}

// Takes a client out of the party, and out of any `left_before`.
pub fn Itinerary.without_client(self, person: PersonId) -> Itinerary {
  claim result.party.guides == @party.guides and result.open_seats == @open_seats
  claim result.party.clients == @party.clients.filter(client => client != person)
  claim result.landings.size == @landings.size and every i, landing in result.landings {
    landing == Landing { ..@landings[i], left_before: landing.left_before }
  }

  claim every i in 0..@landings.size {
    every other: PersonId {
      has_left(other, result.landings[..i + 1])
        == (other != person and has_left(other, @landings[..i + 1]))
    }
  }

  claim if not @party.guides.has(person) {
    every i in 0..@landings.size { result.group_at(i) <= @group_at(i) }
  }

  rest = Itinerary {
    ..self,
    party: Party { ..@party, clients: @party.clients.filter(client => client != person) },
    landings: @landings.map(landing => Landing {
      ..landing,
      left_before: landing.left_before.filter(leaver => leaver != person),
    }),
  }

  prove every i in 0..@landings.size {
    if not @party.guides.has(person) { rest.group_at(i) <= @group_at(i) }
  } by {
    no_more_remain(@party.guides, person, @landings[..i + 1], rest.landings[..i + 1])
    no_more_remain(@party.clients, person, @landings[..i + 1], rest.landings[..i + 1])
  }

  rest
}

// The size of the group at a landing, counting its open seats.
pub spec fn Itinerary.group_at(self, i: Int) -> Int {
  if not 0 <= i < @landings.size { return 0 }
  so_far = @landings[..i + 1]
  remaining(@party.guides, so_far).size + remaining(@party.clients, so_far).size + @open_seats
}

pub fn Itinerary.visits(self) -> List<Visit> {
  claim @has_visits(result)

  var visits = List<Visit>(), party = copy @party
  for at, landing in @landings {
    invariant visits.size == at
    invariant is_remainder(party, @party, @landings[..at])

    proof leave_in_turn(@party.guides, @landings, at)
    proof leave_in_turn(@party.clients, @landings, at)
    party.guides.retain(person => not landing.left_before.has(person))
    party.clients.retain(person => not landing.left_before.has(person))
    visits.push(Visit {
      permit: landing.permit,
      date: landing.date,
      overnight: landing.overnight,
      party,
      open_seats: @open_seats,
    })
  }

  visits
}

pub fn Itinerary.has_guide_at_each_landing(self) -> Bool {
  claim result == @is_guided()

  @visits().all(visit => not visit.party.guides.is_empty())
}

pub spec fn Itinerary.has_visits(self, visits: [Visit]) -> Bool {
  visits.size == @landings.size and every i, visit in visits { is_visit_of(self, i, visit) }
}

// Someone is at every landing until they leave, and at none after.
spec fn is_visit_of(itinerary: Itinerary, i: Int, visit: Visit) -> Bool {
  itinerary.landings.get(i) is some(landing)
    and visit.permit == landing.permit
    and visit.date == landing.date
    and visit.overnight == landing.overnight
    and visit.open_seats == itinerary.open_seats
    and is_remainder(visit.party, itinerary.party, itinerary.landings[..i + 1])
}

spec fn is_remainder(rest: Party, all: Party, landings: [Landing]) -> Bool {
  rest.guides == remaining(all.guides, landings)
    and rest.clients == remaining(all.clients, landings)
}

spec fn remaining(people: [PersonId], landings: [Landing]) -> [PersonId] {
  claim every person: PersonId {
    result.has(person) == (people.has(person) and not has_left(person, landings))
  }

  people.filter(person => not has_left(person, landings))
}

proof fn leave_in_turn(people: [PersonId], landings: [Landing], at: Int) {
  require 0 <= at < landings.size
  claim remaining(people, landings[..at + 1])
    == remaining(people, landings[..at]).filter(person => not landings[at].left_before.has(person))

  if people.size > 0 { leave_in_turn(people[..people.size - 1], landings, at) }
}

// Forgetting that someone left adds nobody to a list that doesn't have them.
proof fn no_more_remain(people: [PersonId], person: PersonId, was: [Landing], now: [Landing]) {
  require every other: PersonId {
    has_left(other, now) == (other != person and has_left(other, was))
  }

  claim remaining(people.filter(other => other != person), now).size <= remaining(people, was).size
  claim if not people.has(person) { remaining(people, now).size <= remaining(people, was).size }

  if people.size > 0 { no_more_remain(people[..people.size - 1], person, was, now) }
}

// A trip is charged in one change to the store, which has about a second. Rerouting or logging one
// of this size takes a fraction of that.
const max_person_landings = 5_000

pub type Flaw =
  | too_many_seats
  | too_large
  | no_guide
  | listed_twice
  | out_of_order
  | leaver_not_in_party

// The list of clients has a place for each open seat.
pub spec fn Itinerary.has_room_for_seats(self) -> Bool {
  @party.clients.size + @open_seats <= max_people
}

// Returns the first reason that this can't be taken as a trip.
pub fn Itinerary.flaw(self) -> Flaw? {
  claim if result is none { @has_room_for_seats() }

  if @party.clients.size + @open_seats > max_people { return :too_many_seats }
  if (@party.size() + @open_seats) * @landings.size > max_person_landings { return :too_large }
  if @party.guides.is_empty() { return :no_guide }

  var present = Set<Text>()
  for person in @party.everyone() {
    if not present.add(person) { return :listed_twice }
  }

  // `left_before` goes by the order of the list, so that has to be the order of the days.
  if not @landings.map(landing => landing.date).is_sorted() { return :out_of_order }

  for landing in @landings {
    for person in landing.left_before {
      if not present.swap_remove(person) { return :leaver_not_in_party }
    }
  }

  none
}
