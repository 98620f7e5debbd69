// The days that are charged to each permit. There's one row for a person on a date, so they count
// once however many landings and trips they're on. Open seats have a table of their own, so they
// never share a day with a person or pass for one.
//
// A day is charged, and later released. Only an open seat's day is called held, as in the API. A
// source is the id of a trip or an emergency that a person's day is charged for.
import time
import server/store
import ./ids { PersonId }
import ./itinerary { Seats, Visit }
import ./permits { Method, Season }

// These two are tuples because the store finds a season's rows by the first part of their key. Take
// one apart to name its parts, as in `(season, date, person) = day`.
pub type PersonDay = (Season, time.Date, PersonId)

// A trip's id and the number of one of its open seats, on a date. Seats are numbered from 0.
pub type SeatDay = (Season, time.Date, Text, Int)

pub data Held {}

// Whether a day is only planned, or has really been used.
pub type Basis = booked | landed

// The trips and emergencies that use a day. It's charged until the last of them releases it.
pub data Sources { by_id: Map<Text, Basis> } where not by_id.is_empty()

pub fn Sources.has_landed(self) -> Bool { @by_id.any((_, basis) => basis is :landed) }

pub data DayIndexes { landed: store.Index<Season> }

pub DayIndexes is store.Indexes<PersonDay, Sources> {
  fn add_keys(edit self, day: PersonDay, sources: Sources) {
    (season, _, _) = day
    if sources.has_landed() { @landed.add(season) }
  }
}

pub type Ledger {
  pub readonly days: store.Table<PersonDay, Sources, store.InMemory, DayIndexes> = store.Table(),
  pub readonly seats: store.Table<SeatDay, Held> = store.Table(),
}

pub Ledger is store.Tables

pub fn Ledger.new() -> Ledger { Ledger {} }

// The days that count against a season's allotment, whether they're held, booked or landed.
pub fn Ledger.charged(self, season: Season) -> Int {
  claim result == @day_count(season)

  @used(season) + @held(season)
}

pub spec fn Ledger.day_count(self, season: Season) -> Int {
  @used_count(season) + @held_count(season)
}

// The days of named people, whether they're booked or landed.
pub fn Ledger.used(self, season: Season) -> Size {
  claim result == @used_count(season)

  @days.count_under(season)
}

pub spec fn Ledger.used_count(self, season: Season) -> Int { @days.count_in(:under(season)) }

// The days of open seats.
pub fn Ledger.held(self, season: Season) -> Size {
  claim result == @held_count(season)

  @seats.count_under(season)
}

pub spec fn Ledger.held_count(self, season: Season) -> Int { @seats.count_in(:under(season)) }

pub fn Ledger.landed(self, season: Season) -> Int {
  claim result == @landed_count(season)

  @days.count_by(it => it.landed, season)
}

// The store counts an index's rows only up to 2^50, which no memory could hold.
pub spec fn Ledger.landed_count(self, season: Season) -> Int {
  min(@days.rows_with(it => it.landed, season).size(), 1 << 50)
}

// The managers' methods, as SPEC.md words them.
pub spec fn is_charged(method: Method, visit: Visit, day: PersonDay) -> Bool {
  (_, _, person) = day
  is_day_of(visit, day)
    and (method.counts is :any_landing or visit.overnight)
    and (visit.party.clients.has(person) or method.counts_guides and visit.party.guides.has(person))
}

pub spec fn is_present(visit: Visit, day: PersonDay) -> Bool {
  (_, _, person) = day
  is_day_of(visit, day) and (visit.party.clients.has(person) or visit.party.guides.has(person))
}

spec fn is_day_of(visit: Visit, day: PersonDay) -> Bool {
  (season, date, _) = day
  season.permit == visit.permit and season.year == visit.date.year and date == visit.date
}

// Whether this is the day of a visit for one of these people.
spec fn is_day_for(people: [PersonId], visit: Visit, day: PersonDay) -> Bool {
  (_, _, person) = day
  is_day_of(visit, day) and people.has(person)
}

// Whether this is one of the open seats that a trip has at a visit.
pub spec fn is_seat_at(trip: Text, visit: Visit, seat: SeatDay) -> Bool {
  (season, date, seat_trip, number) = seat
  season.permit == visit.permit
    and season.year == visit.date.year
    and date == visit.date
    and seat_trip == trip
    and 0 <= number < visit.open_seats
}

pub spec fn is_seat_charged(method: Method, trip: Text, visit: Visit, seat: SeatDay) -> Bool {
  is_seat_at(trip, visit, seat) and (method.counts is :any_landing or visit.overnight)
}

pub spec fn Ledger.holds_seat(self, seat: SeatDay) -> Bool { @seats.row(seat) is not none }

// How a day is charged for a trip or an emergency, or none if it isn't.
pub spec fn Ledger.basis(self, source: Text, day: PersonDay) -> Basis? {
  (try @days.row(day)).by_id.get(source)
}

// Whether every row that isn't as it was `before` is one that the source has.
pub spec fn Ledger.changed_only_for(self, source: Text, before: Ledger) -> Bool {
  every day: PersonDay {
    identical(@days.row(day), before.days.row(day)) or @basis(source, day) is not none
  }
}

fn is_counted(method: Method, visit: Visit) -> Bool {
  match method.counts {
    :any_landing => true
    :overnight_camps => visit.overnight
  }
}

// Charges a visit to its permit, whether or not there's room.
pub fn Ledger.charge_visit(edit self, source: Text, basis: Basis, method: Method, visit: Visit) {
  claim every id: Text, day: PersonDay {
    @basis(id, day)
      == if id == source and is_charged(method, visit, day) {
        some(basis)
      } else {
        (old self).basis(id, day)
      }
  }

  claim every seat: SeatDay {
    @holds_seat(seat)
      == ((old self).holds_seat(seat) or is_seat_charged(method, source, visit, seat))
  }

  claim every season: Season {
    season == visit.season() or @day_count(season) == (old self).day_count(season)
  }

  claim @changed_only_for(source, old self)

  if not is_counted(method, visit) { return }
  people = if method.counts_guides { visit.party.everyone() } else { visit.party.clients }
  for at, person in people {
    invariant every id: Text, day: PersonDay {
      @basis(id, day)
        == if id == source and is_day_for(people[..at], visit, day) {
          some(basis)
        } else {
          (old self).basis(id, day)
        }
    }

    @charge_day(source, basis, (visit.season(), visit.date, person))
  }

  for number in 0..visit.open_seats {
    @seats.put((visit.season(), visit.date, source, number), Held {})
  }
}

// Releases a visit's days and open seats. A day that has no other source goes back to the permit.
pub fn Ledger.release_visit(edit self, source: Text, visit: Visit) {
  claim every id: Text, day: PersonDay {
    @basis(id, day)
      == if id == source and is_present(visit, day) { none } else { (old self).basis(id, day) }
  }

  claim every seat: SeatDay {
    @holds_seat(seat) == ((old self).holds_seat(seat) and not is_seat_at(source, visit, seat))
  }

  claim every season: Season { @day_count(season) <= (old self).day_count(season) }

  people = visit.party.everyone()
  for at, person in people {
    invariant every id: Text, day: PersonDay {
      @basis(id, day)
        == if id == source and is_day_for(people[..at], visit, day) {
          none
        } else {
          (old self).basis(id, day)
        }
    }

    @release_day(source, (visit.season(), visit.date, person))
  }

  @release_seats(source, visit, keep: 0)
}

// Releases a trip's open seats at a visit, but for the first `keep` of them.
pub fn Ledger.release_seats(edit self, trip: Text, visit: Visit, keep: Seats) {
  claim every seat: SeatDay {
    (_, _, _, number) = seat
    @holds_seat(seat)
      == ((old self).holds_seat(seat) and not (is_seat_at(trip, visit, seat) and number >= keep))
  }

  claim every season: Season { @day_count(season) <= (old self).day_count(season) }

  for number in keep..visit.open_seats { @seats.remove((visit.season(), visit.date, trip, number)) }
}

// Turns an open seat's day into a person's, if the seat is charged for that day.
pub fn Ledger.fill_seat(edit self, seat: SeatDay, person: PersonId) {
  claim every id: Text, day: PersonDay {
    (season, date, trip, _) = seat
    @basis(id, day)
      == if (old self).holds_seat(seat) and id == trip and day == (season, date, person) {
        some(Basis.booked)
      } else {
        (old self).basis(id, day)
      }
  }

  claim every other: SeatDay {
    @holds_seat(other) == ((old self).holds_seat(other) and other != seat)
  }

  claim every season: Season { @day_count(season) <= (old self).day_count(season) }

  if not @seats.has(seat) { return }
  (season, date, trip, _) = seat
  @seats.remove(seat)
  @charge_day(trip, :booked, (season, date, person))
}

fn Ledger.charge_day(edit self, source: Text, basis: Basis, day: PersonDay) {
  claim every id: Text, other: PersonDay {
    @basis(id, other)
      == if id == source and other == day { some(basis) } else { (old self).basis(id, other) }
  }

  claim every other: Season {
    (season, _, _) = day
    other == season or @day_count(other) == (old self).day_count(other)
  }

  claim @changed_only_for(source, old self)

  var by_id = @days.get(day)?.by_id else Map()
  by_id[source] = basis
  @days.put(day, Sources { by_id })
}

// Releases one person's day, which stays charged if it has another source.
pub fn Ledger.release_day(edit self, source: Text, day: PersonDay) {
  claim every id: Text, other: PersonDay {
    @basis(id, other)
      == if id == source and other == day { none } else { (old self).basis(id, other) }
  }

  claim every season: Season { @day_count(season) <= (old self).day_count(season) }

  var by_id = @days.get(day)?.by_id else return
  _ = by_id.swap_remove(source)
  if by_id.is_empty() { @days.remove(day) } else { @days.put(day, Sources { by_id }) }
}
