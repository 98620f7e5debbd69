import time
import ./ids { PersonId }
import ./itinerary { Itinerary, Landing, Landings, Party, People }
import ./limits { GroupTooLarge, OverAllotment, UnknownPermit, UnknownPerson }
import ./permits { Terms }
import ./samples { camp, gus_with, july, lunch, outfitter, season }
import ./trips { Author }

fn trip(take clients: People, take landings: Landings) -> Trip {
  route = Itinerary { party: gus_with(clients), landings }
  Trip { name: "Outer coast", submitted_by: Author { account: "", name: "gus" }, route }
}

// Returns why the trip was refused, or nothing if it was saved.
fn try_saving(edit state: State, id: Text, trip: Trip) -> List<Problem> {
  book(edit state, id, trip) catch refusal { return refusal.problems }
  []
}

fn try_booking(edit state: State, take clients: People, take landings: Landings) -> List<Problem> {
  try_saving(edit state, "{state.trips.size()}", trip(clients, landings))
}

fn over(permit: Text, charged: Int, allotment: Int) -> Problem {
  :over_allotment(OverAllotment { permit, year: 2027, charged, allotment })
}

test "a trip may take a permit's last day, and no more" {
  var state = outfitter(allotment: 4, max_group: 3)
  expect try_booking(edit state, ["ann", "bo"], [lunch("park", 1), lunch("park", 2)]) == []
  expect try_booking(edit state, ["cy"], [lunch("park", 1)]) == [over("park", 5, 4)]

  // Ann is already counted on that date.
  expect try_booking(edit state, ["ann"], [lunch("park", 1)]) == []
  expect state.ledger.charged(season("park")) == 4
}

test "a trip has to fit every permit that it lands on" {
  var state = outfitter(allotment: 2, max_group: 3)
  landings: Landings = [lunch("park", 1), lunch("tribal", 1), camp("forest", 1)]
  expect try_booking(edit state, ["ann", "bo"], landings) == [over("tribal", 3, 2)]
  expect try_booking(edit state, ["ann"], landings) == []
}

test "a group includes its guides, even at a landing that isn't charged" {
  var state = outfitter(allotment: 9, max_group: 3)
  too_large = GroupTooLarge { permit: "forest", date: july(1), group: 4, max_group: 3 }
  expect try_booking(edit state, ["ann", "bo", "cy"], [lunch("forest", 1), lunch("forest", 1)])
    == [:group_too_large(too_large)]
}

test "a trip over New Year is charged to both seasons, so both need terms" {
  var state = outfitter(allotment: 1, max_group: 3)
  eve = Landing { date: time.Date.of(2027, 12, 31) else panic("a date"), permit: "park" }
  morning = Landing { date: time.Date.of(2028, 1, 1) else panic("a date"), permit: "park" }
  next_season = Season { permit: "park", year: 2028 }
  expect try_booking(edit state, ["ann"], [eve, morning]) == [:no_terms(next_season)]

  state.seasons.put(next_season, Terms { allotment: 1, max_group: 3 })
  expect try_booking(edit state, ["ann"], [eve, morning]) == []
}

test "a mistyped person or permit is refused" {
  var state = outfitter(allotment: 9, max_group: 3)
  expect try_booking(edit state, ["anne"], [lunch("parc", 1)]) == [
    :unknown_person(UnknownPerson { person: "anne" }),
    :unknown_permit(UnknownPermit { permit: "parc" }),
  ]
}

test "a new route may use the days that the old one held" {
  var state = outfitter(allotment: 2, max_group: 3)
  expect try_saving(edit state, "a", trip(["ann", "bo"], [lunch("park", 1)])) == []
  expect try_saving(edit state, "a", trip(["cy"], [lunch("park", 5), lunch("park", 6)])) == []
  expect try_saving(edit state, "a", trip(["bo", "cy"], [lunch("park", 5), lunch("park", 6)]))
    == [over("park", 4, 2)]
}

test "after a cut, a trip can shrink or be canceled but can't grow" {
  var state = outfitter(allotment: 9, max_group: 4)
  expect try_saving(edit state, "a", trip(["ann", "bo", "cy"], [lunch("park", 1)])) == []
  state.seasons.put(season("park"), Terms { allotment: 1, max_group: 4 })

  smaller = trip(["ann", "bo"], [lunch("park", 1)])
  expect try_saving(edit state, "a", smaller) == []
  expect try_booking(edit state, ["cy"], [lunch("park", 1)]) == [over("park", 3, 1)]
  expect try_saving(edit state, "a", Trip { ..smaller, status: :canceled }) == []
  expect state.ledger.charged(season("park")) == 0
}

test "after a cut, a trip can be logged as it was accepted, but not with a larger group" {
  var state = outfitter(allotment: 9, max_group: 4)
  booked = trip(["ann", "bo"], [lunch("park", 1)])
  expect try_saving(edit state, "a", booked) == []
  state.seasons.put(season("park"), Terms { allotment: 9, max_group: 2 })

  too_large = GroupTooLarge { permit: "park", date: july(1), group: 3, max_group: 2 }
  expect try_saving(edit state, "a", booked) == [:group_too_large(too_large)]
  larger = trip(["ann", "bo", "cy"], [lunch("park", 1)]).route
  expect try_saving(edit state, "a", Trip { ..booked, status: :logged(larger) })
    == [:group_too_large(GroupTooLarge { ..too_large, group: 4 })]
  expect try_saving(edit state, "a", Trip { ..booked, status: :logged(booked.route) }) == []
  expect state.ledger.landed(season("park")) == 2
}

fn with_seats(take booked: Trip, open_seats: itinerary.Seats) -> Trip {
  Trip { ..booked, route: Itinerary { ..booked.route, open_seats } }
}

test "open seats count toward the group and the total, even after every client has left" {
  var state = outfitter(allotment: 3, max_group: 3)
  emptied = trip(["ann"], [Landing { ..lunch("forest", 1), left_before: ["ann"] }])
  too_large = GroupTooLarge { permit: "forest", date: july(1), group: 4, max_group: 3 }
  expect try_saving(edit state, "a", with_seats(emptied, 3)) == [:group_too_large(too_large)]

  departure = with_seats(trip([], [lunch("park", 1)]), 2)
  expect try_saving(edit state, "a", departure) == []
  expect try_saving(edit state, "b", departure) == [over("park", 4, 3)]
  expect try_saving(edit state, "a", Trip { ..departure, status: :canceled }) == []
  expect try_saving(edit state, "b", departure) == []
}

test "after a cut, a log may fill the seats that were open, and gives back the rest" {
  var state = outfitter(allotment: 9, max_group: 4)
  booked = with_seats(trip([], [lunch("park", 1), lunch("park", 2)]), 2)
  expect try_saving(edit state, "a", booked) == []
  state.seasons.put(season("park"), Terms { allotment: 0, max_group: 1 })

  overfull = trip(["ann", "bo", "cy"], [lunch("park", 1)]).route
  too_large = GroupTooLarge { permit: "park", date: july(1), group: 4, max_group: 1 }
  expect try_saving(edit state, "a", Trip { ..booked, status: :logged(overfull) })
    == [:group_too_large(too_large)]
  full = trip(["ann", "bo"], [lunch("park", 1)]).route
  expect try_saving(edit state, "a", Trip { ..booked, status: :logged(full) }) == []
  expect state.ledger.charged(season("park")) == 2 and state.ledger.held(season("park")) == 0
}

type Paddler = Int where 0 <= it <= 3
type Paddlers = List<Paddler> where it.size <= 6
type SmallLimit = Int where 1 <= it <= 5

const paddlers: List<PersonId> = ["gus", "ann", "bo", "cy"]

test "an emergency's warnings count people, however often and wherever each is named" (
  guides: Paddlers,
  clients: Paddlers,
  limit: SmallLimit,
) {
  var state = outfitter(allotment: limit, max_group: limit)
  emergency = Emergency {
    trip: "trip",
    date: july(1),
    permit: "tribal",
    overnight: false,
    party: Party { guides: guides.map(i => paddlers[i]), clients: clients.map(i => paddlers[i]) },
    what_happened: "",
    recorded_by: Author { account: "", name: "gus" },
  }

  group = Set.of(guides + clients).size
  too_large = GroupTooLarge { permit: "tribal", date: july(1), group, max_group: limit }
  expected: List<Problem> = if group > limit {
    [:group_too_large(too_large), over("tribal", group, limit)]
  } else {
    []
  }

  expect record_emergency(edit state, "storm", emergency) == expected
}
