import ./itinerary { Itinerary, Landings }
import ./samples { any_landing, camp, camps_only, gus_with, lunch, with_guides }

const park = Season { permit: "park", year: 2027 }

fn visits_of(take landings: Landings) -> List<Visit> {
  Itinerary { party: gus_with(["ann", "bo"]), landings }.visits()
}

fn days_charged(method: Method, take landings: Landings) -> Int {
  var ledger = Ledger {}
  for visit in visits_of(landings) { ledger.charge_visit("trip", :booked, method, visit) }

  ledger.charged(park)
}

test "each method charges the same trip in its own way" {
  landings: Landings = [lunch("park", 1), lunch("park", 1), camp("park", 1), lunch("park", 2)]
  expect days_charged(any_landing, landings) == 4
  expect days_charged(camps_only, landings) == 2
  expect days_charged(with_guides, landings) == 6
  expect days_charged(Method { counts: :overnight_camps, counts_guides: true }, landings) == 3
}

test "a day that two trips share is charged once, until both release it" {
  var ledger = Ledger {}
  visit = visits_of([lunch("park", 1)])[0]
  ledger.charge_visit("morning", :landed, any_landing, visit)
  ledger.charge_visit("evening", :booked, any_landing, visit)
  expect ledger.charged(park) == 2 and ledger.landed(park) == 2

  ledger.release_visit("morning", visit)
  expect ledger.charged(park) == 2 and ledger.landed(park) == 0
  ledger.release_visit("evening", visit)
  expect ledger.charged(park) == 0
}

test "each method charges an open seat as it would a client, and no two share a day" {
  landings: Landings = [lunch("park", 1), lunch("park", 1), camp("park", 1), lunch("park", 2)]
  visits = Itinerary { party: gus_with([]), landings, open_seats: 3 }.visits()
  (method, held, used) = each((any_landing, 6, 0), (camps_only, 3, 0), (with_guides, 6, 2))
  var ledger = Ledger {}
  for trip in ["morning", "evening"] {
    for visit in visits { ledger.charge_visit(trip, :booked, method, visit) }
  }

  expect ledger.held(park) == 2 * held and ledger.used(park) == used
  expect ledger.charged(park) == 2 * held + used and ledger.landed(park) == 0

  for visit in visits { ledger.release_visit("morning", visit) }

  expect ledger.charged(park) == held + used
}
