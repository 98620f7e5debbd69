import ./samples { camp, gus_with, lunch }

test "a client who leaves after lunch misses that night's camp and all that follows" {
  landings: Landings = [
    lunch("park", 1),
    Landing { ..camp("forest", 1), left_before: ["bo"] },
    lunch("park", 2),
  ]
  visits = Itinerary { party: gus_with(["ann", "bo"]), landings }.visits()
  expect visits.map(visit => visit.party.everyone().join(" "))
    == ["gus ann bo", "gus ann", "gus ann"]
}

fn flaw_of(take party: Party, take landings: Landings) -> Flaw? {
  Itinerary { party, landings }.flaw()
}

test "an itinerary has to describe a real trip" {
  leaving = Landing { ..lunch("park", 2), left_before: ["ann"] }
  expect flaw_of(gus_with(["ann"]), [lunch("park", 2), leaving]) is none
  expect flaw_of(gus_with([]), []) is none

  expect flaw_of(Party { guides: [], clients: ["ann"] }, []) == :no_guide
  expect flaw_of(gus_with(["ann", each("ann", "gus")]), []) == :listed_twice
  expect flaw_of(gus_with(["ann"]), [lunch("park", 2), lunch("park", 1)]) == :out_of_order
  expect flaw_of(gus_with(["bo"]), [leaving]) == :leaver_not_in_party
  expect flaw_of(gus_with(["ann"]), [leaving, leaving]) == :leaver_not_in_party
}

test "people times landings can be 5,000, and no more" {
  party = gus_with(List.filled_by(49, i => "client-{i}"))
  expect flaw_of(party, List.filled(100, lunch("park", 1))) is none
  expect flaw_of(party, List.filled(101, lunch("park", 1))) == :too_large
}

test "open seats count as clients in the limits on size" {
  route = Itinerary { party: gus_with(["ann"]), landings: [], open_seats: 99 }
  expect route.flaw() is none
  expect Itinerary { ..route, open_seats: 100 }.flaw() == :too_many_seats

  long = Itinerary { ..route, landings: List.filled(100, lunch("park", 1)), open_seats: 48 }
  expect long.flaw() is none
  expect Itinerary { ..long, open_seats: 49 }.flaw() == :too_large
}
