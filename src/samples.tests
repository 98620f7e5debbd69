// Values for the tests that don't need a server.
import time
import ./ids { PermitId }
import ./itinerary { Landing, Party, People }
import ./permits { Days, GroupSize, Method, Permit, Season, Terms }
import ./state { Person, State }

pub const any_landing = Method { counts: :any_landing, counts_guides: false }
pub const camps_only = Method { counts: :overnight_camps, counts_guides: false }
pub const with_guides = Method { counts: :any_landing, counts_guides: true }

pub fn july(day: Int, year: Int = 2027) -> time.Date {
  time.Date.of(year, 7, day) else panic("July has that day")
}

pub fn lunch(permit: PermitId, day: Int) -> Landing { Landing { date: july(day), permit } }

pub fn camp(permit: PermitId, day: Int) -> Landing {
  Landing { date: july(day), permit, overnight: true }
}

pub fn gus_with(take clients: People) -> Party { Party { guides: ["gus"], clients } }

pub fn season(permit: PermitId) -> Season { Season { permit, year: 2027 } }

// Holds SPEC.md's three kinds of permit, each on these terms for 2027.
pub fn outfitter(allotment: Days, max_group: GroupSize) -> State {
  var state = State {}
  for (id, method) in [("park", any_landing), ("forest", camps_only), ("tribal", with_guides)] {
    state.permits.put(id, Permit { manager: id, method })
    state.seasons.put(season(id), Terms { allotment, max_group })
  }

  for id in ["gus", "ann", "bo", "cy"] { state.people.put(id, Person { name: id }) }

  state
}
