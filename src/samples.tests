// Values for the tests that don't need a server.
import time
import ./ids { PermitId }
import ./itinerary { Landing, Party, People }
import ./permits { Method }

pub const any_landing = Method { counts: :any_landing, counts_guides: false }
pub const camps_only = Method { counts: :overnight_camps, counts_guides: false }
pub const with_guides = Method { counts: :any_landing, counts_guides: true }

pub fn july(day: Int) -> time.Date { time.Date.of(2027, 7, day) else panic("July has that day") }

pub fn lunch(permit: PermitId, day: Int) -> Landing { Landing { date: july(day), permit } }

pub fn camp(permit: PermitId, day: Int) -> Landing {
  Landing { date: july(day), permit, overnight: true }
}

pub fn gus_with(take clients: People) -> Party { Party { guides: ["gus"], clients } }
