// Values for the tests that don't need a server.
import time
import ./ids { PermitId }
import ./itinerary { Landing, Party, People }

pub fn july(day: Int) -> time.Date { time.Date.of(2027, 7, day) else panic("July has that day") }

pub fn lunch(permit: PermitId, day: Int) -> Landing { Landing { date: july(day), permit } }

pub fn camp(permit: PermitId, day: Int) -> Landing {
  Landing { date: july(day), permit, overnight: true }
}

pub fn gus_with(take clients: People) -> Party { Party { guides: ["gus"], clients } }
