// What a land manager allows, and how they count it.
import json { Json }
import time
import ./ids { Name, PermitId }
import ./underuse

pub type Counted = any_landing | overnight_camps

pub data Method is Json { counts: Counted, counts_guides: Bool }

pub data Permit is Json { manager: Name, method: Method, underuse: underuse.Rule? = none }

// One calendar year of one permit.
pub data Season { permit: PermitId, year: time.Year }
pub Season is Ordered, Json

pub type Days = Int where 0 <= it <= 1_000_000
pub type GroupSize = Int where 1 <= it <= 1_000

// What the manager granted for a season. Guides are part of a group, even where they aren't
// charged.
pub data Terms is Json { allotment: Days, max_group: GroupSize }
