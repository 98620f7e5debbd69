// What a land manager allows, and how they count it.
import json { Json }
import ./ids { Name }

pub type Counted = any_landing | overnight_camps

pub data Method is Json { counts: Counted, counts_guides: Bool }

pub data Permit is Json { manager: Name, method: Method }
