// The types of the names that callers choose.

const id_bytes = ascii_set("abcdefghijklmnopqrstuvwxyz0123456789-")

// An id has only one spelling, so "Ann" and "ann " can't pass for two people.
pub type Id = Text
  where 1 <= it.size <= 40 and it.skip(0, id_bytes) == it.size,
    "must be 1 to 40 lower-case letters, digits or hyphens"

pub type PermitId = Id
pub type PersonId = Id

pub type Name = Text where not it.is_blank() and it.size <= 200, "must be 1 to 200 bytes of text"
