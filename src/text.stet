// The kinds of text that requests may hold.

const label_characters = ascii_set_where(c => c is 'a'..='z' | 'A'..='Z' | '0'..='9' | '-' | '_')

// An id that the county chooses, as for a truck or a road.
pub type Label = Text
  where 1 <= it.size <= 64 and it.bytes.all(c => label_characters.has(c)),
    "must be 1 to 64 letters, digits, hyphens or underscores"

pub type Name = Text where not it.is_blank() and it.size <= 200, "must have 1 to 200 bytes of text"

pub type Note = Text
  where not it.is_blank() and it.size <= 4_000, "must have 1 to 4,000 bytes of text"
