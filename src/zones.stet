// The building, its rooms and their rows.

const name_characters = ascii_set_where(c => c is 'a'..='z' | '0'..='9' | '-' | '_')

// The name of a room, a row or a meter. Capitals are refused, or "East" and "east" would be two
// rooms, and a limit on one would miss the other's load.
pub type Name = Text
  where 1 <= it.size <= 40 and it.skip(0, name_characters) == it.size,
    "must be 1 to 40 lower-case letters, digits, hyphens or underscores"

// Rows in different rooms may have the same name.
pub data Row { room: Name, name: Name }
