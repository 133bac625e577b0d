// The building, its rooms and their rows.

const name_characters = ascii_set_where(c => c is 'a'..='z' | '0'..='9' | '-' | '_')

// The name of a room, a row or a meter. Capitals are refused, or "East" and "east" would be two
// rooms, and a limit on one would miss the other's load.
pub type Name = Text
  where 1 <= it.size <= 40 and it.skip(0, name_characters) == it.size,
    "must be 1 to 40 lower-case letters, digits, hyphens or underscores"

// Rows in different rooms may have the same name.
pub data Row { room: Name, name: Name }

// A part of the building that can have a limit. It's written as "building", "building/east" or
// "building/east/3".
pub type Zone = building | room(Name) | row(Row)

pub Zone is Shown {
  fn text(self) -> Text {
    match self {
      :building => "building"
      :room(room) => "building/{room}"
      :row(row) => "building/{row.room}/{row.name}"
    }
  }
}

pub Zone is FromText {
  misfit = "must be building, building/ROOM or building/ROOM/ROW"

  fn read(text: Str) -> Zone? {
    match text.split('/').list() {
      ["building"] => :building
      ["building", room] => :room(try Name.of(room))
      ["building", room, row] => :row(Row { room: try Name.of(room), name: try Name.of(row) })
      else => none
    }
  }
}

pub fn Zone.has(self, row: Row) -> Bool {
  // A row counts toward itself, its room and the building, and toward nothing else.
  claim result == (self == :row(row) or self == :room(row.room) or self == :building)

  match self {
    :building => true
    :room(room) => room == row.room
    :row(own) => own == row
  }
}

pub table Zone.depth(self) -> Int {
  :building => 0
  :room(_)  => 1
  :row(_)   => 2
}

// Whether `inner` is this zone, or lies within it.
pub fn Zone.encloses(self, inner: Zone) -> Bool {
  // Prices and their claims both call this, so only this claim would notice a mistake in it.
  claim result
    == (self == inner or self == :building or (inner is :row(row) and self == :room(row.room)))

  match inner {
    :row(row) => @has(row)
    :room(_) | :building => self is :building or self == inner
  }
}
