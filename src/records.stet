// What the two input files hold, and the order in which the join takes their records.
import bytes { Bytes }
import csv
import time { Timestamp }

pub type Name = Text where not it.is_empty(), "can't be empty"

// Nobody can see such a space, but it would make this the name of another collar or paddock.
pub fn has_stray_space(name: Str) -> Bool {
  [" ", "\t", "\u{a0}"].any(space => name.starts_with(space) or name.ends_with(space))
}

// Nor can anyone see these, wherever they are.
pub fn has_hidden_character(name: Str) -> Bool {
  // Most names are plain ASCII, and this is quicker than decoding them.
  if name.bytes.all(byte => byte is ' '..='~') { return false }
  name.chars.any(
    c => c is '\u{0}'..='\u{8}' | '\u{a}'..='\u{1f}' | '\u{7f}' | '\u{200b}' | '\u{feff}'
  )
}

// The join never looks at the coordinates, so they're kept as they were written.
pub type Latitude = Text where is_angle(it, 90.0), "must be a number from -90 to 90"
pub type Longitude = Text where is_angle(it, 180.0), "must be a number from -180 to 180"

fn is_angle(text: Str, limit: F64) -> Bool {
  text.to_float() is some(degrees) and degrees.abs() <= limit
}

// A collar is assigned to a paddock from `start` up to, but not including, `expiry`.
pub data Assignment { collar: Name, start: Timestamp, expiry: Timestamp, paddock: Name }
  where start <= expiry, "the expiry is before the start"

pub data Position { collar: Name, time: Timestamp, latitude: Latitude, longitude: Longitude }

// A record of either kind.
pub type Row = assignment(Assignment) | position(Position)

pub Row is Bytes
pub Assignment is csv.Csv
pub Position is csv.Csv

// Says why this name makes its line bad, if it does. That isn't a rule of Name, since a checkpoint
// from an earlier release may hold such a name, and still has to open.
pub fn flaw_in(column: Str, name: Str) -> Text? {
  if has_hidden_character(name) { return "{column}: can't contain a hidden character" }
  if not has_stray_space(name) { return none }
  "{column}: can't begin or end with a space, a tab or a no-break space"
}

pub trait Named { flaw_in_names(self) -> Text? }

pub Assignment is Named {
  fn flaw_in_names(self) -> Text? { flaw_in("collar", @collar) else flaw_in("paddock", @paddock) }
}

pub Position is Named {
  fn flaw_in_names(self) -> Text? { flaw_in("collar", @collar) }
}

pub type Kind = assignment | position

// A record's place among the records of both files.
pub data Key { collar: Str, time: Timestamp, kind: Kind }

pub fn Assignment.key(self) -> Key { Key { collar: @collar, time: @start, kind: :assignment } }

pub fn Position.key(self) -> Key { Key { collar: @collar, time: @time, kind: :position } }

pub fn Row.key(self) -> Key {
  match self {
    :assignment(assignment) => assignment.key()
    :position(position) => position.key()
  }
}

// An assignment is in force from the instant that it starts, so it goes before a position that has
// the same time.
pub fn Key.is_before(self, other: Key) -> Bool {
  // Keys sort by the collar's bytes, then by time, and then with assignments first.
  claim result
    == ((@collar, @time, @kind is :position) < (other.collar, other.time, other.kind is :position))

  if @collar != other.collar { return @collar < other.collar }
  if @time != other.time { return @time < other.time }
  @kind is :assignment and other.kind is :position
}
