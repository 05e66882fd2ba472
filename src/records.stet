// What the two input files hold, and the order in which the join takes their records.
import time { Timestamp }

// A collar is assigned to a paddock from `start` up to, but not including, `expiry`.
pub data Assignment { collar: Text, start: Timestamp, expiry: Timestamp, paddock: Text }

// The join never looks at the coordinates, so they're kept as they were written.
pub data Position { collar: Text, time: Timestamp, latitude: Text, longitude: Text }

pub type Kind = assignment | position

// A record's place among the records of both files.
pub data Key { collar: Str, time: Timestamp, kind: Kind }

pub fn Assignment.key(self) -> Key { Key { collar: @collar, time: @start, kind: :assignment } }

pub fn Position.key(self) -> Key { Key { collar: @collar, time: @time, kind: :position } }

// An assignment is in force from the instant that it starts, so it goes before a position that has
// the same time.
pub fn Key.is_before(self, other: Key) -> Bool {
  if @collar != other.collar { return @collar < other.collar }
  if @time != other.time { return @time < other.time }
  @kind is :assignment and other.kind is :position
}
