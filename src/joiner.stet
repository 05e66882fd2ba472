// The as-of join itself. It's given the records of both files in the order of their keys, and
// remembers only the assignments that a later position could still match.
import bytes { Bytes }
import time { Timestamp }
import ./history { History }
import ./records { Assignment, Key, Kind, Position }
import ./matching { is_in_force, right_match }

// The key of the last record that was taken.
pub data Reached { collar: Text, time: Timestamp, kind: Kind }

fn Reached.key(self) -> Key { Key { collar: @collar, time: @time, kind: @kind } }

// A record came too late: it sorts before one that was already taken.
pub data OutOfOrder { reached: Reached }

// `held` is a stack, with the most recently started assignment on top.
pub type Joiner { reached: Reached? = none, held: List<Assignment> = [] }
  // Each assignment outlasts the one above it, and is there to apply again when that one lapses.
  claim every i in 1..@held.size {
    @held[i - 1].collar == @held[i].collar and @held[i - 1].expiry > @held[i].expiry
  }

pub Joiner is Bytes

pub fn Joiner.new() -> Joiner {
  claim result.stands_for([])
  claim every key: Key { not result.has_passed(key) }

  Joiner {}
}

pub fn Joiner.held_count(self) -> Size { @held.size }

pub fn Joiner.has_passed(self, key: Key) -> Bool {
  @reached is some(reached) and key.is_before(reached.key())
}

// It has passed this key by taking a record from the other file.
pub fn Joiner.has_overtaken(self, key: Key) -> Bool {
  @has_passed(key) and @reached?.kind != key.kind
}

// Says that what the joiner holds is as good as `history`, the list of every assignment that it was
// ever given, for any position that can still come.
pub spec fn Joiner.stands_for(self, history: [Assignment]) -> Bool {
  (every assignment in history { @has_reached(assignment) })
    and (every assignment in @held { @has_reached(assignment) })
    and @answers_like(@held, history)
}

spec fn Joiner.has_reached(self, assignment: Assignment) -> Bool {
  @reached is some(reached) and not reached.key().is_before(assignment.key())
}

// It has gone as far as this position, so it refuses any assignment that was in force for it.
pub spec fn Joiner.has_located(self, position: Position) -> Bool {
  @reached is some(reached) and not reached.key().is_before(position.key())
}

spec fn topmost_in_force(held: [Assignment], collar: Str, time: Timestamp) -> Assignment? {
  top = held.last() else return none
  if is_in_force(top, collar, time) {
    top
  } else {
    topmost_in_force(held[..held.size - 1], collar, time)
  }
}

spec fn Joiner.answers_like(self, held: [Assignment], history: [Assignment]) -> Bool {
  every position: Position {
    if not @has_passed(position.key()) {
      topmost_in_force(held, position.collar, position.time)
        == right_match(history, position.collar, position.time)
    }
  }
}

fn Joiner.move_to(edit self, key: Key) {
  if @reached is some(reached) and key.is_before(reached.key()) { fail OutOfOrder { reached } }
  @reached = Reached { collar: key.collar, time: key.time, kind: key.kind }
}

pub fn Joiner.add(edit self, take assignment: Assignment) {
  claim fails == (old self).has_passed((old assignment).key())
  claim if fails { self == old self }
  claim every key: Key {
    if succeeds { @has_passed(key) == key.is_before((old assignment).key()) }
  }

  claim every past: History {
    if succeeds and (old self).stands_for(past.assignments) {
      @stands_for(past.assignments + [old assignment])
    }
  }

  @move_to(assignment.key())

  // One that doesn't outlast the new assignment can never win again.
  while @held.last() is some(top)
      and (top.collar != assignment.collar or top.expiry <= assignment.expiry) {
    invariant every past: History {
      if (old self).stands_for(past.assignments) {
        @answers_like(@held + [assignment], past.assignments + [assignment])
      }
    }

    _ = @held.pop()
  }

  @held.push(assignment)
}

// Returns the assignment that the position matches, or none.
pub fn Joiner.locate(edit self, position: Position) -> Assignment? {
  claim fails == (old self).has_passed(position.key())
  claim if fails { self == old self }
  claim every key: Key {
    if succeeds { @has_passed(key) == key.is_before(position.key()) }
  }

  claim if succeeds { @has_located(position) }
  claim every earlier: Position {
    if (old self).has_located(earlier) { @has_located(earlier) }
  }

  claim every past: History {
    if succeeds and (old self).stands_for(past.assignments) {
      result == right_match(past.assignments, position.collar, position.time)
        and @stands_for(past.assignments)
    }
  }

  // Whatever it was given or restored from, it never names another collar's or an expired one.
  claim if succeeds and result is some(found) {
    found.collar == position.collar and position.time < found.expiry
  }

  @move_to(position.key())
  while @held.last() is some(top)
      and (top.collar != position.collar or top.expiry <= position.time) {
    // What's dropped has lapsed for every position that can still come.
    invariant every past: History {
      if (old self).stands_for(past.assignments) { @stands_for(past.assignments) }
    }

    _ = @held.pop()
  }

  @held.last()
}

// An answer can't turn out to be wrong later: once a position has been located, `add` refuses any
// assignment that was in force for it.
pub proof fn late_assignment_is_refused(joiner: Joiner, position: Position, late: Assignment) {
  require every key: Key {
    if key.is_before(position.key()) { joiner.has_passed(key) }
  }

  claim if is_in_force(late, position.collar, position.time) { joiner.has_passed(late.key()) }
}
