// Feeds both inputs to the joiner in the order of their keys, and its answers to the output.
import ./checkpoint { Checkpoint, Counts }
import ./history { History }
import ./input { Input }
import ./joiner { Joiner, OutOfOrder }
import ./local_time { ZoneId }
import ./output { Output }
import ./prefix { Prefix }
import ./records { Assignment, Position }

pub unique type Merge {
  positions: Input<Position>,
  assignments: Input<Assignment>,
  joiner: Joiner,
  pub readonly counts: Counts,
}

// The checkpoint has this merge's place in both inputs, its joiner and its counts.
pub spec fn Merge.is_at(self, progress: Checkpoint) -> Bool {
  progress.positions == @positions.taken
    and progress.assignments == @assignments.taken
    and progress.joiner == @joiner
    and progress.counts == @counts
}

// What this run has taken and written so far.
pub spec fn Merge.history(self, out: Output) -> History {
  History {
    positions: @positions.records,
    assignments: @assignments.records,
    records: out.appended,
  }
}

// Earlier runs did `past`, and the job is still right with what this one has added.
pub spec fn Merge.carries_on(self, past: History, out: Output) -> Bool {
  past.then(@history(out)).leads_to(@joiner, @counts)
}

pub fn open(positions: Path, assignments: Path, from: Checkpoint) -> Merge {
  claim if succeeds {
    result.joiner == from.joiner and result.counts == from.counts
  }

  claim if succeeds and from == checkpoint.beginning() { result.can_take_both() }

  // Both places are restored. A new job has none, and starts after the headers.
  claim if succeeds and from.positions.size > 0 { result.positions.taken == from.positions }
  claim if succeeds and from.assignments.size > 0 { result.assignments.taken == from.assignments }

  // Each file is read as its own kind, from its own place.
  claim before input.open<Position>(path, place) { path == positions and place == from.positions }
  claim before input.open<Assignment>(path, place) {
    path == assignments and place == from.assignments
  }

  merging = Merge {
    positions: input.open<Position>(positions, from.positions),
    assignments: input.open<Assignment>(assignments, from.assignments),
    joiner: from.joiner,
    counts: from.counts,
  }

  merging.fail_if_overtaken()
  merging
}

// The join never goes past a record that waits. So if it has, that isn't the record that was
// waiting when the job was saved. Its file may well be sorted, and then there's no line to mend.
fn Merge.fail_if_overtaken(self) {
  if @positions.next is some(position) and @joiner.has_overtaken(position.key()) {
    fail @positions.changed()
  }

  if @assignments.next is some(assignment) and @joiner.has_overtaken(assignment.key()) {
    fail @assignments.changed()
  }
}

// `synced` is the output that the steps so far have written, with its times in `zone`.
pub fn Merge.checkpoint(self, synced: Prefix, zone: ZoneId) -> Checkpoint {
  claim @is_at(result) and result.output == synced and result.zone == zone

  Checkpoint {
    positions: @positions.taken,
    assignments: @assignments.taken,
    output: synced,
    joiner: @joiner,
    counts: @counts,
    zone,
  }
}

// The assignments are read to their end even after the last position, since one that's out of order
// there could have changed an earlier answer.
pub fn Merge.is_done(self) -> Bool {
  claim result == (@positions.next is none and @assignments.next is none)

  @positions.next is none and @assignments.next is none
}

pub fn Merge.fail_if_edited(self) {
  claim if succeeds {
    Input<Position>.fail_if_edited returned _ and Input<Assignment>.fail_if_edited returned _
  }

  @positions.fail_if_edited()
  @assignments.fail_if_edited()
}

pub fn Merge.verify_inputs(self) {
  claim if succeeds {
    Input<Position>.verify returned _ and Input<Assignment>.verify returned _
  }

  @positions.verify()
  @assignments.verify()
}

// A finished job can't take more records.
pub fn Merge.fail_if_longer(self) {
  claim succeeds == @is_done()

  @positions.fail_if_longer()
  @assignments.fail_if_longer()
}

// Names each input whose last line has no ending, positions first.
pub fn Merge.unended_inputs(self) -> List<Text> {
  require @is_done()

  [@positions.name_if_unended(), @assignments.name_if_unended()].filter_map(name => name)
}

// Takes `interval` records, or as many as are left. A checkpoint has every assignment that the
// joiner holds, so a batch is at least a tenth as long as that list. Otherwise saving a very deep
// one could cost far more than joining.
pub fn Merge.run_batch(edit self, edit out: Output, interval: Int) {
  claim every past: History {
    if succeeds and (old self).carries_on(past, old out) { @carries_on(past, out) }
  }

  batch_size = max(interval, @joiner.held_count() / 10)
  for _ in 0..batch_size {
    if @is_done() { break }
    @step(edit out)
  }
}

// An assignment goes before any position that it could apply to, and after all that sort before it.
spec fn Merge.waiting_assignment_is_first(self) -> Bool {
  assignment = @assignments.next else return false
  position = @positions.next else return true
  (assignment.collar, assignment.start) <= (position.collar, position.time)
}

// The joiner hasn't gone past either of the waiting records.
spec fn Merge.can_take_both(self) -> Bool {
  not (@positions.next is some(position) and @joiner.has_passed(position.key()))
    and not (@assignments.next is some(assignment) and @joiner.has_passed(assignment.key()))
}

// In each file, the record that waits doesn't sort before the one that waited earlier.
spec fn Merge.is_sorted_since(self, earlier: Merge) -> Bool {
  not (@positions.next is some(now)
      and earlier.positions.next is some(was)
      and (now.collar, now.time) < (was.collar, was.time))
    and not (@assignments.next is some(now)
      and earlier.assignments.next is some(was)
      and (now.collar, now.start) < (was.collar, was.start))
}

// Takes one record, from whichever input has the earlier one.
fn Merge.step(edit self, edit out: Output) {
  require not @is_done()

  // Every assignment that's taken reaches the joiner, and every position gets its right record.
  claim every past: History {
    if succeeds and (old self).carries_on(past, old out) { @carries_on(past, out) }
  }

  // It takes just the earlier of the two waiting records, and the other one goes on waiting.
  claim if succeeds {
    if (old self).waiting_assignment_is_first() {
      old @assignments.next is some(assignment)
        and @assignments.records == old @assignments.records + [assignment]
        and identical(@positions, old @positions)
    } else {
      old @positions.next is some(position)
        and @positions.records == old @positions.records + [position]
        and identical(@assignments, old @assignments)
    }
  }

  // Sorted files are never refused as out of order.
  claim if (old self).can_take_both() { Joiner.add never failed and Joiner.locate never failed }
  claim if succeeds and @is_sorted_since(old self) { @can_take_both() }

  // A position is taken if and only if one record is appended, and it's that position's.
  claim if succeeds {
    Output.append.calls.size == Input<Position>.advance.calls.size
  }

  claim before Output.append(_, position, found) {
    (old self).positions.next == position
      and last Joiner.locate(_, located) returned answer
      and located == position
      and answer == found
  }

  if @assignments.next is some(assignment) and goes_first(assignment, @positions.next) {
    @joiner.add(assignment) catch e { fail @assignments.bad_line(describe(e)) }
    @assignments.advance()
  } else if @positions.next is some(position) {
    found = @joiner.locate(position) catch e { fail @positions.bad_line(describe(e)) }
    out.append(position, found)
    if found is none { @counts.unassigned += 1 } else { @counts.assigned += 1 }
    @positions.advance()
  }
}

fn goes_first(assignment: Assignment, position: Position?) -> Bool {
  waiting = position else return true
  assignment.key().is_before(waiting.key())
}

fn describe(late: OutOfOrder) -> Text {
  "out of order: the join has already reached collar {late.reached.collar} at {late.reached.time}"
}
