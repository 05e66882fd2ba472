// Writes the sorted records as a file that `join` accepts, and leaves out repeated positions.
import csv
import io
import ./records { Assignment, Kind, Position, Row }
import ./runs { Entry }

const flush_bytes = 256 << 10

pub unique type Draft {
  file: io.File,
  pending: csv.Writer,
  previous: Entry? = none,

  // The coordinates of each position so far at the collar and instant of `previous`.
  seen: Set<(Text, Text)> = Set(),
  pub readonly written: Size = 0,
  pub readonly repeated: Size = 0,
}

pub fn create(path: Path, kind: Kind) -> Draft {
  var pending = csv.Writer.for_programs(',', line_ending: :lf)
  match kind {
    :assignment => pending.write_header<Assignment>()
    :position => pending.write_header<Position>()
  }

  Draft { file: io.create_new(path, replacing: none), pending }
}

pub fn Draft.add(edit self, take entry: Entry) {
  if @previous is some(previous) {
    if not previous.is_before(entry) { panic("the sorter gives its entries in order") }

    // Clearing the set would keep its size, and a large one is slow to clear.
    if previous.row.key() != entry.row.key() { @seen = Set() }
  }

  if entry.row is :position(position) and not @seen.add((position.latitude, position.longitude)) {
    @repeated += 1
  } else {
    write_row(edit @pending, entry.row)
    @written += 1
  }

  @previous = entry
  if @pending.pending_bytes() >= flush_bytes { @flush() }
}

fn write_row(edit writer: csv.Writer, row: Row) {
  match row {
    :assignment(assignment) => writer.write_record(assignment)
    :position(position) => writer.write_record(position)
  } catch e {
    panic("a record fits its header: {e}")
  }
}

fn Draft.flush(edit self) { @file.add(@pending.take_text()) }

// Makes the whole file durable.
pub fn Draft.finish(edit self) {
  @flush()
  @file.sync()
}
