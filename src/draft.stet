// Writes the sorted records as a file that `join` accepts, and leaves out repeated positions.
import csv
import io
import ./csv_buffer { CsvBuffer }
import ./prefix { Prefix }
import ./records { Assignment, Kind, Position, Row }
import ./repeats { without_repeats }
import ./sorted_file { Entry }

// The draft's name in the work folder.
pub const name = "draft"

pub unique type Draft {
  file: io.File,
  buffer: CsvBuffer,
  previous: Entry? = none,

  // The coordinates of each position so far at the collar and instant of `previous`.
  seen: Set<(Text, Text)> = Set(),
  pub readonly written: Size = 0,
  pub readonly repeated: Size = 0,

  // Every record that it was given, and those that it passed to the CSV writer.
  given: ProofOnly<List<Row>> = proof_only([]),
  kept: ProofOnly<List<Row>> = proof_only([]),
}
  claim @kept == without_repeats(@given)
  claim @written == @kept.size and @written + @repeated == @given.size

  // The join never finds them out of order.
  claim every i in 1..@kept.size { not @kept[i].key().is_before(@kept[i - 1].key()) }

  // No repeat is missed by forgetting the earlier collars and instants.
  claim match @previous {
    some(previous) => (every row in @given { not previous.row.key().is_before(row.key()) })
      and every position: Position {
        if position.key() == previous.row.key() {
          @seen.has((position.latitude, position.longitude)) == @given.has(:position(position))
        }
      }
    none => @given.is_empty() and @seen.is_empty()
  }
  claim every method except [add] { @given == old @given }

pub fn create(work: io.Folder, kind: Kind) -> Draft {
  claim before io.Folder.create_new(_, created, _, _, _) { created == name }

  buffer = match kind {
    :assignment => csv_buffer.following<Assignment>(Prefix {})
    :position => csv_buffer.following<Position>(Prefix {})
  }

  Draft { file: work.create_new(name, replacing: none), buffer }
}

pub fn Draft.add(edit self, take entry: Entry) {
  claim @given == old @given + [(old entry).row]

  // A record is kept if and only if it's passed to the CSV writer, once.
  claim @kept.size == (old @kept).size + write_row.calls.size
  claim before write_row(_, row) { row == (old entry).row }

  if @previous is some(previous) {
    if not previous.is_before(entry) { panic("the sorter gives its entries in order") }

    // Clearing the set would keep its size, and a large one is slow to clear.
    if previous.row.key() != entry.row.key() { @seen = Set() }
  }

  if entry.row is :position(position) and not @seen.add((position.latitude, position.longitude)) {
    @repeated += 1
  } else {
    write_row(edit @buffer, entry.row)
    @written += 1
    @kept = proof_only(@kept + [entry.row])
  }

  @given = proof_only(@given + [entry.row])
  @previous = entry
  if @buffer.is_full() { @flush() }
}

fn write_row(edit buffer: CsvBuffer, row: Row) {
  claim csv.Writer.write_record.calls.size == 1
  claim before csv.Writer.write_record<Assignment>(_, record) { row == :assignment(record) }
  claim before csv.Writer.write_record<Position>(_, record) { row == :position(record) }

  match row {
    :assignment(assignment) => buffer.add(assignment)
    :position(position) => buffer.add(position)
  }
}

// All that has been written to the file.
pub fn Draft.flushed(self) -> Prefix { @buffer.drained }

fn Draft.flush(edit self) {
  // All the waiting text is added to the file, once, and is counted.
  claim before io.File.add(_, text) { text == (old self).buffer.waiting() }
  claim if succeeds {
    io.File.add.calls.size == 1
      and io.File.add returned _
      and @flushed().extends((old self).flushed(), (old self).buffer.waiting())
      and @buffer.waiting() == ""
  }

  @file.add(@buffer.drain())
}

// Makes the whole file durable.
pub fn Draft.finish(edit self, work: io.Folder) {
  claim if succeeds { Draft.flush returned _ and io.File.sync returned _ }
  claim before io.File.add(_, _) { not io.File.sync called }

  @flush()

  // Syncing a file that has lost its name would fail too, but with warnings meant for a programmer.
  named = work.stat(name) else fail @file.error(:changed)
  if not named.is_same_file(@file.stat()) { fail @file.error(:changed) }
  @file.sync()
}
