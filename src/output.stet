// Appends one record for each position to the output file.
import csv
import io
import time { Timestamp }
import ./prefix { Prefix }
import ./records { Assignment, Position }

const flush_bytes = 256 << 10

type Status = assigned | unassigned

data Record {
  collar: Text,
  time: Timestamp,
  latitude: Text,
  longitude: Text,
  status: Status,
  paddock: Text?,
  start: Timestamp?,
  expiry: Timestamp?,
}

Record is csv.Csv

fn record_of(position: Position, found: Assignment?) -> Record {
  Record {
    collar: position.collar,
    time: position.time,
    latitude: position.latitude,
    longitude: position.longitude,
    status: if found is none { :unassigned } else { :assigned },
    paddock: found?.paddock,
    start: found?.start,
    expiry: found?.expiry,
  }
}

// The file is missing, or doesn't have the records that the checkpoint counts.
pub data OutputChanged { file: Text }

pub unique type Output { file: io.File, pending: csv.Writer, written: Prefix }

// Opens the file to append after `kept`, which is empty for a new job. Whatever follows that part
// was written after the last checkpoint, so it's cut off, and the join will write it again.
pub fn open(path: Path, kept: Prefix) -> Output {
  is_new = kept.size == 0
  if not is_new and not starts_with(path, kept) { fail OutputChanged { file: path.display() } }
  file = io.open_to_write(path)
  file.resize(kept.size)

  var pending = csv.Writer.for_programs(',', line_ending: :lf)
  if is_new {
    pending.write_header<Record>()
  } else {
    pending.use_header(csv.column_names<Record>())
  }

  Output { file, pending, written: kept }
}

// Fails unless the file is exactly `whole`.
pub fn verify(path: Path, whole: Prefix) {
  if io.stat(path)?.size != whole.size or not starts_with(path, whole) {
    fail OutputChanged { file: path.display() }
  }
}

fn starts_with(path: Path, expected: Prefix) -> Bool {
  file = io.open(path) catch io.Error { reason: :missing, .. } { return false }
  var found = Prefix {}
  file.read_with(max_bytes: expected.size, chunk => found.extend(chunk))
  found == expected
}

pub fn Output.append(edit self, position: Position, found: Assignment?) {
  @pending.write_record(record_of(position, found)) catch e {
    panic("a record fits its header: {e}")
  }

  if @pending.pending_bytes() >= flush_bytes { @flush() }
}

fn Output.flush(edit self) {
  text = @pending.take_text()
  @file.write_at(@written.size, text)
  @written.extend(text)
}

// Makes every record so far durable, and returns the part of the file that they fill.
pub fn Output.sync(edit self) -> Prefix {
  claim if succeeds {
    Output.flush returned _ and io.File.sync returned _ and result == @written
  }

  claim before io.File.write_at(_, _, _) { not io.File.sync called }

  @flush()
  @file.sync()
  @written
}
