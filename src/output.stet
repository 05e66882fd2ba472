// Appends one record for each position to the output file.
import csv
import io
import time { Timestamp }
import ./records { Assignment, Position }

const flush_bytes = 256 << 10

type Status = assigned | unassigned

data Record {
  collar: Text,
  time: Timestamp,
  latitude: Text,
  longitude: Text,
  status: Status,
  paddock: Text?,
  start: Timestamp?,
  expiry: Timestamp?,
}

Record is csv.Csv

fn record_of(position: Position, found: Assignment?) -> Record {
  Record {
    collar: position.collar,
    time: position.time,
    latitude: position.latitude,
    longitude: position.longitude,
    status: if found is none { :unassigned } else { :assigned },
    paddock: found?.paddock,
    start: found?.start,
    expiry: found?.expiry,
  }
}

pub unique type Output { file: io.File, pending: csv.Writer, size: Size }

pub fn create(path: Path) -> Output {
  file = io.open_to_write(path)
  file.resize(0)
  var pending = csv.Writer.for_programs(',', line_ending: :lf)
  pending.write_header<Record>()
  Output { file, pending, size: 0 }
}

pub fn Output.append(edit self, position: Position, found: Assignment?) {
  @pending.write_record(record_of(position, found)) catch e {
    panic("a record fits its header: {e}")
  }

  if @pending.pending_bytes() >= flush_bytes { @flush() }
}

fn Output.flush(edit self) {
  text = @pending.take_text()
  @file.write_at(@size, text)
  @size += text.size
}

// Makes every record so far durable.
pub fn Output.sync(edit self) {
  @flush()
  @file.sync()
}
