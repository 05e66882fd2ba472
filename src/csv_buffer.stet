// Holds the CSV text that's on its way to a file, and keeps a checksum of all that has left.
//
// The write is left to its owner, since `join` writes at its saved place, and `prepare` at the end
// of a new file.
import csv
import ./prefix { Prefix }

const full_bytes = 256 << 10

pub type CsvBuffer {
  writer: csv.Writer,

  // What the file should hold, once all the text that was drained has been written.
  pub readonly drained: Prefix,
}

// The text that hasn't been drained yet.
pub spec fn CsvBuffer.waiting(self) -> Str { @writer.pending_text() }

// For records of type T that will follow `kept` in their file. Only a new file gets a header.
pub fn following<T: csv.Csv>(kept: Prefix) -> CsvBuffer {
  claim result.drained == kept

  var writer = csv.Writer.for_programs(',', line_ending: :lf)
  if kept.size == 0 { writer.write_header<T>() } else { writer.use_header(csv.column_names<T>()) }
  CsvBuffer { writer, drained: kept }
}

pub fn CsvBuffer.add<T: csv.Csv>(edit self, record: T) {
  @writer.write_record(record) catch e { panic("a record fits its header: {e}") }
}

pub fn CsvBuffer.is_full(self) -> Bool { @writer.pending_bytes() >= full_bytes }

pub fn CsvBuffer.drain(edit self) -> Text {
  claim result == (old self).waiting() and @waiting() == ""
  claim @drained.extends(old @drained, result)

  text = @writer.take_text()
  @drained.extend(text)
  text
}
