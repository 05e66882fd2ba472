// Reads a CSV file that has a header, and one record on each line. `join` builds on it in
// input.stet, and `prepare` in download.stet, so both judge a line in the same way.
import csv
import io
import streams
import system
import ./prefix { Prefix }
import ./records { Named }
import ./stamp { Stamp }

// Columns that aren't used may share a name. `check_header` checks the ones that are.
const csv_options = csv.Options {
  header_rules: csv.HeaderRules { duplicate_names: :first },
  max_row_bytes: system.no_limit,
}

pub data BadLine { file: Text, line: Size, reason: Text }

BadLine is Shown {
  fn text(self) -> Text { "{@file}, line {@line}: {@reason}" }
}

pub unique type RowReader {
  file: io.File,
  pub readonly stamp: Stamp,
  lines: streams.LineReader,
  rows: csv.LineReader,
  pub readonly scanned: Prefix = Prefix {},
  ends_mid_line: Bool = false,  // The last byte that was scanned isn't a line feed.
}

pub fn open(path: Path) -> RowReader {
  file = io.open(path)
  stat = file.stat()
  if stat.kind is :folder { fail file.error(:is_folder) }

  // A pipe can't be read again after a crash.
  if stat.kind is not :file { fail file.error(:not_file) }

  RowReader {
    file,
    stamp: Stamp { path, stat },
    lines: streams.LineReader.new(system.no_limit),
    rows: csv.named_line_reader_with(csv_options),
  }
}

pub fn RowReader.has_header(self) -> Bool { not @rows.names.is_empty() }

pub fn RowReader.check_header<T: csv.Csv + Named + Owned>(self) {
  for column in csv.column_names<T>() {
    count = @rows.names.count(name => name == column)
    if count == 0 { fail @bad_line("expected a header with a {column} column") }
    if count > 1 { fail @bad_line("two columns have the same name") }
  }
}

pub fn RowReader.read_line(edit self) -> Bool {
  claim if succeeds { last io.File.next_line returned found and result == found }
  claim io.File.next_line.calls.size <= 1
  claim if succeeds and result {
    @scanned.extends(old @scanned, @lines.line_with_ending())
  } else {
    @scanned == old @scanned
  }

  if not @file.next_line(edit @lines) { return false }
  @scanned.extend(@lines.line_with_ending())
  @ends_mid_line = @lines.line_with_ending().last() != '\n'
  true
}

// Returns false for the header or a blank line.
pub fn RowReader.parse_line(edit self) -> Bool {
  // The CSV reader is given the whole line. No row that it finds is dropped, and no bad one
  // skipped.
  claim csv.LineReader.add_line.calls.size == 1
  claim before csv.LineReader.add_line(_, line) { line == (old self).lines.line_with_ending() }
  claim if succeeds {
    result == (csv.LineReader.add_line returned :row or csv.LineReader.end returned :row)
      and not csv.LineReader.add_line returned :invalid(_)
      and not csv.LineReader.end returned :invalid(_)
  }

  var parsed = @rows.add_line(@lines.line_with_ending())

  // A row ends with its line, so that a stray quote can't swallow the records after it.
  if parsed is :need_input and @rows.is_mid_row() { parsed = @rows.end() }
  match parsed {
    :row => true
    :need_input => false
    :invalid(kind) => fail @bad_line("{kind.message()}")
  }
}

// The line that was read last, without its ending or the file's byte-order mark.
pub fn RowReader.line(self) -> [u8] {
  line = @lines.line()
  if @lines.number == 1 { line.strip_prefix("\u{feff}") else line } else { line }
}

// Treats the line as blank, in place of parsing it. The CSV reader still has to count it, since it
// drops a byte-order mark only in its first.
pub fn RowReader.ignore_line(edit self) { _ = @rows.add_line("\n") }

pub fn RowReader.has_empty_cell(self, column: Str) -> Bool { @rows.get(column) == "" }

// Judges the row that was parsed last as a T, which needn't use all of its columns.
pub fn RowReader.decode<T: csv.Csv + Named + Owned>(self) -> T {
  record = @rows.decode<T>() catch e { fail @bad_line(describe(e)) }
  if record.flaw_in_names() is some(flaw) { fail @bad_line(flaw) }
  record
}

fn describe(problem: csv.RecordError) -> Text {
  if problem.column.is_empty() {
    "{problem.message}"
  } else {
    "{problem.column}: {problem.message}"
  }
}

pub fn RowReader.name(self) -> Str { @file.name }

// Returns the file's name if its last line had no ending. Ask once it's been read to its end.
pub fn RowReader.name_if_unended(self) -> Text? {
  if @ends_mid_line { @file.name } else { none }
}

// Blames the line that was read last.
pub fn RowReader.bad_line(self, reason: Str) -> BadLine {
  BadLine { file: @file.name, line: max(@lines.number, 1), reason }
}
