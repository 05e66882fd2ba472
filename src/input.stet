// Streams the records of a CSV file that has a header, and one record on each line.
import csv
import io
import streams
import system
import ./prefix { Prefix }
import ./records { Named }
import ./stamp { Stamp }

// Columns that aren't used may share a name. `check_header` checks the ones that are.
const csv_options = csv.Options {
  header_rules: csv.HeaderRules { duplicate_names: :first },
  max_row_bytes: system.no_limit,
}

pub data BadLine { file: Text, line: Size, reason: Text }

BadLine is Shown {
  fn text(self) -> Text { "{@file}, line {@line}: {@reason}" }
}

// The part of the file that was already joined is no longer the same, or has gained a record.
pub data InputChanged { file: Text }

pub unique type Input<T: Named> {
  file: io.File,
  stamp: Stamp,
  lines: streams.LineReader,
  rows: csv.LineReader,
  pub readonly scanned: Prefix = Prefix {},
  ends_mid_line: Bool = false,  // The last byte that was scanned isn't a line feed.

  // `next` is the first record that hasn't been taken. `taken` stops short of it, so a resumed run
  // reads it again.
  pub readonly next: T? = none,
  pub readonly taken: Prefix = Prefix {},

  // Every record that this run has taken.
  pub readonly records: ProofOnly<List<T>> = proof_only([]),
}
  claim if @next is some(record) { record.flaw_in_names() is none }
  claim every method except [advance] {
    identical(@next, old @next) and @taken == old @taken and identical(@records, old @records)
  }

// Opens the file at the record after `taken`, which is empty to start at the first one.
pub fn open<T: csv.Csv + Named + Owned>(path: Path, taken: Prefix) -> Input<T> {
  claim if succeeds { result.records.is_empty() }
  claim if succeeds and taken.size > 0 { result.taken == taken }
  claim before io.open(opening) { opening == path }

  // It reads just one record ahead, so `next` is the one at that place.
  claim if succeeds { Input.advance.calls.size == 1 }

  var input = at_start<T>(path)
  while input.rows.names.is_empty() and input.read_line() { _ = input.parse_line() }
  input.check_header()
  if taken.size > 0 { input.skip(taken) }
  input.advance()
  input
}

// Opens a file for `prepare`, which goes on by `read_row`, and so can carry on after a bad line.
pub fn open_download<T: csv.Csv + Named + Owned>(path: Path) -> Input<T> {
  var input = at_start<T>(path)
  while input.rows.names.is_empty() and input.read_line() { _ = input.parse_download_line() }
  input.check_header()
  input
}

fn at_start<T: Named + Owned>(path: Path) -> Input<T> {
  file = io.open(path)
  opened = file.stat()
  if opened.kind is :folder { fail file.error(:is_folder) }

  // A pipe can't be read again after a crash.
  if opened.kind is not :file { fail file.error(:not_file) }

  Input<T> {
    file,
    stamp: Stamp { path, stat: opened },
    lines: streams.LineReader.new(system.no_limit),
    rows: csv.named_line_reader_with(csv_options),
  }
}

// This goes by whole lines, so it also notices a last line that had no ending and has since grown.
fn Input.skip(edit self, taken: Prefix) {
  claim if succeeds { @scanned == taken }

  while @scanned.size < taken.size and @read_line() {}
  if @scanned != taken { fail @changed() }
}

fn Input.check_header<T: csv.Csv + Named + Owned>(self) {
  for column in csv.column_names<T>() {
    count = @rows.names.count(name => name == column)
    if count == 0 { fail @bad_line("expected a header with a {column} column") }
    if count > 1 { fail @bad_line("two columns have the same name") }
  }
}

// Takes `next`, and reads the record after it.
pub fn Input.advance<T: csv.Csv + Named + Owned>(edit self) {
  claim if succeeds {
    identical(@records, match old @next {
      some(record) => old @records + [record]
      none => old @records
    })
  }

  // The place moves to the end of the record that's taken, and not past the one after it.
  claim @taken == old @scanned

  // No record is skipped: each line that's read is parsed, the first row becomes `next`, and that's
  // none only at the end of the file.
  claim before csv.LineReader.decode(_, _) { last Input.parse_line returned true }
  claim before Input.read_line(_) {
    Input.read_line.calls.size == Input.parse_line.calls.size and not Input.parse_line returned true
  }

  claim if succeeds {
    match @next {
      some(record) => last Input.parse_line returned true
        and any csv.LineReader.decode<T> returned row { identical(row, record) }
      none => last Input.read_line returned false
    }
  }

  @records = proof_only(
    match @next {
      some(record) => @records + [record]
      none => @records
    }
  )
  @next = none
  @taken = @scanned
  while @read_line() {
    if @parse_line() {
      @next = decode_row<T, T>(self)
      return
    }
  }
}

// Moves to a download's next row, or returns false at its end.
pub fn Input.read_row(edit self) -> Bool {
  // Each line that's read is parsed, and no row or bad line is passed over.
  claim before Input.read_line(_) {
    Input.read_line.calls.size == Input.parse_download_line.calls.size
      and not Input.parse_download_line returned true
  }

  claim if succeeds {
    Input.parse_download_line never failed
      and if result {
        last Input.parse_download_line returned true
      } else {
        last Input.read_line returned false
      }
  }

  while @read_line() {
    if @parse_download_line() { return true }
  }

  false
}

pub fn Input.has_empty_cell(self, column: Str) -> Bool { @rows.get(column) == "" }

// Judges the current row as a record of type R, which may have fewer columns than T.
pub fn decode_row<R: csv.Csv + Named + Owned, T: Named>(input: Input<T>) -> R {
  record = input.rows.decode<R>() catch e { fail input.bad_line(describe(e)) }
  if record.flaw_in_names() is some(flaw) { fail input.bad_line(flaw) }
  record
}

fn describe(problem: csv.RecordError) -> Text {
  if problem.column.is_empty() {
    "{problem.message}"
  } else {
    "{problem.column}: {problem.message}"
  }
}

fn Input.read_line(edit self) -> Bool {
  claim if succeeds { last io.File.next_line returned found and result == found }
  claim io.File.next_line.calls.size <= 1
  claim if succeeds and result {
    @scanned.extends(old @scanned, @lines.line_with_ending())
  } else {
    @scanned == old @scanned
  }

  if not @file.next_line(edit @lines) { return false }
  @scanned.extend(@lines.line_with_ending())
  @ends_mid_line = @lines.line_with_ending().last() != '\n'
  true
}

// Returns false for the header or a blank line.
fn Input.parse_line(edit self) -> Bool {
  // The CSV reader is given the whole line. No row that it finds is dropped, and no bad one
  // skipped.
  claim csv.LineReader.add_line.calls.size == 1
  claim before csv.LineReader.add_line(_, line) { line == (old self).lines.line_with_ending() }
  claim if succeeds {
    result == (csv.LineReader.add_line returned :row or csv.LineReader.end returned :row)
      and not csv.LineReader.add_line returned :invalid(_)
      and not csv.LineReader.end returned :invalid(_)
  }

  var parsed = @rows.add_line(@lines.line_with_ending())

  // A row ends with its line, so that a stray quote can't swallow the records after it.
  if parsed is :need_input and @rows.is_mid_row() { parsed = @rows.end() }
  match parsed {
    :row => true
    :need_input => false
    :invalid(kind) => fail @bad_line("{kind.message()}")
  }
}

// In a download, a line of only commas is blank too.
fn Input.parse_download_line(edit self) -> Bool {
  line = @lines.line()
  cells = if @lines.number == 1 { line.strip_prefix("\u{feff}") else line } else { line }
  if not cells.all(byte => byte == ',') { return @parse_line() }

  // The CSV reader still has to count the line, since it drops a byte-order mark only in its first.
  _ = @rows.add_line("\n")
  false
}

pub fn Input.fail_if_edited(self) { @stamp.fail_if_edited() }

pub fn Input.verify(self) {
  claim if succeeds {
    Prefix.is_all_of_file_at(@scanned, @stamp.path) returned true
  }

  @stamp.verify(@scanned)
}

pub fn Input.fail_if_longer(self) {
  claim fails == (@next is not none)

  if @next is not none { fail @changed() }
}

// Returns the file's name if its last line had no ending. Ask once it's been read to its end.
pub fn Input.name_if_unended(self) -> Text? {
  if @ends_mid_line { @file.name } else { none }
}

pub fn Input.changed(self) -> InputChanged { InputChanged { file: @file.name } }

// Blames the line that was read last, which is the one that `next` came from.
pub fn Input.bad_line(self, reason: Str) -> BadLine {
  BadLine { file: @file.name, line: max(@lines.number, 1), reason }
}
