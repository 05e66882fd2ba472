// Streams the records of a CSV file that has a header, and one record on each line.
import csv
import io
import streams
import system
import ./prefix { Prefix }

pub data BadLine { file: Text, line: Size, reason: Text }

BadLine is Shown {
  fn text(self) -> Text { "{@file}, line {@line}: {@reason}" }
}

// The part of the file that was already joined is no longer the same.
pub data InputChanged { file: Text }

pub unique type Input<T> {
  file: io.File,
  opened: io.Stat,
  lines: streams.LineReader,
  rows: csv.LineReader,
  scanned: Prefix = Prefix {},

  // `next` is the first record that hasn't been taken. `taken` stops short of it, so a resumed run
  // reads it again.
  pub readonly next: T? = none,
  pub readonly taken: Prefix = Prefix {},
}

// Opens the file at the record after `taken`, which is empty to start at the first one.
pub fn open<T: csv.Csv + Owned>(path: Path, taken: Prefix) -> Input<T> {
  file = io.open(path)
  opened = file.stat()
  if opened.kind is :folder { fail file.error(:is_folder) }

  // A pipe can't be read again after a crash.
  if opened.kind is not :file { fail file.error(:not_file) }

  var input = Input<T> {
    file,
    opened,
    lines: streams.LineReader.new(system.no_limit),
    rows: csv.named_line_reader(','),
  }

  input.rows.max_row_bytes = system.no_limit
  input.read_header()
  if taken.size > 0 { input.skip(taken) }
  input.advance()
  input
}

// This goes by whole lines, so it also notices a last line that had no ending and has since grown.
fn Input.skip(edit self, taken: Prefix) {
  claim if succeeds { @scanned == taken }

  while @scanned.size < taken.size and @read_line() {}
  if @scanned != taken { fail InputChanged { file: @file.name } }
}

fn Input.read_header<T: csv.Csv + Owned>(edit self) {
  while @rows.names.is_empty() and @read_line() { _ = @parse_line() }
  for column in csv.column_names<T>() {
    if not @rows.names.has(column) { fail @bad_line("expected a header with a {column} column") }
  }
}

// Takes `next`, and reads the record after it.
pub fn Input.advance<T: csv.Csv + Owned>(edit self) {
  @next = none
  @taken = @scanned
  while @read_line() {
    if @parse_line() {
      @next = @rows.decode<T>() catch e { fail @bad_line(describe(e)) }
      return
    }
  }
}

fn describe(problem: csv.RecordError) -> Text {
  if problem.column.is_empty() {
    "{problem.message}"
  } else {
    "{problem.column}: {problem.message}"
  }
}

fn Input.read_line(edit self) -> Bool {
  if not @file.next_line(edit @lines) { return false }
  @scanned.extend(@lines.line_with_ending())
  true
}

// Returns false for the header or a blank line.
fn Input.parse_line(edit self) -> Bool {
  var parsed = @rows.add_line(@lines.line_with_ending())

  // A row ends with its line, so that a stray quote can't swallow the records after it.
  if @rows.is_mid_row() { parsed = @rows.end() }
  match parsed {
    :row => true
    :need_input => false
    :invalid(kind) => fail @bad_line("{kind.message()}")
  }
}

// If the file was written to while it was open, what was read may be a mix of two versions.
pub fn Input.fail_if_edited(self) {
  if @file.stat() != @opened { fail @file.error(:changed) }
}

pub fn Input.fail_if_longer(self) {
  if @next is not none { fail InputChanged { file: @file.name } }
}

// Blames the line that was read last, which is the one that `next` came from.
pub fn Input.bad_line(self, reason: Str) -> BadLine {
  BadLine { file: @file.name, line: max(@lines.number, 1), reason }
}
