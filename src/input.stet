// Reads a file for `join`, one record ahead, from a place that can be saved. A bad line stops the
// reading.
import csv
import io
import ./prefix { Prefix }
import ./records { Named }
import ./row_reader { BadLine, RowReader }

// The part of the file that was already joined is no longer the same, or has gained a record.
pub data InputChanged { file: Text }

pub unique type Input<T: Named> {
  reader: RowReader,

  // `next` is the first record that hasn't been taken. `taken` stops short of it, so a resumed run
  // reads it again.
  pub readonly next: T? = none,
  pub readonly taken: Prefix = Prefix {},

  // Every record that this run has taken.
  pub readonly records: ProofOnly<List<T>> = proof_only([]),
}
  claim if @next is some(record) { record.flaw_in_names() is none }
  claim every method except [advance] {
    identical(@next, old @next) and @taken == old @taken and identical(@records, old @records)
  }

// Opens the file at the record after `taken`, which is empty to start at the first one.
pub fn open<T: csv.Csv + Named + Owned>(path: Path, taken: Prefix) -> Input<T> {
  claim if succeeds { result.records.is_empty() }
  claim if succeeds and taken.size > 0 { result.taken == taken }
  claim before io.open(opening) { opening == path }

  // It reads just one record ahead, so `next` is the one at that place.
  claim if succeeds { Input.advance.calls.size == 1 }

  var reader = row_reader.open(path)
  while not reader.has_header() and reader.read_line() { _ = reader.parse_line() }
  reader.check_header<T>()

  var input = Input<T> { reader }
  if taken.size > 0 { input.skip(taken) }
  input.advance()
  input
}

// This goes by whole lines, so it also notices a last line that had no ending and has since grown.
fn Input.skip(edit self, taken: Prefix) {
  claim if succeeds { @reader.scanned == taken }

  while @reader.scanned.size < taken.size and @reader.read_line() {}
  if @reader.scanned != taken { fail @changed() }
}

// Takes `next`, and reads the record after it.
pub fn Input.advance<T: csv.Csv + Named + Owned>(edit self) {
  claim if succeeds {
    identical(@records, match old @next {
      some(record) => old @records + [record]
      none => old @records
    })
  }

  // The place moves to the end of the record that's taken, and not past the one after it.
  claim @taken == old @reader.scanned

  // No record is skipped: each line that's read is parsed, the first row becomes `next`, and that's
  // none only at the end of the file.
  claim before csv.LineReader.decode(_, _) { last RowReader.parse_line returned true }
  claim before RowReader.read_line(_) {
    RowReader.read_line.calls.size == RowReader.parse_line.calls.size
      and not RowReader.parse_line returned true
  }

  claim if succeeds {
    match @next {
      some(record) => last RowReader.parse_line returned true
        and any csv.LineReader.decode<T> returned row { identical(row, record) }
      none => last RowReader.read_line returned false
    }
  }

  @records = proof_only(
    match @next {
      some(record) => @records + [record]
      none => @records
    }
  )
  @next = none
  @taken = @reader.scanned
  while @reader.read_line() {
    if @reader.parse_line() {
      @next = @reader.decode<T>()
      return
    }
  }
}

pub fn Input.fail_if_edited(self) { @reader.stamp.fail_if_edited() }

pub fn Input.verify(self) {
  claim if succeeds {
    Prefix.is_all_of_file_at(@reader.scanned, @reader.stamp.path) returned true
  }

  @reader.stamp.verify(@reader.scanned)
}

pub fn Input.fail_if_longer(self) {
  claim fails == (@next is not none)

  if @next is not none { fail @changed() }
}

pub fn Input.name_if_unended(self) -> Text? { @reader.name_if_unended() }

pub fn Input.changed(self) -> InputChanged { InputChanged { file: @reader.name() } }

// Blames the line that was read last, which is the one that `next` came from.
pub fn Input.bad_line(self, reason: Str) -> BadLine { @reader.bad_line(reason) }
