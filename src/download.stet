// Reads a file for `prepare`. Its records may be in any order, and a bad line doesn't stop the
// reading.
import csv
import io
import time { Timestamp }
import ./prefix { Prefix }
import ./records { Assignment, Kind, Name, Named, Position, Row, flaw_in }
import ./row_reader { BadLine, RowReader }
import ./stamp { Stamp }

// What a line holds, unless it's blank or a good header.
pub type Line = row(Row) | no_fix | bad(BadLine)

// The last two are only known once the file has been read to its end.
pub type Download {
  stamp: Stamp,
  scanned: Prefix? = none,
  pub readonly name_if_unended: Text? = none,
}

// Notes how the file is now. It's only open while it's read, since there may be thousands.
pub fn Download.new(path: Path) -> Download {
  stat = io.stat(path) else fail io.error(path, :missing)
  Download { stamp: Stamp { path, stat } }
}

pub fn Download.fail_if_edited(self) { @stamp.fail_if_edited() }

pub fn Download.verify(self) {
  @stamp.verify(@scanned else panic("a file with no bad line was read to its end"))
}

// What's left of a position when the GPS had no fix.
data NoFix { collar: Name, time: Timestamp }

NoFix is csv.Csv

NoFix is Named {
  fn flaw_in_names(self) -> Text? { flaw_in("collar", @collar) }
}

// Passes on each line in turn. A bad header ends the reading.
pub fn Download.read<E>(edit self, kind: Kind, handle: fn(take Line) fails E) {
  match kind {
    :assignment => @read_as<Assignment, E>(judge_assignment, handle)
    :position => @read_as<Position, E>(judge_position, handle)
  }
}

fn judge_assignment(reader: RowReader) -> Line { :row(:assignment(reader.decode<Assignment>())) }

fn judge_position(reader: RowReader) -> Line {
  if reader.has_empty_cell("latitude") and reader.has_empty_cell("longitude") {
    _ = reader.decode<NoFix>()
    return :no_fix
  }

  :row(:position(reader.decode<Position>()))
}

fn Download.read_as<T: csv.Csv + Named + Owned, E>(
  edit self,
  judge: fn(RowReader) -> Line fails BadLine,
  handle: fn(take Line) fails E,
) {
  var reader = open_after_header<T>(@stamp.path) catch BadLine(bad) {
    handle(:bad(bad))
    return
  }

  while next_line(edit reader, judge) is some(line) { handle(line) }
  @scanned = reader.scanned
  @name_if_unended = reader.name_if_unended()
}

fn open_after_header<T: csv.Csv + Named + Owned>(path: Path) -> RowReader {
  var reader = row_reader.open(path)
  while not reader.has_header() and reader.read_line() { _ = parse_unless_commas(edit reader) }
  reader.check_header<T>()
  reader
}

fn next_line(edit reader: RowReader, judge: fn(RowReader) -> Line fails BadLine) -> Line? {
  {
    if read_row(edit reader) { judge(reader) } else { none }
  } catch BadLine(bad) {
    Line.bad(bad)
  }
}

// Moves to the next row, or returns false at the end of the file.
fn read_row(edit reader: RowReader) -> Bool {
  // Each line that's read is parsed, and no row or bad line is passed over.
  claim before RowReader.read_line(_) {
    RowReader.read_line.calls.size == parse_unless_commas.calls.size
      and not parse_unless_commas returned true
  }

  claim if succeeds {
    parse_unless_commas never failed
      and if result {
        last parse_unless_commas returned true
      } else {
        last RowReader.read_line returned false
      }
  }

  while reader.read_line() {
    if parse_unless_commas(edit reader) { return true }
  }

  false
}

// Returns false for the header or a blank line. In a download, a line of only commas is blank too.
fn parse_unless_commas(edit reader: RowReader) -> Bool {
  if not reader.line().all(byte => byte == ',') { return reader.parse_line() }
  reader.ignore_line()
  false
}
