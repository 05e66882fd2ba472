// Reads a file for `prepare`. Its records may be in any order, and a bad line doesn't stop the
// reading.
import csv
import time { Timestamp }
import ./input { BadLine, Input }
import ./prefix { Prefix }
import ./records { Assignment, Kind, Name, Named, Position, Row, flaw_in }

// What a line holds, unless it's blank or a good header.
pub type Line = row(Row) | no_fix | bad(BadLine)

// A file that was read to its end.
pub data Scanned { whole: Prefix, name_if_unended: Text? }

// What's left of a position when the GPS had no fix.
data NoFix { collar: Name, time: Timestamp }

NoFix is csv.Csv

NoFix is Named {
  fn flaw_in_names(self) -> Text? { flaw_in("collar", @collar) }
}

// Passes on each line in turn. Returns none after a bad header, which ends the reading.
pub fn read<E>(kind: Kind, path: Path, handle: fn(take Line) fails E) -> Scanned? {
  match kind {
    :assignment => read_as<Assignment, E>(path, judge_assignment, handle)
    :position => read_as<Position, E>(path, judge_position, handle)
  }
}

fn judge_assignment(file: Input<Assignment>) -> Line {
  :row(:assignment(input.decode_row<Assignment, Assignment>(file)))
}

fn judge_position(file: Input<Position>) -> Line {
  if file.has_empty_cell("latitude") and file.has_empty_cell("longitude") {
    _ = input.decode_row<NoFix, Position>(file)
    return :no_fix
  }

  :row(:position(input.decode_row<Position, Position>(file)))
}

fn read_as<T: csv.Csv + Named + Owned, E>(
  path: Path,
  judge: fn(Input<T>) -> Line fails BadLine,
  handle: fn(take Line) fails E,
) -> Scanned? {
  var file = input.open_download<T>(path) catch BadLine(bad) {
    handle(:bad(bad))
    return none
  }

  while next_line(edit file, judge) is some(line) { handle(line) }
  Scanned { whole: file.scanned, name_if_unended: file.name_if_unended() }
}

fn next_line<T: Named>(edit file: Input<T>, judge: fn(Input<T>) -> Line fails BadLine) -> Line? {
  {
    if file.read_row() { judge(file) } else { none }
  } catch BadLine(bad) {
    Line.bad(bad)
  }
}
