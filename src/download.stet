// Reads a file for `prepare`. Its records may be in any order, and a bad line doesn't stop the
// reading.
import csv
import io
import time { Timestamp }
import ./input { BadLine, Input }
import ./prefix { Prefix }
import ./records { Assignment, Kind, Name, Named, Position, Row, flaw_in }
import ./stamp { Stamp }

// What a line holds, unless it's blank or a good header.
pub type Line = row(Row) | no_fix | bad(BadLine)

// The last two are only known once the file has been read to its end.
pub type Download {
  stamp: Stamp,
  scanned: Prefix? = none,
  pub readonly name_if_unended: Text? = none,
}

// Notes how the file is now. It's only open while it's read, since there may be thousands.
pub fn Download.new(path: Path) -> Download {
  stat = io.stat(path) else fail io.error(path, :missing)
  Download { stamp: Stamp { path, stat } }
}

pub fn Download.fail_if_edited(self) { @stamp.fail_if_edited() }

pub fn Download.verify(self) {
  @stamp.verify(@scanned else panic("a file with no bad line was read to its end"))
}

// What's left of a position when the GPS had no fix.
data NoFix { collar: Name, time: Timestamp }

NoFix is csv.Csv

NoFix is Named {
  fn flaw_in_names(self) -> Text? { flaw_in("collar", @collar) }
}

// Passes on each line in turn. A bad header ends the reading.
pub fn Download.read<E>(edit self, kind: Kind, handle: fn(take Line) fails E) {
  match kind {
    :assignment => @read_as<Assignment, E>(judge_assignment, handle)
    :position => @read_as<Position, E>(judge_position, handle)
  }
}

fn judge_assignment(file: Input<Assignment>) -> Line {
  :row(:assignment(input.decode_row<Assignment, Assignment>(file)))
}

fn judge_position(file: Input<Position>) -> Line {
  if file.has_empty_cell("latitude") and file.has_empty_cell("longitude") {
    _ = input.decode_row<NoFix, Position>(file)
    return :no_fix
  }

  :row(:position(input.decode_row<Position, Position>(file)))
}

fn Download.read_as<T: csv.Csv + Named + Owned, E>(
  edit self,
  judge: fn(Input<T>) -> Line fails BadLine,
  handle: fn(take Line) fails E,
) {
  var file = input.open_download<T>(@stamp.path) catch BadLine(bad) {
    handle(:bad(bad))
    return
  }

  while next_line(edit file, judge) is some(line) { handle(line) }
  @scanned = file.scanned
  @name_if_unended = file.name_if_unended()
}

fn next_line<T: Named>(edit file: Input<T>, judge: fn(Input<T>) -> Line fails BadLine) -> Line? {
  {
    if file.read_row() { judge(file) } else { none }
  } catch BadLine(bad) {
    Line.bad(bad)
  }
}
