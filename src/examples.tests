// Small records for tests, and a slow, plain join to compare with.
import time { Timestamp }
import ./checkpoint { Counts }
import ./records { Assignment, Position }

pub const position_header = "collar,time,latitude,longitude\n"
pub const assignment_header = "collar,start,expiry,paddock\n"

// There are few collars and times, so that generated records often overlap and tie.
pub type Minute = Int where 0 <= it <= 9

pub table Collar | id: Str {
  one            | "C1"
  ten            | "C10"
  two            | "C2"
}

pub data Stay { collar: Collar, start: Minute, length: Minute }
pub data Report { collar: Collar, minute: Minute }

pub fn at(minute: Int) -> Timestamp { Timestamp.of(Moment.from_seconds(60 * minute)) }

pub fn assignment(collar: Str, start: Int, expiry: Int, paddock: Str) -> Assignment {
  Assignment { collar, start: at(start), expiry: at(expiry), paddock }
}

pub fn position(collar: Str, minute: Int) -> Position {
  Position { collar, time: at(minute), latitude: "-43.5", longitude: "172.6" }
}

// Each gets a paddock of its own, so that a test can tell which one matched.
pub fn sorted_assignments(stays: [Stay]) -> List<Assignment> {
  var assignments = List<Assignment>()
  for i, stay in stays.sorted_by(stay => (stay.collar.id, stay.start)) {
    assignments.push(assignment(stay.collar.id, stay.start, stay.start + stay.length, "P{i}"))
  }

  assignments
}

pub fn sorted_positions(reports: [Report]) -> List<Position> {
  reports
    .sorted_by(report => (report.collar.id, report.minute))
    .map(report => position(report.collar.id, report.minute))
}

// Looks at every assignment, as the spec describes it.
pub fn plain_match(assignments: [Assignment], wanted: Position) -> Assignment? {
  in_force = assignments.filter(
    each_one => each_one.collar == wanted.collar and each_one.start <= wanted.time < each_one.expiry
  )
  latest_start = try in_force.map(each_one => each_one.start).max()
  in_force.last_where(each_one => each_one.start == latest_start)
}

// Quotes a cell only if CSV needs that.
fn cell(text: Str) -> Text {
  if text.has(',') or text.has('"') { "\"" + text.replace("\"", "\"\"") + "\"" } else { text }
}

pub fn positions_file(all: [Position]) -> Text {
  lines = all.map(it => "{cell(it.collar)},{it.time},{it.latitude},{it.longitude}\n")
  position_header + lines.join("")
}

pub fn assignments_file(all: [Assignment]) -> Text {
  lines = all.map(it => "{cell(it.collar)},{it.start},{it.expiry},{cell(it.paddock)}\n")
  assignment_header + lines.join("")
}

pub fn plain_output(all_positions: [Position], all_assignments: [Assignment]) -> Text {
  var text = "collar,time,latitude,longitude,status,paddock,start,expiry\n"
  for wanted in all_positions {
    text.add("{cell(wanted.collar)},{wanted.time},{wanted.latitude},{wanted.longitude},")
    text.add(match plain_match(all_assignments, wanted) {
      some(found) => "assigned,{cell(found.paddock)},{found.start},{found.expiry}\n"
      none => "unassigned,,,\n"
    })
  }

  text
}

// Counts the records in an output, or in its first lines.
pub fn counts_in(output: [u8]) -> Counts {
  lines = output.split('\n').list()
  Counts {
    assigned: lines.count(line => line.contains(",assigned,")),
    unassigned: lines.count(line => line.contains(",unassigned,")),
  }
}

// These change the place of each record in its file, and mustn't change the output.
pub data Layout { has_mark: Bool, has_cr: Bool, has_blank_lines: Bool, has_last_ending: Bool }

pub fn Layout.apply(self, file: Str) -> Text {
  ending = (if @has_cr { "\r\n" } else { "\n" }).repeat(if @has_blank_lines { 2 } else { 1 })
  mark = if @has_mark { "\u{feff}" } else { "" }
  mark + file.lines().join(ending) + if @has_last_ending { ending } else { "" }
}

// Both inputs of a drawn job. They're short, since a test stops and resumes them many times.
pub data Herd { stays: Few<Stay>, reports: Few<Report>, layout: Layout }

type Few<T> = List<T> where it.size <= 12

// Each has its own latitude, so that a test can tell if two at the same time were swapped.
pub fn Herd.positions(self) -> List<Position> {
  all = sorted_positions(@reports)
  List.filled_by(all.size, i => Position { ..all[i], latitude: "{i}.50" })
}

// Some paddocks need quotes, and some have characters of several bytes.
pub fn Herd.assignments(self) -> List<Assignment> {
  all = sorted_assignments(@stays)
  names = ["North", "Yard, \"east\"", "Pōhatu "]
  List.filled_by(all.size, i => Assignment { ..all[i], paddock: "{names[i % names.size]}{i}" })
}

pub fn Herd.positions_file(self) -> Text { @layout.apply(positions_file(@positions())) }

pub fn Herd.assignments_file(self) -> Text { @layout.apply(assignments_file(@assignments())) }

pub fn Herd.plain_output(self) -> Text { plain_output(@positions(), @assignments()) }

// Moves a drawn file's times, so that Auckland's clocks go back at minute 5.
pub fn at_clock_change(file: Str) -> Text {
  with_times_moved(file, "2027-04-03T13", "Z", "2027-04-03T14", "Z")
}

// The same times as its clocks showed them, worked out by hand.
pub fn at_clock_change_in_auckland(file: Str) -> Text {
  with_times_moved(file, "2027-04-04T02", "+13:00", "2027-04-04T02", "+12:00")
}

fn with_times_moved(file: Str, hour: Str, offset: Str, next_hour: Str, next_offset: Str) -> Text {
  var text = "{file}"
  for minute in 0..20 {
    moved = if minute < 5 {
      "{hour}:{55 + minute}:00{offset}"
    } else {
      "{next_hour}:{(minute - 5).zero_pad(2)}:00{next_offset}"
    }

    text = text.replace("{at(minute)}", moved)
  }

  text
}
