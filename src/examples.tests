// Small records for tests, and a slow, plain join to compare with.
import time { Timestamp }
import ./records { Assignment, Position }

// There are few collars and times, so that generated records often overlap and tie.
pub type Minute = Int where 0 <= it <= 9

pub table Collar | id: Str {
  one            | "C1"
  ten            | "C10"
  two            | "C2"
}

pub data Stay { collar: Collar, start: Minute, length: Minute }
pub data Report { collar: Collar, minute: Minute }

pub fn at(minute: Int) -> Timestamp { Timestamp.of(Moment.from_seconds(60 * minute)) }

pub fn assignment(collar: Str, start: Int, expiry: Int, paddock: Str) -> Assignment {
  Assignment { collar, start: at(start), expiry: at(expiry), paddock }
}

pub fn position(collar: Str, minute: Int) -> Position {
  Position { collar, time: at(minute), latitude: "-43.5", longitude: "172.6" }
}

// Each gets a paddock of its own, so that a test can tell which one matched.
pub fn sorted_assignments(stays: [Stay]) -> List<Assignment> {
  var assignments = List<Assignment>()
  for i, stay in stays.sorted_by(stay => (stay.collar.id, stay.start)) {
    assignments.push(assignment(stay.collar.id, stay.start, stay.start + stay.length, "P{i}"))
  }

  assignments
}

pub fn sorted_positions(reports: [Report]) -> List<Position> {
  reports
    .sorted_by(report => (report.collar.id, report.minute))
    .map(report => position(report.collar.id, report.minute))
}

// Looks at every assignment, as the spec describes it.
pub fn plain_match(assignments: [Assignment], wanted: Position) -> Assignment? {
  in_force = assignments.filter(
    each_one => each_one.collar == wanted.collar and each_one.start <= wanted.time < each_one.expiry
  )
  latest_start = try in_force.map(each_one => each_one.start).max()
  in_force.last_where(each_one => each_one.start == latest_start)
}
