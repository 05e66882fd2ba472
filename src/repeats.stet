// Which records `prepare` has to keep. Only claims use this, and it's never built.
import ./records { Row }

// Leaves out each position that has the collar, the instant and the coordinates of an earlier one.
pub spec fn without_repeats(rows: [Row]) -> [Row] {
  // No record is lost, and none is made up.
  claim every row: Row { result.has(row) == rows.has(row) }

  // No position is there twice, and no assignment is left out or moved.
  claim every row in result {
    if row is :position(_) { result.count(other => other == row) == 1 }
  }

  claim result.filter(row => row is :assignment(_)) == rows.filter(row => row is :assignment(_))

  last = rows.last() else return []
  earlier = rows[..rows.size - 1]
  is_repeat = last is :position(_) and earlier.has(last)
  if is_repeat { without_repeats(earlier) } else { without_repeats(earlier) + [last] }
}
