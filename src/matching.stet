// What the right answer is, in the spec's words. Only claims use this, and it's never built.
import time { Timestamp }
import ./records { Assignment }

pub spec fn is_in_force(assignment: Assignment, collar: Str, time: Timestamp) -> Bool {
  assignment.collar == collar and assignment.start <= time < assignment.expiry
}

// Returns the most recently started assignment that's in force. Of two that started together, it's
// the later one in the list. The list needn't be sorted.
pub spec fn right_match(assignments: [Assignment], collar: Str, time: Timestamp) -> Assignment? {
  claim if result is some(chosen) {
    assignments.has(chosen) and is_in_force(chosen, collar, time)
  }

  claim every other in assignments {
    if is_in_force(other, collar, time) { result is some(chosen) and other.start <= chosen.start }
  }

  last = assignments.last() else return none
  earlier = right_match(assignments[..assignments.size - 1], collar, time)
  if not is_in_force(last, collar, time) { return earlier }
  if earlier is some(rival) and rival.start > last.start { earlier } else { last }
}
