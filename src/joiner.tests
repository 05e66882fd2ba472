import ./examples { Report, Stay, assignment, plain_match, position }

fn joiner_with(assignments: [Assignment]) -> Joiner {
  var joiner = Joiner.new()
  for given in assignments { joiner.add(given) }
  joiner
}

fn Joiner.paddock_at(edit self, collar: Str, minute: Int) -> Text {
  @locate(position(collar, minute))?.paddock else "none"
}

test "an assignment is in force at its start, and not at its expiry" {
  var joiner = Joiner.new()
  expect joiner.paddock_at("A", 9) == "none"
  joiner.add(assignment("A", 10, 20, "North"))
  expect joiner.paddock_at("A", 10) == "North"
  expect joiner.paddock_at("A", 19) == "North"
  expect joiner.paddock_at("A", 20) == "none"
}

test "when a short assignment lapses, an older one applies again" {
  var joiner = joiner_with([
    assignment("A", 0, 100, "North"),
    assignment("A", 10, 50, "Creek"),
    assignment("A", 20, 30, "Yard"),
  ])
  expect joiner.paddock_at("A", 29) == "Yard"
  expect joiner.paddock_at("A", 30) == "Creek"
  expect joiner.paddock_at("A", 50) == "North"
}

test "of two that start together, the later line wins while it lasts" {
  var joiner = joiner_with([assignment("A", 0, 20, "First"), assignment("A", 0, 10, "Second")])
  expect joiner.paddock_at("A", 0) == "Second"
  expect joiner.paddock_at("A", 10) == "First"
}

test "an assignment that expires as it starts never matches, and hides nothing" {
  var joiner = joiner_with([assignment("A", 0, 20, "North"), assignment("A", 5, 5, "Empty")])
  expect joiner.paddock_at("A", 5) == "North"
}

test "one collar's assignment isn't carried over to the next" {
  var joiner = joiner_with([assignment("A", 0, 100, "North")])
  expect joiner.paddock_at("B", 5) == "none"
}

test "a record that comes too late is refused" {
  var joiner = Joiner.new()
  _ = joiner.locate(position("B", 5))
  expect joiner.locate(position("B", 4)) fails OutOfOrder { .. }
  expect joiner.locate(position("A", 6)) fails OutOfOrder { .. }
  expect joiner.add(assignment("B", 5, 9, "North")) fails OutOfOrder { .. }
}

test "a long series of assignments isn't kept in memory" {
  var joiner = Joiner.new()
  for start in 0..1000 { joiner.add(assignment("A", start, start + 5, "North")) }
  expect joiner.held.size == 1
}

test "matches a plain search" (stays: List<Stay>, reports: List<Report>) {
  assignments = examples.sorted_assignments(stays)
  var joiner = Joiner.new(), added = 0
  for wanted in examples.sorted_positions(reports) {
    while assignments.get(added) is some(next) and next.key().is_before(wanted.key()) {
      joiner.add(next)
      added += 1
    }

    expect joiner.locate(wanted) == plain_match(assignments, wanted)
  }
}
