import ./examples { assignment }

fn sample() -> Checkpoint {
  var checkpoint = beginning()
  checkpoint.positions.extend("positions")
  checkpoint.assignments.extend("assignments")
  checkpoint.output.extend("output")
  checkpoint.joiner.add(assignment("A", 0, 100, "North"))
  checkpoint.joiner.add(assignment("A", 10, 20, "Yard"))
  checkpoint.counts = Counts { assigned: 3, unassigned: 4 }
  checkpoint.zone = ZoneId { name: "Pacific/Auckland", checksum: 5 }
  checkpoint
}

test "a checkpoint reads back" { expect decode(encode(sample())) == sample() }

test "a checkpoint that's cut short, or has any bit flipped, is refused" {
  saved = encode(sample())
  for at in 0..saved.size {
    expect decode(saved[..at]) is none
    for bit in 0..8 {
      var damaged = copy saved
      damaged[at] ^= u8(1 << bit)
      expect decode(damaged) is none
    }
  }
}
