// These tests run the real main on a simulated machine, and try a plain join and the command line.
// Each other subject has its own .tests file: resuming, changed_files, folders, status, names,
// zones, old_jobs and prepare.
import server/scenarios { CommandResult, read_file, run_command, write_file }
import ./examples {
  Herd, Report, Stay, assignment_header, assignments_file, plain_output, position_header,
  positions_file,
}
import ./sample_job {
  assignments, both_assigned, cut_warning, expect_finishes, expect_stops, join, month_in_north,
  positions, status, two_positions, warnings_due, whole_disk, with_sample,
}

// Only this file can see `main`, so the other tests start their machines through these two.
pub fn with_files(files: [(Str, [u8])], scene: fn()) {
  scenarios.run(main, autostart: false, files: files, scene)
}

pub fn with_empty_disk(scene: fn()) { with_files([], scene) }

test "joins two files" with scenarios { with_sample(() => expect_finishes(join)) }

test "matches a plain join" (stays: List<Stay>, reports: List<Report>) with scenarios {
  all_positions = examples.sorted_positions(reports)
  all_assignments = examples.sorted_assignments(stays)
  with_sample(() => {
    write_file("p.csv", positions_file(all_positions))
    write_file("a.csv", assignments_file(all_assignments))
    expect run_command(join).exit_code == 0
    expect read_file("job/matches.csv") == plain_output(all_positions, all_assignments)
  })
}

// Returns the records that these lines give, without the headers.
fn records_for(position_lines: [Text], assignment_lines: [Text]) -> List<Text> {
  write_file("p.csv", position_header + position_lines.join("\n"))
  write_file("a.csv", assignment_header + assignment_lines.join("\n"))
  expect run_command(join).exit_code == 0
  (read_file("job/matches.csv") else "").lines()[1..].map(line => "{line}")
}

test "names and coordinates are taken exactly as written" with scenarios {
  (start, expiry) = ("2027-01-01T00:00:00Z", "2027-02-01T00:00:00Z")
  with_sample(() => {
    found = records_for(
      ["C1,{start},-90,180.0", "Cow 1,{start},+9e1,-180", "c1,{start},.50,007"],
      ["C1,{start},{expiry},=North"],
    )
    expect found == [
      "C1,{start},-90,180.0,assigned,=North,{start},{expiry}",
      "Cow 1,{start},+9e1,-180,unassigned,,,",
      "c1,{start},.50,007,unassigned,,,",
    ]
  })
}

test "assignments that end in the middle of a paddock are joined with a warning" with scenarios {
  with_sample(() => {
    write_file("p.csv", two_positions)
    write_file("a.csv", month_in_north.replace("North\n", "Nor"))
    expect run_command(join)
      == CommandResult { stdout: both_assigned, stderr: cut_warning("a.csv") }
    expect (read_file("job/matches.csv") else "").count(",assigned,Nor,") == 2
  })
}

test "wherever the inputs are cut, each join that finishes warns of those that end mid-line" (
  herd: Herd,
  lost: [u8; 2],
) with scenarios {
  (all_positions, all_assignments) = (herd.positions_file(), herd.assignments_file())
  with_sample(() => {
    // Most longer cuts would leave a bad line.
    write_file("p.csv", all_positions.bytes[..all_positions.size - Int(lost[0]) % 8])
    write_file("a.csv", all_assignments.bytes[..all_assignments.size - Int(lost[1]) % 8])
    first = run_command(join)
    if first.exit_code == 0 {
      expect first.stderr == warnings_due()
    } else {
      expect first.exit_code == 1 and first.stderr.lines().size == 1
    }

    expect run_command(join) == first
  })
}

test "each input is warned of by itself, even if it's just a header" with scenarios {
  endings = ["", "\n", "\r\n", "\n\n"]
  with_sample(() => {
    write_file("p.csv", position_header.trim() + each(endings))
    write_file("a.csv", assignment_header.trim() + each(endings))
    stdout = "finished: 0 joined, 0 assigned, 0 unassigned\n"
    for _ in 0..2 {
      expect run_command(join) == CommandResult { stdout, stderr: warnings_due() }
    }

    expect run_command(status) == CommandResult { stdout }
  })
}

test "times are compared to the nanosecond, in any year" with scenarios {
  (first, last) = ("0000-01-01T00:00:00Z", "9999-12-31T23:59:59.999999999Z")
  (start, expiry) = ("2017-01-01T00:00:00.000000001Z", "2017-01-01T00:00:00.000000002Z")
  with_sample(() => {
    found = records_for(
      [first, "2016-12-31T23:59:60Z", "2017-01-01T00:00:00.0000000019Z", expiry, last].map(
        time => "A,{time},0,0"
      ),
      ["A,{first},{last},Hill", "A,{start},{expiry},Yard"],
    )
    expect found == [
      "A,{first},0,0,assigned,Hill,{first},{last}",
      "A,2017-01-01T00:00:00Z,0,0,assigned,Hill,{first},{last}",
      "A,{start},0,0,assigned,Yard,{start},{expiry}",
      "A,{expiry},0,0,assigned,Hill,{first},{last}",
      "A,{last},0,0,unassigned,,,",
    ]
  })
}

test "an unsorted position stops the join" with scenarios {
  with_sample(() => {
    write_file("p.csv", positions + "C3,2027-01-04T00:00:00Z,0,0\n")
    reached = "collar C3 at 2027-01-05T00:00:00.25Z"
    expect_stops(join, 1, "p.csv, line 7: out of order: the join has already reached {reached}")
  })
}

test "an unsorted assignment stops the join, even after the last position" with scenarios {
  with_sample(() => {
    write_file("a.csv", assignments + "C1,2027-01-01T00:00:00Z,2027-03-01T00:00:00Z,Late\n")
    reached = "collar C4 at 2027-01-01T00:00:00Z"
    expect_stops(join, 1, "a.csv, line 7: out of order: the join has already reached {reached}")
  })
}

test "a missing file or option is reported" with scenarios {
  with_sample(() => {
    expect_stops(join.replace("a.csv", "x"), 2, "x: no such file or folder")
    expect run_command("join --job job").exit_code == 2
    expect run_command("{join} --save-every 0").exit_code == 2
  })
}

test "an input is never overwritten" with scenarios {
  name = "job/matches.csv.partial"
  with_sample(() => {
    write_file(name, positions)
    expect_stops(
      join.replace("p.csv", name),
      2,
      "{name} is this job's output, so it can't be an input",
    )
    expect read_file(name) == positions
  })
}

fn expect_given_twice(option: Str, command: Str) {
  before = whole_disk()
  expect run_command(command)
    == CommandResult { exit_code: 2, stderr: "collars: {option} is given twice\n" }
  expect whole_disk() == before
}

test "a second file of assignments doesn't take the place of the first" with scenarios {
  with_sample(() => {
    write_file("fix.csv", month_in_north.replace("C1", "C3"))
    expect_given_twice(
      "--assignments",
      "join --positions p.csv --assignments a.csv --assignments fix.csv --job job",
    )
  })
}

test "no option of any command can be given twice, however it's written" with scenarios {
  (command, options) = each(
    ("join", "--positions p.csv,--assignments a.csv,--job job,--save-every 2,--zone NZ"),
    ("status", "--job job"),
    ("prepare positions p.csv", "--into out.csv"),
    ("prepare assignments a.csv", "--into out.csv"),
  )
  given = options.split(',').list()
  (option, some(value)) = given[each(0..given.size)].cut(' ') else panic("it has a value")
  first = options.replace(" ", each(" ", "=")).replace(",", " ")
  with_sample(() => {
    // So an option that's added later has to be added here.
    expect run_command("{command} --help").stdout.count("\n  --") == given.size
    expect_given_twice(option, "{command} {first} {option}{each(" ", "=")}{value}{each("", "0")}")
  })
}
