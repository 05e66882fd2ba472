// These tests run the real main on a simulated machine.
import server/scenarios {
  CommandResult, check_concurrent, power_loss, read_file, read_file_bytes, remove_file, run_command,
  write_file,
}
import ./checkpoint
import ./examples {
  Herd, Report, Stay, assignment_header, assignments_file, plain_output, position_header,
  positions_file,
}
import ./sample_job {
  assignments, both_assigned, cut_warning, expect_consistent, expect_finishes, expect_joins_to,
  expect_stops, join, join_while, matches, month_in_north, partial_output, positions,
  run_with_faults, saved_progress, status, stop_partway, two_positions, warnings_due, whole_disk,
  with_sample,
}

// Only this file can see `main`, so the other tests start their machines through these two.
pub fn with_files(files: [(Str, [u8])], scene: fn()) {
  scenarios.run(main, autostart: false, files: files, scene)
}

pub fn with_empty_disk(scene: fn()) { with_files([], scene) }

test "joins two files" with scenarios { with_sample(() => expect_finishes(join)) }

test "matches a plain join" (stays: List<Stay>, reports: List<Report>) with scenarios {
  all_positions = examples.sorted_positions(reports)
  all_assignments = examples.sorted_assignments(stays)
  with_sample(() => {
    write_file("p.csv", positions_file(all_positions))
    write_file("a.csv", assignments_file(all_assignments))
    expect run_command(join).exit_code == 0
    expect read_file("job/matches.csv") == plain_output(all_positions, all_assignments)
  })
}

// Returns the records that these lines give, without the headers.
fn records_for(position_lines: [Text], assignment_lines: [Text]) -> List<Text> {
  write_file("p.csv", position_header + position_lines.join("\n"))
  write_file("a.csv", assignment_header + assignment_lines.join("\n"))
  expect run_command(join).exit_code == 0
  (read_file("job/matches.csv") else "").lines()[1..].map(line => "{line}")
}

test "names and coordinates are taken exactly as written" with scenarios {
  (start, expiry) = ("2027-01-01T00:00:00Z", "2027-02-01T00:00:00Z")
  with_sample(() => {
    found = records_for(
      ["C1,{start},-90,180.0", "Cow 1,{start},+9e1,-180", "c1,{start},.50,007"],
      ["C1,{start},{expiry},=North"],
    )
    expect found == [
      "C1,{start},-90,180.0,assigned,=North,{start},{expiry}",
      "Cow 1,{start},+9e1,-180,unassigned,,,",
      "c1,{start},.50,007,unassigned,,,",
    ]
  })
}

test "assignments that end in the middle of a paddock are joined with a warning" with scenarios {
  with_sample(() => {
    write_file("p.csv", two_positions)
    write_file("a.csv", month_in_north.replace("North\n", "Nor"))
    expect run_command(join)
      == CommandResult { stdout: both_assigned, stderr: cut_warning("a.csv") }
    expect (read_file("job/matches.csv") else "").count(",assigned,Nor,") == 2
  })
}

test "wherever the inputs are cut, each join that finishes warns of those that end mid-line" (
  herd: Herd,
  lost: [u8; 2],
) with scenarios {
  (all_positions, all_assignments) = (herd.positions_file(), herd.assignments_file())
  with_sample(() => {
    // Most longer cuts would leave a bad line.
    write_file("p.csv", all_positions.bytes[..all_positions.size - Int(lost[0]) % 8])
    write_file("a.csv", all_assignments.bytes[..all_assignments.size - Int(lost[1]) % 8])
    first = run_command(join)
    if first.exit_code == 0 {
      expect first.stderr == warnings_due()
    } else {
      expect first.exit_code == 1 and first.stderr.lines().size == 1
    }

    expect run_command(join) == first
  })
}

test "each input is warned of by itself, even if it's just a header" with scenarios {
  endings = ["", "\n", "\r\n", "\n\n"]
  with_sample(() => {
    write_file("p.csv", position_header.trim() + each(endings))
    write_file("a.csv", assignment_header.trim() + each(endings))
    stdout = "finished: 0 joined, 0 assigned, 0 unassigned\n"
    for _ in 0..2 {
      expect run_command(join) == CommandResult { stdout, stderr: warnings_due() }
    }

    expect run_command(status) == CommandResult { stdout }
  })
}

test "times are compared to the nanosecond, in any year" with scenarios {
  (first, last) = ("0000-01-01T00:00:00Z", "9999-12-31T23:59:59.999999999Z")
  (start, expiry) = ("2017-01-01T00:00:00.000000001Z", "2017-01-01T00:00:00.000000002Z")
  with_sample(() => {
    found = records_for(
      [first, "2016-12-31T23:59:60Z", "2017-01-01T00:00:00.0000000019Z", expiry, last].map(
        time => "A,{time},0,0"
      ),
      ["A,{first},{last},Hill", "A,{start},{expiry},Yard"],
    )
    expect found == [
      "A,{first},0,0,assigned,Hill,{first},{last}",
      "A,2017-01-01T00:00:00Z,0,0,assigned,Hill,{first},{last}",
      "A,{start},0,0,assigned,Yard,{start},{expiry}",
      "A,{expiry},0,0,assigned,Hill,{first},{last}",
      "A,{last},0,0,unassigned,,,",
    ]
  })
}

test "an unsorted position stops the join" with scenarios {
  with_sample(() => {
    write_file("p.csv", positions + "C3,2027-01-04T00:00:00Z,0,0\n")
    reached = "collar C3 at 2027-01-05T00:00:00.25Z"
    expect_stops(join, 1, "p.csv, line 7: out of order: the join has already reached {reached}")
  })
}

test "an unsorted assignment stops the join, even after the last position" with scenarios {
  with_sample(() => {
    write_file("a.csv", assignments + "C1,2027-01-01T00:00:00Z,2027-03-01T00:00:00Z,Late\n")
    reached = "collar C4 at 2027-01-01T00:00:00Z"
    expect_stops(join, 1, "a.csv, line 7: out of order: the join has already reached {reached}")
  })
}

test "a missing file or option is reported" with scenarios {
  with_sample(() => {
    expect_stops(join.replace("a.csv", "x"), 2, "x: no such file or folder")
    expect run_command("join --job job").exit_code == 2
    expect run_command("{join} --save-every 0").exit_code == 2
  })
}

test "whatever fails, running it again gives the same file" with scenarios {
  set_time_limit(120s)
  command = "{join} --save-every {each(1, 4)}"
  with_sample(() => {
    run_with_faults(command, command)
    expect_consistent(matches)
    expect_finishes(command)
    power_loss()
    expect read_file("job/matches.csv") == matches
    expect_finishes(command)
  })
}

type SmallInterval = Int where 1 <= it <= 5

test "whatever fails, drawn inputs give the plain join" (herd: Herd, intervals: [SmallInterval; 3])
    with scenarios {
  set_time_limit(120s)
  commands = intervals.map(interval => "{join} --save-every {interval}")
  whole = herd.plain_output()
  with_sample(() => {
    write_file("p.csv", herd.positions_file())
    write_file("a.csv", herd.assignments_file())
    run_with_faults(commands[0], commands[1])
    expect_consistent(whole)
    expect_joins_to(whole, commands[2])
  })
}

// Each record is over 64 KiB, so the output is flushed at every fourth. With checkpoints after the
// sixth and the twelfth, that's once before the first checkpoint, and once between the two.
const join_long_records = "{join} --save-every 7"

// Returns the output that they should give.
fn write_long_records(last_line: Str = "") -> Text {
  all_assignments = [examples.assignment("C1", 0, 100, "North".repeat(13_200))]
  all_positions = List.filled_by(12, minute => examples.position("C1", minute))
  write_file("p.csv", positions_file(all_positions) + last_line)
  write_file("a.csv", assignments_file(all_assignments))
  plain_output(all_positions, all_assignments)
}

test "records that were flushed after the last checkpoint aren't repeated" with scenarios {
  with_sample(() => {
    whole = write_long_records("bad\n")
    expect run_command(join_long_records).exit_code == 1
    expect saved_progress().counts.assigned == 6
    expect examples.counts_in(partial_output()).assigned == 10
    expect_consistent(whole)

    _ = write_long_records()
    expect_joins_to(whole, join_long_records)
  })
}

test "whatever fails, an output that's flushed between checkpoints is the same" with scenarios {
  set_time_limit(120s)
  with_sample(() => {
    whole = write_long_records()
    run_with_faults(join_long_records, join_long_records)
    expect_consistent(whole)
    expect_joins_to(whole, join_long_records)
  })
}

test "a job goes on once its bad line is mended, and an older assignment still applies"
    with scenarios {
  with_sample(() => {
    stop_partway()
    expect partial_output().contains("Yard") and not partial_output().contains("North")
    expect_finishes(join)
  })
}

test "whatever fails, progress that was saved isn't lost" with scenarios {
  set_time_limit(120s)
  command = "{join} --save-every 2"
  with_sample(() => {
    stop_partway()
    earlier = saved_progress()
    run_with_faults(command, command)
    power_loss()
    expect saved_progress().positions.size >= earlier.positions.size
    expect saved_progress().assignments.size >= earlier.assignments.size
    expect_consistent(matches)
    expect_joins_to(matches, command)
  })
}

test "an unfinished job's inputs may be moved" with scenarios {
  with_sample(() => {
    stop_partway()
    for (name, contents) in [("p.csv", positions), ("a.csv", assignments)] {
      write_file("moved-{name}", contents)
      remove_file(name)
    }

    expect run_command(status).exit_code == 0
    expect_finishes("join --positions moved-p.csv --assignments moved-a.csv --job job")
  })
}

test "an output with no checkpoint is started again" with scenarios {
  with_sample(() => {
    write_file("job/matches.csv.partial", matches.repeat(2))
    expect_finishes(join)
  })
}

test "running a finished job again changes nothing" with scenarios {
  with_sample(() => {
    expect_finishes(join)
    saved = read_file_bytes("job/checkpoint")
    expect_finishes(join)
    expect read_file_bytes("job/checkpoint") == saved
    expect read_file("job/matches.csv.partial") is none
  })
}

test "two joins at once act as if one ran after the other" with scenarios {
  with_sample(() => {
    write_file("other.csv", assignments.replace("North", "South"))
    first = "{join} --save-every 4"
    second = each(copy join, join.replace("a.csv", "other.csv"))
    check_concurrent(first, second, busy: ["already running"])
  })
}

test "an unsorted line that waits at the checkpoint is still blamed, and can be mended"
    with scenarios {
  (name, original, unsorted, reached) = each(
    ("p.csv", positions, "C3,2027-01-04T00:00:00Z,0,0\n", "C3 at 2027-01-05T00:00:00.25Z"),
    (
      "a.csv",
      assignments,
      "C1,2027-01-01T00:00:00Z,2027-03-01T00:00:00Z,Late\n",
      "C4 at 2027-01-01T00:00:00Z",
    ),
  )
  with_sample(() => {
    write_file(name, original + unsorted)
    message = "{name}, line 7: out of order: the join has already reached collar {reached}"
    for _ in 0..2 { expect_stops("{join} --save-every 1", 1, message) }
    write_file(name, original)
    expect_finishes(join)
  })
}

test "a second run is turned away, and doesn't disturb the first" with scenarios {
  with_sample(() => {
    expect join_while(() => expect_stops(join, 4, "this job is already running")).exit_code == 0
    expect read_file("job/matches.csv") == matches
  })
}

test "an input is never overwritten" with scenarios {
  name = "job/matches.csv.partial"
  with_sample(() => {
    write_file(name, positions)
    expect_stops(
      join.replace("p.csv", name),
      2,
      "{name} is this job's output, so it can't be an input",
    )
    expect read_file(name) == positions
  })
}

test "progress is saved, less and less often, while assignments nest deeper" with scenarios {
  nested = List.filled_by(100, i => examples.assignment("C0", i, 1000 - i, "North"))
  with_sample(() => {
    write_file("a.csv", assignments_file(nested) + "bad\n")
    expect run_command("{join} --save-every 1").exit_code == 1
    saved = checkpoint.decode(read_file_bytes("job/checkpoint") else [])
    expect saved?.joiner.held_count() == 94  // The next batch would have ended at 103.
  })
}

fn expect_given_twice(option: Str, command: Str) {
  before = whole_disk()
  expect run_command(command)
    == CommandResult { exit_code: 2, stderr: "collars: {option} is given twice\n" }
  expect whole_disk() == before
}

test "a second file of assignments doesn't take the place of the first" with scenarios {
  with_sample(() => {
    write_file("fix.csv", month_in_north.replace("C1", "C3"))
    expect_given_twice(
      "--assignments",
      "join --positions p.csv --assignments a.csv --assignments fix.csv --job job",
    )
  })
}

test "no option of any command can be given twice, however it's written" with scenarios {
  (command, options) = each(
    ("join", "--positions p.csv,--assignments a.csv,--job job,--save-every 2,--zone NZ"),
    ("status", "--job job"),
    ("prepare positions p.csv", "--into out.csv"),
    ("prepare assignments a.csv", "--into out.csv"),
  )
  given = options.split(',').list()
  (option, some(value)) = given[each(0..given.size)].cut(' ') else panic("it has a value")
  first = options.replace(" ", each(" ", "=")).replace(",", " ")
  with_sample(() => {
    // So an option that's added later has to be added here.
    expect run_command("{command} --help").stdout.count("\n  --") == given.size
    expect_given_twice(option, "{command} {first} {option}{each(" ", "=")}{value}{each("", "0")}")
  })
}
