// These tests run the real main on a simulated machine.
import server/scenarios {
  CommandResult, check_concurrent, power_loss, read_file, read_file_bytes, remove_file, run_command,
  write_file,
}
import ./checkpoint { Counts }
import ./examples {
  Herd, Report, Stay, assignment_header, assignments_file, plain_output, position_header,
  positions_file,
}
import ./meddling { Edit, meddle_anywhere, meddle_at, open_files, stopped_by_edit }
import ./sample_job {
  assignments, both_assigned, cut_warning, expect_cannot_resume, expect_consistent, expect_finishes,
  expect_joins_to, expect_stops, job_files, join, join_while, matches, month_in_north, no_output,
  partial_output, positions, run_with_faults, saved_progress, status, stop_partway, two_positions,
  warnings_due, whole_disk, with_sample,
}

// Only this file can see `main`, so the other tests start their machines through these two.
pub fn with_files(files: [(Str, [u8])], scene: fn()) {
  scenarios.run(main, autostart: false, files: files, scene)
}

pub fn with_empty_disk(scene: fn()) { with_files([], scene) }

test "joins two files" with scenarios { with_sample(() => expect_finishes(join)) }

test "matches a plain join" (stays: List<Stay>, reports: List<Report>) with scenarios {
  all_positions = examples.sorted_positions(reports)
  all_assignments = examples.sorted_assignments(stays)
  with_sample(() => {
    write_file("p.csv", positions_file(all_positions))
    write_file("a.csv", assignments_file(all_assignments))
    expect run_command(join).exit_code == 0
    expect read_file("job/matches.csv") == plain_output(all_positions, all_assignments)
  })
}

// Returns the records that these lines give, without the headers.
fn records_for(position_lines: [Text], assignment_lines: [Text]) -> List<Text> {
  write_file("p.csv", position_header + position_lines.join("\n"))
  write_file("a.csv", assignment_header + assignment_lines.join("\n"))
  expect run_command(join).exit_code == 0
  (read_file("job/matches.csv") else "").lines()[1..].map(line => "{line}")
}

test "names and coordinates are taken exactly as written" with scenarios {
  (start, expiry) = ("2027-01-01T00:00:00Z", "2027-02-01T00:00:00Z")
  with_sample(() => {
    found = records_for(
      ["C1,{start},-90,180.0", "Cow 1,{start},+9e1,-180", "c1,{start},.50,007"],
      ["C1,{start},{expiry},=North"],
    )
    expect found == [
      "C1,{start},-90,180.0,assigned,=North,{start},{expiry}",
      "Cow 1,{start},+9e1,-180,unassigned,,,",
      "c1,{start},.50,007,unassigned,,,",
    ]
  })
}

test "assignments that end in the middle of a paddock are joined with a warning" with scenarios {
  with_sample(() => {
    write_file("p.csv", two_positions)
    write_file("a.csv", month_in_north.replace("North\n", "Nor"))
    expect run_command(join)
      == CommandResult { stdout: both_assigned, stderr: cut_warning("a.csv") }
    expect (read_file("job/matches.csv") else "").count(",assigned,Nor,") == 2
  })
}

test "wherever the inputs are cut, each join that finishes warns of those that end mid-line" (
  herd: Herd,
  lost: [u8; 2],
) with scenarios {
  (all_positions, all_assignments) = (herd.positions_file(), herd.assignments_file())
  with_sample(() => {
    // Most longer cuts would leave a bad line.
    write_file("p.csv", all_positions.bytes[..all_positions.size - Int(lost[0]) % 8])
    write_file("a.csv", all_assignments.bytes[..all_assignments.size - Int(lost[1]) % 8])
    first = run_command(join)
    if first.exit_code == 0 {
      expect first.stderr == warnings_due()
    } else {
      expect first.exit_code == 1 and first.stderr.lines().size == 1
    }

    expect run_command(join) == first
  })
}

test "each input is warned of by itself, even if it's just a header" with scenarios {
  endings = ["", "\n", "\r\n", "\n\n"]
  with_sample(() => {
    write_file("p.csv", position_header.trim() + each(endings))
    write_file("a.csv", assignment_header.trim() + each(endings))
    stdout = "finished: 0 joined, 0 assigned, 0 unassigned\n"
    for _ in 0..2 {
      expect run_command(join) == CommandResult { stdout, stderr: warnings_due() }
    }

    expect run_command(status) == CommandResult { stdout }
  })
}

test "times are compared to the nanosecond, in any year" with scenarios {
  (first, last) = ("0000-01-01T00:00:00Z", "9999-12-31T23:59:59.999999999Z")
  (start, expiry) = ("2017-01-01T00:00:00.000000001Z", "2017-01-01T00:00:00.000000002Z")
  with_sample(() => {
    found = records_for(
      [first, "2016-12-31T23:59:60Z", "2017-01-01T00:00:00.0000000019Z", expiry, last].map(
        time => "A,{time},0,0"
      ),
      ["A,{first},{last},Hill", "A,{start},{expiry},Yard"],
    )
    expect found == [
      "A,{first},0,0,assigned,Hill,{first},{last}",
      "A,2017-01-01T00:00:00Z,0,0,assigned,Hill,{first},{last}",
      "A,{start},0,0,assigned,Yard,{start},{expiry}",
      "A,{expiry},0,0,assigned,Hill,{first},{last}",
      "A,{last},0,0,unassigned,,,",
    ]
  })
}

test "an unsorted position stops the join" with scenarios {
  with_sample(() => {
    write_file("p.csv", positions + "C3,2027-01-04T00:00:00Z,0,0\n")
    reached = "collar C3 at 2027-01-05T00:00:00.25Z"
    expect_stops(join, 1, "p.csv, line 7: out of order: the join has already reached {reached}")
  })
}

test "an unsorted assignment stops the join, even after the last position" with scenarios {
  with_sample(() => {
    write_file("a.csv", assignments + "C1,2027-01-01T00:00:00Z,2027-03-01T00:00:00Z,Late\n")
    reached = "collar C4 at 2027-01-01T00:00:00Z"
    expect_stops(join, 1, "a.csv, line 7: out of order: the join has already reached {reached}")
  })
}

test "a missing file or option is reported" with scenarios {
  with_sample(() => {
    expect_stops(join.replace("a.csv", "x"), 2, "x: no such file or folder")
    expect run_command("join --job job").exit_code == 2
    expect run_command("{join} --save-every 0").exit_code == 2
  })
}

test "whatever fails, running it again gives the same file" with scenarios {
  set_time_limit(120s)
  command = "{join} --save-every {each(1, 4)}"
  with_sample(() => {
    run_with_faults(command, command)
    expect_consistent(matches)
    expect_finishes(command)
    power_loss()
    expect read_file("job/matches.csv") == matches
    expect_finishes(command)
  })
}

type SmallInterval = Int where 1 <= it <= 5

test "whatever fails, drawn inputs give the plain join" (herd: Herd, intervals: [SmallInterval; 3])
    with scenarios {
  set_time_limit(120s)
  commands = intervals.map(interval => "{join} --save-every {interval}")
  whole = herd.plain_output()
  with_sample(() => {
    write_file("p.csv", herd.positions_file())
    write_file("a.csv", herd.assignments_file())
    run_with_faults(commands[0], commands[1])
    expect_consistent(whole)
    expect_joins_to(whole, commands[2])
  })
}

// Each record is over 64 KiB, so the output is flushed at every fourth. With checkpoints after the
// sixth and the twelfth, that's once before the first checkpoint, and once between the two.
const join_long_records = "{join} --save-every 7"

// Returns the output that they should give.
fn write_long_records(last_line: Str = "") -> Text {
  all_assignments = [examples.assignment("C1", 0, 100, "North".repeat(13_200))]
  all_positions = List.filled_by(12, minute => examples.position("C1", minute))
  write_file("p.csv", positions_file(all_positions) + last_line)
  write_file("a.csv", assignments_file(all_assignments))
  plain_output(all_positions, all_assignments)
}

test "records that were flushed after the last checkpoint aren't repeated" with scenarios {
  with_sample(() => {
    whole = write_long_records("bad\n")
    expect run_command(join_long_records).exit_code == 1
    expect saved_progress().counts.assigned == 6
    expect examples.counts_in(partial_output()).assigned == 10
    expect_consistent(whole)

    _ = write_long_records()
    expect_joins_to(whole, join_long_records)
  })
}

test "whatever fails, an output that's flushed between checkpoints is the same" with scenarios {
  set_time_limit(120s)
  with_sample(() => {
    whole = write_long_records()
    run_with_faults(join_long_records, join_long_records)
    expect_consistent(whole)
    expect_joins_to(whole, join_long_records)
  })
}

test "a job goes on once its bad line is mended, and an older assignment still applies"
    with scenarios {
  with_sample(() => {
    stop_partway()
    expect partial_output().contains("Yard") and not partial_output().contains("North")
    expect_finishes(join)
  })
}

test "whatever fails, progress that was saved isn't lost" with scenarios {
  set_time_limit(120s)
  command = "{join} --save-every 2"
  with_sample(() => {
    stop_partway()
    earlier = saved_progress()
    run_with_faults(command, command)
    power_loss()
    expect saved_progress().positions.size >= earlier.positions.size
    expect saved_progress().assignments.size >= earlier.assignments.size
    expect_consistent(matches)
    expect_joins_to(matches, command)
  })
}

test "an unfinished job's inputs may be moved" with scenarios {
  with_sample(() => {
    stop_partway()
    for (name, contents) in [("p.csv", positions), ("a.csv", assignments)] {
      write_file("moved-{name}", contents)
      remove_file(name)
    }

    expect run_command(status).exit_code == 0
    expect_finishes("join --positions moved-p.csv --assignments moved-a.csv --job job")
  })
}

test "an output with no checkpoint is started again" with scenarios {
  with_sample(() => {
    write_file("job/matches.csv.partial", matches.repeat(2))
    expect_finishes(join)
  })
}

test "running a finished job again changes nothing" with scenarios {
  with_sample(() => {
    expect_finishes(join)
    saved = read_file_bytes("job/checkpoint")
    expect_finishes(join)
    expect read_file_bytes("job/checkpoint") == saved
    expect read_file("job/matches.csv.partial") is none
  })
}

test "two joins at once act as if one ran after the other" with scenarios {
  with_sample(() => {
    write_file("other.csv", assignments.replace("North", "South"))
    first = "{join} --save-every 4"
    second = each(copy join, join.replace("a.csv", "other.csv"))
    check_concurrent(first, second, busy: ["already running"])
  })
}

test "an input that changed before the saved place is refused until it's put back" with scenarios {
  (name, original, changed) = each(
    ("p.csv", positions, positions.replace("-43.51", "-43.59")),
    ("a.csv", assignments, assignments.replace("North", "South")),
  )
  with_sample(() => {
    if each(true, false) { stop_partway() } else { expect_finishes(join) }
    write_file(name, changed)
    expect_cannot_resume("{name} isn't the file that this job joined")
    write_file(name, original)
    expect_finishes(join)
  })
}

test "an assignment that's added too late for a saved record is refused" with scenarios {
  with_sample(() => {
    stop_partway()
    late = "C1,2027-01-02T09:00:00Z,2027-01-03T00:00:00Z,Late\n"
    write_file("a.csv", assignments.replace("C2,", late + "C2,"))
    expect_cannot_resume("a.csv isn't the file that this job joined")
  })
}

test "an unsorted line that waits at the checkpoint is still blamed, and can be mended"
    with scenarios {
  (name, original, unsorted, reached) = each(
    ("p.csv", positions, "C3,2027-01-04T00:00:00Z,0,0\n", "C3 at 2027-01-05T00:00:00.25Z"),
    (
      "a.csv",
      assignments,
      "C1,2027-01-01T00:00:00Z,2027-03-01T00:00:00Z,Late\n",
      "C4 at 2027-01-01T00:00:00Z",
    ),
  )
  with_sample(() => {
    write_file(name, original + unsorted)
    message = "{name}, line 7: out of order: the join has already reached collar {reached}"
    for _ in 0..2 { expect_stops("{join} --save-every 1", 1, message) }
    write_file(name, original)
    expect_finishes(join)
  })
}

test "a file that's sorted once its typo is mended isn't called out of order" with scenarios {
  with_sample(() => {
    // While the mistyped position waits, the join takes every assignment, and saves that.
    write_file("p.csv", positions.replace("C1,2027-01-02T12", "C9,2027-01-02T12"))
    expect run_command("{join} --save-every 7").exit_code == 1
    write_file("p.csv", positions)
    expect_cannot_resume("p.csv isn't the file that this job joined")
  })
}

test "a finished job doesn't pass for the join of longer inputs" with scenarios {
  (name, longer) = each(
    ("p.csv", positions + "C9,2027-01-01T00:00:00Z,0,0\n"),
    ("a.csv", assignments + "C9,2027-01-01T00:00:00Z,2027-01-02T00:00:00Z,North\n"),
  )
  with_sample(() => {
    expect_finishes(join)
    write_file(name, longer)
    expect_cannot_resume("{name} isn't the file that this job joined")
  })
}

test "a damaged output isn't built on" with scenarios {
  name = "job/matches.csv.partial"
  with_sample(() => {
    stop_partway()
    write_file(name, each(partial_output().replace("Yard", "Yurt"), "collar"))
    expect_cannot_resume("{name} isn't the file that this job wrote")
  })
}

test "an output that was moved away is called missing until it's put back" with scenarios {
  name = each("job/matches.csv", "job/matches.csv.partial")
  with_sample(() => {
    if name == "job/matches.csv" { expect_finishes(join) } else { stop_partway() }
    (saved, records) = (read_file_bytes("job/checkpoint"), read_file(name) else "")
    remove_file(name)
    for command in [status, join] { expect_stops(command, 3, no_output) }
    expect job_files.map(file => read_file_bytes(file)) == [saved, none, none]

    write_file(name, records)
    for command in [join, status] { expect_finishes(command) }
  })
}

test "a finished output that was edited isn't called finished" with scenarios {
  with_sample(() => {
    expect_finishes(join)
    write_file("job/matches.csv", each(matches.replace("Hill", "Hull"), matches + "more\n"))
    expect_cannot_resume("job/matches.csv isn't the file that this job wrote")
    expect run_command(status).exit_code == 3
  })
}

test "an output that's damaged while the join runs never gets its final name" with scenarios {
  name = "job/matches.csv.partial"
  damaged = each("", matches.replace("-43.51", "-43.59"), matches + "more\n")
  with_sample(() => {
    reason = "{name} isn't the file that this job wrote. To start over, use a new job folder"
    expect join_while(() => write_file(name, damaged))
      == CommandResult { exit_code: 3, stderr: "collars: {reason}\n" }
    expect read_file("job/matches.csv") is none
  })
}

test "an input that's written to while the join runs stops it, and no more is saved"
    with scenarios {
  (name, longer) = each(("p.csv", positions + "\n"), ("a.csv", assignments + "\n"))
  with_sample(() => {
    expect join_while(() => write_file(name, longer)) == stopped_by_edit(name)
    expect read_file("job/matches.csv") is none
    expect saved_progress().counts == Counts { unassigned: 1 }
    expect_finishes(join)
  })
}

test "a join doesn't finish with a paddock that was corrected while it ran" with scenarios {
  how = each(Edit.replace, Edit.keep_times)
  with_sample(() => {
    expect join_while(() => how.apply("a.csv", assignments.replace("North", "South")))
      == stopped_by_edit("a.csv")
    expect read_file("job/matches.csv") is none
  })
}

test "a good line isn't blamed when its file is rewritten while the join runs" with scenarios {
  with_sample(() => {
    // Both inputs are open, and there's no output yet, so it has read only their first records.
    result = meddle_at(
      join,
      operation: 30,
      is_the_moment: () => open_files() == 2 and read_file("job/matches.csv.partial") is none,
      () => write_file("p.csv", positions.replace("-43.51", "-43.51000")),
    )

    expect result == stopped_by_edit("p.csv")
  })
}

test "however and whenever an input changes, a join finishes only with what it has now"
    with scenarios {
  (name, original, was, now) =
    each(("p.csv", positions, "-43.51", "-43.59"), ("a.csv", assignments, "North", "South"))
  how = each(Edit.all)
  corrected = if how is :keep_times { "{now}" } else { now + each("", "000") }
  with_sample(() => {
    (result, paused) = meddle_anywhere("{join} --save-every 6", limit: 100, pause => {
      // Once the last checkpoint is saved, an edit counts as coming after the job.
      if saved_progress().assignments.size == assignments.size { return none }
      how.apply(name, original.replace(was, corrected))
      some(pause.operation)
    })

    edited_at = paused else none
    was_edited = edited_at is not none
    if edited_at == 1 { expect result.exit_code == 0 }  // Nothing had been read yet.
    if result.exit_code == 0 {
      expected = if was_edited { matches.replace(was, corrected) } else { "{matches}" }
      expect read_file("job/matches.csv") == expected
    } else {
      expect was_edited and result == stopped_by_edit(name)
      expect read_file("job/matches.csv") is none
    }
  })
}

test "a second run is turned away, and doesn't disturb the first" with scenarios {
  with_sample(() => {
    expect join_while(() => expect_stops(join, 4, "this job is already running")).exit_code == 0
    expect read_file("job/matches.csv") == matches
  })
}

test "a matches.csv that appears while the join runs isn't replaced" with scenarios {
  with_sample(() => {
    expect join_while(() => write_file("job/matches.csv", "my own notes")).exit_code == 2
    expect read_file("job/matches.csv") == "my own notes"
    remove_file("job/matches.csv")
    expect_finishes(join)
  })
}

test "a damaged checkpoint, or someone else's matches.csv, is left alone" with scenarios {
  with_sample(() => {
    write_file(each("job/checkpoint", "job/matches.csv"), "my own notes")
    expect_cannot_resume("job/checkpoint is missing or damaged")
  })
}

test "an input is never overwritten" with scenarios {
  name = "job/matches.csv.partial"
  with_sample(() => {
    write_file(name, positions)
    expect_stops(
      join.replace("p.csv", name),
      2,
      "{name} is this job's output, so it can't be an input",
    )
    expect read_file(name) == positions
  })
}

test "progress is saved, less and less often, while assignments nest deeper" with scenarios {
  nested = List.filled_by(100, i => examples.assignment("C0", i, 1000 - i, "North"))
  with_sample(() => {
    write_file("a.csv", assignments_file(nested) + "bad\n")
    expect run_command("{join} --save-every 1").exit_code == 1
    saved = checkpoint.decode(read_file_bytes("job/checkpoint") else [])
    expect saved?.joiner.held_count() == 94  // The next batch would have ended at 103.
  })
}

fn expect_given_twice(option: Str, command: Str) {
  before = whole_disk()
  expect run_command(command)
    == CommandResult { exit_code: 2, stderr: "collars: {option} is given twice\n" }
  expect whole_disk() == before
}

test "a second file of assignments doesn't take the place of the first" with scenarios {
  with_sample(() => {
    write_file("fix.csv", month_in_north.replace("C1", "C3"))
    expect_given_twice(
      "--assignments",
      "join --positions p.csv --assignments a.csv --assignments fix.csv --job job",
    )
  })
}

test "no option of any command can be given twice, however it's written" with scenarios {
  (command, options) = each(
    ("join", "--positions p.csv,--assignments a.csv,--job job,--save-every 2,--zone NZ"),
    ("status", "--job job"),
    ("prepare positions p.csv", "--into out.csv"),
    ("prepare assignments a.csv", "--into out.csv"),
  )
  given = options.split(',').list()
  (option, some(value)) = given[each(0..given.size)].cut(' ') else panic("it has a value")
  first = options.replace(" ", each(" ", "=")).replace(",", " ")
  with_sample(() => {
    // So an option that's added later has to be added here.
    expect run_command("{command} --help").stdout.count("\n  --") == given.size
    expect_given_twice(option, "{command} {first} {option}{each(" ", "=")}{value}{each("", "0")}")
  })
}
