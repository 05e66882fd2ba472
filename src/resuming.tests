// A join gives the same file however it's stopped, and however many times it's run.
import server/scenarios {
  check_concurrent, power_loss, read_file, read_file_bytes, remove_file, run_command, write_file,
}
import ./checkpoint
import ./examples { Herd, assignments_file, plain_output, positions_file }
import ./sample_job {
  assignments, expect_consistent, expect_finishes, expect_joins_to, expect_stops, join, join_while,
  matches, partial_output, positions, run_with_faults, saved_progress, status, stop_partway,
  with_sample,
}

test "whatever fails, running it again gives the same file" with scenarios {
  set_time_limit(120s)
  command = "{join} --save-every {each(1, 4)}"
  with_sample(() => {
    run_with_faults(command, command)
    expect_consistent(matches)
    expect_finishes(command)
    power_loss()
    expect read_file("job/matches.csv") == matches
    expect_finishes(command)
  })
}

type SmallInterval = Int where 1 <= it <= 5

test "whatever fails, drawn inputs give the plain join" (herd: Herd, intervals: [SmallInterval; 3])
    with scenarios {
  set_time_limit(120s)
  commands = intervals.map(interval => "{join} --save-every {interval}")
  whole = herd.plain_output()
  with_sample(() => {
    write_file("p.csv", herd.positions_file())
    write_file("a.csv", herd.assignments_file())
    run_with_faults(commands[0], commands[1])
    expect_consistent(whole)
    expect_joins_to(whole, commands[2])
  })
}

// Each record is over 64 KiB, so the output is flushed at every fourth. With checkpoints after the
// sixth and the twelfth, that's once before the first checkpoint, and once between the two.
const join_long_records = "{join} --save-every 7"

// Returns the output that they should give.
fn write_long_records(last_line: Str = "") -> Text {
  all_assignments = [examples.assignment("C1", 0, 100, "North".repeat(13_200))]
  all_positions = List.filled_by(12, minute => examples.position("C1", minute))
  write_file("p.csv", positions_file(all_positions) + last_line)
  write_file("a.csv", assignments_file(all_assignments))
  plain_output(all_positions, all_assignments)
}

test "records that were flushed after the last checkpoint aren't repeated" with scenarios {
  with_sample(() => {
    whole = write_long_records("bad\n")
    expect run_command(join_long_records).exit_code == 1
    expect saved_progress().counts.assigned == 6
    expect examples.counts_in(partial_output()).assigned == 10
    expect_consistent(whole)

    _ = write_long_records()
    expect_joins_to(whole, join_long_records)
  })
}

test "whatever fails, an output that's flushed between checkpoints is the same" with scenarios {
  set_time_limit(120s)
  with_sample(() => {
    whole = write_long_records()
    run_with_faults(join_long_records, join_long_records)
    expect_consistent(whole)
    expect_joins_to(whole, join_long_records)
  })
}

test "a job goes on once its bad line is mended, and an older assignment still applies"
    with scenarios {
  with_sample(() => {
    stop_partway()
    expect partial_output().contains("Yard") and not partial_output().contains("North")
    expect_finishes(join)
  })
}

test "whatever fails, progress that was saved isn't lost" with scenarios {
  set_time_limit(120s)
  command = "{join} --save-every 2"
  with_sample(() => {
    stop_partway()
    earlier = saved_progress()
    run_with_faults(command, command)
    power_loss()
    expect saved_progress().positions.size >= earlier.positions.size
    expect saved_progress().assignments.size >= earlier.assignments.size
    expect_consistent(matches)
    expect_joins_to(matches, command)
  })
}

test "an unfinished job's inputs may be moved" with scenarios {
  with_sample(() => {
    stop_partway()
    for (name, contents) in [("p.csv", positions), ("a.csv", assignments)] {
      write_file("moved-{name}", contents)
      remove_file(name)
    }

    expect run_command(status).exit_code == 0
    expect_finishes("join --positions moved-p.csv --assignments moved-a.csv --job job")
  })
}

test "an output with no checkpoint is started again" with scenarios {
  with_sample(() => {
    write_file("job/matches.csv.partial", matches.repeat(2))
    expect_finishes(join)
  })
}

test "running a finished job again changes nothing" with scenarios {
  with_sample(() => {
    expect_finishes(join)
    saved = read_file_bytes("job/checkpoint")
    expect_finishes(join)
    expect read_file_bytes("job/checkpoint") == saved
    expect read_file("job/matches.csv.partial") is none
  })
}

test "two joins at once act as if one ran after the other" with scenarios {
  with_sample(() => {
    write_file("other.csv", assignments.replace("North", "South"))
    first = "{join} --save-every 4"
    second = each(copy join, join.replace("a.csv", "other.csv"))
    check_concurrent(first, second, busy: ["already running"])
  })
}

test "a second run is turned away, and doesn't disturb the first" with scenarios {
  with_sample(() => {
    expect join_while(() => expect_stops(join, 4, "this job is already running")).exit_code == 0
    expect read_file("job/matches.csv") == matches
  })
}

test "an unsorted line that waits at the checkpoint is still blamed, and can be mended"
    with scenarios {
  (name, original, unsorted, reached) = each(
    ("p.csv", positions, "C3,2027-01-04T00:00:00Z,0,0\n", "C3 at 2027-01-05T00:00:00.25Z"),
    (
      "a.csv",
      assignments,
      "C1,2027-01-01T00:00:00Z,2027-03-01T00:00:00Z,Late\n",
      "C4 at 2027-01-01T00:00:00Z",
    ),
  )
  with_sample(() => {
    write_file(name, original + unsorted)
    message = "{name}, line 7: out of order: the join has already reached collar {reached}"
    for _ in 0..2 { expect_stops("{join} --save-every 1", 1, message) }
    write_file(name, original)
    expect_finishes(join)
  })
}

test "progress is saved, less and less often, while assignments nest deeper" with scenarios {
  nested = List.filled_by(100, i => examples.assignment("C0", i, 1000 - i, "North"))
  with_sample(() => {
    write_file("a.csv", assignments_file(nested) + "bad\n")
    expect run_command("{join} --save-every 1").exit_code == 1
    saved = checkpoint.decode(read_file_bytes("job/checkpoint") else [])
    expect saved?.joiner.held_count() == 94  // The next batch would have ended at 103.
  })
}
