// What `join` does when an input or a job's file has changed, between two runs or during one.
import server/scenarios {
  CommandResult, read_file, read_file_bytes, remove_file, run_command, write_file,
}
import ./checkpoint { Counts }
import ./examples { assignment_header, at, position_header }
import ./meddling { Edit, meddle_anywhere, meddle_at, open_files, stopped_by_edit }
import ./sample_job {
  assignments, expect_cannot_resume, expect_finishes, expect_joins_to, expect_stops, job_files,
  join, join_in_auckland, join_while, matches, no_output, partial_output, positions, saved_progress,
  status, stop_partway, with_sample,
}

test "an input that changed before the saved place is refused until it's put back" with scenarios {
  (name, original, changed) = each(
    ("p.csv", positions, positions.replace("-43.51", "-43.59")),
    ("a.csv", assignments, assignments.replace("North", "South")),
  )
  with_sample(() => {
    if each(true, false) { stop_partway() } else { expect_finishes(join) }
    write_file(name, changed)
    expect_cannot_resume("{name} isn't the file that this job joined")
    write_file(name, original)
    expect_finishes(join)
  })
}

test "an assignment that's added too late for a saved record is refused" with scenarios {
  with_sample(() => {
    stop_partway()
    late = "C1,2027-01-02T09:00:00Z,2027-01-03T00:00:00Z,Late\n"
    write_file("a.csv", assignments.replace("C2,", late + "C2,"))
    expect_cannot_resume("a.csv isn't the file that this job joined")
  })
}

test "a file that's sorted once its typo is mended isn't called out of order" with scenarios {
  with_sample(() => {
    // While the mistyped position waits, the join takes every assignment, and saves that.
    write_file("p.csv", positions.replace("C1,2027-01-02T12", "C9,2027-01-02T12"))
    expect run_command("{join} --save-every 7").exit_code == 1
    write_file("p.csv", positions)
    expect_cannot_resume("p.csv isn't the file that this job joined")
  })
}

test "a finished job doesn't pass for the join of longer inputs" with scenarios {
  (name, longer) = each(
    ("p.csv", positions + "C9,2027-01-01T00:00:00Z,0,0\n"),
    ("a.csv", assignments + "C9,2027-01-01T00:00:00Z,2027-01-02T00:00:00Z,North\n"),
  )
  with_sample(() => {
    expect_finishes(join)
    write_file(name, longer)
    expect_cannot_resume("{name} isn't the file that this job joined")
  })
}

test "a damaged output isn't built on" with scenarios {
  name = "job/matches.csv.partial"
  with_sample(() => {
    stop_partway()
    write_file(name, each(partial_output().replace("Yard", "Yurt"), "collar"))
    expect_cannot_resume("{name} isn't the file that this job wrote")
  })
}

test "an output that was moved away is called missing until it's put back" with scenarios {
  name = each("job/matches.csv", "job/matches.csv.partial")
  with_sample(() => {
    if name == "job/matches.csv" { expect_finishes(join) } else { stop_partway() }
    (saved, records) = (read_file_bytes("job/checkpoint"), read_file(name) else "")
    remove_file(name)
    for command in [status, join] { expect_stops(command, 3, no_output) }
    expect job_files.map(file => read_file_bytes(file)) == [saved, none, none]

    write_file(name, records)
    for command in [join, status] { expect_finishes(command) }
  })
}

test "a finished output that was edited isn't called finished" with scenarios {
  with_sample(() => {
    expect_finishes(join)
    write_file("job/matches.csv", each(matches.replace("Hill", "Hull"), matches + "more\n"))
    expect_cannot_resume("job/matches.csv isn't the file that this job wrote")
    expect run_command(status).exit_code == 3
  })
}

test "an output that's damaged while the join runs never gets its final name" with scenarios {
  name = "job/matches.csv.partial"
  damaged = each("", matches.replace("-43.51", "-43.59"), matches + "more\n")
  with_sample(() => {
    reason = "{name} isn't the file that this job wrote. To start over, use a new job folder"
    expect join_while(() => write_file(name, damaged))
      == CommandResult { exit_code: 3, stderr: "collars: {reason}\n" }
    expect read_file("job/matches.csv") is none
  })
}

test "an input that's written to while the join runs stops it, and no more is saved"
    with scenarios {
  (name, longer) = each(("p.csv", positions + "\n"), ("a.csv", assignments + "\n"))
  with_sample(() => {
    expect join_while(() => write_file(name, longer)) == stopped_by_edit(name)
    expect read_file("job/matches.csv") is none
    expect saved_progress().counts == Counts { unassigned: 1 }
    expect_finishes(join)
  })
}

test "a join doesn't finish with a paddock that was corrected while it ran" with scenarios {
  how = each(Edit.replace, Edit.keep_times)
  with_sample(() => {
    expect join_while(() => how.apply("a.csv", assignments.replace("North", "South")))
      == stopped_by_edit("a.csv")
    expect read_file("job/matches.csv") is none
  })
}

test "a good line isn't blamed when its file is rewritten while the join runs" with scenarios {
  with_sample(() => {
    // Both inputs are open, and there's no output yet, so it has read only their first records.
    result = meddle_at(
      join,
      operation: 30,
      is_the_moment: () => open_files() == 2 and read_file("job/matches.csv.partial") is none,
      () => write_file("p.csv", positions.replace("-43.51", "-43.51000")),
    )

    expect result == stopped_by_edit("p.csv")
  })
}

test "however and whenever an input changes, a join finishes only with what it has now"
    with scenarios {
  (name, original, was, now) =
    each(("p.csv", positions, "-43.51", "-43.59"), ("a.csv", assignments, "North", "South"))
  how = each(Edit.all)
  corrected = if how is :keep_times { "{now}" } else { now + each("", "000") }
  with_sample(() => {
    (result, paused) = meddle_anywhere("{join} --save-every 6", limit: 100, pause => {
      // Once the last checkpoint is saved, an edit counts as coming after the job.
      if saved_progress().assignments.size == assignments.size { return none }
      how.apply(name, original.replace(was, corrected))
      some(pause.operation)
    })

    edited_at = paused else none
    was_edited = edited_at is not none
    if edited_at == 1 { expect result.exit_code == 0 }  // Nothing had been read yet.
    if result.exit_code == 0 {
      expected = if was_edited { matches.replace(was, corrected) } else { "{matches}" }
      expect read_file("job/matches.csv") == expected
    } else {
      expect was_edited and result == stopped_by_edit(name)
      expect read_file("job/matches.csv") is none
    }
  })
}

test "a matches.csv that appears while the join runs isn't replaced" with scenarios {
  with_sample(() => {
    expect join_while(() => write_file("job/matches.csv", "my own notes")).exit_code == 2
    expect read_file("job/matches.csv") == "my own notes"
    remove_file("job/matches.csv")
    expect_finishes(join)
  })
}

test "a damaged checkpoint, or someone else's matches.csv, is left alone" with scenarios {
  with_sample(() => {
    write_file(each("job/checkpoint", "job/matches.csv"), "my own notes")
    expect_cannot_resume("job/checkpoint is missing or damaged")
  })
}

test "an unsorted position can be mended, but not by moving it before one that was saved"
    with scenarios {
  (north, yard) =
    ("2027-01-01T00:00:00Z,2027-01-05T00:00:00Z", "2027-01-02T08:00:00Z,2027-01-02T12:00:00Z")
  [morning, noon, fourth, fifth, sixth] = ["02T09", "02T12", "04T00", "05T00", "06T00"].map(
    at => "C1,2027-01-{at}:00:00Z,-43.52,172.62"
  ) else panic("there are five")
  first_lines = "{position_header}{morning}\n{noon}\n"
  with_sample(() => {
    write_file("a.csv", "{assignment_header}C1,{north},North\nC1,{yard},Yard\n")
    write_file("p.csv", "{first_lines}{fifth}\n{fourth}\n")
    reason = "out of order: the join has already reached collar C1 at 2027-01-05T00:00:00Z"
    expect_stops("{join} --save-every 1", 1, "p.csv, line 5: {reason}")
    expect run_command(status)
      == CommandResult { stdout: "unfinished: 3 joined, 2 assigned, 1 unassigned\n" }

    write_file("p.csv", "{first_lines}{fourth}\n{fifth}\n")
    expect_cannot_resume("p.csv isn't the file that this job joined")

    write_file("p.csv", "{first_lines}{fifth}\n{sixth}\n")
    whole = """
      collar,time,latitude,longitude,status,paddock,start,expiry
      {morning},assigned,Yard,{yard}
      {noon},assigned,North,{north}
      {fifth},unassigned,,,
      {sixth},unassigned,,,

      """
    expect_joins_to(whole, join)
    expect_cannot_resume("this job's times are in UTC, not Pacific/Auckland", join_in_auckland)
  })
}
