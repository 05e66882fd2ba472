// What `status` says of a job, even while a join is changing it.
import sim
import server/scenarios {
  CommandResult, power_loss, read_file, read_file_bytes, remove_file, run_command, start_command,
  write_file,
}
import ./meddling { meddle_anywhere, move }
import ./sample_job {
  expect_finishes, expect_stops, finished, job_files, join, matches, no_output, other_join,
  saved_progress, status, stop_partway, two_positions, with_sample,
}

test "status says what has been saved" with scenarios {
  with_sample(() => {
    expect_stops(status, 2, "job: no such file or folder")
    stop_partway()
    expect run_command(status).stdout == "unfinished: 2 joined, 1 assigned, 1 unassigned\n"
    expect_finishes(join)
    expect run_command(status) == CommandResult { stdout: finished }
  })
}

test "status says that the wrong folder has no job in it, and join can start one there"
    with scenarios {
  with_sample(() => {
    write_file("photos/notes.txt", "calving\n")
    expect_stops("status --job photos", 2, "photos has no job in it")
    expect run_command(join.replace("--job job", "--job photos")).stdout == finished
    expect read_file("photos/notes.txt") == "calving\n"
  })
}

test "a folder with only an unfinished output is a job that has saved nothing" with scenarios {
  with_sample(() => {
    write_file("job/matches.csv.partial", "collar,ti")
    stdout = "unfinished: 0 joined, 0 assigned, 0 unassigned\n"
    expect run_command(status) == CommandResult { stdout }
  })
}

test "status can be asked while a join runs" with scenarios {
  with_sample(() => {
    stop_partway()
    running = simulate(only: [], () => {
      process = start_command("{join} --save-every 2")
      answer = run_command(status)
      expect answer.exit_code == 0
      expect answer.stdout.starts_with("unfinished: ") or answer.stdout == finished
      process
    })

    expect running.wait_for_exit(1h) == 0
    expect read_file("job/matches.csv") == matches
  })
}

// What `status` has to say of the files that are in the job's folder now, if none is damaged.
fn status_due() -> CommandResult {
  counts = saved_progress().counts.summary()
  match job_files.map(name => read_file_bytes(name) is not none) {
    [_, _, true] => CommandResult { stdout: "finished: {counts}\n" }
    [false, false, false] => CommandResult {
      exit_code: 2,
      stderr: "collars: job has no job in it\n",
    }
    [true, false, false] => CommandResult { exit_code: 3, stderr: "collars: {no_output}\n" }
    else => CommandResult { stdout: "unfinished: {counts}\n" }
  }
}

type Stop = kill | power_cut

test "wherever a join has got to or was stopped, its output is called missing only once it's moved"
    with scenarios {
  stop = each(Stop.all)
  with_sample(() => {
    write_file("job/notes.txt", "calving\n")
    (_, while_running) = meddle_anywhere("{join} --save-every 6", limit: 100, pause => {
      answer = run_command(status)
      expect answer == status_due()
      if stop is :kill { sim.kill(pause.process) } else { power_loss() }
      answer
    })

    stopped = run_command(status)
    expect stopped == status_due()
    expect while_running?.exit_code != 3 and stopped.exit_code != 3

    saved = read_file_bytes("job/checkpoint") else return
    name = if stopped.stdout == finished { "job/matches.csv" } else { "job/matches.csv.partial" }
    records = read_file_bytes(name) else panic("there's no output")
    remove_file(name)
    for command in [status, join] { expect_stops(command, 3, no_output) }
    expect job_files.map(file => read_file_bytes(file)) == [saved, none, none]

    write_file(name, records)
    expect run_command(status) == stopped
    expect_finishes(join)
  })
}

type Milestone = folder | output | checkpoint | end

fn Milestone.reach(self) {
  match self {
    :folder => write_file("job/notes.txt", "calving\n")
    :output => write_file("job/matches.csv.partial", "collar,ti")
    :checkpoint => stop_partway()
    :end => expect_finishes(join)
  }
}

test "a job that moves on while status looks at it isn't called missing or damaged" with scenarios {
  (from, to) = (each(Milestone.all), each(Milestone.all))
  if Int(to) <= Int(from) { return }
  with_sample(() => {
    from.reach()
    earlier = status_due()
    (answer, _) = meddle_anywhere(status, limit: 20, _ => to.reach())
    is_between = answer.exit_code == 0 and answer.stdout.starts_with("unfinished: ")
    expect answer == earlier or answer == status_due() or is_between
  })
}

test "whenever its folder is moved, status answers for one job or the other" with scenarios {
  from = each(Milestone.checkpoint, Milestone.end)
  with_sample(() => {
    from.reach()
    earlier = status_due()
    write_file("other.csv", two_positions)
    (answer, _) = meddle_anywhere(status, limit: 30, _ => {
      move("job", "old")
      expect run_command(other_join).exit_code == 0
    })

    expect answer == earlier or answer == status_due()
  })
}
