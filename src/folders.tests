// A job's folder may go by several names, have links in it, and be moved during a join.
import server/scenarios { CommandResult, read_file, read_file_bytes, run_command, write_file }
import ./meddling { make_link, meddle_anywhere, move }
import ./sample_job {
  both_assigned, expect_joins_to, finished, join, join_while, matches, other_join, positions,
  status, stop_partway, two_positions, whole_disk, with_sample,
}

test "a job's folder is the same however its path ends" with scenarios {
  folder = each("job", "./job") + each("/", "/.", "/./", "/./.", "//.")
  with_sample(() => {
    if each(true, false) { stop_partway() }
    expect_joins_to(matches, join.replace("--job job", "--job {folder}"))
    expect run_command("status --job {folder}") == CommandResult { stdout: finished }
  })
}

test "a job can be in the current folder, by any name" with scenarios {
  with_sample(() => {
    command = join.replace("--job job", "--job {each(".", "./.", "/here/.")}")
    expect run_command(command) == CommandResult { stdout: finished }
    expect read_file("matches.csv") == matches
  })
}

test "a join whose folder is renamed leaves the next job of that name alone" with scenarios {
  with_sample(() => {
    write_file("other.csv", two_positions)
    first = join_while(() => {
      move("job", "old")
      expect run_command(other_join) == CommandResult { stdout: both_assigned }
    })

    expect run_command(status) == CommandResult { stdout: both_assigned }
    expect first == CommandResult { stdout: finished } and read_file("old/matches.csv") == matches
    expect run_command(join.replace("--job job", "--job old")) == first
  })
}

// Every file below the folder that's now called "job".
fn files_in_job() -> Map<Text, List<u8>> {
  var files = whole_disk().0
  files.retain((name, _) => name.starts_with("job/"))
  files
}

test "whenever its folder is moved, a join changes nothing in the next job of that name"
    with scenarios {
  (is_resumed, next_is_finished) = (each(true, false), each(true, false))
  with_sample(() => {
    if is_resumed { stop_partway() } else { write_file("job/notes.txt", "calving\n") }
    write_file("other.csv", two_positions + if next_is_finished { "" } else { "bad\n" })
    (first, next_job) = meddle_anywhere("{join} --save-every 6", limit: 130, _ => {
      move("job", "old")
      expect run_command("{other_join} --save-every 1").exit_code == Int(not next_is_finished)
      files_in_job()
    })

    if next_job is none { return }
    expect files_in_job() == next_job

    // Until it has opened its folder, it's just a later run of the next job, with other inputs.
    if first.exit_code == 3 {
      expect first.stderr.starts_with("collars: p.csv isn't the file that this job joined")
    } else {
      expect first == CommandResult { stdout: finished } and read_file("old/matches.csv") == matches
    }

    expect run_command(join.replace("--job job", "--job old")) == CommandResult { stdout: finished }
    expect read_file("old/matches.csv") == matches
  })
}

test "a job's files may be links to others in its folder" with scenarios {
  with_sample(() => {
    write_file("job/kept/records", "old")
    make_link("job/checkpoint", to: "progress")
    make_link(
      "job/matches.csv.partial",
      to: each("kept/records", "/here/job/kept/records", "../job/kept/records"),
    )
    write_file("other.csv", positions.replace("-43.54", "south"))
    expect run_command("{other_join} --save-every 1").exit_code == 1
    for command in [join, join, status] {
      expect run_command(command) == CommandResult { stdout: finished }
    }

    expect read_file("job/kept/records") == matches and read_file_bytes("job/progress") is not none
  })
}
