// What `join --zone` writes, and that a job keeps its zone.
import server/scenarios {
  CommandResult, check_concurrent, read_file, read_file_bytes, run_command, write_file,
}
import ./checkpoint
import ./examples { assignment_header, position_header }
import ./sample_job {
  expect_cannot_resume, expect_consistent, expect_joins_to, expect_stops, job_files, join,
  join_in_auckland, matches, month_in_north, run_with_faults, saved_progress, status, stop_partway,
  with_sample,
}

const autumn_positions = """
  collar,time,latitude,longitude
  C1,2027-04-03T13:30:00Z,-43.52,172.62
  C1,2027-04-03T14:10:00.25Z,-43.53,172.63
  C2,2027-04-03T21:00:00Z,-43.55,172.65

  """

const april_in_north = "C1,2027-03-31T11:00:00Z,2027-04-30T12:00:00Z,North\n"

// Returns the records that the two files give in a zone, without the header.
fn records_in(zone: Str, summary: Str) -> List<Text> {
  expect run_command("{join} --zone {zone}") == CommandResult { stdout: "finished: {summary}\n" }
  lines = (read_file("job/matches.csv") else "").lines().map(line => "{line}")
  expect lines[0] == "collar,time,latitude,longitude,status,paddock,start,expiry"
  lines[1..]
}

test "each time has the offset of its own instant, and prepares back to the input" with scenarios {
  north = "assigned,North,2027-04-01T00:00:00+13:00,2027-05-01T00:00:00+12:00"
  with_sample(() => {
    write_file("p.csv", autumn_positions)
    write_file("a.csv", assignment_header + april_in_north)
    expect records_in("Pacific/Auckland", "3 joined, 2 assigned, 1 unassigned") == [
      "C1,2027-04-04T02:30:00+13:00,-43.52,172.62,{north}",
      "C1,2027-04-04T02:10:00.25+12:00,-43.53,172.63,{north}",
      "C2,2027-04-04T09:00:00+12:00,-43.55,172.65,unassigned,,,",
    ]

    // An OUT that's already there is only accepted if it's exactly what the files give.
    expect run_command("prepare positions --into p.csv job/matches.csv")
      == CommandResult { stdout: "prepared: 3 read, 3 written, 0 repeated, 0 without a fix\n" }
  })
}

test "a clock time that comes twice is matched by its instant" with scenarios {
  (first, second) =
    ("C1,2027-11-07T01:30:00-06:00,40.1,-105.2", "C1,2027-11-07T01:30:00-07:00,40.2,-105.3")
  with_sample(() => {
    write_file("p.csv", "{position_header}{first}\n{second}\n")
    write_file("a.csv", assignment_header + "C1,2027-11-07T07:00:00Z,2027-11-07T08:00:00Z,Creek\n")
    expect records_in("America/Denver", "2 joined, 1 assigned, 1 unassigned") == [
      "{first},assigned,Creek,2027-11-07T01:00:00-06:00,2027-11-07T01:00:00-07:00",
      "{second},unassigned,,,",
    ]
  })
}

test "times that can't be written as local ones stay in UTC" with scenarios {
  always = "1800-01-01T00:00:00Z,9999-12-31T23:59:59Z"
  with_sample(() => {
    write_file("p.csv", "{position_header}C1,2027-01-02T09:00:00Z,-43.52,172.62\n")
    write_file("a.csv", assignment_header + "C1,{always},Home\n")
    expect records_in("Pacific/Auckland", "1 joined, 1 assigned, 0 unassigned")
      == ["C1,2027-01-02T22:00:00+13:00,-43.52,172.62,assigned,Home,{always}"]
    expect run_command("prepare assignments --into a.csv job/matches.csv")
      == CommandResult { stdout: "prepared: 1 read, 1 written\n" }
  })
}

test "an unknown zone is refused before anything is created or changed" with scenarios {
  (misspelled, message) =
    ("{join} --zone Pacific/Aukland", "Pacific/Aukland isn't a known time zone")
  with_sample(() => {
    expect_stops(misspelled, 2, message)
    expect_stops(status, 2, "job: no such file or folder")

    stop_partway()
    before = job_files.map(name => read_file_bytes(name))
    expect_stops(misspelled, 2, message)
    expect job_files.map(name => read_file_bytes(name)) == before
  })
}

test "a time in an input needs its own offset, even with a zone" with scenarios {
  with_sample(() => {
    write_file("p.csv", "{position_header}C1,2027-01-02T09:00:00,-43.52,172.62\n")
    write_file("a.csv", month_in_north)
    refused = run_command(join_in_auckland)
    expect refused.exit_code == 1 and refused.stderr.starts_with("collars: p.csv, line 2: time")
    expect refused == run_command(join)
  })
}

const auckland_matches = """
  collar,time,latitude,longitude,status,paddock,start,expiry
  C1,2027-01-01T18:00:00+13:00,-43.51,172.61,unassigned,,,
  C1,2027-01-02T22:00:00+13:00,-43.52,172.62,assigned,"Yard, east",2027-01-02T21:00:00+13:00,2027-01-03T01:00:00+13:00
  C1,2027-01-03T01:00:00+13:00,-43.53,172.63,assigned,North,2027-01-01T19:00:00+13:00,2027-02-01T13:00:00+13:00
  C1,2027-02-01T13:00:00+13:00,-43.54,172.64,unassigned,,,
  C3,2027-01-05T13:00:00.25+13:00,-43.55,172.65,assigned,Hill,2027-01-01T13:00:00+13:00,9999-12-31T23:59:59Z

  """

test "a job only goes on, or counts as finished, in its own zone" with scenarios {
  (command, zone, whole, other_command, other_zone) = each(
    (join_in_auckland, "Pacific/Auckland", auckland_matches, join, "UTC"),
    (
      join_in_auckland,
      "Pacific/Auckland",
      auckland_matches,
      "{join} --zone Etc/GMT-13",
      "Etc/GMT-13",
    ),
    (join, "UTC", matches, join_in_auckland, "Pacific/Auckland"),
  )
  with_sample(() => {
    if each(true, false) { stop_partway(command) } else { expect_joins_to(whole, command) }
    expect_cannot_resume("this job's times are in {zone}, not {other_zone}", other_command)
    expect run_command(status).exit_code == 0
    expect_joins_to(whole, command)
  })
}

test "a job goes on under another name for its zone" with scenarios {
  (command, other_name, whole) = each(
    (join_in_auckland, "NZ", auckland_matches),
    (join, "UTC", matches),
    (join, "Etc/GMT", matches),
  )
  with_sample(() => {
    stop_partway(command)
    expect_joins_to(whole, "{join} --zone {other_name}")
    expect_joins_to(whole, command)
  })
}

test "a job that was begun with other rules for its zone is refused" with scenarios {
  with_sample(() => {
    stop_partway(join_in_auckland)
    var progress = saved_progress()
    progress.zone.checksum ^= 1
    write_file("job/checkpoint", checkpoint.encode(progress))
    expect_cannot_resume(
      "the rules for Pacific/Auckland have changed since this job began",
      join_in_auckland,
    )
    expect run_command(status).exit_code == 0
  })
}

test "whatever fails, a job that's run again in another zone never mixes the two" with scenarios {
  set_time_limit(120s)
  (first, second) = ("{join_in_auckland} --save-every 4", "{join} --save-every 4")
  with_sample(() => {
    run_with_faults(first, second)
    (command, whole) = if saved_progress().zone.name == "UTC" {
      (second, matches)
    } else {
      (first, auckland_matches)
    }

    expect_consistent(whole)
    expect_joins_to(whole, command)
  })
}

test "two joins at once in different zones act as if one ran after the other" with scenarios {
  with_sample(() => {
    check_concurrent("{join_in_auckland} --save-every 4", join, busy: ["already running"])
  })
}
