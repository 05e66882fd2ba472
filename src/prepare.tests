// These tests run the real main on a simulated machine.
import server/scenarios { CommandResult, main_host, read_file, run_command, write_file }
import ./main { with_program }

const weekend = "prepare positions --into all.csv sat.csv sun.csv"

// The clocks went back between Saturday's second and third lines.
const saturday = """
  collar,time,latitude,longitude,battery
  9,2027-04-04T02:30:00+13:00,-43.52,172.62,87
  10,2027-04-04T02:30:00+13:00,-43.55,172.65,91
  9,2027-04-04T02:10:00+12:00,-43.53,172.63,87
  10,2027-04-04T02:10:00+12:00,,,91
  ,,,,

  """

const sunday = "time,collar,longitude,latitude\r\n"
  + "2027-04-03T14:10:00Z,9,172.63,-43.53\r\n"
  + "2027-04-03T14:10:00Z,10,,\r\n"
  + "2027-04-03T15:00:00Z,9,172.64,-43.54\r\n"
  + "2027-04-03T15:00:00Z,10,172.66,-43.56\r\n"

const both_days = """
  collar,time,latitude,longitude
  10,2027-04-03T13:30:00Z,-43.55,172.65
  10,2027-04-03T15:00:00Z,-43.56,172.66
  9,2027-04-03T13:30:00Z,-43.52,172.62
  9,2027-04-03T14:10:00Z,-43.53,172.63
  9,2027-04-03T15:00:00Z,-43.54,172.64

  """

const weekend_summary = "prepared: 8 read, 5 written, 1 repeated, 2 without a fix\n"
const position_header = "collar,time,latitude,longitude\n"
const assignment_header = "collar,start,expiry,paddock\n"

fn with_weekend(scene: fn()) {
  with_program(() => {
    write_file("sat.csv", saturday)
    write_file("sun.csv", sunday)
    scene()
  })
}

fn has_work_folder() -> Bool {
  var found = false
  main_host().edit_disk(disk => { found = disk.is_folder("all.csv.preparing") })
  found
}

fn expect_prepares(command: Str, stdout: Str, contents: Str, stderr: Str = "") {
  expect run_command(command) == CommandResult { stdout, stderr }
  expect read_file("all.csv") == contents and not has_work_folder()
}

// Expects the run to fail with these lines, and to leave the output as it was.
fn expect_refused(command: Str, exit_code: Int, messages: [Str]) {
  before = read_file("all.csv")
  stderr = messages.map(message => "collars: {message}\n").join("")
  expect run_command(command) == CommandResult { exit_code, stderr }
  expect read_file("all.csv") == before and not has_work_folder()
}

test "downloads that overlap are prepared, again and again, and then joined" with scenarios {
  with_weekend(() => {
    for _ in 0..2 { expect_prepares(weekend, weekend_summary, both_days) }
    write_file(
      "a.csv",
      assignment_header
        + "10,2027-04-01T00:00:00Z,2027-05-01T00:00:00Z,North\n"
        + "9,2027-04-03T14:00:00Z,2027-04-03T15:00:00Z,Yard\n",
    )
    expect run_command("join --positions all.csv --assignments a.csv --job job")
      == CommandResult { stdout: "finished: 5 joined, 3 assigned, 2 unassigned\n" }
  })
}

test "positions that tie keep their order, and repeats go by the instant" with scenarios {
  with_program(() => {
    write_file(
      "b.csv",
      """
        collar,time,latitude,longitude
        C1,2027-01-02T09:00:00Z,-43.6,172.6
        C1,2027-01-02T09:00:00Z,-43.5,172.6
        C1,2027-01-02T22:00:00+13:00,-43.6,172.6

        """,
    )
    write_file("none.csv", position_header)
    write_file(
      "a.csv",
      """
        collar,time,latitude,longitude
        C1,2027-01-02T09:00:00.000Z,-43.5,172.6
        C1,2027-01-02T09:00:00Z,-43.50,172.6
        C1,2027-01-02T08:59:59.50Z,-43.5,172.6

        """,
    )
    sorted = """
      collar,time,latitude,longitude
      C1,2027-01-02T08:59:59.5Z,-43.5,172.6
      C1,2027-01-02T09:00:00Z,-43.6,172.6
      C1,2027-01-02T09:00:00Z,-43.5,172.6
      C1,2027-01-02T09:00:00Z,-43.50,172.6

      """
    if each(true, false) { write_file("all.csv", sorted) }
    expect_prepares(
      "prepare positions --into all.csv b.csv none.csv a.csv",
      "prepared: 6 read, 4 written, 2 repeated, 0 without a fix\n",
      sorted,
    )
  })
}

fn cut_warning(name: Str) -> Text {
  "collars: {name}: the last line has no ending, so check that the file wasn't cut short\n"
}

const already_there = "all.csv is already there, and isn't what these files give"

test "assignments that tie keep the command line's order, and none is left out" with scenarios {
  month = "2027-01-01T00:00:00Z,2027-02-01T00:00:00Z"
  (flat, yard) =
    ("C2,{month},\"Flat, east\"\n", "C1,2027-01-02T08:00:00Z,2027-01-02T12:00:00Z,Yard\n")
  (north, hill) = ("C1,{month},North\n", "C1,{month},Hill\n")
  sorted = "{assignment_header}{north}{hill}{north}{yard}{flat}"
  with_program(() => {
    write_file("plan.csv", "{assignment_header}{flat}{yard}{north},,,\n{hill}")
    write_file(
      "changes.csv",
      "paddock,collar,start,expiry\nNorth,C1,2027-01-01T13:00:00+13:00,2027-02-01T00:00:00Z",
    )
    if each(true, false) { write_file("all.csv", sorted) }
    expect_prepares(
      "prepare assignments --into all.csv plan.csv changes.csv",
      "prepared: 5 read, 5 written\n",
      sorted,
      cut_warning("changes.csv"),
    )
    expect_refused("prepare assignments --into all.csv changes.csv plan.csv", 2, [already_there])
  })
}

test "the bad lines of every file are named and counted" with scenarios {
  with_program(() => {
    write_file(
      "a.csv",
      """
        collar,time,latitude,longitude
        C1,2027-01-02T09:00:00Z,-43.52,
        C1,2027-01-02T10:00:00Z,-43.52,172.62
        C1 ,2027-01-02T11:00:00Z,,

        """,
    )
    write_file("b.csv", "collar,time,lat,lon\nC1,yesterday,-43.52,172.62\n")
    write_file(
      "c.csv",
      "{position_header}C2,2027-01-02T09:00:00Z,,\nC2,2027-01-02T10:00:00,-43.55,172.65\n",
    )
    if each(true, false) { write_file("all.csv", both_days) }
    expect_refused("prepare positions --into all.csv a.csv b.csv c.csv", 1, [
      "a.csv, line 2: longitude: must be a number from -180 to 180",
      "a.csv, line 4: collar: can't begin or end with a space, a tab or a no-break space",
      "b.csv, line 1: expected a header with a latitude column",
      "c.csv, line 3: time: must be a date and time, such as 2026-01-02T03:04:05Z",
      "bad lines: 4",
    ])
  })
}

test "the output can't be one of the inputs" with scenarios {
  with_program(() => {
    write_file("all.csv", "{position_header}C1,2027-01-02T09:00:00Z,-43.52,172.62\n")
    expect_refused("prepare positions --into ./all.csv all.csv", 2, [
      "all.csv is the output, so it can't be an input",
    ])
  })
}
