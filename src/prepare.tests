// These tests run the real main on a simulated machine.
import server/scenarios {
  CommandResult, check_concurrent, main_host, power_loss, read_file, read_file_bytes, remove_file,
  run_command, start_command, write_file,
}
import ./examples { Collar, Layout, Minute, assignment_header, at, position_header }
import ./main { with_empty_disk }
import ./meddling { Edit, make_link, meddle_anywhere, meddle_at, move, open_files, stopped_by_edit }
import ./records { Assignment, Position }
import ./sample_job { cut_warning }

const weekend = "prepare positions --into all.csv sat.csv sun.csv"

// The clocks went back between Saturday's second and third lines.
const saturday = """
  collar,time,latitude,longitude,battery
  9,2027-04-04T02:30:00+13:00,-43.52,172.62,87
  10,2027-04-04T02:30:00+13:00,-43.55,172.65,91
  9,2027-04-04T02:10:00+12:00,-43.53,172.63,87
  10,2027-04-04T02:10:00+12:00,,,91
  ,,,,

  """

const sunday = "time,collar,longitude,latitude\r\n"
  + "2027-04-03T14:10:00Z,9,172.63,-43.53\r\n"
  + "2027-04-03T14:10:00Z,10,,\r\n"
  + "2027-04-03T15:00:00Z,9,172.64,-43.54\r\n"
  + "2027-04-03T15:00:00Z,10,172.66,-43.56\r\n"

const both_days = """
  collar,time,latitude,longitude
  10,2027-04-03T13:30:00Z,-43.55,172.65
  10,2027-04-03T15:00:00Z,-43.56,172.66
  9,2027-04-03T13:30:00Z,-43.52,172.62
  9,2027-04-03T14:10:00Z,-43.53,172.63
  9,2027-04-03T15:00:00Z,-43.54,172.64

  """

const weekend_summary = "prepared: 8 read, 5 written, 1 repeated, 2 without a fix\n"

fn with_weekend(scene: fn()) {
  with_empty_disk(() => {
    write_file("sat.csv", saturday)
    write_file("sun.csv", sunday)
    scene()
  })
}

fn has_work_folder() -> Bool {
  var found = false
  main_host().edit_disk(disk => { found = disk.is_folder("all.csv.preparing") })
  found
}

fn expect_prepares(command: Str, stdout: Str, contents: Str, stderr: Str = "") {
  expect run_command(command) == CommandResult { stdout, stderr }
  expect read_file("all.csv") == contents and not has_work_folder()
}

// Expects the run to fail with these lines, and to leave the output as it was.
fn expect_refused(command: Str, exit_code: Int, messages: [Str]) {
  before = read_file("all.csv")
  stderr = messages.map(message => "collars: {message}\n").join("")
  expect run_command(command) == CommandResult { exit_code, stderr }
  expect read_file("all.csv") == before and not has_work_folder()
}

test "downloads that overlap are prepared, again and again, and then joined" with scenarios {
  with_weekend(() => {
    for _ in 0..2 { expect_prepares(weekend, weekend_summary, both_days) }
    write_file(
      "a.csv",
      assignment_header
        + "10,2027-04-01T00:00:00Z,2027-05-01T00:00:00Z,North\n"
        + "9,2027-04-03T14:00:00Z,2027-04-03T15:00:00Z,Yard\n",
    )
    expect run_command("join --positions all.csv --assignments a.csv --job job")
      == CommandResult { stdout: "finished: 5 joined, 3 assigned, 2 unassigned\n" }
  })
}

test "a file that's named twice is read twice" with scenarios {
  summary = "prepared: 12 read, 5 written, 4 repeated, 3 without a fix\n"
  with_weekend(() => expect_prepares("{weekend} sat.csv", summary, both_days))
}

test "positions that tie keep their order, and repeats go by the instant" with scenarios {
  with_empty_disk(() => {
    write_file(
      "b.csv",
      """
        collar,time,latitude,longitude
        C1,2027-01-02T09:00:00Z,-43.6,172.6
        C1,2027-01-02T09:00:00Z,-43.5,172.6
        C1,2027-01-02T22:00:00+13:00,-43.6,172.6

        """,
    )
    write_file("none.csv", position_header)
    write_file(
      "a.csv",
      """
        collar,time,latitude,longitude
        C1,2027-01-02T09:00:00.000Z,-43.5,172.6
        C1,2027-01-02T09:00:00Z,-43.50,172.6
        C1,2027-01-02T08:59:59.50Z,-43.5,172.6

        """,
    )
    sorted = """
      collar,time,latitude,longitude
      C1,2027-01-02T08:59:59.5Z,-43.5,172.6
      C1,2027-01-02T09:00:00Z,-43.6,172.6
      C1,2027-01-02T09:00:00Z,-43.5,172.6
      C1,2027-01-02T09:00:00Z,-43.50,172.6

      """
    if each(true, false) { write_file("all.csv", sorted) }
    expect_prepares(
      "prepare positions --into all.csv b.csv none.csv a.csv",
      "prepared: 6 read, 4 written, 2 repeated, 0 without a fix\n",
      sorted,
    )
  })
}

const already_there = "all.csv is already there, and isn't what these files give"

test "assignments that tie keep the command line's order, and none is left out" with scenarios {
  month = "2027-01-01T00:00:00Z,2027-02-01T00:00:00Z"
  (flat, yard) =
    ("C2,{month},\"Flat, east\"\n", "C1,2027-01-02T08:00:00Z,2027-01-02T12:00:00Z,Yard\n")
  (north, hill) = ("C1,{month},North\n", "C1,{month},Hill\n")
  sorted = "{assignment_header}{north}{hill}{north}{yard}{flat}"
  with_empty_disk(() => {
    write_file("plan.csv", "{assignment_header}{flat}{yard}{north},,,\n{hill}")
    write_file(
      "changes.csv",
      "paddock,collar,start,expiry\nNorth,C1,2027-01-01T13:00:00+13:00,2027-02-01T00:00:00Z",
    )
    if each(true, false) { write_file("all.csv", sorted) }
    expect_prepares(
      "prepare assignments --into all.csv plan.csv changes.csv",
      "prepared: 5 read, 5 written\n",
      sorted,
      cut_warning("changes.csv"),
    )
    expect_refused("prepare assignments --into all.csv changes.csv plan.csv", 2, [already_there])
  })
}

test "a correction wins a tie, but can't shorten an earlier assignment" with scenarios {
  (north, hill) =
    ("2027-01-01T00:00:00Z,2027-02-01T00:00:00Z", "2027-01-01T00:00:00Z,2027-01-10T00:00:00Z")
  reports = ["01-05", "01-20", "02-01"].map(day => "C1,2027-{day}T00:00:00Z,-43.52,172.62")
  with_empty_disk(() => {
    write_file("plan.csv", "{assignment_header}C1,{north},North\n")
    write_file("fix.csv", "{assignment_header}C1,{hill},Hill\n")
    write_file(draft_name, "{assignment_header}C9,2027-0")  // A killed run left this.
    expect_prepares(
      "prepare assignments --into all.csv plan.csv fix.csv",
      "prepared: 2 read, 2 written\n",
      "{assignment_header}C1,{north},North\nC1,{hill},Hill\n",
    )

    write_file("p.csv", position_header + reports.join("\n") + "\n")
    expect run_command("join --positions p.csv --assignments all.csv --job job")
      == CommandResult { stdout: "finished: 3 joined, 2 assigned, 1 unassigned\n" }
    expect read_file("job/matches.csv") == """
      collar,time,latitude,longitude,status,paddock,start,expiry
      {reports[0]},assigned,Hill,{hill}
      {reports[1]},assigned,North,{north}
      {reports[2]},unassigned,,,

      """
  })
}

test "the bad lines of every file are named and counted" with scenarios {
  with_empty_disk(() => {
    write_file(
      "a.csv",
      """
        collar,time,latitude,longitude
        C1,2027-01-02T09:00:00Z,-43.52,
        C1,2027-01-02T10:00:00Z,-43.52,172.62
        C1 ,2027-01-02T11:00:00Z,,

        """,
    )
    write_file("b.csv", "collar,time,lat,lon\nC1,yesterday,-43.52,172.62\n")
    write_file(
      "c.csv",
      "{position_header}C2,2027-01-02T09:00:00Z,,\nC2,2027-01-02T10:00:00,-43.55,172.65\n",
    )
    if each(true, false) { write_file("all.csv", both_days) }
    expect_refused("prepare positions --into all.csv a.csv b.csv c.csv", 1, [
      "a.csv, line 2: longitude: must be a number from -180 to 180",
      "a.csv, line 4: collar: can't begin or end with a space, a tab or a no-break space",
      "b.csv, line 1: expected a header with a latitude column",
      "c.csv, line 3: time: must be a date and time, such as 2026-01-02T03:04:05Z",
      "bad lines: 4",
    ])
  })
}

test "the output can't be one of the inputs" with scenarios {
  with_empty_disk(() => {
    write_file("all.csv", "{position_header}C1,2027-01-02T09:00:00Z,-43.52,172.62\n")
    expect_refused("prepare positions --into ./all.csv all.csv", 2, [
      "all.csv is the output, so it can't be an input",
    ])
  })
}

test "an input in the work folder is refused, and stays" with scenarios {
  name = each("all.csv.preparing", "all.csv.preparing/sun.csv")
  with_weekend(() => {
    write_file(name, sunday)
    stderr = "collars: {name} is in all.csv.preparing, so it can't be an input\n"
    expect run_command("{weekend} {name}") == CommandResult { exit_code: 2, stderr }
    expect read_file(name) == sunday and read_file("all.csv") is none
  })
}

test "only the first 20 bad lines are named, and no warning comes with them" with scenarios {
  count = each(19, 20, 21, 50)
  with_empty_disk(() => {
    write_file("a.csv", assignment_header + "x\n".repeat(10))
    write_file("b.csv", assignment_header + "x\n".repeat(count - 10).trim())
    reason = "a row has a different number of cells than the header"
    all = List.filled_by(10, i => "a.csv, line {i + 2}: {reason}")
      + List.filled_by(count - 10, i => "b.csv, line {i + 2}: {reason}")
    messages = all.first_items(20).map(line => line[..]) + ["bad lines: {count}"]
    expect_refused("prepare assignments --into all.csv a.csv b.csv", 1, messages)
  })
}

test "a file that can't be read or written is reported, even among bad lines" with scenarios {
  with_weekend(() => {
    write_file("bad.csv", "x\n")
    write_file("photos/calf", "a picture")
    expect_refused("{weekend} bad.csv nope", 2, ["nope: no such file or folder"])
    expect_refused("{weekend} bad.csv photos", 2, ["photos: it's a folder"])
    expect_refused(weekend.replace("all.csv", "typo/all.csv"), 2, [
      "typo/all.csv.preparing: no such file or folder",
    ])
    expect run_command("prepare positions --into all.csv").exit_code == 2
    expect run_command("prepare positions sat.csv").exit_code == 2
  })
}

test "an output that differs in any way is left as it is" with scenarios {
  other = each("", both_days + "\n", both_days.replace("172.64", "172.65"), copy both_days.trim())
  with_weekend(() => {
    write_file("all.csv", other)
    expect_refused(weekend, 2, [already_there])
  })
}

test "a long output is compared to its end" with scenarios {
  plan = "{assignment_header}A,{at(0)},{at(1)},{"North".repeat(500_000)}1\n"
  command = "prepare assignments --into all.csv plan.csv"
  with_empty_disk(() => {
    write_file("plan.csv", plan)
    for _ in 0..2 {
      expect_prepares(command, "prepared: 1 read, 1 written\n", plan)
    }

    write_file("all.csv", plan.replace("North1", "North2"))
    expect_refused(command, 2, [already_there])
  })
}

// A drawn line, which is a position in one test and an assignment in the next.
data Drawn { collar: Collar, minute: Minute, variant: Variant, is_in_summer_time: Bool }
data DrawnFile { lines: Few<Drawn>, layout: Layout }
type Variant = Int where 0 <= it <= 3
type Few<T> = List<T> where it.size <= 8

// Few instants, so that most records tie with another.
fn Drawn.instant(self) -> Int { @minute % 3 }

fn Drawn.time_cell(self) -> Text {
  if @is_in_summer_time { "1970-01-01T13:0{@instant()}:00.0+13:00" } else { "{at(@instant())}" }
}

// Returns the files' names, and the warnings that they should give.
fn write_downloads(downloads: [DrawnFile], header: Str, line: fn(Drawn) -> Text) -> (Text, Text) {
  var names = "", warnings = ""
  for i, file in downloads {
    name = "{9 - i}.csv"  // The command line's order counts, and not the names'.
    write_file(name, file.layout.apply(header + file.lines.map(line).join("")))
    names.add(" {name}")
    if not file.layout.has_last_ending { warnings.add(cut_warning(name)) }
  }

  (names, warnings)
}

// The last has no fix.
const latitudes: List<Text> = ["-43.5", "-43.50", "1", ""]

fn Drawn.position(self) -> Position {
  Position { ..examples.position(@collar.id, @instant()), latitude: latitudes[@variant] }
}

test "positions match a plain version" (first: DrawnFile, rest: Few<DrawnFile>) with scenarios {
  downloads = [first] + rest
  lines = downloads.flat_map(file => file.lines)
  fixes = lines.filter(line => line.variant < 3).map(line => line.position())
  var kept = List<Position>()
  for fix in fixes { kept.push_unique(fix) }
  kept.sort_by(fix => (fix.collar[..], fix.time))
  stdout = "prepared: {lines.size} read, {kept.size} written, {fixes.size - kept.size} repeated, "
    + "{lines.size - fixes.size} without a fix\n"
  with_empty_disk(() => {
    (names, warnings) = write_downloads(downloads, position_header, line => {
      longitude = if line.variant < 3 { "172.6" } else { "" }
      "{line.collar.id},{line.time_cell()},{latitudes[line.variant]},{longitude}\n"
    })

    command = "prepare positions --into all.csv{names}"
    expect_prepares(command, stdout, examples.positions_file(kept), warnings)
    write_file("a.csv", assignment_header)
    expect run_command("join --positions all.csv --assignments a.csv --job job").exit_code == 0
  })
}

fn Drawn.assignment(self) -> Assignment {
  examples.assignment(@collar.id, @instant(), @instant() + @minute, "P{@variant}")
}

test "joining prepared assignments gives the paddock that the unsorted lines give" (
  first: DrawnFile,
  rest: Few<DrawnFile>,
) with scenarios {
  downloads = [first] + rest
  unsorted = downloads.flat_map(file => file.lines).map(line => line.assignment())
  sorted = unsorted.sorted_by(it => (it.collar[..], it.start))
  everywhere = Collar.all.flat_map(it => List.filled_by(12, i => examples.position(it.id, i)))
  with_empty_disk(() => {
    (names, warnings) = write_downloads(downloads, assignment_header, line => {
      it = line.assignment()
      "{it.collar},{line.time_cell()},{it.expiry},{it.paddock}\n"
    })

    command = "prepare assignments --into all.csv{names}"
    stdout = "prepared: {unsorted.size} read, {unsorted.size} written\n"
    expect_prepares(command, stdout, examples.assignments_file(sorted), warnings)
    write_file("p.csv", examples.positions_file(everywhere))
    expect run_command("join --positions p.csv --assignments all.csv --job job").exit_code == 0
    expect read_file("job/matches.csv") == examples.plain_output(everywhere, unsorted)
  })
}

test "odd cells are written as in matches.csv, and the join accepts them" with scenarios {
  collar = each("\"a,b\"", "\"a\"\"b\"", "a\tb", "\u{2060}a", "=a", "\"a\"", "\u{85}", "\",\"")
  time =
    each("0000-01-01T01:00:00+01:00", "9999-12-31T23:59:59.9999999999Z", "2016-12-31T23:59:60.5Z")
  with_empty_disk(() => {
    write_file("p.csv", "{position_header}{collar},{time},+9e1,\".50\"\n")
    write_file("a.csv", assignment_header)
    expect run_command("prepare positions --into all.csv p.csv").exit_code == 0
    for name in ["p", "all"] {
      expect run_command("join --positions {name}.csv --assignments a.csv --job {name}").exit_code
        == 0
    }

    matches = read_file("p/matches.csv") else ""
    expect read_file("all/matches.csv") == matches
    expect read_file("all.csv")
      == matches.replace(",status,paddock,start,expiry", "").replace(",unassigned,,,", "")
  })
}

fn expect_absent_or_whole() {
  expect read_file("all.csv") is none or read_file("all.csv") == both_days
  expect read_file("sat.csv") == saturday and read_file("sun.csv") == sunday
}

test "whatever fails, the output is absent or whole, and the same command finishes" with scenarios {
  set_time_limit(120s)
  with_weekend(() => {
    // The second run is the recovery, which may fail too.
    succeeded =
      simulate(() => run_command(weekend).exit_code == 0 or run_command(weekend).exit_code == 0)
    expect_absent_or_whole()
    power_loss()
    expect_absent_or_whole()
    if succeeded {
      expect read_file("all.csv") == both_days and not has_work_folder()
    }

    expect_prepares(weekend, weekend_summary, both_days)
  })
}

test "whatever fails, an output that was there isn't changed" with scenarios {
  set_time_limit(120s)
  with_weekend(() => {
    write_file("all.csv", "my own notes")
    expect simulate(() => run_command(weekend)).stdout == ""
    power_loss()
    expect read_file("all.csv") == "my own notes"
    expect_refused(weekend, 2, [already_there])
  })
}

// Preparing the weekend takes fewer file operations than this.
const weekend_operations = 130

// Prepares the weekend, and calls `meddle` before one of its file operations, trying each in turn.
fn weekend_while<T: Owned>(meddle: concurrent fn() -> T) -> (CommandResult, T?) {
  (result, meddled) = meddle_anywhere(weekend, weekend_operations, _ => meddle())
  expect not has_work_folder()
  (result, meddled)
}

test "however and whenever an input changes, the output is only ever what the files give"
    with scenarios {
  (name, original, was, now) =
    each(("sat.csv", saturday, "-43.52", "-43.59"), ("sun.csv", sunday, "-43.54", "-43.59"))
  how = each(Edit.all)
  with_weekend(() => {
    (result, was_early) = weekend_while(() => {
      // Once the draft is written, the last check begins, and an edit may come after the run.
      if read_file("all.csv") is not none or read_file("all.csv.preparing/draft") == both_days {
        return false
      }

      how.apply(name, original.replace(was, now))
      true
    })

    if result.exit_code == 0 {
      expected = if was_early == true { both_days.replace(was, now) } else { "{both_days}" }
      expect read_file("all.csv") == expected
    } else {
      expect was_early == true and result == stopped_by_edit(name) and read_file("all.csv") is none
    }
  })
}

// Prepares the weekend, and calls `meddle` while one input is open. The next test shows that it's
// Saturday's, since Sunday's can't then be opened.
fn weekend_during_saturday(meddle: fn()) -> CommandResult {
  meddle_at(weekend, operation: 30, is_the_moment: () => open_files() == 1, meddle)
}

test "an input that's removed before its turn is called missing" with scenarios {
  with_weekend(() => {
    expect weekend_during_saturday(() => remove_file("sun.csv"))
      == CommandResult { exit_code: 2, stderr: "collars: sun.csv: no such file or folder\n" }
  })
}

test "an input that changes once the run has looked at it stops the run, and no line is blamed"
    with scenarios {
  changed = sunday + each("\n", "x\n")
  with_weekend(() => {
    expect weekend_during_saturday(() => write_file("sun.csv", changed))
      == stopped_by_edit("sun.csv")
    expect read_file("all.csv") is none and not has_work_folder()
  })
}

test "an output that appears during the run isn't replaced" with scenarios {
  other = each("my own notes", both_days)
  with_weekend(() => {
    (result, was_written) = weekend_while(() => {
      if read_file("all.csv") is not none { return false }
      write_file("all.csv", other)
      true
    })

    if was_written != true { return }
    expect read_file("all.csv") == other
    expect result
      == if other == both_days {
        CommandResult { stdout: weekend_summary }
      } else {
        CommandResult { exit_code: 2, stderr: "collars: {already_there}\n" }
      }
  })
}

const in_use = "collars: another run is already preparing this output\n"

test "a second run is turned away while the first has work files" with scenarios {
  with_weekend(() => {
    (first, second) = weekend_while(() => {
      if read_file("all.csv.preparing/draft") is none { return none }
      some(run_command(weekend))
    })

    if second is some(some(result)) {
      expect result == CommandResult { exit_code: 4, stderr: in_use }
    }

    expect first == CommandResult { stdout: weekend_summary } and read_file("all.csv") == both_days
  })
}

test "two runs at once act as if one ran after the other" with scenarios {
  second = each(copy weekend, weekend.replace(" sun.csv", ""))
  with_weekend(() => check_concurrent(weekend, second, busy: ["already preparing"]))
}

test "of three runs at once, each succeeds or is turned away" with scenarios {
  set_time_limit(120s)
  with_weekend(() => {
    exit_codes = simulate(only: [], () => {
      List.filled_by(3, _ => start_command(weekend)).map(running => running.wait_for_exit(1h))
    })

    expect exit_codes.has(0) and exit_codes.all(code => code == 0 or code == 4)
    expect read_file("all.csv") == both_days and not has_work_folder()
  })
}

const draft_name = "all.csv.preparing/draft"

// The run has to give the whole output, or else exit code 2, one line that says why, and no output.
fn expect_whole_or_stopped(result: CommandResult) {
  if result.exit_code == 0 {
    expect result == CommandResult { stdout: weekend_summary }
    expect read_file("all.csv") == both_days
  } else {
    expect result.exit_code == 2 and result.stdout == "" and result.stderr.lines().size == 1
    expect read_file("all.csv") is none
  }
}

// Prepares the weekend, and calls `meddle` once the draft's records have been written.
fn weekend_once_drafted(meddle: fn()) -> CommandResult {
  meddle_at(weekend, operation: 62, is_the_moment: () => read_file(draft_name) == both_days, meddle)
}

test "a draft that's cut short or replaced doesn't become the output" with scenarios {
  how = each(Edit.rewrite, Edit.replace)
  with_weekend(() => {
    result = weekend_once_drafted(() => how.apply(draft_name, position_header))
    expect result == stopped_by_edit(draft_name)
    expect read_file("all.csv") is none and not has_work_folder()
  })
}

test "a killed run's draft doesn't become the output when its folder takes this run's place"
    with scenarios {
  with_weekend(() => {
    result = weekend_once_drafted(() => {
      move("all.csv.preparing", "aside")
      write_file(draft_name, position_header)
    })

    expect_whole_or_stopped(result)
    expect read_file(draft_name) == position_header
  })
}

test "an output that's only a link to the draft doesn't pass for one that's there" with scenarios {
  with_weekend(() => {
    make_link("all.csv", to: draft_name)
    result = run_command(weekend)
    expect result.exit_code == 2
    expect_whole_or_stopped(result)
  })
}

const work_files = [draft_name, "all.csv.preparing/run-0"]

type Damage = cut | alter | lengthen

fn Damage.done_to(self, contents: [u8]) -> List<u8> {
  match self {
    :cut => contents[..contents.size / 2]
    :alter => contents.map(byte => byte ^ 1)
    :lengthen => concat([contents, "9,2027-04-03T16:00:00Z,0,0\n"])
  }
}

test "however and whenever a work file changes, a run only succeeds with the whole output"
    with scenarios {
  name = each(work_files)
  (how, damage) = each(
    (Edit.rewrite, Damage.cut),
    (Edit.rewrite, Damage.lengthen),
    (Edit.keep_times, Damage.alter),
    (Edit.replace, Damage.alter),
  )
  with_weekend(() => {
    (result, _) = weekend_while(() => {
      if read_file_bytes(name) is some(contents) { how.apply(name, damage.done_to(contents)) }
    })

    // A file that takes the draft's place just as it's renamed is only noticed afterward.
    if how is :replace and result == stopped_by_edit("all.csv") { return }
    expect_whole_or_stopped(result)
  })
}

test "whenever a work file is removed, a run only succeeds with the whole output" with scenarios {
  name = each(work_files)
  with_weekend(() => {
    (result, _) = weekend_while(() => if read_file_bytes(name) is not none { remove_file(name) })
    expect_whole_or_stopped(result)
  })
}

test "whenever its work folder is moved, a run leaves alone the one that takes its place"
    with scenarios {
  with_weekend(() => {
    (result, was_moved) = meddle_anywhere(weekend, weekend_operations, _ => {
      // Before its first file, the run may not have cleared the folder yet.
      has_begun = read_file(draft_name) is not none or read_file("all.csv") is not none
      if not has_begun or not has_work_folder() { return false }
      move("all.csv.preparing", "aside")
      for name in work_files { write_file(name, position_header) }
      true
    })

    expect_whole_or_stopped(result)
    if was_moved == true {
      expect work_files.all(name => read_file(name) == position_header)
    }
  })
}
