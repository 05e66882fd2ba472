// Which collars and paddocks the commands accept.
import server/scenarios { CommandResult, read_file, run_command, write_file }
import ./sample_job {
  both_assigned, expect_stops, hidden, join, month_in_north, stray_space, two_positions,
  with_sample,
}

test "a collar with a stray space stops the join until it's mended" with scenarios {
  morning = "2027-01-02T08:00:00Z,2027-01-02T12:00:00Z,Yard\n"
  with_sample(() => {
    write_file("p.csv", two_positions)
    write_file("a.csv", "{month_in_north}C1 ,{morning}")
    expect_stops(join, 1, "a.csv, line 3: collar: {stray_space}")

    write_file("a.csv", "{month_in_north}C1,{morning}")
    expect run_command(join) == CommandResult { stdout: both_assigned }
    expect (read_file("job/matches.csv") else "").contains("-43.52,172.62,assigned,Yard,")
  })
}

test "a stray space stops the join even inside quotes, or where no position meets it"
    with scenarios {
  unused = "C9,2027-01-01T00:00:00Z,2027-02-01T00:00:00Z,North\u{a0}\n"
  (name, contents, place) = each(
    ("p.csv", two_positions.replace("C1", "\"\tC1\""), "line 2: collar"),
    ("a.csv", month_in_north + unused, "line 3: paddock"),
  )
  with_sample(() => {
    write_file("p.csv", two_positions)
    write_file("a.csv", month_in_north)
    write_file(name, contents)
    expect_stops(join, 1, "{name}, {place}: {stray_space}")
  })
}

test "a hidden character in a name stops both commands" with scenarios {
  south = "C2,2027-01-01T00:00:00Z,2027-02-01T00:00:00Z,\"Sou\u{200b}th\"\n"
  (kind, name, contents, place) = each(
    ("positions", "p.csv", two_positions.replace("C1", "\u{0}".repeat(8) + "C1"), "line 2: collar"),
    (
      "assignments",
      "a.csv",
      "\u{feff}" + month_in_north.replace("C1", "\u{feff}C1"),
      "line 2: collar",
    ),
    ("assignments", "a.csv", month_in_north + south, "line 3: paddock"),
  )
  with_sample(() => {
    write_file(name, contents)
    expect_stops(join, 1, "{name}, {place}: {hidden}")
    prepared = run_command("prepare {kind} --into out.csv {name}")
    expect prepared.exit_code == 1 and read_file("out.csv") is none
    expect prepared.stderr.starts_with("collars: {name}, {place}: {hidden}\n")
  })
}

test "a tab inside a name stays, and other columns may have hidden characters" with scenarios {
  month = "2027-01-01T00:00:00Z,2027-02-01T00:00:00Z"
  with_sample(() => {
    write_file("p.csv", two_positions)
    write_file(
      "a.csv",
      "\u{feff}collar,start,expiry,paddock,note\n"
        + "C1,{month},Ōtaki\tflat,a\u{200b}b\u{1}\n"
        + "C2,{month},South,\u{feff}\n",
    )
    expect run_command("prepare assignments --into out.csv a.csv").exit_code == 0
    expect run_command(join) == CommandResult { stdout: both_assigned }
    expect (read_file("job/matches.csv") else "").count(",assigned,Ōtaki\tflat,") == 2
  })
}

test "spaces inside a name stay, and other columns aren't judged" with scenarios {
  with_sample(() => {
    write_file(
      "p.csv",
      "collar,time,latitude,longitude,note\n"
        + "Cow 7,2027-01-02T09:00:00Z,-43.52,172.62, lame \n"
        + "Cow 7,2027-02-01T00:00:00Z,-43.52,172.62, \n",
    )
    write_file("a.csv", month_in_north.replace("C1", "Cow 7").replace("North", "Back Flat"))
    expect run_command(join).stdout == "finished: 2 joined, 1 assigned, 1 unassigned\n"
    expect (read_file("job/matches.csv") else "").contains(
      "\nCow 7,2027-01-02T09:00:00Z,-43.52,172.62,assigned,Back Flat,"
    )
  })
}
