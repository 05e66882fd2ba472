// Jobs that earlier releases saved still open.
import codec
import server/scenarios { CommandResult, run_command, write_file }
import ./sample_job {
  both_assigned, expect_cannot_resume, expect_joins_to, expect_stops, hidden, join,
  join_in_auckland, status, stray_space, with_sample,
}

// A job that an earlier release saved, with `flaw` after some of its names. Its two checkpoints are
// in hex. The unfinished one holds a flawed paddock, and the finished one a flawed collar.
data OldJob { flaw: Text, refusal: Text, unfinished: Text, finished: Text }

// This one is also from before there were zones.
const with_stray_spaces = OldJob {
  flaw: " ",
  refusal: stray_space,
  unfinished: "85ad36a3d67ae256e88fff8287abfcfa1f9811f563ddcdc84a18908287abfcfa1f8c9043bc8b157e"
    + "dc183c825d4ece4f01008287abfcfa1f174026983e55346a188382b48f0fa083782f503bd8c6424331c0473362"
    + "1b80ec366b00a1046f15782ff4617bf1464e6f72746820424331621b80ec366b00621b00cb5f6b00f29401e17c"
    + "afb5de",
  finished: "85ad36a3d67ae256e88fff8287abfcfa1fc3e9163fe3cee4d018e68287abfcfa1f2fbd28ba139f35"
    + "a11858825d4ece4f02008287abfcfa1f8ba1cee2909d099418b682b48f0fa083782f503bd8c643433920c04733"
    + "621b80ec366b00a1046f15782ff4617bf14448696c6c43433920621b80ec366b00621b00cb5f6b0011b3d21d76"
    + "5ac439",
}

const with_hidden_characters = OldJob {
  flaw: "\u{200b}",
  refusal: hidden,
  unfinished: "86ad36a3d6d7df7ae256e88fff8287abfcfa1f9e7443e1411a55ce18928287abfcfa1f4dd7e2c571"
    + "6f6495183e82df3087ab4355544300825d4ece4f01008287abfcfa1f45c7dbbec7cf591d188782b48f0fa08378"
    + "2f503bd8c6424331c04733621b80ec366b00a1046f15782ff4617bf1484e6f727468e2808b424331621b80ec36"
    + "6b00621b00cb5f6b00e4c6de14498f1d02",
  finished: "86ad36a3d6d7df7ae256e88fff8287abfcfa1f71a3ac6270d5a96618ea8287abfcfa1f1e6e5a4677"
    + "509cbd185a82df3087ab4355544300825d4ece4f02008287abfcfa1f145d319459dbd65318bc82b48f0fa08378"
    + "2f503bd8c6454339e2808bc04733621b80ec366b00a1046f15782ff4617bf14448696c6c454339e2808b621b80"
    + "ec366b00621b00cb5f6b0066c87d7574e6bb86",
}

// In these three files, each ~ stands for the flaw.
const old_positions = """
  collar,time,latitude,longitude
  C0~,2027-01-02T00:00:00Z,0,0
  C1,2027-01-02T00:00:00Z,0,0

  """

const old_assignments = """
  collar,start,expiry,paddock
  C0~,2027-01-01T00:00:00Z,2027-02-01T00:00:00Z,Yard
  C1,2027-01-01T00:00:00Z,2027-02-01T00:00:00Z,North~
  C9~,2027-01-01T00:00:00Z,2027-02-01T00:00:00Z,Hill

  """

const old_matches = """
  collar,time,latitude,longitude,status,paddock,start,expiry
  C0~,2027-01-02T00:00:00Z,0,0,assigned,Yard,2027-01-01T00:00:00Z,2027-02-01T00:00:00Z
  C1,2027-01-02T00:00:00Z,0,0,assigned,North~,2027-01-01T00:00:00Z,2027-02-01T00:00:00Z

  """

fn OldJob.flawed(self, file: Str) -> Text { file.replace("~", @flaw) }

fn OldJob.write(self, is_finished: Bool) {
  write_file("p.csv", @flawed(old_positions))
  write_file("a.csv", @flawed(old_assignments))
  saved = if is_finished { @finished } else { @unfinished }
  write_file("job/checkpoint", codec.from_hex(saved) else panic("it isn't hex"))
  if is_finished {
    write_file("job/matches.csv", @flawed(old_matches))
  } else {
    write_file("job/matches.csv.partial", @flawed(old_matches.cut_text("C1,").0))
  }
}

test "an old job keeps the flawed names that it has taken, and takes no more" with scenarios {
  saved = each(with_stray_spaces, with_hidden_characters)
  with_sample(() => {
    saved.write(is_finished: false)
    expect run_command(status).stdout == "unfinished: 1 joined, 1 assigned, 0 unassigned\n"
    expect_stops(join, 1, "a.csv, line 4: collar: {saved.refusal}")

    write_file("a.csv", saved.flawed(old_assignments.replace("C9~", "C9")))
    expect_joins_to(saved.flawed(old_matches), join)
  })
}

test "an old job that finished with flawed names is still finished" with scenarios {
  saved = each(with_stray_spaces, with_hidden_characters)
  with_sample(() => {
    saved.write(is_finished: true)
    expect run_command(each(join, status)) == CommandResult { stdout: both_assigned }
  })
}

test "a job from before there were zones is in UTC" with scenarios {
  with_sample(() => {
    with_stray_spaces.write(is_finished: each(true, false))
    expect_cannot_resume("this job's times are in UTC, not Pacific/Auckland", join_in_auckland)
  })
}
