// A small job for the tests that run whole commands, and what they often expect of it.
import server/scenarios {
  CommandResult, main_host, power_loss, read_file, read_file_bytes, run_command, write_file,
}
import ./checkpoint { Checkpoint, Counts }
import ./examples
import ./main { with_files }
import ./meddling { meddle_at }

pub const join = "join --positions p.csv --assignments a.csv --job job"

pub const join_in_auckland = "{join} --zone Pacific/Auckland"

// Another job in the same folder.
pub const other_join = "join --positions other.csv --assignments a.csv --job job"

pub const status = "status --job job"

pub const positions = """
  collar,time,latitude,longitude
  C1,2027-01-01T05:00:00Z,-43.51,172.61
  C1,2027-01-02T21:00:00+12:00,-43.52,172.62
  C1,2027-01-02T12:00:00Z,-43.53,172.63
  C1,2027-02-01T00:00:00Z,-43.54,172.64
  C3,2027-01-05T00:00:00.25Z,-43.55,172.65

  """

pub const assignments = """
  collar,start,expiry,paddock
  C1,2027-01-01T06:00:00Z,2027-02-01T00:00:00Z,North
  C1,2027-01-02T08:00:00Z,2027-01-02T12:00:00Z,"Yard, east"
  C2,2027-01-01T00:00:00Z,2027-02-01T00:00:00Z,Creek
  C3,2027-01-01T00:00:00Z,9999-12-31T23:59:59Z,Hill
  C4,2027-01-01T00:00:00Z,2027-02-01T00:00:00Z,Creek

  """

pub const matches = """
  collar,time,latitude,longitude,status,paddock,start,expiry
  C1,2027-01-01T05:00:00Z,-43.51,172.61,unassigned,,,
  C1,2027-01-02T09:00:00Z,-43.52,172.62,assigned,"Yard, east",2027-01-02T08:00:00Z,2027-01-02T12:00:00Z
  C1,2027-01-02T12:00:00Z,-43.53,172.63,assigned,North,2027-01-01T06:00:00Z,2027-02-01T00:00:00Z
  C1,2027-02-01T00:00:00Z,-43.54,172.64,unassigned,,,
  C3,2027-01-05T00:00:00.25Z,-43.55,172.65,assigned,Hill,2027-01-01T00:00:00Z,9999-12-31T23:59:59Z

  """

pub const finished = "finished: 5 joined, 3 assigned, 2 unassigned\n"

// Starts a machine that has the two inputs above.
pub fn with_sample(scene: fn()) {
  with_files([("p.csv", positions), ("a.csv", assignments)], scene)
}

pub const two_positions = """
  collar,time,latitude,longitude
  C1,2027-01-02T09:00:00Z,-43.52,172.62
  C1,2027-01-02T12:00:00Z,-43.53,172.63

  """

pub const month_in_north = """
  collar,start,expiry,paddock
  C1,2027-01-01T00:00:00Z,2027-02-01T00:00:00Z,North

  """

pub const both_assigned = "finished: 2 joined, 2 assigned, 0 unassigned\n"

pub const stray_space = "can't begin or end with a space, a tab or a no-break space"

pub const hidden = "can't contain a hidden character"

pub const no_output =
  "job has neither matches.csv nor matches.csv.partial. Put it back, or use a new job folder"

pub fn cut_warning(name: Str) -> Text {
  "collars: {name}: the last line has no ending, so check that the file wasn't cut short\n"
}

// What a join of the two inputs has to write to standard error, if it exits with 0.
pub fn warnings_due() -> Text {
  unended = ["p.csv", "a.csv"].filter(name => read_file_bytes(name)?.last() != '\n')
  unended.map(cut_warning).join("")
}

pub const job_files = ["job/checkpoint", "job/matches.csv.partial", "job/matches.csv"]

pub fn saved_progress() -> Checkpoint {
  saved = read_file_bytes("job/checkpoint") else return checkpoint.beginning()
  checkpoint.decode(saved) else panic("the checkpoint is damaged")
}

pub fn partial_output() -> Text {
  read_file("job/matches.csv.partial") else panic("there's no output")
}

// Every file and folder on the disk.
pub fn whole_disk() -> (Map<Text, List<u8>>, Map<Text, Bool>) {
  main_host().edit_disk(disk => (copy disk.files, copy disk.folders))
}

// Leaves a job with a checkpoint after the second position, and torn bytes after its record.
pub fn stop_partway(command: Str = join) {
  write_file("p.csv", positions.replace("-43.54", "south"))
  expect run_command("{command} --save-every 1").exit_code == 1
  write_file("p.csv", positions)
  write_file("job/matches.csv.partial", partial_output() + "C1,2027-0".repeat(100))
}

// Runs a join, and calls `meddle` partway through, once the first record has been saved.
pub fn join_while(meddle: fn()) -> CommandResult {
  meddle_at(
    "{join} --save-every 1",
    operation: 55,
    is_the_moment: () => saved_progress().counts == Counts { unassigned: 1 },
    meddle,
  )
}

// The second run is the recovery, which may fail too.
pub fn run_with_faults(first: Str, recovery: Str) {
  simulate(() => if run_command(first).exit_code != 0 { _ = run_command(recovery) })
}

pub fn expect_finishes(command: Str) {
  expect run_command(command) == CommandResult { stdout: finished }
  expect read_file("job/matches.csv") == matches
}

// Runs the job to its end, and expects its output to outlast a power cut.
pub fn expect_joins_to(whole: Str, command: Str) {
  stdout = "finished: {examples.counts_in(whole).summary()}\n"
  expect run_command(command) == CommandResult { stdout, stderr: warnings_due() }
  power_loss()
  expect read_file("job/matches.csv") == whole
}

pub fn expect_stops(command: Str, exit_code: Int, message: Str) {
  expect run_command(command) == CommandResult { exit_code, stderr: "collars: {message}\n" }
  expect read_file("job/matches.csv") is none
}

// Expects the job to be refused, and left exactly as it was.
pub fn expect_cannot_resume(reason: Str, command: Str = join) {
  before = job_files.map(name => read_file_bytes(name))
  stderr = "collars: {reason}. To start over, use a new job folder\n"
  expect run_command(command) == CommandResult { exit_code: 3, stderr }
  expect job_files.map(name => read_file_bytes(name)) == before
}

// Whatever has happened, the checkpoint is whole, and the output has what it counts.
pub fn expect_consistent(whole: Str) {
  expect read_file("job/matches.csv") is none or read_file("job/matches.csv") == whole
  progress = saved_progress()
  kept = whole.bytes[..progress.output.size]
  found = read_file_bytes("job/matches.csv") else read_file_bytes("job/matches.csv.partial") else []
  expect found.starts_with(kept)
  expect progress.counts == examples.counts_in(kept)
}
