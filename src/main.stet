// The collars command. It leaves `join` and `status` to job.stet, and `prepare` to prepare.stet.
import cli
import csv
import io
import settings
import system
import ./draft { Draft }
import ./input { InputChanged }
import ./intake { BadLines }
import ./job { Busy, CheckpointLost, InputIsOutput, OutputMissing, ZoneChanged }
import ./job_folder
import ./joiner { Joiner }
import ./local_time { UnknownZone }
import ./output { Output, OutputChanged }
import ./placement { AlreadyThere }
import ./prepare { InputInTheWay }
import ./records { Kind, has_hidden_character, has_stray_space }
import ./row_reader { BadLine }
import ./work_folder { InUse }

// The claims on job.run and prepare.run cover every change that the program makes to a file.
claim never uses files except [files.read, job.run, prepare.run]

// And those in output.stet and draft.stet cover every record that enters a CSV writer, and the text
// that leaves it.
claim never uses csv.Writer.write_record except [Output.append, Draft.add]
claim never uses csv.Writer.write_row except [csv.Writer.write_header, csv.Writer.write_record]
claim never uses csv.Writer.write_cell except [csv.Writer.write_header, csv.Writer.write_record]
claim never uses csv.Writer.take_text except [Output.flush, Draft.flush]

// No record is ever joined whose collar or paddock has a hidden character, or a space at either
// end.
spec fn is_good(name: Str) -> Bool { not has_hidden_character(name) and not has_stray_space(name) }

claim before Joiner.locate(_, position) { is_good(position.collar) }

claim before Joiner.add(_, assignment) {
  is_good(assignment.collar) and is_good(assignment.paddock)
}

// Matches each collar position to the paddock assignment that was in force at the time.
data Options { command: Command }

type Command =
  | prepare(Downloads)  // sort downloads into one file that join accepts
  | join(Join)          // join two sorted files, or resume a join that was stopped
  | status(Status)      // say how far a job has got

type Downloads =
  | positions(files: Files, Prepare)    // leave out repeats, and positions with no fix
  | assignments(files: Files, Prepare)  // keep every one, and the order of those that tie

type Files = List<cli.File> where it.size > 0

data Prepare {
  into: cli.File,  // the file to write
}

data Join {
  positions: cli.File,                 // CSV with collar, time, latitude and longitude
  assignments: cli.File,               // CSV with collar, start, expiry and paddock
  job: cli.File,                       // the folder for the output and the saved progress
  save_every: job.Interval = 100_000,  // save progress after this many input records
  zone: Text = "UTC",                  // write times in this zone, such as Pacific/Auckland
}

data Status {
  job: cli.File,  // the job's folder
}

Options is cli.Cli { command as "COMMAND" }

Prepare is cli.Cli { into as "--into OUT" }

Join is cli.Cli {
  positions as "--positions FILE",
  assignments as "--assignments FILE",
  job as "--job FOLDER",
  save_every as "--save-every N",
  zone as "--zone NAME"
}

Status is cli.Cli { job as "--job FOLDER" }

// `status` was asked about a folder that has none of a job's files.
data NoJob { folder: Text }

fn run(command: Command) {
  match command {
    :prepare(:positions(files, options)) => run_prepare(:position, files, options.into.path())
    :prepare(:assignments(files, options)) => run_prepare(:assignment, files, options.into.path())
    :join(join) => {
      zone = local_time.zone_named(join.zone)
      done = job.run(
        join.positions.path(),
        join.assignments.path(),
        join.job.path(),
        join.save_every,
        zone,
      )
      warn_of_unended(done.unended_inputs)
      Console.print("finished: {done.counts.summary()}")
    }
    :status(status) => {
      state = job.state(job_folder.open_to_read(status.job.path()))
      if state.stage is :no_job { fail NoJob { folder: status.job.path().display() } }
      Console.print("{state.stage.name}: {state.progress.counts.summary()}")
    }
  }
}

// The program can only reach the places that package.stet lists. `prepare` needs two that can't be
// written there, since they're worked out from `--into`: OUT.preparing, and OUT's folder for the
// rename. So the list has the word `config`, which stands for any path that `Path.read` has made
// inside `settings.load`. The two calls here load no settings, and are only made to allow those
// places. `join` and `status` never make them, so they reach no more than their job.
//
// OUT's folder is allowed last, since an input in it then can't be read through a link that leads
// elsewhere. If either call finds no path, the run fails later, when it's denied that place.
fn run_prepare(kind: Kind, files: [cli.File], out: Path) {
  _ = settings.load(() => Path.read("{(try given_into()).text()}.preparing"))
  done = prepare.run(kind, files.map(file => file.path()), out, "{out}.preparing", () => {
    _ = settings.load(() => Path.read((try given_into()).setting().parent_folder()))
  })

  warn_of_unended(done.unended_inputs)
  Console.print("prepared: {done.tally.summary(kind)}")
}

// Reads `--into` from the command line again, since the closure of `settings.load` can't capture a
// variable.
fn given_into() -> cli.File? {
  given = cli.given<Options>() catch _ { return none }
  :prepare(:positions(_, options) | :assignments(_, options)) = given.command else return none
  options.into
}

fn warn_of_unended(files: [Text]) {
  for file in files {
    warn("{file}: the last line has no ending, so check that the file wasn't cut short")
  }
}

fn warn(message: Str) { Log.line("collars: {system.unquoted_line(message)}") }

fn report(exit_code: u8, message: Str) -> u8 {
  io.report(exit_code, "collars: {system.unquoted_line(message)}")
}

fn cannot_resume(reason: Str) -> u8 { report(3, "{reason}. To start over, use a new job folder") }

fn main() -> u8 {
  options = cli.read<Options>("collars", reject_repeats: true) catch e {
    return if e.reason is :repeated { report(2, "{e.name} is given twice") } else { cli.report(e) }
  }

  run(options.command) catch e {
    return match e {
      BadLine(bad) => report(1, bad.text())
      InputIsOutput(same) => report(2, "{same.file} is this job's output, so it can't be an input")
      NoJob(empty) => report(2, "{empty.folder} has no job in it")
      UnknownZone(unknown) => report(2, "{unknown.name} isn't a known time zone")
      Busy(_) => report(4, "this job is already running")
      InputChanged(changed) => cannot_resume("{changed.file} isn't the file that this job joined")
      OutputChanged(changed) => cannot_resume("{changed.file} isn't the file that this job wrote")
      ZoneChanged(zones) => if zones.saved == zones.given {
        cannot_resume("the rules for {zones.saved} have changed since this job began")
      } else {
        cannot_resume("this job's times are in {zones.saved}, not {zones.given}")
      }
      CheckpointLost(lost) => cannot_resume("{lost.file} is missing or damaged")
      OutputMissing(missing) => report(
        3,
        "{missing.folder} has neither matches.csv nor matches.csv.partial. "
          + "Put it back, or use a new job folder",
      )
      BadLines(bad) => {
        for line in bad.first { warn(line.text()) }
        report(1, "bad lines: {bad.count}")
      }
      AlreadyThere(out) => report(2, "{out.file} is already there, and isn't what these files give")
      InputInTheWay(found) => report(2, "{found.file} is {found.place}, so it can't be an input")
      InUse(_) => report(4, "another run is already preparing this output")
      io.Error(failure) => report(2, failure.unquoted())
    }
  }

  0
}
