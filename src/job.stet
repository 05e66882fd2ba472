// A job is a folder that holds one join's output and its checkpoint.
//
// The output is synced before each checkpoint is saved, and the save replaces the old one
// atomically. So after a crash the output may be ahead of the checkpoint, but never behind it. The
// output gets its final name after the last checkpoint, and that rename is what finishes the job.
import io
import ./checkpoint { Checkpoint, Counts }
import ./history { History }
import ./job_folder { JobFile, JobFolder, leads_to }
import ./local_time { TimeZone }
import ./merge { Merge }
import ./output
import ./row_reader { BadLine }

// How many input records to take between two checkpoints.
pub type Interval = Int where it >= 1, "must be at least 1"

// The checkpoint can't be read, or there's a finished output without one.
pub data CheckpointLost { file: Text }

// There's a checkpoint, but no output under either of its names.
pub data OutputMissing { folder: Text }

// The job's output is in another zone than this run's, or by other rules for the same one.
pub data ZoneChanged { saved: Text, given: Text }

// Another run has the job.
pub data Busy {}

// An input is the very file that the job would write.
pub data InputIsOutput { file: Text }

fn load(folder: JobFolder) -> Checkpoint? {
  // It's what the file holds, and none only if there's no file.
  claim if succeeds {
    match result {
      some(_) => any io.Folder.read(_, _, _) returned saved { result == checkpoint.decode(saved) }
      none => io.Folder.read failed io.Error { reason: :missing, .. }
    }
  }

  claim before io.Folder.read(_, name, _) { leads_to(:checkpoint, name) }

  name = folder.follow(:checkpoint)
  saved = folder.opened.read(name) catch io.Error { reason: :missing, .. } { return none }
  checkpoint.decode(saved) else fail CheckpointLost { file: folder.name_of(:checkpoint) }
}

fn save(folder: JobFolder, progress: Checkpoint) {
  claim never uses files except [files.read, io.Folder.save]

  // One durable save writes a file that reads back as this checkpoint.
  claim if succeeds { io.Folder.save returned _ }
  claim before io.Folder.save(_, name, saved, _, is_durable) {
    leads_to(:checkpoint, name) and checkpoint.decode(saved) == progress and is_durable
  }

  folder.opened.save(folder.follow(:checkpoint), checkpoint.encode(progress))
}

pub type Stage = no_job | unfinished | finished

pub data State { stage: Stage, progress: Checkpoint }

// This needs no lock, because of the order in which it looks. The checkpoint never changes once the
// finished file is there. Before that, the partial file is there from before the first checkpoint
// until it's renamed.
pub fn state(folder: JobFolder) -> State {
  claim never uses files except [files.read]

  // The progress is the saved checkpoint. It's the beginning only if there's none.
  claim if succeeds {
    last load returned saved and result.progress == (saved else checkpoint.beginning())
  }

  // A job is only called finished once its whole output has been checked against that.
  claim if succeeds and result.stage is :finished {
    output.verify(_, JobFile.finished, result.progress.output) returned _
  }

  // It's only called unfinished if its output was seen.
  claim if succeeds and result.stage is :unfinished {
    io.Folder.exists(_, "matches.csv.partial") returned true
  }

  if not folder.has(:finished) {
    saved = load(folder)
    if folder.has(:partial) {
      return State { stage: :unfinished, progress: saved else checkpoint.beginning() }
    }

    // A join may have renamed it since the first look.
    if not folder.has(:finished) {
      if saved is not none { fail OutputMissing { folder: folder.opened.name } }
      return State { stage: :no_job, progress: checkpoint.beginning() }
    }
  }

  progress = load(folder) else fail CheckpointLost { file: folder.name_of(:checkpoint) }
  output.verify(folder, :finished, progress.output)
  State { stage: :finished, progress }
}

// An input whose last line has no ending is valid CSV, but it may have been cut short.
pub data Finished { counts: Counts, unended_inputs: List<Text> }

// Runs the job to its end, from wherever it has got to. It's safe to call again after any failure.
pub fn run(
  positions: Path,
  assignments: Path,
  path: Path,
  interval: Interval,
  zone: TimeZone,
) -> Finished {
  // It opens one folder, and every change that it makes is to a name or an open file in that one.
  claim never uses io.Folder.open_to_read
  claim never uses io.Folder.subfolder
  claim before io.Folder.open_or_create(opening) {
    opening == path and not io.Folder.open_or_create called
  }

  claim never uses files except [
    files.read,
    io.Folder.open_or_create,
    io.Folder.lock,
    io.Folder.sync,
    output.open,
    output.Output.flush,
    output.Output.sync,
    save,
    io.Folder.rename_new,
  ]

  // Both places, the joiner, the counts and the output are restored from the same checkpoint.
  claim before merge.open(positions_path, assignments_path, from) {
    positions_path == positions
      and assignments_path == assignments
      and last state returned found
      and from == found.progress
  }

  claim before output.open(_, kept, _) {
    last merge.open(_, _, from) returned _ and kept == from.output
  }

  // The output is written in this run's zone, which every checkpoint records. A job that has saved
  // any output only goes on, or counts as finished, if the zone that it recorded has the same
  // rules.
  claim before output.Output.append(out, _, _) { identical(out.zone, zone) }
  claim before save(_, progress) { progress.zone == zone.id }
  claim before merge.open(_, _, from) {
    from.output.size == 0 or from.zone.checksum == zone.id.checksum
  }

  claim if succeeds { merge.open returned _ }

  // They're saved as one too, as the latest batch left them, once all its output has been synced.
  claim before save(_, progress) {
    last Merge.run_batch(merging, _, _) returned _
      and merging.is_at(progress)
      and last output.Output.sync returned synced
      and progress.output == synced
      and after output.Output.append returned _ { output.Output.sync returned _ }
  }

  // If the job was right at the checkpoint that this run began from, it's right at each one that
  // this run saves. A new job is right, so that holds after any number of stops.
  claim before save(_, progress) {
    last state returned found
      and last Merge.run_batch(merging, out, _) returned _
      and every past: History {
        if found.progress.sums_up(past) { progress.sums_up(past.then(merging.history(out))) }
      }
  }

  // Nothing is saved that was read from an input that's seen to have changed meanwhile.
  claim before save(_, _) {
    after Merge.run_batch returned _ { Merge.fail_if_edited returned _ }
  }

  // The job is locked before its checkpoint is read, and the checkpoint is durable by then.
  claim before state(_) {
    io.Folder.lock returned _
      and after io.Folder.lock returned _ { io.Folder.sync(_, "") returned _ }
  }

  // The output gets its final name only after a save that has both inputs at their ends, and once
  // the whole file has been checked against that checkpoint.
  claim before io.Folder.rename_new(_, from, to, is_durable, _) {
    from == JobFile.partial.file_name
      and to == JobFile.finished.file_name
      and is_durable
      and last Merge.run_batch(merging, _, _) returned _
      and merging.is_done()
      and last save(_, progress) returned _
      and merging.is_at(progress)
      and output.verify(_, JobFile.partial, progress.output) returned _
  }

  // Both inputs are read back too, after that save.
  claim before io.Folder.rename_new(_, _, _, _, _) {
    after save returned _ { Merge.verify_inputs returned _ }
  }

  // It only succeeds if the job is finished, and then it gives the counts that were saved.
  claim if succeeds {
    (io.Folder.rename_new returned _
        and last save(_, progress) returned _
        and result.counts == progress.counts)
      or (last state returned found
        and found.stage is :finished
        and result.counts == found.progress.counts
        and Merge.fail_if_longer returned _)
  }

  for file in [positions, assignments] {
    if io.is_same_file(file, JobFile.partial.path_in(path)) {
      fail InputIsOutput { file: file.display() }
    }
  }

  folder = job_folder.open_or_create(path)
  _lock = folder.opened.lock(wait: 0s) catch io.Error { reason: :busy, .. } { fail Busy {} }

  // The last run may have been killed between a rename and its sync, and this one builds on that.
  folder.opened.sync()

  State { stage, progress: from } = state(folder)
  if not from.suits(zone.id) {
    fail ZoneChanged { saved: from.zone.name, given: zone.id.name }
  }

  var merging = merge.open(positions, assignments, from)
  if stage is :finished {
    merging.fail_if_longer()
    return Finished { counts: from.counts, unended_inputs: merging.unended_inputs() }
  }

  var out = output.open(folder, from.output, zone)
  loop {
    invariant every past: History {
      if from.sums_up(past) { merging.carries_on(past, out) }
    }

    merging.run_batch(edit out, interval) catch BadLine(bad) {
      merging.fail_if_edited()  // A line may only look bad because it was read during an edit.
      fail bad
    }

    merging.fail_if_edited()
    synced = out.sync()
    save(folder, merging.checkpoint(synced, zone.id))
    if merging.is_done() { break }
  }

  // The lock doesn't stop another program from writing to these files while the join runs.
  merging.verify_inputs()
  output.verify(folder, :partial, out.flushed())
  folder.opened.rename_new(JobFile.partial.file_name, JobFile.finished.file_name)
  Finished { counts: merging.counts, unended_inputs: merging.unended_inputs() }
}
