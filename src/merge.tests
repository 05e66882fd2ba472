import io
import system { FakeDisk }
import ./examples { Herd, assignments_file, positions_file }
import ./input { InputChanged }
import ./job_folder
import ./local_time { TimeZone }
import ./output

with Fs, Disk, FileInfo, FileControl = FakeDisk.new()

// Resumes from `saved`, takes one record, and returns the new checkpoint. The run then gets further
// ahead, as one does that's killed before its next save.
fn one_run(saved: [u8], unsaved_steps: Int, zone: TimeZone) -> (List<u8>, Bool) {
  from = checkpoint.decode(saved) else panic("the checkpoint is damaged")
  var merging = open("p.csv", "a.csv", from)
  var out = output.open(job_folder.open_or_create("job"), from.output, zone)
  merging.run_batch(edit out, 1)
  progress = merging.checkpoint(out.sync(), out.zone.id)
  is_done = merging.is_done()
  for _ in 0..unsaved_steps { merging.run_batch(edit out, 1) }
  _ = out.sync()
  (checkpoint.encode(progress), is_done)
}

fn expect_joins_a_record_at_a_time(herd: Herd, unsaved_steps: Int, zone: TimeZone, whole: Str) {
  var saved = checkpoint.encode(checkpoint.beginning())

  // Each run takes exactly one record, so none is taken twice or skipped.
  runs = max(herd.stays.size + herd.reports.size, 1)
  for run in 1..=runs {
    (next, is_done) = one_run(saved, unsaved_steps, zone)
    expect is_done == (run == runs)
    saved = next
  }

  expect io.read_text("job/matches.csv.partial") == whole
  expect checkpoint.decode(saved)?.counts == examples.counts_in(whole)
}

type UnsavedSteps = Int where 0 <= it <= 3

test "a join that's stopped after every record gives the plain join" (
  herd: Herd,
  unsaved_steps: UnsavedSteps,
) {
  io.save("p.csv", herd.positions_file())
  io.save("a.csv", herd.assignments_file())
  expect_joins_a_record_at_a_time(herd, unsaved_steps, local_time.utc(), herd.plain_output())
}

test "a join that's stopped after every record gives the plain join as the clocks go back" (
  herd: Herd,
  unsaved_steps: UnsavedSteps,
) {
  io.save("p.csv", examples.at_clock_change(herd.positions_file()))
  io.save("a.csv", examples.at_clock_change(herd.assignments_file()))
  whole = examples.at_clock_change_in_auckland(herd.plain_output())
  zone = local_time.zone_named("Pacific/Auckland")
  expect_joins_a_record_at_a_time(herd, unsaved_steps, zone, whole)
}

// Saves both inputs without their `missing`th record, counting through the positions and then the
// assignments. Returns how many records of both files come before that one.
fn save_without(herd: Herd, missing: Int) -> Int {
  var positions = herd.positions(), assignments = herd.assignments()
  earlier = if missing < positions.size {
    gone = positions.remove(missing)
    missing + assignments.count(it => (it.collar, it.start) <= (gone.collar, gone.time))
  } else {
    index = missing - positions.size
    gone = assignments.remove(index)
    index + positions.count(it => (it.collar, it.time) < (gone.collar, gone.start))
  }

  io.save("p.csv", positions_file(positions))
  io.save("a.csv", assignments_file(assignments))
  earlier
}

// Resumes from `from`, and takes `count` records or as many as are left.
fn resume(from: Checkpoint, count: Int) -> Checkpoint {
  var merging = open("p.csv", "a.csv", from)
  var out = output.open(job_folder.open_or_create("job"), from.output, local_time.utc())
  merging.run_batch(edit out, count)
  merging.checkpoint(out.sync(), out.zone.id)
}

test "a record that's added in order between runs is joined, unless the job is past it" (
  herd: Herd,
  pick: Size,
) {
  total = herd.stays.size + herd.reports.size
  if total == 0 { return }
  missing = pick % total
  file = if missing < herd.reports.size { "p.csv" } else { "a.csv" }
  for taken in 0..total {
    earlier = save_without(herd, missing)
    stopped = resume(checkpoint.beginning(), taken)
    io.save("p.csv", positions_file(herd.positions()))
    io.save("a.csv", assignments_file(herd.assignments()))
    if taken <= earlier {
      _ = resume(stopped, total)
      expect io.read_text("job/matches.csv.partial") == herd.plain_output()
    } else {
      expect resume(stopped, total) fails InputChanged(changed) and changed.file == file
    }
  }
}
