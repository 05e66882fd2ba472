import system { FakeDisk }
import ./examples { Report, position }

with Fs, Disk, FileInfo, FileControl = FakeDisk.new()

type Small = Int where 0 <= it <= 3

test "the sort is stable, however the records are split into files and merged" (
  reports: List<Report>,
  batch_size: Small,
  more_files: Small,
) {
  work = io.Folder.open_or_create("work")
  limits = Limits { batch_bytes: 300 * batch_size, open_files: 2 + more_files }
  var sorter = Sorter(work, limits), sorted = List<Entry>()
  rows = reports.map(report => Row.position(position(report.collar.id, report.minute)))
  for row in rows { sorter.add(row) }
  sorter.finish(entry => {
    expect Fs.open_count() <= limits.open_files + 1  // The other is the folder.
    sorted.push(entry)
  })

  numbers = List.filled_by(rows.size, i => i)
  expect sorted
    == numbers
      .sorted_by(i => (reports[i].collar.id, reports[i].minute))
      .map(i => Entry { row: rows[i], number: i })
  expect io.list_names("work").is_empty()
}

test "collars are sorted by their bytes" {
  // UTF-16 would put the last two the other way round.
  collars = ["10", "9", "C", "C 1", "C1", "c", "é", "\u{ff21}", "\u{1f404}"]
  work = io.Folder.open_or_create("work")
  var sorter = Sorter(work, Limits {}), sorted = List<Text>()
  for collar in reverse collars { sorter.add(:position(position(collar, 0))) }
  sorter.finish(entry => sorted.push(entry.row.key().collar))
  expect sorted.join(",") == collars.join(",")
}

// Seven records make four sorted files, which take three merges.
fn sort_backward_minutes(work: io.Folder) -> List<Size> {
  var sorter = Sorter(work, Limits { batch_bytes: 300, open_files: 2 }), numbers = List<Size>()
  for minute in reverse 0..7 { sorter.add(:position(position("A", minute))) }
  sorter.finish(entry => numbers.push(entry.number))
  numbers
}

test "whatever the disk does, a sort that succeeds has every record" {
  work = io.Folder.open_or_create("work")
  simulate(() => {
    numbers = sort_backward_minutes(work) catch io.Error(_) { return }
    expect numbers == [6, 5, 4, 3, 2, 1, 0]
  })
}

// Each record makes a sorted file of its own.
fn sorter_of(folder: io.Folder, collar: Str) -> Sorter {
  var sorter = Sorter(folder, Limits { batch_bytes: 0 })
  for minute in 0..2 { sorter.add(:position(position(collar, minute))) }
  sorter
}

test "a sound sorted file that's put in another's place is refused" {
  (work, other) = (io.Folder.open_or_create("work"), io.Folder.open_or_create("other"))
  sorter = sorter_of(work, "A")
  _ = sorter_of(other, "B")
  Fs.write_file("work/run-0", Fs.files[each("work/run-1", "other/run-0", "other/run-1")])
  expect sorter.finish(_ => {}) fails io.Error { path: "work/run-0", reason: :changed, .. }
}
