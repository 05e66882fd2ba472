import system { FakeDisk }
import ./examples { assignment, position }

with Fs, Disk, FileInfo, FileControl = FakeDisk.new()

fn write_run(entries: [Entry]) -> u64 {
  var run = create(io.Folder.open_to_edit("."), "run")
  for entry in entries { run.add(entry) }
  run.finish()
}

fn read_run(checksum: u64) -> List<Entry> {
  var run = open(io.Folder.open_to_read("."), "run", checksum), entries = List<Entry>()
  while run.next() is some(entry) { entries.push(entry) }
  entries
}

test "a run reads back, wherever its blocks end" {
  paddock = "N".repeat(each(1, block_bytes / 2, block_bytes))
  entries = List.filled_by(each(0..=5), number => Entry {
    row: :assignment(assignment("A", number, 9, paddock)),
    number,
  })

  checksum = write_run(entries)
  expect read_run(checksum) == entries
}

test "a run that's cut short or damaged anywhere is refused" {
  checksum = write_run([Entry { row: :position(position("A", 1)), number: 0 }])
  whole = io.read("run")
  for at in 0..whole.size {
    var damaged = copy whole
    damaged[at] ^= 1
    for contents in [damaged, copy whole[..at]] {
      io.save("run", contents)
      expect read_run(checksum) fails io.Error { reason: :changed, .. }
    }
  }
}
