import system { FakeDisk }
import ./examples { assignment, position }

with Fs, Disk, FileInfo, FileControl = FakeDisk.new()

fn write_sorted(entries: [Entry]) -> u64 {
  var file = create(io.Folder.open_to_edit("."), "sorted")
  for entry in entries { file.add(entry) }
  file.finish()
}

fn read_sorted(checksum: u64) -> List<Entry> {
  var file = open(io.Folder.open_to_read("."), "sorted", checksum), entries = List<Entry>()
  while file.next() is some(entry) { entries.push(entry) }
  entries
}

test "a sorted file reads back, wherever its blocks end" {
  paddock = "N".repeat(each(1, block_bytes / 2, block_bytes))
  entries = List.filled_by(each(0..=5), number => Entry {
    row: :assignment(assignment("A", number, 9, paddock)),
    number,
  })

  checksum = write_sorted(entries)
  expect read_sorted(checksum) == entries
}

test "a sorted file that's cut short or damaged anywhere is refused" {
  checksum = write_sorted([Entry { row: :position(position("A", 1)), number: 0 }])
  whole = io.read("sorted")
  for at in 0..whole.size {
    var damaged = copy whole
    damaged[at] ^= 1
    for contents in [damaged, copy whole[..at]] {
      io.save("sorted", contents)
      expect read_sorted(checksum) fails io.Error { reason: :changed, .. }
    }
  }
}
