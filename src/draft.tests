import system { FakeDisk }
import ./examples { Report, assignment, assignments_file, position, positions_file }

with Fs, Disk, FileInfo, FileControl = FakeDisk.new()

fn write_draft(kind: Kind, rows: [Row]) -> Draft {
  work = io.Folder.open_to_edit(".")
  var draft = create(work, kind)
  for number, row in rows { draft.add(Entry { row, number }) }
  draft.finish(work)
  draft
}

test "a position is left out only if the very same one came before it" (
  reports: List<(Report, Bool, Bool)>,
) {
  all = reports
    .map(((report, is_long, is_east)) => Position {
      ..position(report.collar.id, report.minute % 2),
      latitude: if is_long { "1.0" } else { "1" },
      longitude: if is_east { "1" } else { "-1" },
    })
    .sorted_by(it => (it.collar[..], it.time))
  var kept = List<Position>()
  for it in all { kept.push_unique(it) }

  draft = write_draft(:position, all.map(it => Row.position(it)))
  expect io.read_text("draft") == positions_file(kept)
  expect (draft.written, draft.repeated) == (kept.size, all.size - kept.size)
}

test "every assignment is written, however often it's repeated or the file is flushed" {
  paddock = "Yard, \"east\"".repeat(each(1, 10_000))
  all = List.filled(each(0, 1, 5), assignment("A", 1, 2, paddock))
  draft = write_draft(:assignment, all.map(it => Row.assignment(it)))
  expect io.read_text("draft") == assignments_file(all)
  expect (draft.written, draft.repeated) == (all.size, 0)
}
