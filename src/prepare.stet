// Turns downloads into one file that `join` accepts.
//
// That file is first written in the work folder, as a draft (intake.stet), and a rename gives it
// its name once it's whole and synced (placement.stet). So a run that's stopped leaves nothing to
// resume, and the next one starts over.
import io
import ./download { Download }
import ./draft { Draft }
import ./intake { Intake, Tally }
import ./placement { Placement }
import ./prefix { Prefix }
import ./records { Kind }
import ./sorter { Sorter }
import ./work_folder

// An input is the output, or is in the work folder.
pub data InputInTheWay { file: Text, place: Text }

// An input whose last line has no ending is valid CSV, but it may have been cut short.
pub data Prepared { tally: Tally, unended_inputs: List<Text> }

// `allow_rename` is called once the inputs have been read for the last time, if `out` is new.
pub fn run(kind: Kind, files: [Path], out: Path, work: Path, allow_rename: fn()) -> Prepared {
  // It never opens a file for writing that was there before, and only reaches its work files
  // through the folder that it has locked.
  claim never uses files except [
    files.read,
    work_folder.borrow,
    io.Folder.create_new,
    io.File.add,
    io.File.sync,
    io.File.close,
    Sorter.remove_oldest,
    placement.rename_draft,
    Placement.confirm,
  ]

  // The work folder isn't cleared until every input is known to be somewhere else.
  claim before work_folder.borrow(folder, _) {
    folder == work and every path in files { io.is_within(path, work) returned false }
  }

  // The draft is synced after its last record, and then every input is read back.
  claim before placement.place(_, _, _, _) {
    Draft.finish returned _
      and (after Draft.add returned _ { Draft.finish returned _ })
      and (after Draft.finish returned _ { verify_inputs returned _ })
  }

  // `out` is only made by renaming a whole draft, which has been read back since those checks.
  claim before placement.rename_draft(_, to) {
    to == out and last Intake.write_draft returned drafted and after verify_inputs returned _ {
      placement.open_verified_draft(_, drafted.whole) returned _
    }
  }

  // An `out` that was already there is compared with that draft, and is never removed.
  claim before placement.has_same_bytes(_, expected) {
    last Intake.write_draft returned drafted
      and any placement.open_verified_draft(_, whole) returned verified {
        whole == drafted.whole and expected.name == verified.name
      }
  }

  claim before Placement.confirm(placed) {
    placed.out == out and (placed.origin is :already_there or placement.rename_draft returned true)
  }

  // It only succeeds if `out` is that draft, or has the same bytes. And once the work folder has
  // gone, `out` is read back and has exactly what was written.
  claim if succeeds {
    last Intake.write_draft returned drafted
      and last unended_inputs returned unended
      and result == Prepared { tally: drafted.tally, unended_inputs: unended }
      and (placement.rename_draft returned true or placement.has_same_bytes(out, _) returned true)
      and work_folder.remove returned _
      and (after work_folder.remove returned _ {
        Prefix.is_all_of_file_at(drafted.whole, out) returned true
      })
  }

  for path in files {
    if io.is_same_file(path, out) {
      fail InputInTheWay { file: path.display(), place: "the output" }
    }

    if io.is_within(path, work) {
      fail InputInTheWay { file: path.display(), place: "in {work.display()}" }
    }
  }

  (prepared, placed) = work_folder.borrow(work, folder => {
    var downloads = files.map(path => Download(path))
    drafted = read_all(edit downloads, kind, folder).write_draft(kind, folder)
    verify_inputs(downloads)
    (
      Prepared { tally: drafted.tally, unended_inputs: unended_inputs(downloads) },
      placement.place(folder, drafted.whole, out, allow_rename),
    )
  })

  placed.confirm()
  prepared
}

// Fails if any line is bad, but only once it has read them all.
fn read_all(edit downloads: [Download], kind: Kind, work: io.Folder) -> Intake {
  claim if succeeds { result.bad.count == 0 }

  var records = Intake(work)
  for edit file in downloads { file.read(kind, line => records.add(line)) }
  if records.bad.count > 0 {
    fail_if_edited(downloads)  // A line may only look bad because it was read during an edit.
    fail records.bad
  }

  records
}

// Fails unless every input is still the same file, and has exactly what was read from it.
fn verify_inputs(downloads: [Download]) {
  claim if succeeds { fail_if_edited returned _ }

  for file in downloads { file.verify() }
  fail_if_edited(downloads)
}

fn fail_if_edited(downloads: [Download]) {
  for file in downloads { file.fail_if_edited() }
}

fn unended_inputs(downloads: [Download]) -> List<Text> {
  downloads.filter_map(file => file.name_if_unended)
}
