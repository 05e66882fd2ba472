// Turns downloads into one file that `join` accepts.
//
// It's drafted in the work folder, and a rename gives it its name once it's whole and synced. So a
// run that's stopped leaves nothing to resume, and the next one starts over.
import file_details
import io
import ./download { Download }
import ./draft { Draft }
import ./intake { Intake, Tally }
import ./prefix { Prefix }
import ./records { Kind }
import ./sorter { Sorter }
import ./work_folder

// The output is there, with other contents.
pub data AlreadyThere { file: Text }

// An input is the output, or is in the work folder.
pub data InputInTheWay { file: Text, place: Text }

// An input whose last line has no ending is valid CSV, but it may have been cut short.
pub data Prepared { tally: Tally, unended_inputs: List<Text> }

// `allow_rename` is called once the inputs have been read for the last time, if `out` is new.
pub fn run(kind: Kind, files: [Path], out: Path, work: Path, allow_rename: fn()) -> Prepared {
  // It never opens a file for writing that was there before, and only reaches its work files
  // through the folder that it has locked.
  claim never uses files except [
    files.read,
    work_folder.borrow,
    io.Folder.create_new,
    io.File.add,
    io.File.sync,
    io.File.close,
    Sorter.remove_oldest,
    rename_draft,
    withdraw,
  ]

  // The work folder isn't cleared until every input is known to be somewhere else.
  claim before work_folder.borrow(folder, _) {
    folder == work and every path in files { io.is_within(path, work) returned false }
  }

  // The draft is synced after its last record, and then every input is read back.
  claim before read_back(_, _) {
    Draft.finish returned _
      and (after Draft.add returned _ { Draft.finish returned _ })
      and (after Draft.finish returned _ { verify_inputs returned _ })
  }

  // `out` is only made by renaming a whole draft, which has been read back since it was finished.
  claim before rename_draft(_, to) {
    to == out
      and last Intake.write_draft returned drafted
      and after verify_inputs returned _ { read_back(_, drafted.whole) returned _ }
  }

  // An `out` that was already there is never removed.
  claim before withdraw(_, path) { path == out and rename_draft returned true }

  // It only succeeds if `out` is that draft, or has the same bytes. And once the work folder has
  // gone, `out` is read back and has exactly what was written.
  claim if succeeds {
    last Intake.write_draft returned drafted
      and last unended_inputs returned unended
      and result == Prepared { tally: drafted.tally, unended_inputs: unended }
      and (rename_draft returned true or has_same_bytes(out, _) returned true)
      and work_folder.remove returned _
      and (after work_folder.remove returned _ {
        Prefix.is_all_of_file_at(drafted.whole, out) returned true
      })
  }

  for path in files {
    if io.is_same_file(path, out) {
      fail InputInTheWay { file: path.display(), place: "the output" }
    }

    if io.is_within(path, work) {
      fail InputInTheWay { file: path.display(), place: "in {work.display()}" }
    }
  }

  var renamed: io.File? = none
  (prepared, whole) = work_folder.borrow(work, folder => {
    var downloads = files.map(path => Download(path))
    drafted = read_all(edit downloads, kind, folder).write_draft(kind, folder)
    verify_inputs(downloads)
    file = read_back(folder, drafted.whole)
    is_new = not io.exists(out)
    if is_new { allow_rename() }
    if is_new and rename_draft(folder, out) {
      renamed = file
    } else if not has_same_bytes(out, file) {
      fail AlreadyThere { file: out.display() }
    }

    (Prepared { tally: drafted.tally, unended_inputs: unended_inputs(downloads) }, drafted.whole)
  })

  // The draft may have changed just as it was renamed, or `out` may be a link into the work folder.
  if not whole.is_all_of_file_at(out) {
    if renamed is some(file) { withdraw(file, out) }
    fail io.error(out, :changed)
  }

  prepared
}

// Fails if any line is bad, but only once it has read them all.
fn read_all(edit downloads: [Download], kind: Kind, work: io.Folder) -> Intake {
  claim if succeeds { result.bad.count == 0 }

  var records = Intake(work)
  for edit file in downloads { file.read(kind, line => records.add(line)) }
  if records.bad.count > 0 {
    fail_if_edited(downloads)  // A line may only look bad because it was read during an edit.
    fail records.bad
  }

  records
}

// Fails unless every input is still the same file, and has exactly what was read from it.
fn verify_inputs(downloads: [Download]) {
  claim if succeeds { fail_if_edited returned _ }

  for file in downloads { file.verify() }
  fail_if_edited(downloads)
}

fn fail_if_edited(downloads: [Download]) {
  for file in downloads { file.fail_if_edited() }
}

fn unended_inputs(downloads: [Download]) -> List<Text> {
  downloads.filter_map(file => file.name_if_unended)
}

// Opens the draft, and fails unless it's exactly `whole`. The lock doesn't stop another program
// from cutting or replacing it.
fn read_back(work: io.Folder, whole: Prefix) -> io.File {
  claim never uses files except [io.Folder.open, io.Folder.stat, io.File.stat, Prefix.is_all_of]
  claim if succeeds { Prefix.is_all_of(whole, _) returned true }
  claim before io.Folder.open(_, name) { name == draft.name }

  file = work.open(draft.name)
  opened = file.stat()
  if not whole.is_all_of(file) or work.stat(draft.name) != opened { fail file.error(:changed) }
  file
}

// Returns false if `out` is already there.
fn rename_draft(work: io.Folder, out: Path) -> Bool {
  // The rename is durable, and replaces nothing.
  claim never uses files except [files.read, file_details.with_parent, io.Folder.rename_new]
  claim before file_details.with_parent(path, _) { path == out }
  claim before io.Folder.rename_new(_, from, _, is_durable, _) { from == draft.name and is_durable }
  claim if succeeds and result { io.Folder.rename_new returned _ }

  file_details.with_parent(out, (parent, name) => {
    claim before io.Folder.rename_new(_, _, to, _, into) {
      to == name and into?.name == parent.name
    }

    work.rename_new(draft.name, name, into: parent)
    true
  }) catch io.Error { reason: :exists, .. } {
    false
  }
}

// Removes `out`, unless another file has taken the place of the one that this run renamed.
fn withdraw(renamed: io.File, out: Path) {
  if io.stat_no_follow(out) is some(named) and named.is_same_file(renamed.stat()) { io.remove(out) }
}

fn has_same_bytes(out: Path, expected: io.File) -> Bool {
  found = io.stat(out) else return false
  if found.kind is not :file or found.size != expected.size() { return false }

  file = io.open(out)
  var at = 0, is_same = true
  expected.read_with(chunk => {
    is_same = is_same and file.read_exact(at, chunk.size) is some(bytes) and bytes == chunk
    at += chunk.size
  })

  is_same
}
