// Turns downloads into one file that `join` accepts.
//
// It's drafted in the work folder, and a rename gives it its name once it's whole and synced. So a
// run that's stopped leaves nothing to resume, and the next one starts over.
import file_details
import io
import ./download { Download, Line }
import ./draft { Draft }
import ./prefix { Prefix }
import ./records { Kind }
import ./row_reader { BadLine }
import ./sorter { Limits, Sorter }
import ./work_folder

const named_bad_lines = 20

// `first` has those that are named, and `count` counts all of them.
pub data BadLines { first: List<BadLine> = [], count: Size = 0 }

// The output is there, with other contents.
pub data AlreadyThere { file: Text }

// An input is the output, or is in the work folder.
pub data InputInTheWay { file: Text, place: Text }

pub data Prepared {
  read: Size,
  written: Size,
  repeated: Size,
  without_fix: Size,
  unended_inputs: List<Text>,
}

pub fn Prepared.summary(self, kind: Kind) -> Text {
  "{@read} read, {@written} written" + match kind {
    :assignment => ""
    :position => ", {@repeated} repeated, {@without_fix} without a fix"
  }
}

// `allow_rename` is called once the inputs have been read for the last time, if `out` is new.
pub fn run(kind: Kind, files: [Path], out: Path, work: Path, allow_rename: fn()) -> Prepared {
  // It never opens a file for writing that was there before, and only reaches its work files
  // through the folder that it has locked.
  claim never uses files except [
    files.read,
    work_folder.borrow,
    io.Folder.create_new,
    io.File.add,
    io.File.sync,
    io.File.close,
    Sorter.remove_oldest,
    rename_draft,
    withdraw,
  ]

  // The work folder isn't cleared until every input is known to be somewhere else.
  claim before work_folder.borrow(folder, _) {
    folder == work and every path in files { io.is_within(path, work) returned false }
  }

  // `out` is only made by renaming a whole draft, which has been read back since it was finished.
  claim before rename_draft(_, to) {
    to == out
      and last write_draft returned (_, whole)
      and after write_draft returned _ { read_back(_, whole) returned _ }
  }

  // An `out` that was already there is never removed.
  claim before withdraw(_, path) { path == out and rename_draft returned true }

  // It only succeeds if `out` is that draft, or has the same bytes. And once the work folder has
  // gone, `out` is read back and has exactly what was written.
  claim if succeeds {
    last write_draft returned (prepared, whole)
      and result == prepared
      and (rename_draft returned true or has_same_bytes(out, _) returned true)
      and work_folder.remove returned _
      and (after work_folder.remove returned _ {
        Prefix.is_all_of_file_at(whole, out) returned true
      })
  }

  for path in files {
    if io.is_same_file(path, out) {
      fail InputInTheWay { file: path.display(), place: "the output" }
    }

    if io.is_within(path, work) {
      fail InputInTheWay { file: path.display(), place: "in {work.display()}" }
    }
  }

  var renamed: io.File? = none
  (prepared, whole) = work_folder.borrow(work, folder => {
    (counted, flushed) = write_draft(kind, files, folder)
    drafted = read_back(folder, flushed)
    is_new = not io.exists(out)
    if is_new { allow_rename() }
    if is_new and rename_draft(folder, out) {
      renamed = drafted
    } else if not has_same_bytes(out, drafted) {
      fail AlreadyThere { file: out.display() }
    }

    (counted, flushed)
  })

  // The draft may have changed just as it was renamed, or `out` may be a link into the work folder.
  if not whole.is_all_of_file_at(out) {
    if renamed is some(file) { withdraw(file, out) }
    fail io.error(out, :changed)
  }

  prepared
}

// What has become of the lines so far.
unique type Intake {
  sorter: Sorter,
  read: Size = 0,
  without_fix: Size = 0,
  bad: BadLines = BadLines {},
  lines: ProofOnly<List<Line>> = proof_only([]),
}
  claim @read == @lines.count(line => line is not :bad(_))
  claim @without_fix == @lines.count(line => line is :no_fix)
  claim @bad.count == @lines.count(line => line is :bad(_))
  claim @bad.first.size == min(@bad.count, 20)

fn Intake.add(edit self, take line: Line) {
  claim @lines == old @lines + [old line]

  // Until a line is bad, each record goes to the sorter, once.
  claim before Sorter.add(_, row) { old line == :row(row) }
  claim Sorter.add.calls.size == Int(old line is :row(_) and old @bad.count == 0)

  @lines = proof_only(@lines + [line])
  match take line {
    :row(row) => {
      @read += 1

      // After a bad line there will be no output, so there's no need to sort.
      if @bad.count == 0 { @sorter.add(row) }
    }
    :no_fix => {
      @read += 1
      @without_fix += 1
    }
    :bad(bad) => {
      @bad.count += 1
      if @bad.first.size < named_bad_lines { @bad.first.push(bad) }
    }
  }
}

fn Intake.into_draft(take self, kind: Kind, work: io.Folder) -> Draft {
  proved require @lines.count(line => line is :bad(_)) == 0

  var out = draft.create(work, kind)
  (take @sorter).finish(entry => out.add(entry))
  out.finish(work)
  out
}

// Succeeds only if the draft was written whole and synced, and is what the files give as they are
// now. The Prefix is all that was written to it.
fn write_draft(kind: Kind, files: [Path], work: io.Folder) -> (Prepared, Prefix) {
  claim if succeeds {
    result.0.read == result.0.written + result.0.repeated + result.0.without_fix
  }

  // The draft is synced after its last record, and then every input is read back.
  claim if succeeds {
    Draft.finish returned _
      and (after Draft.add returned _ { Draft.finish returned _ })
      and (after Draft.finish returned _ { fail_if_edited returned _ })
  }

  var downloads = files.map(path => Download(path))
  var intake = Intake { sorter: Sorter(work, Limits {}) }
  for edit file in downloads { file.read(kind, line => intake.add(line)) }
  if intake.bad.count > 0 {
    fail_if_edited(downloads)  // A line may only look bad because it was read during an edit.
    fail intake.bad
  }

  (read, without_fix) = (intake.read, intake.without_fix)
  out = intake.into_draft(kind, work)
  if read != out.written + out.repeated + without_fix {
    panic("the sorter gives back every record")
  }

  // Reading them back also notices an edit that kept a file's size and time.
  for file in downloads { file.verify() }
  fail_if_edited(downloads)
  prepared = Prepared {
    read,
    written: out.written,
    repeated: out.repeated,
    without_fix,
    unended_inputs: downloads.filter_map(file => file.name_if_unended),
  }

  (prepared, out.flushed())
}

fn fail_if_edited(downloads: [Download]) {
  for file in downloads { file.fail_if_edited() }
}

// Opens the draft, and fails unless it's exactly `whole`. The lock doesn't stop another program
// from cutting or replacing it.
fn read_back(work: io.Folder, whole: Prefix) -> io.File {
  claim never uses files except [io.Folder.open, io.Folder.stat, io.File.stat, Prefix.is_all_of]
  claim if succeeds { Prefix.is_all_of(whole, _) returned true }
  claim before io.Folder.open(_, name) { name == draft.name }

  file = work.open(draft.name)
  opened = file.stat()
  if not whole.is_all_of(file) or work.stat(draft.name) != opened { fail file.error(:changed) }
  file
}

// Returns false if `out` is already there.
fn rename_draft(work: io.Folder, out: Path) -> Bool {
  // The rename is durable, and replaces nothing.
  claim never uses files except [files.read, file_details.with_parent, io.Folder.rename_new]
  claim before file_details.with_parent(path, _) { path == out }
  claim before io.Folder.rename_new(_, from, _, is_durable, _) { from == draft.name and is_durable }
  claim if succeeds and result { io.Folder.rename_new returned _ }

  file_details.with_parent(out, (parent, name) => {
    claim before io.Folder.rename_new(_, _, to, _, into) {
      to == name and into?.name == parent.name
    }

    work.rename_new(draft.name, name, into: parent)
    true
  }) catch io.Error { reason: :exists, .. } {
    false
  }
}

// Removes `out`, unless another file has taken the place of the one that this run renamed.
fn withdraw(renamed: io.File, out: Path) {
  if io.stat_no_follow(out) is some(named) and named.is_same_file(renamed.stat()) { io.remove(out) }
}

fn has_same_bytes(out: Path, expected: io.File) -> Bool {
  found = io.stat(out) else return false
  if found.kind is not :file or found.size != expected.size() { return false }

  file = io.open(out)
  var at = 0, is_same = true
  expected.read_with(chunk => {
    is_same = is_same and file.read_exact(at, chunk.size) is some(bytes) and bytes == chunk
    at += chunk.size
  })

  is_same
}
