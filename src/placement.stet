// How a finished draft becomes OUT. `place` checks the draft, and then renames it, or compares it
// with an OUT that's already there. Once the work folder has gone, `confirm` checks OUT itself.
import file_details
import io
import ./draft
import ./prefix { Prefix }

// The output is there, with other contents.
pub data AlreadyThere { file: Text }

// `out` should now hold exactly `whole`.
pub type Placement {
  pub readonly out: Path,
  pub readonly whole: Prefix,
  pub readonly origin: Origin,
}

// A draft that was renamed is kept open, to tell it from a file that later takes its name.
pub type Origin = renamed(io.File) | already_there

// `whole` is all that was written to the draft. `allow_rename` is only called if `out` is new.
pub fn place(work: io.Folder, whole: Prefix, out: Path, allow_rename: fn()) -> Placement {
  claim if succeeds { result.out == out and result.whole == whole }
  claim if succeeds {
    match result.origin {
      :renamed(_) => rename_draft returned true
      :already_there => has_same_bytes(out, _) returned true
    }
  }

  // The draft is only renamed once it has passed its check.
  claim before rename_draft(_, to) { to == out and open_verified_draft(_, whole) returned _ }

  // What `out` is compared with is that same draft, and no other file.
  claim before has_same_bytes(_, expected) {
    any open_verified_draft(_, held) returned verified {
      held == whole and expected.name == verified.name
    }
  }

  file = open_verified_draft(work, whole)
  if not io.exists(out) {
    allow_rename()
    if rename_draft(work, out) { return Placement { out, whole, origin: :renamed(file) } }
  }

  if not has_same_bytes(out, file) { fail AlreadyThere { file: out.display() } }
  Placement { out, whole, origin: :already_there }
}

// The draft may have changed just as it was renamed, or `out` may be a link into the work folder.
pub fn Placement.confirm(self) {
  claim if succeeds { Prefix.is_all_of_file_at(@whole, @out) returned true }

  // All that it can change is to remove a draft that was renamed.
  claim never uses files except [files.read, io.remove]
  claim before io.remove(path, _) { path == @out and @origin is :renamed(_) }

  if @whole.is_all_of_file_at(@out) { return }
  if @origin is :renamed(file) and is_at(file, @out) { io.remove(@out) }
  fail io.error(@out, :changed)
}

// Fails unless the draft is exactly `whole`. The lock doesn't stop another program from cutting or
// replacing it.
fn open_verified_draft(work: io.Folder, whole: Prefix) -> io.File {
  claim never uses files except [io.Folder.open, io.Folder.stat, io.File.stat, Prefix.is_all_of]
  claim if succeeds {
    (any io.Folder.open returned found { found.name == result.name })
      and any Prefix.is_all_of(held, checked) returned true {
        held == whole and checked.name == result.name
      }
  }

  claim before io.Folder.open(_, name) { name == draft.name }

  file = work.open(draft.name)
  opened = file.stat()
  if not whole.is_all_of(file) or work.stat(draft.name) != opened { fail file.error(:changed) }
  file
}

// Returns false if `out` is already there.
fn rename_draft(work: io.Folder, out: Path) -> Bool {
  // The rename is durable, and replaces nothing.
  claim never uses files except [files.read, file_details.with_parent, io.Folder.rename_new]
  claim before file_details.with_parent(path, _) { path == out }
  claim before io.Folder.rename_new(_, from, _, is_durable, _) { from == draft.name and is_durable }
  claim if succeeds and result { io.Folder.rename_new returned _ }

  file_details.with_parent(out, (parent, name) => {
    claim before io.Folder.rename_new(_, _, to, _, into) {
      to == name and into?.name == parent.name
    }

    work.rename_new(draft.name, name, into: parent)
    true
  }) catch io.Error { reason: :exists, .. } {
    false
  }
}

fn has_same_bytes(out: Path, expected: io.File) -> Bool {
  // One side of the comparison is `out`, and the other is `expected`.
  claim before io.open(opening) { opening == out }
  claim before io.File.read_with(source, _, _, _) { source.name == expected.name }

  found = io.stat(out) else return false
  if found.kind is not :file or found.size != expected.size() { return false }

  file = io.open(out)
  var at = 0, is_same = true
  expected.read_with(chunk => {
    is_same = is_same and file.read_exact(at, chunk.size) is some(bytes) and bytes == chunk
    at += chunk.size
  })

  is_same
}

fn is_at(file: io.File, path: Path) -> Bool {
  io.stat_no_follow(path) is some(named) and named.is_same_file(file.stat())
}
