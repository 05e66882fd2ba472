// A folder for one run's work files, which is also the lock that keeps other runs out.
//
// The work is given the open folder, and not its path. If it's moved, that path may come to name
// another run's.
import file_details
import io

// Another run has the folder.
pub data InUse {}

// Calls `work` with the folder locked and empty, and then removes it, even if `work` fails.
pub fn borrow<T: Owned, E>(path: Path, work: fn(io.Folder) -> T fails E | io.Error) -> T {
  (folder, _lock) = lock(path)
  answer = {
    clear(folder)  // A run that was killed may have left anything here.
    work(folder)
  } catch e {
    remove(folder, path) catch _ {}  // The first failure is the one to report.
    fail e
  }

  remove(folder, path)
  answer
}

// The run that has the folder may remove it at any point here, and a third may make a new one.
fn lock(path: Path) -> (io.Folder, io.Lock) {
  file_details.make_folder(path, 0o777, durable: false) catch io.Error { reason: :exists, .. } {}
  found = io.stat_no_follow(path) else fail InUse {}

  // No run leaves a file or a link by this name, so it's someone else's.
  if found.kind is not :folder { fail io.error(path, :not_folder) }

  folder = io.Folder.open_to_edit(path) catch io.Error { reason: :missing, .. } { fail InUse {} }
  held = folder.lock(wait: 0s) catch io.Error { reason: :busy | :missing, .. } { fail InUse {} }

  // A lock on a folder that has been removed keeps nobody out.
  if not is_at(folder, path) { fail InUse {} }
  (folder, held)
}

fn is_at(folder: io.Folder, path: Path) -> Bool {
  opened = folder.stat() else return false
  io.stat_no_follow(path) is some(named) and opened.is_same_file(named)
}

fn clear(folder: io.Folder) {
  for name in folder.list_names() { folder.remove_tree(name, durable: false) }
}

// One that was moved is left to whoever moved it.
fn remove(folder: io.Folder, path: Path) {
  if not is_at(folder, path) { return }
  clear(folder)
  _ = io.remove_folder_if_empty(path)
}
