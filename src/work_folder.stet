// A folder for one run's work files, which is also the lock that keeps other runs out.
import file_details
import io

// Another run has the folder.
pub data InUse {}

// Calls `work` with the folder locked and empty, and then removes it, even if `work` fails.
pub fn borrow<T: Owned, E>(path: Path, work: fn() -> T fails E | io.Error) -> T {
  _lock = lock(path)
  answer = {
    // A run that was killed may have left anything here.
    folder = io.Folder.open_to_edit(path)
    for name in folder.list_names() { folder.remove_tree(name, durable: false) }
    work()
  } catch e {
    io.remove_tree(path) catch _ {}  // The first failure is the one to report.
    fail e
  }

  io.remove_tree(path)
  answer
}

// The run that has the folder may remove it at any point here, and a third may make a new one.
fn lock(path: Path) -> io.Lock {
  file_details.make_folder(path, 0o777, durable: false) catch io.Error { reason: :exists, .. } {}
  found = io.stat_no_follow(path) else fail InUse {}

  // No run leaves a file or a link by this name, so it's someone else's.
  if found.kind is not :folder { fail io.error(path, :not_folder) }

  folder = io.Folder.open_to_edit(path) catch io.Error { reason: :missing, .. } { fail InUse {} }
  held = folder.lock(wait: 0s) catch io.Error { reason: :busy | :missing, .. } { fail InUse {} }

  // A lock on a folder that has been removed keeps nobody out.
  locked = folder.stat() else fail InUse {}
  named = io.stat_no_follow(path) else fail InUse {}
  if not locked.is_same_file(named) { fail InUse {} }
  held
}
