// Tells whether an input has changed since a command first looked at it. If it has, what was read
// may be a mix of two versions.
import io
import ./prefix { Prefix }

// Which file the path named at that time, with its size and when it was last written to.
pub data Stamp { path: Path, stat: io.Stat }

// This looks the file up by name, since an editor may have put a new one in its place.
pub fn Stamp.fail_if_edited(self) {
  if io.stat(@path) != @stat { fail io.error(@path, :changed) }
}

// Fails unless the file has exactly what was read from it. That takes longer than `fail_if_edited`,
// but it also notices an edit that kept the file's size and time.
pub fn Stamp.verify(self, scanned: Prefix) {
  claim if succeeds { Prefix.is_all_of_file_at(scanned, @path) returned true }

  if not scanned.is_all_of_file_at(@path) { fail io.error(@path, :changed) }
}
