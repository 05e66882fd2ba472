// A job's folder, which a command opens just once. Its files are only reached through that, since
// the folder may be moved, and its path may then come to name another job.
import file_details
import io
import system

pub table JobFile | file_name: Literal {
  checkpoint      | "checkpoint"
  partial         | "matches.csv.partial"
  finished        | "matches.csv"
}

pub fn JobFile.path_in(self, folder: Path) -> Path { "{folder}/{@file_name}" }

pub type JobFolder { path: Path, pub readonly opened: io.Folder }

pub fn open_to_read(path: Path) -> JobFolder {
  JobFolder { path, opened: io.Folder.open_to_read(path) }
}

pub fn open_or_create(path: Path) -> JobFolder {
  JobFolder { path, opened: io.Folder.open_or_create(path) }
}

pub fn JobFolder.has(self, file: JobFile) -> Bool { @opened.exists(file.file_name) }

// For a message.
pub fn JobFolder.name_of(self, file: JobFile) -> Text { file.path_in(@path).display() }

// Returns the name to read or write the file by. A user may have made a job's file a symbolic link
// to another in its folder, and that job has to work. But an open folder follows no link, so this
// finds the name that it leads to. A link that leaves the folder is denied.
pub fn JobFolder.follow(self, file: JobFile) -> Text {
  claim if succeeds and result != file.file_name {
    any io.Folder.stat(_, name) returned found { name == file.file_name and found?.kind == :link }
  }

  if @opened.stat(file.file_name)?.kind != :link { return file.file_name }
  target = io.real_path(file.path_in(@path)) catch io.Error { reason: :missing, .. } {
    system.decode_file_name(file_details.link_target_in(@opened, file.file_name))
  }

  @path.relative_path_of(target) catch _ { fail @opened.error(file.file_name, :denied) }
}

// The name is what `follow` has given for this file.
pub spec fn leads_to(file: JobFile, name: Str) -> Bool {
  any JobFolder.follow(_, asked) returned target { asked == file and target == name }
}
