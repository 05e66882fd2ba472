// What another program may do to a command's files, and ways to do it partway through a run.
import file_details
import sim
import system
import server/scenarios { CommandResult, main_host, run_command, write_file }

// Runs the command, and calls `meddle` with its process just before that file operation. The second
// result is none if the command ended first.
fn pause_at<T: Owned>(
  command: Str,
  operation: Int,
  meddle: concurrent fn(Int) -> T,
) -> (CommandResult, T?) {
  sim.pause_at_file_operation(operation, 1m, () => run_command(command), meddle)
}

// Tries the test with `meddle` before each of the command's file operations in turn, and with no
// meddling at all. The command has to make fewer than `limit` of them, so that none is left out.
pub fn meddle_anywhere<T: Owned>(
  command: Str,
  limit: Int,
  meddle: concurrent fn(Pause) -> T,
) -> (CommandResult, T?) {
  operation = each(1..=limit)
  (result, meddled) = pause_at(command, operation, process => meddle(Pause { operation, process }))
  if operation == limit { expect meddled is none }
  (result, meddled)
}

// The first operation is 1, and `process` is what `sim.kill` takes.
pub data Pause { operation: Int, process: Int }

// Calls `meddle` at one chosen moment. If the command's file operations change, so that
// `is_the_moment` fails, change `operation` to suit.
pub fn meddle_at(
  command: Str,
  operation: Int,
  is_the_moment: concurrent fn() -> Bool,
  meddle: concurrent fn(),
) -> CommandResult {
  (result, meddled) = pause_at(command, operation, _ => {
    expect is_the_moment()
    meddle()
  })

  expect meddled is not none
  result
}

// How many files a paused run has open, besides its folder and the lock on that.
pub fn open_files() -> Int { main_host().edit_disk(disk => disk.open_count()) - 2 }

// Ways for another program to change a file.
pub type Edit =
  | rewrite     // in place, as `cp` does
  | replace     // with a new file of the same name, as `sed -i` and most editors do
  | keep_times  // in place, and leaving its size and time as they were

pub fn Edit.apply(self, name: Str, contents: [u8]) {
  match self {
    :rewrite => write_file(name, contents)
    :replace => {
      write_file("new", contents)
      move("new", name)
    }
    :keep_times => main_host().edit_disk(disk => { disk.files[name] = copy contents })
  }
}

// Renames a file or a folder, as `mv` does.
pub fn move(from: Str, to: Str) {
  main_host().edit_disk(disk => {
    with Fs = edit disk {
      expect Fs.rename(:path(system.any_path(from)), :path(system.any_path(to))) is :done
    }
  })
}

pub fn make_link(name: Str, to: Str) {
  main_host().run_function(() => {
    file_details.make_symlink(system.any_path(to), system.any_path(name))
  })
}

pub fn stopped_by_edit(name: Str) -> CommandResult {
  CommandResult { exit_code: 2, stderr: "collars: {name}: it has changed since it was read\n" }
}
