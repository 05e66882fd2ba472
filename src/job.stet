// A job is a folder that holds one join's output. The output gets its final name only once it's
// whole.
import io
import ./checkpoint { Counts }
import ./merge
import ./output

const partial_name = "matches.csv.partial"
const finished_name = "matches.csv"

pub fn run(positions: Path, assignments: Path, folder: Path) -> Counts {
  var merging = merge.open(positions, assignments)
  io.make_folders(folder)
  var out = output.create("{folder}/{partial_name}")
  while not merging.is_done() { merging.step(edit out) }
  out.sync()
  io.rename_new("{folder}/{partial_name}", "{folder}/{finished_name}")
  merging.counts
}
