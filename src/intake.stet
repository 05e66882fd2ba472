// Takes in every line of the downloads, and writes their records as a sorted draft.
import io
import ./download { Line }
import ./draft { Draft }
import ./prefix { Prefix }
import ./records { Kind }
import ./row_reader { BadLine }
import ./sorter { Limits, Sorter }

const named_bad_lines = 20

// `first` has those that are named, and `count` counts all of them.
pub data BadLines { first: List<BadLine> = [], count: Size = 0 }

// How many records were read, and what became of them.
pub data Tally { read: Size, written: Size, repeated: Size, without_fix: Size }

pub fn Tally.summary(self, kind: Kind) -> Text {
  "{@read} read, {@written} written" + match kind {
    :assignment => ""
    :position => ", {@repeated} repeated, {@without_fix} without a fix"
  }
}

// What has become of the lines so far.
pub unique type Intake {
  sorter: Sorter,
  read: Size = 0,
  without_fix: Size = 0,
  pub readonly bad: BadLines = BadLines {},
  lines: ProofOnly<List<Line>> = proof_only([]),
}
  claim @read == @lines.count(line => line is not :bad(_))
  claim @without_fix == @lines.count(line => line is :no_fix)
  claim @bad.count == @lines.count(line => line is :bad(_))
  claim @bad.first.size == min(@bad.count, 20)

pub fn Intake.new(work: io.Folder) -> Intake { Intake { sorter: Sorter(work, Limits {}) } }

pub fn Intake.add(edit self, take line: Line) {
  claim @lines == old @lines + [old line]

  // Until a line is bad, each record goes to the sorter, once.
  claim before Sorter.add(_, row) { old line == :row(row) }
  claim Sorter.add.calls.size == Int(old line is :row(_) and old @bad.count == 0)

  @lines = proof_only(@lines + [line])
  match take line {
    :row(row) => {
      @read += 1

      // After a bad line there will be no output, so there's no need to sort.
      if @bad.count == 0 { @sorter.add(row) }
    }
    :no_fix => {
      @read += 1
      @without_fix += 1
    }
    :bad(bad) => {
      @bad.count += 1
      if @bad.first.size < named_bad_lines { @bad.first.push(bad) }
    }
  }
}

// `whole` is all that was written to the draft.
pub data Drafted { tally: Tally, whole: Prefix }

pub fn Intake.write_draft(take self, kind: Kind, work: io.Folder) -> Drafted {
  proved require @bad.count == 0

  claim if succeeds {
    result.tally.read == result.tally.written + result.tally.repeated + result.tally.without_fix
  }

  // The draft is synced after its last record.
  claim if succeeds {
    Draft.finish returned _ and after Draft.add returned _ { Draft.finish returned _ }
  }

  (read, without_fix) = (@read, @without_fix)
  var file = draft.create(work, kind)
  (take @sorter).finish(entry => file.add(entry))
  file.finish(work)
  if read != file.written + file.repeated + without_fix {
    panic("the sorter gives back every record")
  }

  tally = Tally { read, written: file.written, repeated: file.repeated, without_fix }
  Drafted { tally, whole: file.flushed() }
}
