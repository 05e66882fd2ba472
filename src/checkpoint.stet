// The format of a job's saved progress. It's all one value, so no part of it can be saved or
// restored without the rest.
import bytes { Bytes }
import crc
import ./history { History }
import ./joiner { Joiner }
import ./local_time { ZoneId }
import ./prefix { Prefix }

pub data Counts { assigned: Size = 0, unassigned: Size = 0 }

pub fn Counts.summary(self) -> Text {
  "{@assigned + @unassigned} joined, {@assigned} assigned, {@unassigned} unassigned"
}

// Joining these parts of the inputs wrote this part of the output, and left the joiner like this.
pub data Checkpoint {
  positions: Prefix,
  assignments: Prefix,
  output: Prefix,
  joiner: Joiner,
  counts: Counts,
  zone: ZoneId = ZoneId {},  // A job from before there were zones is in UTC.
}

pub Checkpoint is Bytes { is_saved = true }

// The job was right up to here, and this checkpoint has all that's needed to keep it right.
pub spec fn Checkpoint.sums_up(self, past: History) -> Bool { past.leads_to(@joiner, @counts) }

// One file never mixes two zones. A job that has saved no output can take any.
pub fn Checkpoint.suits(self, zone: ZoneId) -> Bool {
  @output.size == 0 or @zone.checksum == zone.checksum
}

// Where a new job starts.
pub fn beginning() -> Checkpoint {
  claim result.sums_up(History {})
  claim result.positions.size == 0 and result.assignments.size == 0 and result.output == Prefix {}

  Checkpoint {
    positions: Prefix {},
    assignments: Prefix {},
    output: Prefix {},
    joiner: Joiner.new(),
    counts: Counts {},
  }
}

const checksum_size = 8

// The file is the value's bytes, and then their CRC-64.
pub fn encode(checkpoint: Checkpoint) -> List<u8> {
  var saved = bytes.encode(checkpoint)
  checksum = crc.crc64(0, saved)
  saved.put_le64(checksum)
  saved
}

// Returns none if the file is damaged.
pub fn decode(saved: [u8]) -> Checkpoint? {
  body = try saved.slice(0, saved.size - checksum_size)
  if saved.le64(body.size) != crc.crc64(0, body) { return none }
  bytes.try_decode<Checkpoint>(body)
}

pub proof fn reads_back(checkpoint: Checkpoint) { claim decode(encode(checkpoint)) == checkpoint }
