// A work file of sorted records. It's never read after a crash, so it isn't synced.
//
// It's a series of blocks, of which only the last is empty. Each is its size, a CRC-64, and then
// its entries. That checksum covers the file's name and all its entries so far, and the reader is
// told the last one, so no other sorted file can pass for this one.
import bytes { Bytes }
import crc
import io
import ./records { Row }

// `number` counts the records that were read before this one, in any file.
pub data Entry { row: Row, number: Size }

pub Entry is Bytes

pub fn Entry.is_before(self, other: Entry) -> Bool {
  // Records of one kind sort by the collar's bytes, then by the instant, and then as they were
  // read.
  claim if @row is :position(a) and other.row is :position(b) {
    result == ((a.collar, a.time, @number) < (b.collar, b.time, other.number))
  }

  claim if @row is :assignment(a) and other.row is :assignment(b) {
    result == ((a.collar, a.start, @number) < (b.collar, b.start, other.number))
  }

  (key, other_key) = (@row.key(), other.row.key())
  if key == other_key { @number < other.number } else { key.is_before(other_key) }
}

// Roughly what an entry takes in memory, besides its text.
const entry_bytes = 256

pub fn Entry.memory_bytes(self) -> Int {
  entry_bytes + match @row {
    :assignment(it) => it.collar.size + it.paddock.size
    :position(it) => it.collar.size + it.latitude.size + it.longitude.size
  }
}

// A reader holds one block in memory, which is about this much.
const block_bytes = 256 << 10
const header_size = 16

pub unique type SortedWriter {
  file: io.File,
  checksum: u64,
  block: List<Entry> = [],
  held_bytes: Int = 0,
}

pub fn create(folder: io.Folder, name: Str) -> SortedWriter {
  SortedWriter { file: folder.create_new(name, replacing: none), checksum: crc.crc64(0, name) }
}

pub fn SortedWriter.add(edit self, take entry: Entry) {
  @held_bytes += entry.memory_bytes()
  @block.push(entry)
  if @held_bytes >= block_bytes { @write_block() }
}

// Returns the last checksum.
pub fn SortedWriter.finish(take self) -> u64 {
  if not @block.is_empty() { @write_block() }
  @write_block()
  (take @file).close()
  @checksum
}

fn SortedWriter.write_block(edit self) {
  body = bytes.encode(@block)
  @checksum = crc.crc64(@checksum, body)
  @file.add(concat([u64(body.size).le_bytes(), @checksum.le_bytes(), body]))
  @block.clear()
  @held_bytes = 0
}

// `waiting` is the rest of the current block, with the next entry last.
pub unique type SortedReader {
  file: io.File,
  checksum: u64,
  last_checksum: u64,
  at: Int = 0,
  waiting: List<Entry> = [],
}

pub fn open(folder: io.Folder, name: Str, last_checksum: u64) -> SortedReader {
  SortedReader { file: folder.open(name), checksum: crc.crc64(0, name), last_checksum }
}

// Returns none at the end of the file, and then mustn't be called again.
pub fn SortedReader.next(edit self) -> Entry? {
  if @waiting.is_empty() {
    @waiting = @read_block() else fail @file.error(:changed)
    if @waiting.is_empty() and @checksum != @last_checksum { fail @file.error(:changed) }
    @waiting.reverse()
  }

  @waiting.pop()
}

// Returns none if the file was damaged or cut short.
fn SortedReader.read_block(edit self) -> List<Entry>? {
  header = try @file.read_exact(@at, header_size)
  size = try Size.of(try header.le64(0))
  if size > @file.size() { return none }
  body = try @file.read_exact(@at + header_size, size)
  @checksum = crc.crc64(@checksum, body)
  if header.le64(8) != @checksum { return none }
  @at += header_size + size
  bytes.try_decode<List<Entry>>(body)
}
