// Sorts any number of records in a fixed amount of memory. Each batch is sorted and written as a
// file, and then those files are merged. Records that tie keep their order, since each carries its
// number.
import io
import ./records { Row }
import ./sorted_file { Entry, SortedReader }

pub data Limits {
  batch_bytes: Int = 32 << 20,
  open_files: Int = 64,  // how many files are merged at once
} where open_files >= 2

pub unique type Sorter {
  folder: read io.Folder,
  limits: Limits,
  pub readonly count: Size = 0,
  batch: List<Entry> = [],
  held_bytes: Int = 0,

  // The last checksum of each file, by its number. Those before `first_file` have been removed.
  checksums: List<u64> = [],
  first_file: Size = 0,
}

// Its files go in `folder`, which has to be empty.
pub fn Sorter.new(folder: io.Folder, limits: Limits) -> Sorter { Sorter { folder, limits } }

pub fn Sorter.add(edit self, take row: Row) {
  entry = Entry { row, number: @count }
  @count += 1
  @held_bytes += entry.memory_bytes()
  @batch.push(entry)
  if @held_bytes >= @limits.batch_bytes { @write_batch() }
}

// Passes on every entry, in order.
pub fn Sorter.finish<E>(take self, handle: fn(take Entry) fails E | io.Error) {
  @write_batch()
  while @files_on_disk() > @limits.open_files {
    // It merges no more files than it has to, so most records are only written once.
    excess = @files_on_disk() - @limits.open_files
    var file = sorted_file.create(@folder, file_name(@checksums.size))
    @merge_oldest(min(excess + 1, @limits.open_files), entry => file.add(entry))
    @checksums.push(file.finish())
  }

  @merge_oldest(@files_on_disk(), handle)
}

fn Sorter.files_on_disk(self) -> Int { @checksums.size - @first_file }

// A user sees this name if the file is damaged.
fn file_name(number: Size) -> Text { "run-{number}" }

fn Sorter.write_batch(edit self) {
  var batch = replace(edit @batch, [])
  batch.sort_with(Entry.is_before)
  var file = sorted_file.create(@folder, file_name(@checksums.size))
  for entry in take batch { file.add(entry) }
  @checksums.push(file.finish())
  @held_bytes = 0
}

// The first entry that's left in one of the files.
data Head { entry: Entry, source: Size }

fn Head.is_before(self, other: Head) -> Bool { @entry.is_before(other.entry) }

// Passes on the entries of the `count` oldest files, in order, and then removes those files.
fn Sorter.merge_oldest<E>(edit self, count: Int, handle: fn(take Entry) fails E | io.Error) {
  var sources = List<SortedReader>(), heads = Heap<Head>()
  for source in 0..count {
    number = @first_file + source
    sources.push(sorted_file.open(@folder, file_name(number), @checksums[number]))
    if sources[source].next() is some(entry) { heads.push(Head { entry, source }, Head.is_before) }
  }

  while heads.pop(Head.is_before) is some(first) {
    source = first.source
    handle(first.entry)
    if sources[source].next() is some(entry) { heads.push(Head { entry, source }, Head.is_before) }
  }

  sources.clear()
  for _ in 0..count { @remove_oldest() }
}

fn Sorter.remove_oldest(edit self) {
  @folder.remove(file_name(@first_file), durable: false)
  @first_file += 1
}
