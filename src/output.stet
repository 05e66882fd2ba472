// Appends one record for each position to the output file.
import csv
import io
import time { Timestamp }
import ./csv_buffer { CsvBuffer }
import ./job_folder { JobFile, JobFolder, leads_to }
import ./local_time { TimeZone, names }
import ./prefix { Prefix }
import ./records { Assignment, Position }

pub type Status = assigned | unassigned

// What's said of a position, whatever the zone. It borrows, since one is made for each position.
pub data Record {
  collar: Str,
  time: Timestamp,
  latitude: Str,
  longitude: Str,
  status: Status,
  paddock: Str?,
  start: Timestamp?,
  expiry: Timestamp?,
}

// The record repeats the position, and then gives the assignment or says that there was none.
pub spec fn Record.reports(self, position: Position, found: Assignment?) -> Bool {
  @collar == position.collar
    and @time == position.time
    and @latitude == position.latitude
    and @longitude == position.longitude
    and match found {
      some(assignment) => @status is :assigned
        and @paddock == assignment.paddock
        and @start == assignment.start
        and @expiry == assignment.expiry
      none => @status is :unassigned and @paddock is none and @start is none and @expiry is none
    }
}

fn record_of(position: Position, found: Assignment?) -> Record {
  Record {
    collar: position.collar,
    time: position.time,
    latitude: position.latitude,
    longitude: position.longitude,
    status: if found is none { :unassigned } else { :assigned },
    paddock: found?.paddock,
    start: found?.start,
    expiry: found?.expiry,
  }
}

// A record as it's written, with its times in the output's zone.
pub data ZonedRecord {
  collar: Str,
  time: Text,
  latitude: Str,
  longitude: Str,
  status: Status,
  paddock: Str?,
  start: Text?,
  expiry: Text?,
}

ZonedRecord is csv.Csv

pub spec fn ZonedRecord.writes(self, record: Record, zone: TimeZone) -> Bool {
  @collar == record.collar
    and zone.shows(@time, record.time)
    and @latitude == record.latitude
    and @longitude == record.longitude
    and @status == record.status
    and @paddock == record.paddock
    and shows_if_any(zone, @start, record.start)
    and shows_if_any(zone, @expiry, record.expiry)
}

spec fn shows_if_any(zone: TimeZone, cell: Text?, instant: Timestamp?) -> Bool {
  given = instant else return cell is none
  cell is some(text) and zone.shows(text, given)
}

// Whatever the zone, each time that's written is the instant that the input gave.
pub proof fn no_time_is_moved(zoned: ZonedRecord, record: Record, zone: TimeZone) {
  require zoned.writes(record, zone)

  claim names(zoned.time, record.time)
  claim if record.start is some(start) { zoned.start is some(text) and names(text, start) }
  claim if record.expiry is some(expiry) { zoned.expiry is some(text) and names(text, expiry) }
}

// So a resumed job writes the same lines, as long as it keeps its zone.
pub proof fn a_record_is_written_one_way(
  first: ZonedRecord,
  second: ZonedRecord,
  record: Record,
  zone: TimeZone,
) {
  require first.writes(record, zone) and second.writes(record, zone)

  claim first == second
}

fn in_zone(record: Record, zone: TimeZone) -> ZonedRecord {
  ZonedRecord {
    collar: record.collar,
    time: zone.format(record.time),
    latitude: record.latitude,
    longitude: record.longitude,
    status: record.status,
    paddock: record.paddock,
    start: record.start.map(start => zone.format(start)),
    expiry: record.expiry.map(expiry => zone.format(expiry)),
  }
}

// The file is missing, or doesn't have the records that the checkpoint counts.
pub data OutputChanged { file: Text }

pub unique type Output {
  file: io.File,
  buffer: CsvBuffer,
  pub readonly zone: TimeZone,

  // Every record that this run has given to the CSV writer.
  pub readonly appended: ProofOnly<List<Record>> = proof_only([]),
}
  claim every method except [append] { @appended == old @appended }
  claim every method { identical(@zone, old @zone) }

// Opens the file to append after `kept`, which is empty for a new job. Whatever follows that part
// was written after the last checkpoint, so it's cut off, and the join will write it again.
pub fn open(folder: JobFolder, kept: Prefix, zone: TimeZone) -> Output {
  claim never uses files except [
    open_to_check,
    Prefix.is_start_of,
    JobFolder.follow,
    io.Folder.open_to_write,
    io.File.resize,
  ]

  claim if succeeds { result.flushed() == kept and result.appended.is_empty() }
  claim if succeeds { identical(result.zone, zone) }

  // The file is cut to exactly that part, and isn't touched until that part has passed its check.
  claim if succeeds {
    (any io.Folder.open_to_write returned opened { opened.name == result.file.name })
      and any io.File.resize(file, size) returned _ {
        file.name == result.file.name and size == kept.size
      }
  }

  claim before io.File.resize(_, size) { size == kept.size }
  claim before open_to_check(_, file) { file is :partial }
  claim before io.Folder.open_to_write(_, name, _, _, _) {
    leads_to(:partial, name) and (kept.size == 0 or Prefix.is_start_of(kept, _) returned true)
  }

  // Only a new file gets a header.
  claim if succeeds {
    csv.Writer.write_header.calls.size == if kept.size == 0 { 1 } else { 0 }
  }

  if kept.size > 0 and not kept.is_start_of(open_to_check(folder, :partial)) {
    fail OutputChanged { file: folder.name_of(:partial) }
  }

  file = folder.opened.open_to_write(folder.follow(:partial))
  file.resize(kept.size)
  Output { file, buffer: csv_buffer.following<ZonedRecord>(kept), zone }
}

// Fails unless the file is exactly `whole`.
pub fn verify(folder: JobFolder, file: JobFile, whole: Prefix) {
  claim never uses files except [open_to_check, Prefix.is_all_of]
  claim before open_to_check(_, opening) { opening == file }
  claim if succeeds { Prefix.is_all_of(whole, _) returned true }

  if not whole.is_all_of(open_to_check(folder, file)) {
    fail OutputChanged { file: folder.name_of(file) }
  }
}

fn open_to_check(folder: JobFolder, file: JobFile) -> io.File {
  claim before io.Folder.open(_, name) { leads_to(file, name) }

  folder.opened.open(folder.follow(file)) catch io.Error {
    reason: :missing | :is_folder | :not_file,
    ..,
  } {
    fail OutputChanged { file: folder.name_of(file) }
  }
}

pub fn Output.append(edit self, position: Position, found: Assignment?) {
  // It writes exactly one record, which has this position and this answer.
  claim csv.Writer.write_record.calls.size == 1
  claim @appended.last() is some(record)
    and record.reports(position, found)
    and @appended == old @appended + [record]

  claim last csv.Writer.write_record<ZonedRecord>(_, zoned) returned _
    and @appended.last() is some(record)
    and zoned.writes(record, @zone)

  record = record_of(position, found)
  @buffer.add(in_zone(record, @zone))
  @appended = proof_only(@appended + [record])
  if @buffer.is_full() { @flush() }
}

// All that has been written to the file.
pub fn Output.flushed(self) -> Prefix { @buffer.drained }

fn Output.flush(edit self) {
  // All the waiting text goes straight after what was written, once, and is counted.
  claim before io.File.write_at(_, at, text) {
    at == (old self).flushed().size and text == (old self).buffer.waiting()
  }

  claim if succeeds {
    io.File.write_at.calls.size == 1
      and io.File.write_at returned _
      and @flushed().extends((old self).flushed(), (old self).buffer.waiting())
      and @buffer.waiting() == ""
  }

  end = @flushed().size
  @file.write_at(end, @buffer.drain())
}

// Makes every record so far durable, and returns the part of the file that they fill.
pub fn Output.sync(edit self) -> Prefix {
  claim if succeeds {
    Output.flush returned _ and io.File.sync returned _ and result == @flushed()
  }

  claim before io.File.write_at(_, _, _) { not io.File.sync called }

  @flush()
  @file.sync()
  @flushed()
}
