# collars

Matches each livestock collar position to the paddock assignment that was in force at the time. It
streams through two sorted CSV files and appends one record for each position. If it's killed or the
power fails, run the same command again: it goes on from its last checkpoint, and the finished file
is the same as if it had never stopped. `prepare` makes those two files from raw downloads.

## Try it
Build it with `stet build -o tmp/collars`, and then:

```sh
cat > tmp/positions.csv <<END
collar,time,latitude,longitude
C1,2027-01-02T09:00:00Z,-43.52,172.62
C1,2027-01-02T12:00:00Z,-43.53,172.63
C2,2027-01-02T09:00:00Z,-43.55,172.65
END
cat > tmp/assignments.csv <<END
collar,start,expiry,paddock
C1,2027-01-01T00:00:00Z,2027-02-01T00:00:00Z,North
C1,2027-01-02T08:00:00Z,2027-01-02T12:00:00Z,Yard
END
tmp/collars join --positions tmp/positions.csv --assignments tmp/assignments.csv --job tmp/january
tmp/collars status --job tmp/january
cat tmp/january/matches.csv
```
```text
finished: 3 joined, 2 assigned, 1 unassigned
finished: 3 joined, 2 assigned, 1 unassigned
collar,time,latitude,longitude,status,paddock,start,expiry
C1,2027-01-02T09:00:00Z,-43.52,172.62,assigned,Yard,2027-01-02T08:00:00Z,2027-01-02T12:00:00Z
C1,2027-01-02T12:00:00Z,-43.53,172.63,assigned,North,2027-01-01T00:00:00Z,2027-02-01T00:00:00Z
C2,2027-01-02T09:00:00Z,-43.55,172.65,unassigned,,,
```

## From downloads to matches
Collars give a file a day, in time order, with overlaps and rows that have no fix. Prepare each kind
of file, and then join the two results:

```sh
cat > tmp/sat.csv <<END
collar,time,latitude,longitude,battery
9,2027-04-04T02:30:00+13:00,-43.52,172.62,87
10,2027-04-04T02:30:00+13:00,-43.55,172.65,91
9,2027-04-04T02:10:00+12:00,-43.53,172.63,87
10,2027-04-04T02:10:00+12:00,,,91
END
cat > tmp/sun.csv <<END
time,collar,longitude,latitude
2027-04-03T14:10:00Z,9,172.63,-43.53
END
cat > tmp/plan.csv <<END
collar,start,expiry,paddock
9,2027-04-03T14:00:00Z,2027-04-03T15:00:00Z,Yard
10,2027-04-01T00:00:00Z,2027-05-01T00:00:00Z,North
END
tmp/collars prepare positions --into tmp/april-p.csv tmp/sat.csv tmp/sun.csv
tmp/collars prepare assignments --into tmp/april-a.csv tmp/plan.csv
tmp/collars join --positions tmp/april-p.csv --assignments tmp/april-a.csv --job tmp/april
cat tmp/april/matches.csv
```
```text
prepared: 5 read, 3 written, 1 repeated, 1 without a fix
prepared: 2 read, 2 written
finished: 3 joined, 2 assigned, 1 unassigned
collar,time,latitude,longitude,status,paddock,start,expiry
10,2027-04-03T13:30:00Z,-43.55,172.65,assigned,North,2027-04-01T00:00:00Z,2027-05-01T00:00:00Z
9,2027-04-03T13:30:00Z,-43.52,172.62,unassigned,,,
9,2027-04-03T14:10:00Z,-43.53,172.63,assigned,Yard,2027-04-03T14:00:00Z,2027-04-03T15:00:00Z
```

- Each file has its own header, and its lines are judged as `join` judges them, but may be in any
  order. A line of only commas is blank. Other columns are dropped, and times are written in UTC.
- A position whose latitude and longitude are both empty has no fix, and is left out. So is one with
  the same collar, instant and coordinates, as written, as an earlier one. No assignment is left out.
- Records that tie keep their order: the earlier file on the command line, and then the earlier line.
  The later assignment wins a tie, so **name a file of corrections last**.
- An OUT that's already there is never changed. To take in another day, prepare into a new name.
- Work files go in the folder `OUT.preparing`, which is removed at the end. After a kill, OUT is absent
  or whole, and the same command clears that folder and starts over.
- If another program damages a work file, there's no new OUT, and the exit code is 2. If it moves the
  work folder, the run goes on there, and leaves that folder for you to remove.

| Exit code | Meaning for `prepare` |
|-|-|
| 0 | OUT is written, or was already exactly this. Each file whose last line has no ending is warned of. |
| 1 | There are bad lines. The first 20 are named, and all are counted. |
| 2 | An option is wrong, a file can't be read or written, an input, a work file or OUT changed during this run, an input is OUT, or OUT is there with other contents. |
| 4 | Another run is preparing OUT. |

Ten million positions in 2,000 files (460 MB) took about 15 seconds and 30 MB of memory, and 30 million
in one file took a minute and no more memory. It grows only with very long lines, and with the
different positions at one collar and instant: a million of those took 100 MB. Leave free disk space
of two or three times the inputs' size.

## In your own time
`matches.csv` is in UTC, whatever the computer's own zone is. For local times, give `join` a name from
the IANA time zone database, such as `Pacific/Auckland` or `America/Denver`:

```sh
tmp/collars join --positions tmp/april-p.csv --assignments tmp/april-a.csv --job tmp/april-nz \
  --zone Pacific/Auckland
cat tmp/april-nz/matches.csv
```
```text
finished: 3 joined, 2 assigned, 1 unassigned
collar,time,latitude,longitude,status,paddock,start,expiry
10,2027-04-04T02:30:00+13:00,-43.55,172.65,assigned,North,2027-04-01T13:00:00+13:00,2027-05-01T12:00:00+12:00
9,2027-04-04T02:30:00+13:00,-43.52,172.62,unassigned,,,
9,2027-04-04T02:10:00+12:00,-43.53,172.63,assigned,Yard,2027-04-04T02:00:00+12:00,2027-04-04T03:00:00+12:00
```

- Each time has the offset of its own instant, and zero is `Z`. It stays in UTC if that offset isn't
  whole minutes, as before standard time, or if its local year would be outside 0 to 9999.
- The zone is only for the output. Every time in an input still needs its own `Z` or offset.
- A job keeps its zone, so **give the same `--zone` when you run it again**. For another zone, use a new
  job folder.
- The database (release 2026f) is built into the program. If a country changes its clocks after that,
  build it again with a newer Stet.

## Inputs and ties
Both files are UTF-8 CSV with a header, and one record on each line. Times are RFC 3339, with `Z` or
an offset. `join` needs each file sorted by collar, comparing bytes (so `C10` comes before `C2`), and
then by `time` or `start`. A collar or a paddock can't begin or end with a space, a tab or a no-break
space. Nor can it have a hidden character anywhere: U+0000 to U+001F other than a tab, U+007F, U+200B
or U+FEFF. **Other look-alike names aren't noticed.** `C1` with a Cyrillic `С`, or with another
invisible character such as U+2060, is another collar.

- An assignment is in force at its start, and no longer at its expiry.
- Of those in force, the one that started last wins.
- Of those that started together, the one on the later line wins.
- Positions with the same collar and time each get a record, in the file's order.

A last line with no ending is accepted, but `join` warns of it when it finishes, since the file may
have been cut short. If it was, join the whole file in a new job folder. A cut between two lines can't
be noticed.

## Stopping and resuming
The job's folder holds `checkpoint` and `matches.csv.partial`, which becomes `matches.csv` only when
the job is finished. After every 100,000 input records (`--save-every N`), the output is synced. Then
one atomic save records the place in both inputs, the output's length, a checksum of each of those
three parts, the zone, and the assignments that can still apply. A resumed run checks all three and the
zone, and cuts off any output that came after the checkpoint. Both inputs and the whole output are read
back and checked once more before the output is renamed.

If a job's folder is renamed during a run, that run finishes in the renamed folder, unless an input moved
with it, and a new job can take the old name. No option may be given twice: to join several files of one
kind, `prepare` them first.

| Exit code | Meaning for `join` and `status` |
|-|-|
| 0 | The job is finished, or `status` has answered. |
| 1 | A line is bad or out of order. Mend it, and run the command again. |
| 2 | An option is wrong, the zone is unknown, a file can't be read or written, an input changed during this run, or `status` found no job. |
| 3 | What was already joined or the job's zone has changed, or the job is damaged or its output is missing. Put it back, or use a new folder. |
| 4 | Another run has this job. |

Ten million positions (480 MB in, 1 GB out) took about 8 seconds and under 15 MB of memory. Memory
grows only with the longest line, and with how many of one collar's assignments overlap. With `--zone`,
such a run took about 6% longer.

## What's proved, and what's tested
The proofs are about records. They start at each record that the CSV reader gives, and stop at each
one that's handed to the CSV writer, and at the calls that write, sync and rename files. They don't
cover another program that changes those files during a run. Checksums catch that, with these limits:
- If the draft is replaced in the instant between its last check and its rename, the other file becomes
  OUT. `prepare` then exits with 2, and leaves that file for you to remove. A draft that's only edited
  in that instant is removed, unless the run is killed first.
- A change to OUT or to a job's output that comes during or after its last check may go unnoticed. A
  later `status` finds one in `matches.csv`.
- A run's folder is the one that had the name when the run opened it, just after starting. If the name
  has passed to another job by then, this is just one more run of that job.
- Two jobs that share a file by a hard link, as after `cp -l`, can still change it for each other.
  And `prepare` clears `OUT.preparing` even if a stopped or finished job is in there.

### Joining
Proved, for every input:
- Each position that's taken gets exactly one record, in order. It repeats the position, and has the
  paddock, start and expiry of the most recently started assignment in force, with ties as above, or
  says `unassigned` if there's none. No assignment that's read later could have changed that answer.
  So no record names one that has expired, hasn't started or is another collar's.
- The counts that a join saves and returns are those of these records.
- Both of those rules hold in a new job, and from each checkpoint to the next (src/history.stet). So the
  same positions and assignments give the same records, wherever the job was stopped, and in any zone.
- Each time in a record is written as text that reads back as the same instant, to the nanosecond, and
  the zone changes no other cell. The offset is the one that the zone's rules give for that instant,
  or zero if that isn't whole minutes or the local year would be outside 0 to 9999.
- A job keeps its zone. What's proved is that a run writes all its records in one zone, and only
  accepts a job with saved output if the saved zone has the same checksum as its own. That other rules
  give another checksum is only tested.
- Once an input is open, no row is skipped, even a bad one, and the two files are read together in
  order of collar and time.
- Sorted files are never refused as out of order. That's proved for a new job, and only tested for a
  resumed one.
- No record is joined until its collar and its paddock have passed the checks for stray spaces and
  hidden characters.
- The place in both inputs, the assignments that can still apply, the counts and the output's length
  are saved together, and read back exactly. Each place is just after the last record joined, and the
  output is synced before its length is saved.
- A run restores all of those from one checkpoint, and cuts the output to the saved length. It only
  starts from the beginning if there's no checkpoint.
- The output is only named `matches.csv` after a save with both inputs at their ends, and after the
  checks of all three files have passed.
- `status` only calls a job unfinished if it saw `matches.csv.partial`.
- A join makes or opens one folder, once. It makes every other change through that, and none by a path.

Only tested:
- Reading and writing CSV, with its headers and coordinates, reading times, and what the commands print.
  The whole join, from files to output, is compared with two plain joins. Drawn inputs are cut short, to
  try the warning.
- That NAME finds the right rules, that they give the right offsets, and that an unknown one changes
  nothing. Times worked out by hand are tried around clock changes, and so are drawn inputs, stopped
  after every record. Jobs are also run again in another zone, after faults and kills, and in a race.
- Which names have a stray space or a hidden character, and that jobs saved before those checks still
  open.
- That an input is opened at the right record: its first, or the one that was waiting at the saved
  place. And that the output's saved length has just the records counted. The proofs above need both
  for a job to give the right file. Drawn inputs are stopped and resumed after every record.
- What the disk holds after a crash. Simulations try kills, power cuts and disk failures at the file
  operations, on fixed and drawn inputs, and on an output that's flushed between checkpoints.
  test/kill.py kills the real program up to 34 times, and test/large.sh resumes a job that holds
  900,000 assignments.
- That `status` calls an output missing, or a folder no job, only when that's so. It's tried at each
  file operation of a join, after a kill or a power cut there, and while a job moves on under it.
- That an open folder stays the same one when it's moved. That's tried before each file operation of
  `join` and `status`, and test/moved.py does it to the built program.
- That each option of each command is refused if it's given twice.
- That the lock keeps a second run out, that changed or damaged files are noticed, how often progress
  is saved, and that a join comes to an end. Inputs are changed before each file operation of a run,
  and gain a record between runs.

Checked on every run: that the inputs are sorted, and their values are in range. Before each save, that
they're still the same files, with the same sizes and times. On resuming and before the rename, the
checksums of both inputs and the output. Those are CRC-64, which catches accidents and not forgery.

### Preparing
`prepare` sorts the records in work files, writes them to a draft, and renames the draft to OUT.

Proved, for every input:
- Each line that's taken in is counted as a record, as one with no fix, or as bad. Until one is bad,
  each record is handed to the sorter once, and no draft is written if any was bad.
- After sorting, a position is left out exactly when the same one came before it, and no assignment is
  left out or moved. Each record that's kept is handed to the CSV writer once. The counts of those
  written and those repeated are exact.
- Records are compared by the collar's bytes, then the instant, and then their number in reading order.
- OUT is only made by a rename that replaces nothing, after the draft's last record has been synced, and
  the draft has passed its check. A run only succeeds after that rename, or after the comparison with an
  existing OUT has passed, and once OUT has passed its own check.
- Apart from keeping the work folder, it only writes to files that it has just created, and only removes
  an OUT after its own rename. That folder isn't cleared until every input has passed the check that it's
  somewhere else.

Checked on every run, before OUT gets its name: that the sorter gives its records in that order, that
the records read equal those written, repeated and without a fix, the checksums of the sorter's files,
and that every input is still the same file, with the same size, time and checksum. Then the draft is
read back, and has to have the size and checksum of what was written. So does OUT, last of all.

Only tested:
- That every line is taken in, and which are blank, bad or without a fix. Drawn, damaged lines are
  compared with what `join` says of them.
- That the sorter numbers records as they were read, and gives back the very ones that it was given.
  It's compared with a plain sort, with runs of a few records and several rounds of merging.
- The whole command, against a plain version on drawn downloads: that `join` accepts OUT, and picks the
  paddock that the unsorted lines give. Also the comparison with an existing OUT, and what's printed.
- What the disk holds after a kill, a power cut or a disk failure at each file operation. Before each of
  them, too, an input or a work file is changed, the work folder is moved, OUT appears, or a second run
  starts. Three runs also race for the lock.
- That work files stay in their folder, and that clearing it removes nothing else.
- The built program: test/prepare.py kills it over 2,000 downloads, slow/prepare.sh does that with ten
  million positions, test/moved.py damages its draft and moves its folder, and test/places.sh tries links
  and other folders. Memory was measured by hand.
