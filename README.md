# collars

`collars` tells a rancher which paddock each animal was assigned to whenever its tracking collar
reported a position. It has three commands:

- `join` reads a sorted CSV file of positions and one of assignments, and writes one record for each
  position. It keeps its output and its progress in a folder, which is called a job. If it's killed or
  the power fails, run the same command again. The finished file is the same as if it had never stopped.
- `status` says how far a job has got.
- `prepare` makes each of the two sorted files from raw downloads.

## Try it
Build it with `stet build -o tmp/collars`, and then:

```sh
cat > tmp/positions.csv <<END
collar,time,latitude,longitude
C1,2027-01-02T09:00:00Z,-43.52,172.62
C1,2027-01-02T12:00:00Z,-43.53,172.63
C2,2027-01-02T09:00:00Z,-43.55,172.65
END
cat > tmp/assignments.csv <<END
collar,start,expiry,paddock
C1,2027-01-01T00:00:00Z,2027-02-01T00:00:00Z,North
C1,2027-01-02T08:00:00Z,2027-01-02T12:00:00Z,Yard
END
tmp/collars join --positions tmp/positions.csv --assignments tmp/assignments.csv --job tmp/january
tmp/collars status --job tmp/january
cat tmp/january/matches.csv
```
```text
finished: 3 joined, 2 assigned, 1 unassigned
finished: 3 joined, 2 assigned, 1 unassigned
collar,time,latitude,longitude,status,paddock,start,expiry
C1,2027-01-02T09:00:00Z,-43.52,172.62,assigned,Yard,2027-01-02T08:00:00Z,2027-01-02T12:00:00Z
C1,2027-01-02T12:00:00Z,-43.53,172.63,assigned,North,2027-01-01T00:00:00Z,2027-02-01T00:00:00Z
C2,2027-01-02T09:00:00Z,-43.55,172.65,unassigned,,,
```

## From downloads to matches
Collars give a file a day, in time order, with overlaps and rows that have no fix. Prepare each kind
of file, and then join the two results. The file that `--into` names is called OUT below.

```sh
cat > tmp/sat.csv <<END
collar,time,latitude,longitude,battery
9,2027-04-04T02:30:00+13:00,-43.52,172.62,87
10,2027-04-04T02:30:00+13:00,-43.55,172.65,91
9,2027-04-04T02:10:00+12:00,-43.53,172.63,87
10,2027-04-04T02:10:00+12:00,,,91
END
cat > tmp/sun.csv <<END
time,collar,longitude,latitude
2027-04-03T14:10:00Z,9,172.63,-43.53
END
cat > tmp/plan.csv <<END
collar,start,expiry,paddock
9,2027-04-03T14:00:00Z,2027-04-03T15:00:00Z,Yard
10,2027-04-01T00:00:00Z,2027-05-01T00:00:00Z,North
END
tmp/collars prepare positions --into tmp/april-p.csv tmp/sat.csv tmp/sun.csv
tmp/collars prepare assignments --into tmp/april-a.csv tmp/plan.csv
tmp/collars join --positions tmp/april-p.csv --assignments tmp/april-a.csv --job tmp/april
cat tmp/april/matches.csv
```
```text
prepared: 5 read, 3 written, 1 repeated, 1 without a fix
prepared: 2 read, 2 written
finished: 3 joined, 2 assigned, 1 unassigned
collar,time,latitude,longitude,status,paddock,start,expiry
10,2027-04-03T13:30:00Z,-43.55,172.65,assigned,North,2027-04-01T00:00:00Z,2027-05-01T00:00:00Z
9,2027-04-03T13:30:00Z,-43.52,172.62,unassigned,,,
9,2027-04-03T14:10:00Z,-43.53,172.63,assigned,Yard,2027-04-03T14:00:00Z,2027-04-03T15:00:00Z
```

- Each file has its own header, and its lines are judged as `join` judges them, but may be in any
  order. A line of only commas is blank. Other columns are dropped, and times are written in UTC.
- A position whose latitude and longitude are both empty has no fix, and is left out. So is one with
  the same collar, instant and coordinates, as written, as an earlier one. No assignment is left out.
- Records that tie keep their order: the earlier file on the command line, and then the earlier line.
  The later assignment wins a tie, so **name a file of corrections last**. A correction wins a tie, but
  it can't shorten an earlier assignment, which applies again once the correction has expired.
- An OUT that's already there is never changed. To take in another day, prepare into a new name.
- Work files go in the folder `OUT.preparing`, which is removed at the end. After a kill, OUT is absent
  or whole, and the same command clears that folder and starts over.
- If another program damages a work file, there's no new OUT, and the exit code is 2. If it moves the
  work folder, the run goes on there, and leaves that folder for you to remove.

| Exit code | Meaning for `prepare` |
|-|-|
| 0 | OUT is written, or was already exactly this. Each file whose last line has no ending is warned of. |
| 1 | There are bad lines. The first 20 are named, and all are counted. |
| 2 | An option is wrong, a file can't be read or written, an input, a work file or OUT changed during this run, an input is OUT, or OUT is there with other contents. |
| 4 | Another run is preparing OUT. |

Ten million positions in 2,000 files (460 MB) took about 15 seconds and 30 MB of memory, and 30 million
in one file took a minute and no more memory. It grows only with very long lines, and with the
different positions at one collar and instant: a million of those took 100 MB. Leave free disk space
of two or three times the inputs' size.

## In your own time
`matches.csv` is in UTC, whatever the computer's own zone is. For local times, give `join` a name from
the IANA time zone database, such as `Pacific/Auckland` or `America/Denver`:

```sh
tmp/collars join --positions tmp/april-p.csv --assignments tmp/april-a.csv --job tmp/april-nz \
  --zone Pacific/Auckland
cat tmp/april-nz/matches.csv
```
```text
finished: 3 joined, 2 assigned, 1 unassigned
collar,time,latitude,longitude,status,paddock,start,expiry
10,2027-04-04T02:30:00+13:00,-43.55,172.65,assigned,North,2027-04-01T13:00:00+13:00,2027-05-01T12:00:00+12:00
9,2027-04-04T02:30:00+13:00,-43.52,172.62,unassigned,,,
9,2027-04-04T02:10:00+12:00,-43.53,172.63,assigned,Yard,2027-04-04T02:00:00+12:00,2027-04-04T03:00:00+12:00
```

- Each time has the offset of its own instant, and zero is `Z`. It stays in UTC if that offset isn't
  whole minutes, as before standard time, or if its local year would be outside 0 to 9999.
- The zone is only for the output. Every time in an input still needs its own `Z` or offset.
- A job keeps its zone, so **give the same `--zone` when you run it again**. For another zone, use a new
  job folder.
- The database (release 2026f) is built into the program. If a country changes its clocks after that,
  build it again with a newer Stet.

## Inputs and ties
Both files are UTF-8 CSV with a header, and one record on each line. Times are RFC 3339, with `Z` or
an offset. `join` needs each file sorted by collar, comparing bytes (so `C10` comes before `C2`), and
then by `time` or `start`. A collar or a paddock can't begin or end with a space, a tab or a no-break
space. Nor can it have a hidden character anywhere: U+0000 to U+001F other than a tab, U+007F, U+200B
or U+FEFF. **Other look-alike names aren't noticed.** `C1` with a Cyrillic `С`, or with another
invisible character such as U+2060, is another collar.

- An assignment is in force at its start, and no longer at its expiry. Nothing else ends it, not even a
  later one with the same start.
- Of those in force, the one that started last wins.
- Of those that started together, the one on the later line wins.
- Positions with the same collar and time each get a record, in the file's order.

A last line with no ending is accepted, but `join` warns of it when it finishes, since the file may
have been cut short. If it was, join the whole file in a new job folder. A cut between two lines can't
be noticed.

## Stopping and resuming
The job's folder holds `checkpoint` and `matches.csv.partial`, which becomes `matches.csv` only when
the job is finished. After every 100,000 input records (`--save-every N`), the output is synced. Then
one atomic save records the place in both inputs, the output's length, a checksum of each of those
three parts, the zone, and the assignments that can still apply. A resumed run checks all three and the
zone, and cuts off any output that came after the checkpoint. Both inputs and the whole output are read
back and checked once more before the output is renamed.

If a job's folder is renamed during a run, that run finishes in the renamed folder, unless an input moved
with it, and a new job can take the old name. No option may be given twice: to join several files of one
kind, `prepare` them first.

| Exit code | Meaning for `join` and `status` |
|-|-|
| 0 | The job is finished, or `status` has answered. |
| 1 | A line is bad or out of order. Mend it, and run the command again. |
| 2 | An option is wrong, the zone is unknown, a file can't be read or written, an input changed during this run, or `status` found no job. |
| 3 | What was already joined or the job's zone has changed, or the job is damaged or its output is missing. Put it back, or use a new folder. |
| 4 | Another run has this job. |

Ten million positions (480 MB in, 1 GB out) took about 8 seconds and under 15 MB of memory. Memory
grows only with the longest line, and with how many of one collar's assignments overlap. With `--zone`,
such a run took about 6% longer.

## What's proved, and what's tested
The proofs hold for every input, but they're about records, and the order in which files are written,
synced and renamed. Reading and writing CSV, reading times and what the commands print are only tested.

### Proved of joining
- Each position that's read gets one record, in order, and the counts are exact. The record names the
  most recently started assignment in force, with ties as above, or says `unassigned` if there's none.
- That stays true from each checkpoint to the next, so stopping changes no record. A checkpoint is saved
  and restored as a whole, and the output is synced before its length is saved.
- Once an input is open, no row is skipped. No name is joined until it has passed the checks for stray
  spaces and hidden characters. A new job never refuses sorted files as out of order.
- A zone changes only how times are written, and never the instant that one names. A job that has saved
  output only goes on in a zone whose rules have the same checksum.
- The output only becomes `matches.csv` once both inputs have been read to their ends, and all three
  files have passed their checks. A join makes every change through the one folder that it opened.
- `status` only calls a job unfinished if it saw `matches.csv.partial`.

### Proved of preparing
- Once the records are sorted, a position is left out exactly when it repeats an earlier one, and no
  assignment is left out or moved. Each line that's taken in is counted, and a bad one means no new OUT.
- OUT is only made by renaming a work file that has been synced and has passed its check. An OUT that was
  already there is never changed, and the run only succeeds if it passes a comparison with that file.
- `prepare` only writes to files that it has just created. It doesn't clear its work folder until every
  input has passed the check that it's somewhere else.

### Checked on every run
`join` and `prepare` check that values are in range, and that the records come in order. Before the output gets
its name, they check that the inputs haven't changed, and that the output holds what was written.
`prepare` also checks its work files, that its counts add up, and OUT itself last of all. The checksums
are CRC-64, which catches accidents and not forgery.

### Only tested
- `join` and `prepare` are compared with slow, plain versions on random inputs. Only tests show that `prepare`
  takes in every line and sorts the very records that it read, that its comparison with OUT is right, and
  which lines and names are bad.
- Jobs are stopped and resumed after every record. Only tests show that a run starts at the right record
  of each input, and that the saved length of the output has just the records counted. The proofs rely on
  both. It's also only tested that a resumed job accepts sorted files, and that a join comes to an end.
- Simulated kills, power cuts and failing disks test what the disk holds after a crash. The scripts in
  test/ and slow/ also kill the built program, with up to ten million positions.
- Files are changed, folders are moved and second runs are started while a command works. That tests the
  locks, that changes are noticed, that work files stay in their folder, and the rest of what `status` says.
- Times worked out by hand test that a zone's name finds the right offsets, and that zones are told apart.
- Options and how often progress is saved are only tested too. Time and memory were measured by hand.

### Limits
The proofs don't cover another program that changes the files during a run. The checks catch that, with
these limits:
- If the work file that's about to become OUT is replaced in the instant after its last check, the other
  file becomes OUT. `prepare` then exits with 2, and leaves that file for you to remove. One that's only
  edited in that instant is removed, unless the run is killed first.
- A change to OUT or to a job's output that comes during or after its last check may go unnoticed. A
  later `status` finds one in `matches.csv`.
- A run's folder is the one that had the name when the run opened it, just after starting. If the name
  has passed to another job by then, this is just one more run of that job.
- Two jobs that share a file by a hard link, as after `cp -l`, can still change it for each other.
  And `prepare` clears `OUT.preparing` even if a stopped or finished job is in there.
