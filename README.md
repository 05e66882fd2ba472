# collars

Matches each livestock collar position to the paddock assignment that was in force at the time. It
streams through two sorted CSV files and appends one record for each position. If it's killed or the
power fails, run the same command again: it goes on from its last checkpoint, and the finished file
is the same as if it had never stopped.

## Try it
Build it with `stet build -o tmp/collars`, and then:

```sh
cat > tmp/positions.csv <<END
collar,time,latitude,longitude
C1,2027-01-02T09:00:00Z,-43.52,172.62
C1,2027-01-02T12:00:00Z,-43.53,172.63
C2,2027-01-02T09:00:00Z,-43.55,172.65
END
cat > tmp/assignments.csv <<END
collar,start,expiry,paddock
C1,2027-01-01T00:00:00Z,2027-02-01T00:00:00Z,North
C1,2027-01-02T08:00:00Z,2027-01-02T12:00:00Z,Yard
END
tmp/collars join --positions tmp/positions.csv --assignments tmp/assignments.csv --job tmp/january
tmp/collars status --job tmp/january
cat tmp/january/matches.csv
```
```text
finished: 3 joined, 2 assigned, 1 unassigned
finished: 3 joined, 2 assigned, 1 unassigned
collar,time,latitude,longitude,status,paddock,start,expiry
C1,2027-01-02T09:00:00Z,-43.52,172.62,assigned,Yard,2027-01-02T08:00:00Z,2027-01-02T12:00:00Z
C1,2027-01-02T12:00:00Z,-43.53,172.63,assigned,North,2027-01-01T00:00:00Z,2027-02-01T00:00:00Z
C2,2027-01-02T09:00:00Z,-43.55,172.65,unassigned,,,
```

## Inputs and ties
Both files are UTF-8 CSV with a header, and one record on each line. Times are RFC 3339, with `Z` or
an offset, and are written out in UTC. Sort each file by collar, comparing bytes (so `C10` comes
before `C2`), and then by `time` or `start`. A collar or a paddock can't begin or end with a space, a
tab or a no-break space.

- An assignment is in force at its start, and no longer at its expiry.
- Of those in force, the one that started last wins.
- Of those that started together, the one on the later line wins.
- Positions with the same collar and time each get a record, in the file's order.

A last line with no ending is accepted, but `join` warns of it when it finishes, since the file may
have been cut short. If it was, join the whole file in a new job folder. A cut between two lines can't
be noticed.

## Stopping and resuming
The job's folder holds `checkpoint` and `matches.csv.partial`, which becomes `matches.csv` only when
the job is finished. After every 100,000 input records (`--save-every N`), the output is synced. Then
one atomic save records the place in both inputs, the output's length, a checksum of each of those
three parts, and the assignments that can still apply. A resumed run checks all three, and cuts off
any output that came after the checkpoint. Both inputs and the whole output are read back and checked
once more before the output is renamed.

| Exit code | Meaning |
|-|-|
| 0 | The job is finished, or `status` has answered. |
| 1 | A line is bad or out of order. Mend it, and run the command again. |
| 2 | An option is wrong, a file can't be read or written, an input changed during this run, or `status` found no job. |
| 3 | What was already joined has changed, or the job is damaged or its output is missing. Put it back, or use a new folder. |
| 4 | Another run has this job. |

Ten million positions (480 MB in, 1 GB out) took about 8 seconds and under 15 MB of memory. Memory
grows only with the longest line, and with how many of one collar's assignments overlap.

## What's proved, and what's tested
The proofs are about records. They start at each record that the CSV reader gives, and stop at each
one that's handed to the CSV writer, and at the calls that write, sync and rename files.

Proved, for every input:
- Each position that's taken gets exactly one record, in order. It repeats the position, and has the
  paddock, start and expiry of the most recently started assignment in force, with ties as above, or
  says `unassigned` if there's none. That's among every assignment taken, even after that position.
  So no record names one that has expired, hasn't started or is another collar's.
- The saved counts are those of these records, and a join that succeeds returns the saved counts.
- All of that is true of a new job, and if it's true at the checkpoint that a run begins from, it's
  true at each one that the run saves (src/history.stet). So the same positions and assignments give
  the same records, wherever the job was stopped.
- Once an input is open, each of its rows is taken in turn, and a bad line is never skipped. Each step
  takes the earlier of the two that wait. Within one run, sorted files never become out of order.
- No record is taken until its collar and its paddock have passed the check for stray spaces.
- Both places, the joiner, the counts and the output's length are saved as one value, which decodes
  to exactly what was encoded. The places are those after the last records taken, and the length is
  that of a sync that came after the last record was appended.
- A run restores all of those from the one checkpoint that it loaded, and cuts the output to its
  length. It only starts from the beginning if there's no checkpoint.
- The output gets its final name only after a save with both inputs at their ends, and after the
  checks of all three files have passed.
- A job is only found to be unfinished if its `matches.csv.partial` was seen.

Only tested:
- Reading and writing CSV, with its headers, times and coordinates, and what the commands print. The
  whole join, from files to output, is compared with two plain joins. Drawn inputs are cut short, to
  try the warning.
- Which names that check refuses, on drawn names, and that jobs saved before there was one still open.
- That an input is opened at the right record: its first, or the one that was waiting at the saved
  place. And that the output's saved length has just the records counted. The proofs above need both
  for a job to give the right file. Drawn inputs are stopped and resumed after every record.
- What the disk holds after a crash. Simulations try kills, power cuts and disk failures at the file
  operations, on fixed and drawn inputs, and on an output that's flushed between checkpoints.
  test/kill.py kills the real program up to 31 times, and test/large.sh resumes a job that holds
  900,000 assignments.
- That `status` calls an output missing, or a folder no job, only when that's so. It's asked before each
  file operation of a join, and after a kill or a power cut there, and a job moves on before each of
  its own.
- That the lock keeps a second run out, that changed or damaged files are noticed, how often progress
  is saved, and that a join comes to an end. Inputs are changed before each file operation of a run,
  and gain a record between runs.

Checked on every run: sorting, the ranges of values, that the inputs are still the same files, with
the same sizes and times, before each save, and all three checksums, both on resuming and before the
rename. The checksums are CRC-64, which catches accidents and not forgery.
