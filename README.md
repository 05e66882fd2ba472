# collars

Matches each livestock collar position to the paddock assignment that was in force at the time. It
streams through two sorted CSV files and appends one record for each position. If it's killed or the
power fails, run the same command again: it goes on from its last checkpoint, and the finished file
is the same as if it had never stopped.

## Try it
Build it with `stet build -o tmp/collars`, and then:

```sh
cat > tmp/positions.csv <<END
collar,time,latitude,longitude
C1,2027-01-02T09:00:00Z,-43.52,172.62
C1,2027-01-02T12:00:00Z,-43.53,172.63
C2,2027-01-02T09:00:00Z,-43.55,172.65
END
cat > tmp/assignments.csv <<END
collar,start,expiry,paddock
C1,2027-01-01T00:00:00Z,2027-02-01T00:00:00Z,North
C1,2027-01-02T08:00:00Z,2027-01-02T12:00:00Z,Yard
END
tmp/collars join --positions tmp/positions.csv --assignments tmp/assignments.csv --job tmp/january
tmp/collars status --job tmp/january
cat tmp/january/matches.csv
```
```text
finished: 3 joined, 2 assigned, 1 unassigned
finished: 3 joined, 2 assigned, 1 unassigned
collar,time,latitude,longitude,status,paddock,start,expiry
C1,2027-01-02T09:00:00Z,-43.52,172.62,assigned,Yard,2027-01-02T08:00:00Z,2027-01-02T12:00:00Z
C1,2027-01-02T12:00:00Z,-43.53,172.63,assigned,North,2027-01-01T00:00:00Z,2027-02-01T00:00:00Z
C2,2027-01-02T09:00:00Z,-43.55,172.65,unassigned,,,
```

## Inputs and ties
Both files are UTF-8 CSV with a header, and one record on each line. Times are RFC 3339, with `Z` or
an offset, and are written out in UTC. Sort each file by collar, comparing bytes (so `C10` comes
before `C2`), and then by `time` or `start`.

- An assignment is in force at its start, and no longer at its expiry.
- Of those in force, the one that started last wins.
- Of those that started together, the one on the later line wins.
- Positions with the same collar and time each get a record, in the file's order.

## Stopping and resuming
The job's folder holds `checkpoint` and `matches.csv.partial`, which becomes `matches.csv` only when
the job is finished. After every 100,000 input records (`--save-every N`), the output is synced. Then
one atomic save records the place in both inputs, the output's length, a checksum of each of those
three parts, and the assignments that can still apply. A resumed run checks all three, and cuts off
any output that came after the checkpoint.

| Exit code | Meaning |
|-|-|
| 0 | The job is finished, or `status` has answered. |
| 1 | A line is bad or out of order. Mend it, and run the command again. |
| 2 | An option is wrong, or a file can't be read or written. |
| 3 | What was already joined has changed, or the job is damaged. Put it back, or use a new folder. |
| 4 | Another run has this job. |

Ten million positions (480 MB in, 1 GB out) took about 8 seconds and under 15 MB of memory. Memory
grows only with the longest line, and with how many of one collar's assignments overlap.

## What's proved, and what's tested
Proved, for every input:
- The joiner (src/joiner.stet) gives the most recently started assignment in force among all that it
  has been given, with ties as above, and says none only if there's none. So it never gives one that
  has expired, hasn't started or is another collar's.
- It refuses a record exactly when that sorts before the last one it took. So it can't accept an
  assignment that was in force for the position it has just answered, or for an earlier one.
- Each step that takes a position appends one record, for that position and with the joiner's answer.
- A checkpoint decodes to exactly what was encoded, and has the length that the latest sync of the
  output returned. The output gets its final name only after a save, with both inputs at their ends.

Only tested:
- Reading and writing CSV, the sort order of collars, and the whole join from files to output, against
  two plain joins.
- That a resumed job gives the same file. A simulation tries kills, power cuts and disk failures at
  its file operations, and test/kill.py kills the real program 25 times in one job.
- Two runs at once, and noticing changed or damaged files.

Sorting, the ranges of values and the checksums are checked on every run. The checksums are CRC-64,
which catches accidents and not forgery.
