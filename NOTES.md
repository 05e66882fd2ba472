# Notes

## Rules that must always hold
README.md gives the limits on these when another program changes a run's files.

1. Every position gets exactly one record, in the order of the positions file.
2. A record names the most recently started assignment that was in force for that collar at that
   time, and says `unassigned` only if there wasn't one. So it never names one that has expired, hasn't
   started, or is another collar's.
3. However often the join is killed or the power fails, the finished file is byte for byte what one
   uninterrupted run would have written. Progress that was saved isn't lost, and never counts a record
   that isn't safely on the disk.
4. A file that looks finished is finished and right. Bad input, input that changed under a job, or a
   damaged job stops the join with a message.
5. The join never takes a line whose collar or paddock has a space at either end, or a hidden
   character anywhere.
6. Once a job has begun its output, `status` never calls it missing or damaged unless it is: not while
   the join runs, not as it finishes, and not after a kill or a power cut.
7. The zone only changes how times are written. It never changes the instant that one names, which
   paddock a position gets, or the order of the records.
8. When `prepare` succeeds, OUT is there and holds exactly the records that it counted as written.
   Every record that it read is in OUT once, or is counted as repeated or without a fix.
9. `join` accepts OUT, and preparing never changes which assignment wins a tie.
10. However `prepare` is stopped, even by a power cut, a new OUT is absent or whole, and no input is
    changed.
11. No command ignores an option that it was given.
12. A run never changes another job's files, with two exceptions. `prepare` clears `OUT.preparing` even
    if a job is kept in there, and `join` writes through a `matches.csv.partial` that's a hard link to
    another job's output.

## Other rules
- An option that's given twice exits with 2 before any file is looked at, even if the values agree.

### Inputs, for both `join` and `prepare`
- An input has to be a regular file.
- Columns are found by name, in any order, and one that's used can't be there twice. Other columns are
  ignored, and aren't copied to the output, but their cells have to be valid CSV and UTF-8 too.
- Blank lines, CR LF and a byte-order mark are accepted. A line break inside a quoted cell isn't.
- Collars and paddocks can't be empty, and are taken exactly as written, with their case and any
  spaces inside them. They aren't escaped for spreadsheets, so `=North` may be taken for a formula.
- A name with a stray space or a hidden character makes a bad line, quoted or not, and the message names
  its column. If it has both, the hidden character is the reason given. But a line that isn't valid CSV,
  as with a line feed in a name or a CR that isn't quoted, is refused for that, and no column is named.
- A latitude is a number from -90 to 90, and a longitude from -180 to 180. Both are copied as written.
- Times are compared to the nanosecond, and further digits are dropped. A time has to fall in the
  years 0 to 9999 in UTC, so `9999-12-31T23:59:59-07:00` is a bad line.
- A leap second counts as the next second. So a position at 23:59:60 matches an assignment that starts
  at midnight, and one at 23:59:60.5 makes the next, at 00:00:00.2, out of order.
- Every assignment needs an expiry. One that's before the start is a bad line, and one that equals
  the start is never in force.

### Joining
- The assignments are read to their end, so a bad line stops the join even if no position needs it.
- Whenever `join` exits with 0, even for a job that was already finished, it warns on standard error
  once for each input whose last byte isn't a line feed, positions first. Adding to that line once it's
  been taken, even just its ending, changes what was joined, so the job is then refused with exit code 3.
- What a job has already taken isn't judged again. So one that an earlier release began may have a stray
  space or a hidden character in its records, and goes on matching an assignment that it took with one.
- An input can't be the job's own unfinished output. One inside the job's folder can't be a symbolic
  link to a file outside it.
- An input that's written to, replaced, moved or removed while the join runs stops it with exit code 2.
  If another program changes the output, the exit code is 3.
- Between runs, an unfinished job's inputs may be moved, and may be edited after the saved place. But
  the job can't go back: a new or mended record that's in order in its own file, and sorts before one
  that was already taken from the other, is refused with exit code 3.
- Running a finished job again checks its files and changes nothing. If an input has gained records,
  it's refused with exit code 3.
- `--save-every` never affects the output, and may differ between runs. While the join holds more than
  ten times that many overlapping assignments, it saves once in a tenth of their number of records.

### A job's folder, and `status`
- `join` starts a job in any folder, but never replaces a `matches.csv` that's already there.
- `matches.csv.partial` belongs to the job, so one with no checkpoint is overwritten. If it's a link to
  another file in the folder, that file is, and so is one anywhere that it's a hard link to.
- If a folder has a readable checkpoint, and neither `matches.csv` nor `matches.csv.partial`, both
  commands change nothing and exit with 3, until the file is put back.
- Like `join`, `status` goes on in a folder that's moved while it runs. Their messages still use the name
  that they were given.
- `status` counts only what has been saved, and works while a join runs. It reads the output only of
  a finished job, and never looks at the inputs.
- `status` finds no job if a folder has none of `checkpoint`, `matches.csv.partial` and `matches.csv`,
  as when a join stopped before it began its output. With only `matches.csv.partial`, the job is
  unfinished, with counts of 0.

### Time zones
- A zone's name is case-sensitive, and old names such as `NZ` work. An unknown one is refused before any
  file is looked at, so it outranks every other failure but a wrong option.
- A job's zone is fixed by its first checkpoint, and stays fixed once it's finished. A run in another zone
  changes nothing. A job from before there was `--zone` is in UTC.
- Two names for one zone count as the same, and one whose offset is always zero counts as UTC.
- If a later build has other rules for a job's zone, `join` refuses that job with exit code 3. `status`
  still answers.
- Times in messages are in UTC, whatever the zone.

### Preparing
- An input that's named twice is read twice.
- A line of only commas is blank however many it has, even before the header. A line with a space or a
  quote among them isn't.
- A coordinate is empty if its cell is, quoted or not. A position with no fix still needs a good collar
  and time, and is never a repeat.
- A bad header counts as one bad line, and the rest of that input is skipped. An empty input has one.
- An input that can't be read, or that's written to, replaced, moved or removed at any time before the
  last check of the inputs, gives exit code 2, and then no bad line is named. Bad lines give exit code 1
  even if OUT is already there.
- The warning about a last line with no ending is only given by a run that succeeds.
- An OUT that's already there is compared byte for byte, and a link to the right contents will do. One
  that leads to an input, as any other name of an input, gives exit code 2.
- OUT's folder has to exist, and be writable, even if OUT is already there.
- OUT's path can't go through a symbolic link that's itself in or below OUT's folder, such as
  `up/all.csv` where `up` leads to `..`. That run exits with 2 at its last step, and leaves
  `OUT.preparing` until it's run with the folder's own name.
- If an input is in `OUT.preparing`, or that name is a file or a link, the run exits with 2 and removes
  nothing.
- If the work folder is moved, the run leaves alone whatever has taken its name.
- If OUT is changed or moved before its last check, or is a link into the work folder, the run exits
  with 2. If it's still the file that this run renamed, it's removed.
