# Notes

## Open questions
- Should rule 16 also cover a job that's kept inside `OUT.preparing`, or one whose output is a hard link
  to another job's `matches.csv.partial`? The owner left both as built: `prepare` clears that folder,
  and `join` writes through the link. They're the rule's only known exceptions.

## Rules that must always hold
1. Every position gets exactly one record, in the order of the positions file.
2. A record names the most recently started assignment that was in force for that collar at that
   time, and says `unassigned` only if there wasn't one.
3. An animal is never matched to an assignment that has expired, hasn't started, or is another
   collar's.
4. However often the join is killed or the power fails, the finished file is byte for byte what one
   uninterrupted run would have written.
5. Progress that was saved isn't lost, and never counts a record that isn't safely on the disk.
6. A file that looks finished is finished and right. Bad input, input that changed under a job, or a
   damaged job stops the join with a message.
7. The join never takes a line whose collar or paddock has a space at either end, or a hidden
   character anywhere.
8. Once a job has begun its output, `status` never calls it missing or damaged unless it is: not while
   the join runs, not as it finishes, and not after a kill or a power cut.
9. Every record that `prepare` reads is in OUT once, or is counted as repeated or without a fix. OUT
   has no other record.
10. `join` accepts OUT, and preparing never changes which assignment wins a tie.
11. However `prepare` is stopped, even by a power cut, a new OUT is absent or whole, and no input is
    changed.
12. Every time in `matches.csv` names the same instant as in the input, whatever the zone.
13. The zone never changes which paddock a position gets, or the order of the records.
14. When `prepare` succeeds, OUT is there and holds exactly the records that it counted as written.
15. No command ignores an option that it was given.
16. A run never changes another job's files.

## Other rules
- An option that's given twice exits with 2 before any file is looked at, even if the values agree.
- Columns are found by name, in any order, and one that's used can't be there twice. Other columns are
  ignored, and aren't copied to the output, but their cells have to be valid CSV and UTF-8 too.
- Blank lines, CR LF, a byte-order mark and a last line with no ending are accepted. A line break
  inside a quoted cell isn't.
- Whenever `join` exits with 0, even for a job that was already finished, it warns on standard error
  once for each input whose last byte isn't a line feed, positions first. Adding to that line once it's
  been taken, even just its ending, changes what was joined, so the job is then refused with exit code 3.
- Collars and paddocks can't be empty, and are taken exactly as written, with their case and any
  spaces inside them. One that begins or ends with a space, a tab or a no-break space (U+00A0) is a bad
  line, quoted or not, and the message names its column. Nothing is trimmed.
- So is one that has U+0000 to U+001F other than a tab, U+007F, U+200B or U+FEFF anywhere, and that's
  the reason given if it has a stray space too. But a line that isn't valid CSV, as with a line feed in
  a name or a CR that isn't quoted, is refused for that, and no column is named.
- What a job has already taken isn't judged again. So one that an earlier release began may have such
  a name in its records, and goes on matching an assignment that it took with one.
- Names aren't escaped for spreadsheets, so one such as `=North` may be taken for a formula.
- A latitude is a number from -90 to 90, and a longitude from -180 to 180. Both are copied as written.
- Times are compared to the nanosecond, and further digits are dropped. A time has to fall in the
  years 0 to 9999 in UTC, so `9999-12-31T23:59:59-07:00` is a bad line.
- A leap second counts as the next second. So a position at 23:59:60 matches an assignment that starts
  at midnight, and one at 23:59:60.5 makes the next, at 00:00:00.2, out of order.
- Every assignment needs an expiry. One that's before the start is a bad line, and one that equals
  the start is never in force.
- Only its own expiry ends an assignment. A later one never cancels it, even with the same start.
- A bad or unsorted line stops the join, and is never skipped.
- The assignments are read to their end, so a bad line stops the join even if no position needs it.
- Inputs have to be regular files, and can't be the job's own unfinished output. One that's written
  to, replaced, moved or removed while the join runs stops it with exit code 2.
- An input inside the job's folder can't be a symbolic link to a file outside it.
- The whole output is read back before it gets its final name. If another program has changed it, the
  join stops with exit code 3.
- Between runs, an unfinished job's inputs may be moved, and may be edited after the saved place. But
  the job can't go back: a new or mended record that's in order in its own file, and sorts before one
  that was already taken from the other, is refused with exit code 3.
- Running a finished job again checks its files and changes nothing. If an input has gained records,
  it's refused with exit code 3.
- If a job's folder is moved while a command runs, that command goes on in the moved folder. Its
  messages still use the name that it was given.
- A `matches.csv` that's already there is never replaced.
- `matches.csv.partial` belongs to the job, so one with no checkpoint is overwritten. If it's a link to
  another file in the folder, that file is, and so is one anywhere that it's a hard link to.
- If a folder has a readable checkpoint, and neither `matches.csv` nor `matches.csv.partial`, both
  commands change nothing and exit with 3, until the file is put back.
- `--save-every` never affects the output, and may differ between runs. While the join holds more than
  ten times that many overlapping assignments, it saves once in a tenth of their number of records.
- `status` counts only what has been saved, and works while a join runs. It reads the output only of
  a finished job, and never looks at the inputs.
- `status` exits with 2 if a folder has none of `checkpoint`, `matches.csv.partial` and `matches.csv`,
  as when a join stopped before it began its output. With only `matches.csv.partial`, the job is
  unfinished, with counts of 0. `join` starts a job in any folder.

### Time zones
- With `--zone`, `time`, `start` and `expiry` each have the offset that applied at their own instant. An
  offset of zero is written `Z`. A time stays in UTC if its offset isn't a whole number of minutes, or if
  its local year would be outside 0 to 9999.
- NAME is case-sensitive, and old names such as `NZ` work. An unknown one exits with 2 before any file is
  looked at, so it outranks every other failure but a wrong option.
- From its first checkpoint, a job keeps its zone, even once it's finished. A run in another zone changes
  nothing and exits with 3, so that zone needs a new folder. No `--zone` means UTC, as does a job from
  before there was the option.
- Two names for one zone count as the same, and one whose offset is always zero counts as UTC.
- The zones' rules are built into the program. If a later build has other rules for a job's zone, it
  refuses that job in the same way. `status` still answers.
- Times in messages are in UTC, whatever the zone.

### Preparing
- Each FILE is judged by the rules above for lines and cells, and has to be a regular file. One that's
  named twice is read twice.
- A line of only commas is blank however many it has, even before the header. A line with a space or a
  quote among them isn't.
- A coordinate is empty if its cell is, quoted or not. A position with no fix still needs a good collar
  and time, and is never a repeat.
- Two positions have the same instant if they agree to the nanosecond, in any zone. `-43.5` and `-43.50`
  are different coordinates. Of a position and its repeats, the first is kept.
- A bad header counts as one bad line, and the rest of that FILE is skipped. An empty FILE has one.
- An input that can't be read, or that's written to, replaced, moved or removed at any time before the
  last check of the inputs, gives exit code 2, and then no bad line is named. Bad lines give exit code 1
  even if OUT is already there.
- The warning about a last line with no ending is only given by a run that succeeds.
- An OUT that's already there is compared byte for byte, and never changed. A link to the right
  contents will do. One that leads to an input, as any other name of an input, gives exit code 2.
- OUT's folder has to exist, and be writable, even if OUT is already there.
- OUT's path can't go through a symbolic link that's itself in or below OUT's folder, such as
  `up/all.csv` where `up` leads to `..`. That run exits with 2 at its last step, and leaves
  `OUT.preparing` until it's run with the folder's own name.
- The folder `OUT.preparing` belongs to `prepare`, which removes all that's in it. If an input is in
  there, or that name is a file or a link, the run exits with 2 and removes nothing.
- A work file that another program changes, replaces or removes before the run is done with it gives
  exit code 2, and no new OUT. If the work folder is moved, the run goes on in it, and then leaves both
  it and whatever has taken its name.
- OUT is read back last of all. If it's changed or moved before that, or is a link into the work
  folder, the run exits with 2. If it's still the file that this run renamed, it's removed.
  README.md has the limits that this leaves on rules 11 and 14.
