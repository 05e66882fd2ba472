# Reviews

## 2027-01-06, at 72cc5ad
Two bugs, and both need something else to touch a run's files while it works. No wrong match or time
was found.

### Bugs
Both use these files:

```sh
{ echo collar,time,latitude,longitude
  seq -f 'C%.0f,2027-01-02T09:00:00Z,1,1' 1000000 3999999; } > p.csv
head -4 p.csv > small.csv
echo collar,start,expiry,paddock > a.csv
```

**1. `prepare` loses records, and reports success, if its draft is cut short or replaced.**

```sh
collars prepare positions --into out.csv p.csv &
until [ -s out.csv.preparing/draft ]; do sleep 0.01; done; sleep 0.2
truncate -s 31 out.csv.preparing/draft; wait
collars join --positions out.csv --assignments a.csv --job k
```

- Right: an OUT with all 3,000,000 records, or a failure and no OUT. That's rule 9 in NOTES.md, and
  README.md said that each work file's checksums are checked before OUT gets its name. Cutting
  `run-0` in the same folder does give exit code 2, and cutting `matches.csv.partial` gives 3.
- Seen, 4 times out of 4: exit code 0 and `prepared: 3000000 read, 3000000 written`, with 340,000 to
  540,000 records missing from OUT. `join` then finished on it with no warning.
- Also seen with no file edited: pause a run while it drafts (SIGSTOP), move `out.csv.preparing`
  aside, start the same command, kill that one while it drafts, and let the first go on. It printed
  the same line and exited with 0, and OUT had 15,421 records. Rule 11 says that OUT is absent or whole.

**2. A running `join` whose folder is renamed damages the next job that takes that name.**

```sh
collars join --positions p.csv --assignments a.csv --job j &
until [ -e j/checkpoint ]; do sleep 0.01; done; sleep 0.02
mv j j-old
collars join --positions small.csv --assignments a.csv --job j; wait
collars status --job j
```

- Right: the second job said `finished: 3 joined`, so `status` says so too, whatever becomes of the
  first run. Saved progress isn't lost (rule 5), and a finished job isn't called damaged unless it is
  (rule 8).
- Seen, 4 times out of 4: `j/checkpoint` is overwritten, and the first run exits with 3. From then on,
  `status` and `join` exit with 3 and say `j/matches.csv isn't the file that this job wrote`, though
  that file is untouched and right. With `rm -r j` in place of `mv`, the first run stopped harmlessly.

### For the owner to decide
Each was tried. Most are deliberate, but could hurt a user.
- **A correction can't shorten an assignment.** If the plan has North until February 1, and a file of
  corrections has the same start and January 10, a position on January 20 is still in North. That
  follows the spec, but README.md's "name a file of corrections last" may suggest otherwise.
- **A file that was cut short gives a finished job.** A cut between lines gives no warning. A cut in
  the last cell turned `South` into the paddock `Sou`. `prepare` warns of that, but the later `join`
  can't.
- **Some invisible characters make another collar.** With a byte-order mark before `C1` on line 2 of
  the assignments, C1 is `unassigned`, with no warning. A no-break space there is refused.
- **A folder of the user's named `OUT.preparing` is removed,** with all that's in it, and no warning.
- **A `matches.csv.partial` that's a link overwrites the other file.** NOTES.md says so of files in
  the job's folder, but a hard link does it to one outside too.
- **A paddock such as `=North` is written as it is,** so a spreadsheet may take it for a formula.
- **A leap second can make a sorted file out of order,** as with 23:59:60.5 and then 00:00:00.2.
- **`prepare` slows down with the square of the number of files.** Files of one line took 1 s for
  8,000, 10 s for 32,000, and 52 s and 100 MB for 73,000. A year of daily files from 150 collars took
  26 s, and the same records in one file took 2 s.

### What was tried
- 1,500 drawn sets of downloads through `prepare` and `join`, against a plain model in Python. They had
  ties, odd names, mixed offsets and six zones, and the joins were killed 10,744 times. All agreed.
- Every zone, against Python's zoneinfo, at each clock change and a nanosecond to either side, out to
  the year 9999. No instant moved. The offsets agree for 542 of 598 names. The rest look like
  differences between the databases (2025b and 2026f), which couldn't be confirmed offline. From 2022
  on, they're only in parts of Canada, Cuba, Moldova, Morocco and Western Sahara.
- Odd CSV, line endings, times, coordinates, zone names and options. Pipes, links, odd paths, and each
  command's output as an input.
- A second run, signals, another zone on resuming, and inputs, outputs and folders that were cut,
  replaced or removed during a run.
- Ten million positions, two million overlapping assignments, two million positions at one instant,
  a line of 150 MB and 200,000 columns. None took over 26 s.
- Power cuts and failing disks weren't tried.
