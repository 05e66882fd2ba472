# Reviews

## 2027-01-06, at 72cc5ad
Two bugs, and both need something else to touch a run's files while it works. No wrong match or time
was found.

### Bugs
Both use these files:

```sh
{ echo collar,time,latitude,longitude
  seq -f 'C%.0f,2027-01-02T09:00:00Z,1,1' 1000000 3999999; } > p.csv
head -4 p.csv > small.csv
echo collar,start,expiry,paddock > a.csv
```

**1. `prepare` loses records, and reports success, if its draft is cut short or replaced.**

```sh
collars prepare positions --into out.csv p.csv &
until [ -s out.csv.preparing/draft ]; do sleep 0.01; done; sleep 0.2
truncate -s 31 out.csv.preparing/draft; wait
collars join --positions out.csv --assignments a.csv --job k
```

- Right: an OUT with all 3,000,000 records, or a failure and no OUT. That's rule 9 in NOTES.md, and
  README.md said that each work file's checksums are checked before OUT gets its name. Cutting
  `run-0` in the same folder does give exit code 2, and cutting `matches.csv.partial` gives 3.
- Seen, 4 times out of 4: exit code 0 and `prepared: 3000000 read, 3000000 written`, with 340,000 to
  540,000 records missing from OUT. `join` then finished on it with no warning.
- Also seen with no file edited: pause a run while it drafts (SIGSTOP), move `out.csv.preparing`
  aside, start the same command, kill that one while it drafts, and let the first go on. It printed
  the same line and exited with 0, and OUT had 15,421 records. Rule 11 says that OUT is absent or whole.

**2. A running `join` whose folder is renamed damages the next job that takes that name.**

```sh
collars join --positions p.csv --assignments a.csv --job j &
until [ -e j/checkpoint ]; do sleep 0.01; done; sleep 0.02
mv j j-old
collars join --positions small.csv --assignments a.csv --job j; wait
collars status --job j
```

- Right: the second job said `finished: 3 joined`, so `status` says so too, whatever becomes of the
  first run. Saved progress isn't lost (rule 5), and a finished job isn't called damaged unless it is
  (rule 8).
- Seen, 4 times out of 4: `j/checkpoint` is overwritten, and the first run exits with 3. From then on,
  `status` and `join` exit with 3 and say `j/matches.csv isn't the file that this job wrote`, though
  that file is untouched and right. With `rm -r j` in place of `mv`, the first run stopped harmlessly.

### For the owner to decide
Each was tried. Most are deliberate, but could hurt a user.
- **A correction can't shorten an assignment.** If the plan has North until February 1, and a file of
  corrections has the same start and January 10, a position on January 20 is still in North. That
  follows the spec, but README.md's "name a file of corrections last" may suggest otherwise.
- **A file that was cut short gives a finished job.** A cut between lines gives no warning. A cut in
  the last cell turned `South` into the paddock `Sou`. `prepare` warns of that, but the later `join`
  can't.
- **Some invisible characters make another collar.** With a byte-order mark before `C1` on line 2 of
  the assignments, C1 is `unassigned`, with no warning. A no-break space there is refused.
- **A folder of the user's named `OUT.preparing` is removed,** with all that's in it, and no warning.
- **A `matches.csv.partial` that's a link overwrites the other file.** NOTES.md says so of files in
  the job's folder, but a hard link does it to one outside too.
- **A paddock such as `=North` is written as it is,** so a spreadsheet may take it for a formula.
- **A leap second can make a sorted file out of order,** as with 23:59:60.5 and then 00:00:00.2.
- **`prepare` slows down with the square of the number of files.** Files of one line took 1 s for
  8,000, 10 s for 32,000, and 52 s and 100 MB for 73,000. A year of daily files from 150 collars took
  26 s, and the same records in one file took 2 s.

### What was tried
- 1,500 drawn sets of downloads through `prepare` and `join`, against a plain model in Python. They had
  ties, odd names, mixed offsets and six zones, and the joins were killed 10,744 times. All agreed.
- Every zone, against Python's zoneinfo, at each clock change and a nanosecond to either side, out to
  the year 9999. No instant moved. The offsets agree for 542 of 598 names. The rest look like
  differences between the databases (2025b and 2026f), which couldn't be confirmed offline. From 2022
  on, they're only in parts of Canada, Cuba, Moldova, Morocco and Western Sahara.
- Odd CSV, line endings, times, coordinates, zone names and options. Pipes, links, odd paths, and each
  command's output as an input.
- A second run, signals, another zone on resuming, and inputs, outputs and folders that were cut,
  replaced or removed during a run.
- Ten million positions, two million overlapping assignments, two million positions at one instant,
  a line of 150 MB and 200,000 columns. None took over 26 s.
- Power cuts and failing disks weren't tried.

## 2027-01-06, at 4feab6c
A second review, of what the first left out. Two small bugs, both with unusual paths. No wrong match,
wrong time or lost record was found. The code hasn't changed, so the two bugs above are still open.

### Bugs
Both use `positions.csv` and `assignments.csv` from README.md's "Try it", and were seen 3 times out of 3.

**1. `join` refuses a job folder whose path ends in `/.`.**

```sh
collars join --positions positions.csv --assignments assignments.csv --job j/.
```

- Right: `finished: 3 joined, 2 assigned, 1 unassigned`, as with `j`, `j/`, `j/./` or `.`. NOTES.md says
  that `join` starts a job in any folder, and `status --job j/.` answers.
- Seen: it makes `j`, and exits with 2 and `collars: (an invalid path, such as one with a name that's
  empty, . or .., or contains a slash): the path or the operation is invalid`, which names no path. It
  also fails if `j` already has a job, and with `"$PWD/."` or `./.`, which a script could easily give.

**2. `prepare` reports success and leaves no output, if OUT is a link to its own draft.** Nobody is
likely to do this by accident.

```sh
ln -s out.csv.preparing/draft out.csv
collars prepare positions --into out.csv positions.csv; cat out.csv
```

- Right: exit code 2, as for another link that leads nowhere. README.md says that 0 means OUT is
  written, or was already exactly this.
- Seen: exit code 0 and `prepared: 3 read, 3 written, 0 repeated, 0 without a fix`. Then `cat` finds no
  such file.

### For the owner to decide
Each was tried. The first is the likeliest to hurt.
- **An option that's given twice drops the first, with no warning.** `join --positions sat.csv
  --positions sun.csv` says `finished` with only Sunday's records. With `--assignments plan.csv
  --assignments fix.csv`, positions that the plan covers are `unassigned`. Many commands let the last
  one win, but `prepare` takes several files, so a user may expect that of `join`.
- **Zero bytes in a download become part of a name.** A logger that loses power can leave those. With
  50 of them before `C1`, both commands succeed with no warning, and that position is `unassigned`.
- **Nothing warns when the two files share no collar,** as when a spreadsheet turns `007` into `7` in
  one of them. The only sign is `0 assigned`.
- **If standard output can't be written, the exit code is 101,** which README.md doesn't list. With
  `> /dev/full`, the job is finished all the same.
- **A path that goes through a link and comes back up can be refused,** with advice to edit
  package.stet. NOTES.md says so of OUT, but it's also so for `--job latest/..` where `latest` leads to
  `data`. Likewise, with `--job .`, an input can't be in a linked folder that leads outside.
- **`prepare` leaves an empty `OUT.preparing` on a disk that has no locks.** Both commands exit with 2 there.

### What was tried
- Failing disks, on the built program: 12,869 runs of `join`, `status` and `prepare`, each with one
  injected error, false end of file or kill, on new, stopped and finished work. None gave a wrong file or
  lost saved progress, and every rerun gave the right file. A false end of file stops the run, though it
  blames a line or calls a file changed.
- Power cuts in `join`, by imitation: 132 states made from a trace of a killed run, with unsynced bytes
  cut or spoiled, and unsynced renames undone. All resumed to the right file. No real power was cut.
- Systems without hard links, renames that replace nothing, or newer calls, all by injection. Low limits
  on open files and on file size.
- Jobs that three earlier builds (12ba922, d02696d and 2a1ae06) left at nine points each. All finished
  with the right file. The last of those builds refuses a job in a zone, and does it no harm.
- 5,000 drawn commands whose paths had links, `.`, `..` and `//`, and some 60 odd names for each input,
  OUT and job. Apart from the above, only an OUT with a name of over 245 bytes was refused.
- 151 old zone names. Each resumes a job that was begun under its present name.
- More odd text, such as CR alone, UTF-16 and cuts inside quotes. Long cells, five million bad lines,
  three million repeats, reversed input, and expiries in the year 9999 with a zone. None took over 12 s.
