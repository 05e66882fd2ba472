# Notes

## Open questions
- Should a later assignment that replaces an earlier one cancel it for good? The spec says that an
  older one applies again when a short one lapses, so nothing ever cancels an assignment: only its
  own expiry ends it. That holds for two with the same start too.
- Should a bad or unsorted line be skipped? The spec doesn't say. Skipping a position would lose a
  record, and skipping an assignment could name the wrong paddock, so the join stops there.

## Rules that must always hold
1. Every position gets exactly one record, in the order of the positions file.
2. A record names the most recently started assignment that was in force for that collar at that
   time, and says `unassigned` only if there wasn't one.
3. An animal is never matched to an assignment that has expired, hasn't started, or is another
   collar's.
4. However often the join is killed or the power fails, the finished file is byte for byte what one
   uninterrupted run would have written.
5. Progress that was saved isn't lost, and never counts a record that isn't safely on the disk.
6. A file that looks finished is finished and right. Bad input, input that changed under a job, or a
   damaged job stops the join with a message.
