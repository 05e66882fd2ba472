#!/usr/bin/env python3
"""Cuts the files of the built program, and moves its folders, while it's paused partway through."""
import os

from program import ASSIGNMENT_HEADER, POSITION_HEADER, finish, paused, read, run, size, write

COUNT = 1_000_000
records = [f"C{COUNT + n},2027-01-02T09:00:00Z,1,1" for n in range(COUNT)]
positions = POSITION_HEADER + "".join(f"{record}\n" for record in records)


def has_begun(name):
    return lambda: size(name) > 0


write("p.csv", positions)
prepare, draft = ["prepare", "positions", "--into", "out.csv", "p.csv"], "out.csv.preparing/draft"
prepared = f"prepared: {COUNT} read, {COUNT} written, 0 repeated, 0 without a fix\n"

for harm in lambda: os.truncate(draft, len(POSITION_HEADER)), lambda: os.remove(draft), lambda: os.rename("new", draft):
    write("new", POSITION_HEADER)
    with paused(prepare, has_begun(draft)) as process:
        harm()
        result = finish(process)
    assert result == (2, "", f"collars: {draft}: it has changed since it was read\n"), result
    assert not os.path.exists("out.csv") and not os.path.exists("out.csv.preparing")

# The second run is killed while it drafts, in a work folder that has taken the name of the first's.
with paused(prepare, has_begun(draft)) as first:
    os.rename("out.csv.preparing", "aside")
    with paused(prepare, has_begun(draft)):
        pass
    left_by_second = sorted(os.listdir("out.csv.preparing")), read(draft)
    result = finish(first)
    assert result == (0, prepared, ""), result
assert read("out.csv") == positions
assert (sorted(os.listdir("out.csv.preparing")), read(draft)) == left_by_second

# The next job is run to its end while the first is paused, in a folder that has taken its name.
write("a.csv", ASSIGNMENT_HEADER)
write("small.csv", POSITION_HEADER + "".join(f"{record}\n" for record in records[:3]))
join = ["join", "--assignments", "a.csv", "--positions"]
small, large = ((0, f"finished: {n} joined, 0 assigned, {n} unassigned\n", "") for n in (3, COUNT))
with paused([*join, "p.csv", "--job", "j"], has_begun("j/checkpoint")) as first:
    os.rename("j", "j-old")
    assert run([*join, "small.csv", "--job", "j"]) == small
    result = finish(first)
assert run(["status", "--job", "j"]) == small
assert result == large and run([*join, "p.csv", "--job", "j-old"]) == large, result
assert read("j-old/matches.csv").splitlines()[1:] == [f"{record},unassigned,,," for record in records]
