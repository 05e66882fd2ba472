#!/usr/bin/env python3
"""Prepares 2,000 overlapping downloads with the built program, killing it on the way, and joins them."""
import os
import resource
import sys
import time

from program import ASSIGNMENT_HEADER, POSITION_HEADER, paused, run, write

COLLARS = [f"C{n}" for n in range(int(sys.argv[1]) if len(sys.argv) > 1 else 50)]
DAYS, EACH_DAY = 2000, 10
WORK = "all.csv.preparing"


def stamp(step, zone=0):
    local = time.strftime("%Y-%m-%dT%H:%M:%S", time.gmtime(600 * step + 3600 * zone))
    return local + (f"+{zone}:00" if zone else "Z")


def has_fix(step):
    return step % 100 != 5


# Each day ends with the next one's first step, in another zone.
os.mkdir("downloads")
files = [f"downloads/{day}.csv" for day in range(DAYS)]
for day, name in enumerate(files):
    with open(name, "w") as file:
        file.write("collar,time,latitude,longitude,battery\n")
        for step in range(day * EACH_DAY, (day + 1) * EACH_DAY + 1):
            place = f"-43.{step},172.6" if has_fix(step) else ","
            rest = f",{stamp(step, 12 + day % 2)},{place},90\n"
            file.writelines(collar + rest for collar in COLLARS)

steps = range(DAYS * EACH_DAY + 1)
rests = [f",{stamp(step)},-43.{step},172.6\n" for step in steps if has_fix(step)]
read, written, repeated, no_fix = (
    count * len(COLLARS) for count in (DAYS * (EACH_DAY + 1), len(rests), DAYS - 1, len(steps) - len(rests)))
summary = f"prepared: {read} read, {written} written, {repeated} repeated, {no_fix} without a fix\n"
command = ["prepare", "positions", "--into", "all.csv", *files]


def check_output():
    with open("all.csv", newline="") as file:
        assert file.readline() == POSITION_HEADER
        for collar in sorted(COLLARS):
            expected = "".join(collar + rest for rest in rests)
            assert file.read(len(expected)) == expected, f"the records of {collar} differ"
        assert file.read() == ""


# It can't keep every input open.
resource.setrlimit(resource.RLIMIT_NOFILE, (256, 256))

# The first kill comes while it reads, and the second while it merges.
for work_file in "run-1", "draft":
    with paused(command, lambda: os.path.exists(f"{WORK}/{work_file}")) as process:
        assert run(command) == (4, "", "collars: another run is already preparing this output\n")
    assert process.returncode == -9 and not os.path.exists("all.csv")

for _ in range(2):
    assert run(command) == (0, summary, "")
    assert not os.path.exists(WORK)
    check_output()

write("a.csv", ASSIGNMENT_HEADER)
joined = run(["join", "--positions", "all.csv", "--assignments", "a.csv", "--job", "job"])
assert joined == (0, f"finished: {written} joined, 0 assigned, {written} unassigned\n", "")
print(summary, end="")
