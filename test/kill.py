#!/usr/bin/env python3
"""Kills the built program again and again, and compares its output with a plain join's."""
import os
import random
import re
import time

from program import ASSIGNMENT_HEADER, POSITION_HEADER, read, run, running, size, wait_until, write

COLLARS, POSITIONS_EACH, ASSIGNMENTS_EACH, HOURS = 400, 500, 20, 300
KILLS = 25

rng = random.Random(1)
stamps = [time.strftime("%Y-%m-%dT%H:%M:%SZ", time.gmtime(3600 * hour)) for hour in range(2 * HOURS)]


def write_inputs():
    """Returns the output that they should give."""
    positions = [POSITION_HEADER]
    assignments = [ASSIGNMENT_HEADER]
    expected = ["collar,time,latitude,longitude,status,paddock,start,expiry\n"]
    for collar in sorted(f"C{n}" for n in range(COLLARS)):
        starts = sorted(rng.choices(range(HOURS), k=ASSIGNMENTS_EACH))
        stays = [(start, line, start + rng.randrange(60)) for line, start in enumerate(starts)]
        for start, line, expiry in stays:
            assignments.append(f"{collar},{stamps[start]},{stamps[expiry]},P{line}\n")
        for hour in sorted(rng.choices(range(HOURS), k=POSITIONS_EACH)):
            position = f"{collar},{stamps[hour]},{rng.uniform(-90, 90):.5f},172.6"
            positions.append(position + "\n")
            in_force = [stay for stay in stays if stay[0] <= hour < stay[2]]
            if in_force:
                start, line, expiry = max(in_force)
                expected.append(f"{position},assigned,P{line},{stamps[start]},{stamps[expiry]}\n")
            else:
                expected.append(f"{position},unassigned,,,\n")
    for name, lines in ("p.csv", positions), ("a.csv", assignments):
        write(name, "".join(lines))
    return "".join(expected)


def join(job, save_every, *options):
    return ["join", "--positions", "p.csv", "--assignments", "a.csv", "--job", job,
            "--save-every", str(save_every), *options]


def saved_positions(job):
    had_begun = bool(os.listdir(job))
    code, stdout, stderr = run(["status", "--job", job])
    if not had_begun and code == 2:
        assert (stdout, stderr) == ("", f"collars: {job} has no job in it\n")
        return 0
    assert code == 0, stderr
    return int(stdout.split()[1])


def output_of(job, save_every, *options):
    """Runs the job to its end."""
    code, _, stderr = run(join(job, save_every, *options))
    assert code == 0, stderr
    return read(f"{job}/matches.csv")


def kill_when(arguments, is_due, delay=0):
    """Returns False if the run had finished by then."""
    with running(arguments) as process:
        wait_until(process, is_due)
        time.sleep(delay)
    assert process.returncode in (-9, 0), "a resumed run failed"
    return process.returncode == -9


expected = write_inputs()
assert output_of("whole", 10**9) == expected, "an uninterrupted run differs from the plain join"

os.mkdir("killed")
saved, kills = 0, 0
while kills < KILLS and not os.path.exists("killed/matches.csv"):
    # Most kills wait for new progress. The rest land while the run is still recovering.
    kills += kill_when(join("killed", rng.randrange(50, 500)),
                       lambda: kills % 3 == 2 or saved_positions("killed") != saved,
                       delay=rng.uniform(0, 0.003))
    before, saved = saved, saved_positions("killed")
    assert saved >= before, "saved progress was lost"

assert kills > 0, "the join ended before it could be killed"
assert output_of("killed", 10_000) == expected, "the resumed output differs"
print(f"killed {kills} times, the last at position {saved}")

# These checkpoints are far apart, so the output is flushed many times between two of them. Each kill
# waits until it has grown past the next seventh of its length.
partial, kills_ahead = "flushed/matches.csv.partial", 0
for sevenths in range(1, 7):
    kill_when(join("flushed", 50_000), lambda: size(partial) >= len(expected) * sevenths // 7)
    if os.path.exists(partial):
        written = read(partial)
        assert expected.startswith(written), "the unfinished output differs"
        kills_ahead += written.count("\n") - 1 > saved_positions("flushed")

assert kills_ahead > 0, "no kill left records that came after the checkpoint"
assert output_of("flushed", 50_000) == expected, "the resumed output differs"
print(f"killed {kills_ahead} times with the output ahead of the checkpoint")

# New Zealand kept to +12:00 all through 1970. After each kill, a run that forgets the zone is refused.
local = {stamp: time.strftime("%Y-%m-%dT%H:%M:%S+12:00", time.gmtime(3600 * (hour + 12)))
         for hour, stamp in enumerate(stamps)}
partial, in_auckland = "local/matches.csv.partial", ["--zone", "Pacific/Auckland"]
for quarters in range(1, 4):
    kill_when(join("local", 1000, *in_auckland), lambda: size(partial) >= len(expected) * quarters // 4)
    assert run(join("local", 1000))[0] == 3

assert output_of("local", 1000, *in_auckland) == re.sub("1970-[^Z]*Z", lambda found: local[found[0]], expected)
