#!/usr/bin/env python3
"""Kills the built program again and again, and compares its output with a plain join's."""
import os
import random
import re
import subprocess
import time

PROGRAM = os.environ["PROGRAM"]
COLLARS, POSITIONS_EACH, ASSIGNMENTS_EACH, HOURS = 400, 500, 20, 300
KILLS = 25

rng = random.Random(1)
stamps = [time.strftime("%Y-%m-%dT%H:%M:%SZ", time.gmtime(3600 * hour)) for hour in range(2 * HOURS)]


def write_inputs():
    """Returns the output that they should give."""
    positions = ["collar,time,latitude,longitude\n"]
    assignments = ["collar,start,expiry,paddock\n"]
    expected = ["collar,time,latitude,longitude,status,paddock,start,expiry\n"]
    for collar in sorted(f"C{n}" for n in range(COLLARS)):
        starts = sorted(rng.choices(range(HOURS), k=ASSIGNMENTS_EACH))
        stays = [(start, line, start + rng.randrange(60)) for line, start in enumerate(starts)]
        for start, line, expiry in stays:
            assignments.append(f"{collar},{stamps[start]},{stamps[expiry]},P{line}\n")
        for hour in sorted(rng.choices(range(HOURS), k=POSITIONS_EACH)):
            position = f"{collar},{stamps[hour]},{rng.uniform(-90, 90):.5f},172.6"
            positions.append(position + "\n")
            in_force = [stay for stay in stays if stay[0] <= hour < stay[2]]
            if in_force:
                start, line, expiry = max(in_force)
                expected.append(f"{position},assigned,P{line},{stamps[start]},{stamps[expiry]}\n")
            else:
                expected.append(f"{position},unassigned,,,\n")
    for name, lines in ("p.csv", positions), ("a.csv", assignments):
        with open(name, "w") as file:
            file.writelines(lines)
    return "".join(expected)


def join(job, save_every):
    return [PROGRAM, "join", "--positions", "p.csv", "--assignments", "a.csv", "--job", job,
            "--save-every", str(save_every)]


def saved_positions(job):
    had_begun = bool(os.listdir(job))
    status = subprocess.run([PROGRAM, "status", "--job", job], capture_output=True, text=True)
    if not had_begun and status.returncode == 2:
        assert (status.stdout, status.stderr) == ("", f"collars: {job} has no job in it\n")
        return 0
    assert status.returncode == 0, status.stderr
    return int(status.stdout.split()[1])


def size(path):
    try:
        return os.path.getsize(path)
    except FileNotFoundError:
        return 0


def output(job):
    with open(f"{job}/matches.csv", newline="") as file:
        return file.read()


expected = write_inputs()
subprocess.run(join("whole", 10**9), check=True)
assert output("whole") == expected, "an uninterrupted run differs from the plain join"

os.mkdir("killed")
saved, kills = 0, 0
while kills < KILLS and not os.path.exists("killed/matches.csv"):
    process = subprocess.Popen(join("killed", rng.randrange(50, 500)))
    try:
        # Most kills wait for new progress. The rest land while the run is still recovering.
        if kills % 3 != 2:
            while process.poll() is None and saved_positions("killed") == saved:
                pass
        time.sleep(rng.uniform(0, 0.003))
    finally:
        process.kill()
    assert process.wait() in (-9, 0), "a resumed run failed"
    kills += process.returncode == -9
    before, saved = saved, saved_positions("killed")
    assert saved >= before, "saved progress was lost"

assert kills > 0, "the join ended before it could be killed"
subprocess.run(join("killed", 10_000), check=True)
assert output("killed") == expected, "the resumed output differs"
print(f"killed {kills} times, the last at position {saved}")

# These checkpoints are far apart, so the output is flushed many times between two of them. Each kill
# waits until it has grown past the next seventh of its length.
partial, kills_ahead = "flushed/matches.csv.partial", 0
for sevenths in range(1, 7):
    process = subprocess.Popen(join("flushed", 50_000))
    try:
        while process.poll() is None and size(partial) < len(expected) * sevenths // 7:
            pass
    finally:
        process.kill()
    assert process.wait() in (-9, 0), "a resumed run failed"
    if os.path.exists(partial):
        with open(partial, newline="") as file:
            written = file.read()
        assert expected.startswith(written), "the unfinished output differs"
        kills_ahead += written.count("\n") - 1 > saved_positions("flushed")

assert kills_ahead > 0, "no kill left records that came after the checkpoint"
subprocess.run(join("flushed", 50_000), check=True)
assert output("flushed") == expected, "the resumed output differs"
print(f"killed {kills_ahead} times with the output ahead of the checkpoint")

# New Zealand kept to +12:00 all through 1970. After each kill, a run that forgets the zone is refused.
local = {stamp: time.strftime("%Y-%m-%dT%H:%M:%S+12:00", time.gmtime(3600 * (hour + 12)))
         for hour, stamp in enumerate(stamps)}
partial, in_auckland = "local/matches.csv.partial", ["--zone", "Pacific/Auckland"]
for quarters in range(1, 4):
    process = subprocess.Popen(join("local", 1000) + in_auckland)
    try:
        while process.poll() is None and size(partial) < len(expected) * quarters // 4:
            pass
    finally:
        process.kill()
    assert process.wait() in (-9, 0), "a resumed run failed"
    assert subprocess.run(join("local", 1000), capture_output=True).returncode == 3

subprocess.run(join("local", 1000) + in_auckland, check=True)
assert output("local") == re.sub("1970-[^Z]*Z", lambda found: local[found[0]], expected)
