#!/usr/bin/env python3
# Times the built program, $PROGRAM, on large files in which each judge meets only a few others.
import os
import random
import resource
import subprocess

rng = random.Random(1)
by_event = ["--event", "event"]


def simulate(seats):
    effects = {}
    rows = []
    for judge, routine, event in seats:
        quality = effects.setdefault(("routine", routine), rng.gauss(13, 0.8))
        leniency = effects.setdefault(("judge", judge), rng.gauss(0, 0.2))
        rows.append((judge, routine, round(quality + leniency + rng.gauss(0, 0.15), 2), event))
    return rows


# The ten seconds are of processor time, since other tests run beside this one.
def timed_summary(rows, options):
    text = "judge,routine,score,event\n" + "".join(",".join(map(str, row)) + "\n" for row in rows)
    command = [os.environ["PROGRAM"], "--summary", *options, "-"]
    start = resource.getrusage(resource.RUSAGE_CHILDREN).ru_utime
    ended = subprocess.run(
        command, input=text, stdout=subprocess.PIPE, text=True, check=True, timeout=60
    )
    seconds = resource.getrusage(resource.RUSAGE_CHILDREN).ru_utime - start
    assert seconds < 10, f"{len(rows)} scores took {seconds:.0f} s with {options}"
    return ended.stdout


# Returns the summary, which has to be the same with the rows in order and shuffled.
def summary(rows, options):
    line = timed_summary(rows, options)
    assert timed_summary(rng.sample(rows, len(rows)), options) == line
    return line


def expect_split(rows, options, routines, judges, noise):
    line = summary(rows, options)
    split = f"{routines}% comes from routines, {judges}% from judges and {noise}% from noise.\n"
    assert line.endswith(f", {split}"), line


# Each of 200 meets has its own five judges, and three visitors each score one routine at 90 meets.
season = [(f"{m}.{j}", 100 * m + r, m) for m in range(200) for r in range(100) for j in range(5)]
visits = [(f"V{v}", 100 * m, m) for v in range(3) for m in range(50 * v, 50 * v + 90)]
rows = simulate(season + visits)
expect_split(rows, by_event, 91, 6, 3)
expect_split(rows, [], 91, 6, 3)
