#!/usr/bin/env python3
# Times the built program, $PROGRAM, on large files in which each judge meets only a few others.
import os
import random
import resource
import subprocess
from pathlib import Path

rng = random.Random(1)
by_event = ["--event", "event"]


def simulate(seats):
    effects = {}
    rows = []
    for judge, routine, event in seats:
        quality = effects.setdefault(("routine", routine), rng.gauss(13, 0.8))
        leniency = effects.setdefault(("judge", judge), rng.gauss(0, 0.2))
        rows.append((judge, routine, round(quality + leniency + rng.gauss(0, 0.15), 2), event))
    return rows


# The ten seconds are of processor time, since other tests run beside this one.
def timed_summary(rows, options):
    text = "judge,routine,score,event\n" + "".join(",".join(map(str, row)) + "\n" for row in rows)
    command = [os.environ["PROGRAM"], "--summary", *options, "-"]
    start = resource.getrusage(resource.RUSAGE_CHILDREN).ru_utime
    ended = subprocess.run(
        command, input=text, stdout=subprocess.PIPE, text=True, check=True, timeout=60
    )
    seconds = resource.getrusage(resource.RUSAGE_CHILDREN).ru_utime - start
    assert seconds < 10, f"{len(rows)} scores took {seconds:.0f} s with {options}"
    return ended.stdout


# Returns the summary, which has to be the same with the rows in order and shuffled.
def summary(rows, options):
    line = timed_summary(rows, options)
    assert timed_summary(rng.sample(rows, len(rows)), options) == line
    return line


def expect_split(rows, options, routines, judges, noise):
    line = summary(rows, options)
    split = f"{routines}% comes from routines, {judges}% from judges and {noise}% from noise.\n"
    assert line.endswith(f", {split}"), line


# Each of 200 meets has its own five judges, and three visitors each score one routine at 90 meets.
season = [(f"{m}.{j}", 100 * m + r, m) for m in range(200) for r in range(100) for j in range(5)]
visits = [(f"V{v}", 100 * m, m) for v in range(3) for m in range(50 * v, 50 * v + 90)]
rows = simulate(season + visits)
expect_split(rows, by_event, 91, 6, 3)
expect_split(rows, [], 91, 6, 3)


# Routine r is scored by judges r to r + 3.
def rota(routine_count, per_event):
    return [(j, r, r // per_event) for r in range(routine_count) for j in range(r, r + 4)]


expect_split(simulate(rota(4000, 20)), by_event, 91, 6, 3)
expect_split(simulate(rota(10000, 10000)), [], 91, 6, 3)

marks = Path(__file__).with_name("rota_marks.txt").read_text().split()
rows = [(j, r, mark, event) for (j, r, event), mark in zip(rota(600, 3), marks, strict=True)]
assert summary(rows, by_event) == (
    "Of the variation in 2400 scores within 200 events, "
    "92% comes from routines, 5% from judges and 3% from noise.\n"
)

# Each of 150 events has one routine and two judges, one of whom goes on to the next. The first has
# a second routine. With scores that are all over the scale, the search tries many starts.
chain = [(j, 1, e) for e in range(150) for j in (e, e + 1)] + [("X", 2, 0), ("Y", 2, 0)]
for _ in range(10):
    summary([(j, r, rng.randint(0, 100) / 10, event) for j, r, event in chain], by_event)
