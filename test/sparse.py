#!/usr/bin/env python3
# Times the built program, $PROGRAM, on large files in which each judge meets only a few others.
from pathlib import Path

from harness import by_event, expect_variances, rng, run, simulate


# Returns the summary, which has to be the same with the rows in order and shuffled, and take
# under ten seconds each way.
def summary(rows, options):
    line = run(rows, ["--summary", *options], max_seconds=10)
    assert run(rng.sample(rows, len(rows)), ["--summary", *options], max_seconds=10) == line
    return line


def expect_split(rows, options, routines, judges, noise):
    line = summary(rows, options)
    split = f"{routines}% comes from routines, {judges}% from judges and {noise}% from noise.\n"
    assert line.endswith(f", {split}"), line


# Each of 200 meets has its own five judges, and three visitors each score one routine at 90 meets.
season = [(f"{m}.{j}", 100 * m + r, m) for m in range(200) for r in range(100) for j in range(5)]
visits = [(f"V{v}", 100 * m, m) for v in range(3) for m in range(50 * v, 50 * v + 90)]
rows, _ = simulate(season + visits)
expect_split(rows, by_event, 91, 6, 3)
expect_split(rows, [], 91, 6, 3)


# Routine r is scored by judges r to r + 3.
def rota(routine_count, per_event):
    return [(j, r, r // per_event) for r in range(routine_count) for j in range(r, r + 4)]


rows, _ = simulate(rota(4000, 20))
expect_split(rows, by_event, 91, 6, 3)

rows, simulated = simulate(rota(10000, 10000))
expect_split(rows, [], 91, 6, 3)
expect_variances(run(rows), simulated, 0.05)

# This rota's marks are stored. The top of their file says why.
lines = Path(__file__).with_name("rota_marks.txt").read_text().splitlines()
marks = [mark for line in lines if not line.startswith("#") for mark in line.split()]
rows = [(j, r, mark, event) for (j, r, event), mark in zip(rota(600, 3), marks, strict=True)]
assert summary(rows, by_event) == (
    "Of the variation in 2400 scores within 200 events, "
    "92% comes from routines, 5% from judges and 3% from noise.\n"
)

# Each of 150 events has one routine and two judges, one of whom goes on to the next. The first has
# a second routine. With scores that are all over the scale, the search tries many starts.
chain = [(j, 1, e) for e in range(150) for j in (e, e + 1)] + [("X", 2, 0), ("Y", 2, 0)]
for _ in range(10):
    summary([(j, r, rng.randint(0, 100) / 10, event) for j, r, event in chain], by_event)
