#!/usr/bin/env python3
# Runs the built program, $PROGRAM, on meets that are far larger than real ones.
import os
import random
import resource
import subprocess
from statistics import fmean, variance

rng = random.Random(1)


def report_on(header, rows, *options):
    text = header + "\n" + "".join(",".join(map(str, row)) + "\n" for row in rows)
    command = [os.environ["PROGRAM"], *options, "-"]
    ended = subprocess.run(command, input=text, stdout=subprocess.PIPE, text=True, check=True)
    return ended.stdout.splitlines()


def variances_in(report):
    return [float(line.split()[1]) for line in report[3:6]]


def variances(rows):
    return variances_in(report_on("judge,routine,score", rows))


def expect_near(found, expected, fraction):
    for one, other in zip(found, expected):
        assert abs(one - other) <= fraction * other, f"found {found}, but expected {expected}"


def simulate(panels, judge_count):
    severities = [rng.gauss(0, 0.2) for _ in range(judge_count)]
    qualities = [rng.gauss(13, 0.8) for _ in panels]
    rows = [
        (judge, routine, round(qualities[routine] - severities[judge] + rng.gauss(0, 0.15), 3))
        for routine, panel in enumerate(panels)
        for judge in panel
    ]
    return rows, [variance(qualities), variance(severities), 0.15**2]


# When everyone scores everything, the estimates are those of the analysis of variance.
routines, judges = 5000, 20
rows, _ = simulate([range(judges)] * routines, judges)
points = [y for _, _, y in rows]
routine_means = [fmean(points[r * judges : (r + 1) * judges]) for r in range(routines)]
judge_means = [fmean(points[j::judges]) for j in range(judges)]
mean = fmean(points)
squares = sum((y - routine_means[r] - judge_means[j] + mean) ** 2 for j, r, y in rows)
noise = squares / ((routines - 1) * (judges - 1))
exact = [variance(routine_means) - noise / judges, variance(judge_means) - noise / routines, noise]
expect_near(variances(rows), exact, 1e-4)

# With uneven panels there's no formula, but the estimates are close to what was simulated.
rows, simulated = simulate([rng.sample(range(100), rng.randint(1, 7)) for _ in range(20000)], 100)
expect_near(variances(rows), simulated, 0.03)

# Each judge overlaps only with the next few, so the elimination has to stay sparse.
rows, simulated = simulate([range(r, r + 4) for r in range(10000)], 10003)
expect_near(variances(rows), simulated, 0.05)

# A season of 100,000 scores by 60 judges in 200 events takes under half a minute. That's measured
# in processor time, since other tests run beside this one.
rows, simulated = simulate([rng.sample(range(60), 5) for _ in range(20000)], 60)
levels = [round(rng.gauss(0, 3), 1) for _ in range(200)]
rows = [(j, r // 200, round(y + levels[r % 200], 3), r % 200) for j, r, y in rows]
start = resource.getrusage(resource.RUSAGE_CHILDREN).ru_utime
report = report_on("judge,routine,score,event", rows, "--event", "event")
assert resource.getrusage(resource.RUSAGE_CHILDREN).ru_utime - start < 30
assert report[0] == "Scores: 100000   Routines: 20000   Judges: 60   Events: 200"
expect_near(variances_in(report), simulated, 0.03)
for event, level in enumerate(levels):
    words = report[8 + event].rstrip(")").split()
    assert words[3] == f"{event}:" and abs(float(words[4]) - 13 - level) < 4 * float(words[7])

# The season's summary is one line, and its percents are within a point of the report's shares.
[line] = report_on("judge,routine,score,event", rows, "--event", "event", "--summary")
assert line.startswith("Of the variation in 100000 scores within 200 events, ")
percents = [int(word[:-1]) for word in line.split() if word.endswith("%")]
assert len(percents) == 3 and sum(percents) == 100
for percent, row in zip(percents, report[3:6]):
    assert abs(percent - float(row.split()[3][:-1])) <= 1
