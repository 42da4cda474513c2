#!/usr/bin/env python3
# Runs the built program, $PROGRAM, on meets that are far larger than real ones.
from statistics import fmean, variance

from harness import by_event, expect_variances, rng, run, simulate

# When everyone scores everything, the estimates are those of the analysis of variance.
routines, judges = 5000, 20
rows, _ = simulate([(j, r, 0) for r in range(routines) for j in range(judges)])
points = [y for _, _, y, _ in rows]
routine_means = [fmean(points[r * judges : (r + 1) * judges]) for r in range(routines)]
judge_means = [fmean(points[j::judges]) for j in range(judges)]
mean = fmean(points)
squares = sum((y - routine_means[r] - judge_means[j] + mean) ** 2 for j, r, y, _ in rows)
noise = squares / ((routines - 1) * (judges - 1))
exact = [variance(routine_means) - noise / judges, variance(judge_means) - noise / routines, noise]
expect_variances(run(rows), exact, 1e-4)

# With uneven panels there's no formula, but the estimates are close to what was simulated.
seats = [(j, r, 0) for r in range(20000) for j in rng.sample(range(100), rng.randint(1, 7))]
rows, simulated = simulate(seats)
expect_variances(run(rows), simulated, 0.03)

# A season of 100,000 scores by 60 judges in 200 events takes under half a minute. Each event has
# its own level, and the same names for its routines.
seats = [(j, r, r % 200) for r in range(20000) for j in rng.sample(range(60), 5)]
rows, simulated = simulate(seats)
levels = [round(rng.gauss(0, 3), 1) for _ in range(200)]
rows = [(j, r // 200, round(y + levels[event], 2), event) for j, r, y, event in rows]
report = run(rows, by_event, max_seconds=30)
lines = report.splitlines()
assert lines[0] == "Scores: 100000   Routines: 20000   Judges: 60   Events: 200"
expect_variances(report, simulated, 0.03)
for event, level in enumerate(levels):
    words = lines[8 + event].rstrip(")").split()
    assert words[3] == f"{event}:" and abs(float(words[4]) - 13 - level) < 4 * float(words[7])

# The season's summary is one line, and its percents are within a point of the report's shares.
[line] = run(rows, [*by_event, "--summary"]).splitlines()
assert line.startswith("Of the variation in 100000 scores within 200 events, ")
percents = [int(word[:-1]) for word in line.split() if word.endswith("%")]
assert len(percents) == 3 and sum(percents) == 100
for percent, row in zip(percents, lines[3:6]):
    assert abs(percent - float(row.split()[3][:-1])) <= 1
