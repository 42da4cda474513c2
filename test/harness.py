# What large.py and sparse.py share: drawing a meet's scores, and running $PROGRAM on them.
#
# A seat is (judge, routine, event), and a row is (judge, routine, score, event).
import os
import random
import resource
import subprocess
from statistics import variance

rng = random.Random(1)
by_event = ["--event", "event"]


# Returns a row for each seat, and the routine, judge and noise variances that went into them.
def simulate(seats):
    qualities, leniencies, noise = {}, {}, 0.15
    rows = []
    for judge, routine, event in seats:
        quality = qualities.setdefault(routine, rng.gauss(13, 0.8))
        leniency = leniencies.setdefault(judge, rng.gauss(0, 0.2))
        rows.append((judge, routine, round(quality + leniency + rng.gauss(0, noise), 2), event))
    return rows, [variance(qualities.values()), variance(leniencies.values()), noise**2]


# Returns what the program prints. `max_seconds` is of processor time, since other tests run beside
# this one. The limit on the clock is looser, and only stops a run that's far too slow.
def run(rows, options=(), max_seconds=None):
    text = "judge,routine,score,event\n" + "".join(",".join(map(str, row)) + "\n" for row in rows)
    command = [os.environ["PROGRAM"], *options, "-"]
    timeout = None if max_seconds is None else 6 * max_seconds
    start = resource.getrusage(resource.RUSAGE_CHILDREN).ru_utime
    ended = subprocess.run(
        command, input=text, stdout=subprocess.PIPE, text=True, check=True, timeout=timeout
    )
    seconds = resource.getrusage(resource.RUSAGE_CHILDREN).ru_utime - start
    if max_seconds is not None:
        assert seconds < max_seconds, f"{len(rows)} scores took {seconds:.0f} s with {options}"
    return ended.stdout


# Each of the report's three variances has to be within this fraction of the one that's expected.
def expect_variances(report, expected, fraction):
    found = [float(line.split()[1]) for line in report.splitlines()[3:6]]
    for one, other in zip(found, expected, strict=True):
        assert abs(one - other) <= fraction * other, f"found {found}, but expected {expected}"
