#!/usr/bin/env python3
"""Compares the built program with a search in Python's exact fractions, on realistic numbers."""
import csv
import os
import random
import subprocess
from collections import Counter
from fractions import Fraction

rng = random.Random(1)
verdicts = Counter()
tolerance = Fraction(1, 10**30)  # the last place that's printed


def eclipses_near(star, time, error):
    """Yields the cycle, type, residual and variance of each eclipse within 12 cycles of the time."""
    middle = (time - star["reference"]) // star["period"]
    for cycle in range(middle - 12, middle + 13):
        for kind, phase in (("primary", 0), ("secondary", star["secondary-phase"])):
            distance = cycle + phase
            residual = time - (star["reference"] + distance * star["period"])
            drift = distance * star["period-uncertainty"]
            yield cycle, kind, residual, error**2 + star["reference-uncertainty"] ** 2 + drift**2


def check(star, time, error, rows):
    near = list(eclipses_near(star, time, error))
    fitting = [e for e in near if e[2] ** 2 <= star["multiple"] ** 2 * e[3]]
    assert near[0] not in fitting and near[-1] not in fitting, "the search is too narrow"
    status = ["no-fit", "numbered", "ambiguous"][min(len(fitting), 2)]
    verdicts[status] += 1
    assert [row["status"] for row in rows] == [status] * max(len(fitting), 1), rows
    assert all(Fraction(row["time"]) == time for row in rows), rows
    if not fitting:
        cycle, kind, _, _ = min(near, key=lambda e: abs(e[2]))
        assert rows[0]["note"].startswith(f"nearest: {kind} in cycle {cycle};"), rows
    for row, (cycle, kind, residual, variance) in zip(rows, fitting):
        assert (int(row["cycle"]), row["type"]) == (cycle, kind), row
        assert abs(Fraction(row["residual"]) - residual) <= tolerance, row
        root = Fraction(row["uncertainty"])
        assert root**2 <= variance < (root + tolerance) ** 2, row


for _ in range(30):
    period = 10 ** rng.uniform(-1, 2)
    options = {
        "reference": repr(rng.uniform(2_420_000, 2_460_000)),
        "reference-uncertainty": repr(period * 10 ** rng.uniform(-5, -2)),
        "period": repr(period),
        "period-uncertainty": repr(period * 10 ** rng.uniform(-9, -4)),
        "secondary-phase": repr(rng.uniform(0.01, 0.99)),
        "multiple": rng.choice(["1", "2.5", "3", "5"]),
    }
    minima = []
    for _ in range(60):
        distance = rng.randint(-15_000, 15_000) + rng.choice([0, float(options["secondary-phase"])])
        time = float(options["reference"]) + period * (distance + rng.gauss(0, 0.02))
        minima.append((repr(time), repr(period * 10 ** rng.uniform(-4, -0.7))))

    command = [os.environ["PROGRAM"], "--places=30", "--max-listed=99"]
    command += [f"--{name}={value}" for name, value in options.items()]
    text = "time,uncertainty\n" + "".join(f"{time},{error}\n" for time, error in minima)
    output = subprocess.run(command, input=text, text=True, capture_output=True, check=True).stdout
    printed = list(csv.DictReader(output.splitlines()))
    star = {name: Fraction(value) for name, value in options.items()}
    for line, (time, error) in enumerate(minima, start=2):
        rows = [row for row in printed if row["line"] == str(line)]
        check(star, Fraction(time), Fraction(error), rows)

assert len(verdicts) == 3 and min(verdicts.values()) >= 100, verdicts
