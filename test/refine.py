#!/usr/bin/env python3
"""Compares --refine with a model in Python's exact fractions, whose weights aren't rounded."""
import csv
import os
import random
import subprocess
from collections import Counter
from fractions import Fraction
from math import floor, isqrt

rng = random.Random(2)
outcomes = Counter()
half = Fraction(1, 2)
multiple = 3


def position_of(star, time, error):
    """Returns the position of the only eclipse that fits, or None."""
    assert 4 * multiple * star["period-uncertainty"] < star["period"], "the search is too narrow"
    middle = (time - star["reference"]) // star["period"]
    distances = [n + phase for n in range(middle - 2, middle + 3) for phase in (0, star["secondary-phase"])]
    fixed = error**2 + star["reference-uncertainty"] ** 2
    fitting = [
        x
        for x in distances
        if (time - star["reference"] - x * star["period"]) ** 2
        <= multiple**2 * (fixed + (x * star["period-uncertainty"]) ** 2)
    ]
    return star["reference-cycle"] + fitting[0] if len(fitting) == 1 else None


def rounded_root(square):
    below = isqrt(floor(square))
    return below + 1 if square > (below + half) ** 2 else below + below % 2 * (square == (below + half) ** 2)


def quoted(value, variance):
    step = Fraction(1, 10**30)
    while rounded_root(variance / step**2) > 999:
        step *= 10
    return round(value / step) * step, rounded_root(variance / step**2) * step


def fit(given, rows):
    """Returns the new ephemeris and the scatter, from sums about the weighted means."""
    reference = (given["reference-cycle"], given["reference"], given["reference-uncertainty"])
    points = [(x, time, 1 / error**2) for x, time, error in rows + [reference]]
    period_weight = 1 / given["period-uncertainty"] ** 2
    weight = sum(w for _, _, w in points)
    mean_x = sum(w * x for x, _, w in points) / weight
    mean_time = sum(w * time for _, time, w in points) / weight
    centered = [(x - mean_x, time - mean_time, w) for x, time, w in points]
    slope_weight = sum(w * x * x for x, _, w in centered) + period_weight  # 1 / the slope's variance
    slope = (sum(w * x * time for x, time, w in centered) + period_weight * given["period"]) / slope_weight
    chi_squared = sum(w * (time - slope * x) ** 2 for x, time, w in centered)
    chi_squared += period_weight * (given["period"] - slope) ** 2
    widening = max(chi_squared / len(rows), 1)
    cycle = floor(mean_x + half)
    star = {**given, "reference-cycle": cycle}
    star["reference"], star["reference-uncertainty"] = quoted(
        mean_time + slope * (cycle - mean_x), (1 / weight + (cycle - mean_x) ** 2 / slope_weight) * widening
    )
    star["period"], star["period-uncertainty"] = quoted(slope, widening / slope_weight)
    return star, rounded_root(chi_squared / len(rows) * 100**2)


def refine(given, minima):
    """Returns the ephemeris, the scatter in hundredths and each position, or else a reason."""
    positions = [position_of(given, *minimum) for minimum in minima]
    tried = []
    while len(tried) < 100 and positions not in tried:
        tried.append(positions)
        rows = [(x, *minimum) for x, minimum in zip(positions, minima) if x is not None]
        if not rows:
            return "numbers no minimum"
        star, scatter = fit(given, rows)
        positions = [position_of(star, *minimum) for minimum in minima]
        if positions == tried[-1]:
            outcomes["one fit" if len(tried) == 1 else "several fits"] += 1
            outcomes["widened" if scatter > 100 else "not widened"] += 1
            return star, scatter, positions
    return "doesn't settle"


def predicted_variance(given, others, position):
    """Returns the squared standard error of the time at a position, by a fit of the others."""
    reference = (given["reference-cycle"], given["reference-uncertainty"])
    points = [(x, 1 / error**2) for x, error in others + [reference]]
    weight = sum(w for _, w in points)
    mean_x = sum(w * x for x, w in points) / weight
    slope_weight = sum(w * (x - mean_x) ** 2 for x, w in points) + 1 / given["period-uncertainty"] ** 2
    return 1 / weight + (position - mean_x) ** 2 / slope_weight


def steering(given, minima, positions):
    """Returns the indices of the rows that steer, by leaving each one out and fitting again."""
    rows = {at: (x, Fraction(minima[at][1])) for at, x in enumerate(positions) if x is not None}
    return [
        at
        for at, (x, error) in rows.items()
        if predicted_variance(given, [rows[other] for other in rows if other != at], x) > error**2
    ]


def warnings(indices):
    text = "eclipses: warning: line {} steers the fit, so check its time and its cycle\n"
    return "".join(text.format(at + 2) for at in sorted(indices))


def run(arguments, minima):
    text = "time,uncertainty\n" + "".join(f"{time},{error}\n" for time, error in minima)
    return subprocess.run([os.environ["PROGRAM"], *arguments], input=text, text=True, capture_output=True)


def check(options, minima):
    arguments = ["--refine"] + [f"--{name}={value}" for name, value in options.items()]
    given = {name: Fraction(value) for name, value in options.items()}
    expected = refine(given, [(Fraction(time), Fraction(error)) for time, error in minima])
    done = run(arguments, minima)
    order = rng.sample(range(len(minima)), len(minima))
    shuffled = run(arguments, [minima[at] for at in order])
    if isinstance(expected, str):
        outcomes[expected] += 1
        assert (done.returncode, done.stdout) == (4, "") and expected in done.stderr, done
        assert (shuffled.returncode, shuffled.stderr) == (4, done.stderr), shuffled
        return

    star, scatter, positions = expected
    summary, ephemeris, *report = done.stdout.splitlines()
    count = sum(x is not None for x in positions)
    assert done.returncode == 0, done
    assert summary == f"# refined from {count} of {len(minima)} minima; scatter {scatter / 100:.2f}", done
    printed = dict(option[2:].split("=") for option in ephemeris.split()[1:])
    assert {name: Fraction(value) for name, value in printed.items()} == star, (done, star)
    numbered = {
        int(row["line"]): int(row["cycle"]) + (row["type"] == "secondary") * star["secondary-phase"]
        for row in csv.DictReader(report)
        if row["status"] == "numbered"
    }
    assert [numbered.get(line) for line in range(2, len(minima) + 2)] == positions, done
    assert run(ephemeris.split()[1:], minima).stdout.splitlines() == report, done
    assert shuffled.stdout.splitlines()[:2] == [summary, ephemeris], shuffled

    named = steering(given, minima, positions)
    outcomes[["no row steers", "one steers", "several steer"][min(len(named), 2)]] += 1
    assert done.stderr == warnings(named), (named, done)
    assert shuffled.stderr == warnings(map(order.index, named)), (named, order, shuffled)


for _ in range(400):
    period = 10 ** rng.uniform(-1, 7)
    reference, phase = rng.uniform(2_420_000, 2_460_000), rng.uniform(0.05, 0.95)
    reference_error, period_error = period * 10 ** rng.uniform(-4, -3), period * 10 ** rng.uniform(-6, -4)
    options = {
        "reference-cycle": rng.choice([0, rng.randint(-9999, 9999), rng.randint(-(10**29), 10**29)]),
        "reference": repr(reference + rng.gauss(0, reference_error)),
        "reference-uncertainty": repr(reference_error),
        "period": repr(period + rng.gauss(0, period_error)),
        "period-uncertainty": repr(period_error),
        "secondary-phase": repr(phase),
    }
    minima = []
    for _ in range(rng.randint(1, 12)):
        distance = round(rng.choice([-1, 1]) * 10 ** rng.uniform(0, 5.5)) + rng.choice([0, phase])
        error = period * 10 ** rng.uniform(-4, -2)
        time = reference + period * distance + rng.gauss(0, error * rng.choice([1, 1, 4]))
        minima += [(repr(time), repr(error))] * rng.choice([1, 1, 1, 2])

    check(options, minima)

# Drawn files nearly always settle. This one doesn't, as a row loses and regains its number by turns.
names = ["reference-cycle", "reference", "reference-uncertainty", "period", "period-uncertainty", "secondary-phase"]
check(
    dict(zip(names, ["0", "2450000.5", "0.0004", "2.5", "0.00004", "0.4"])),
    [("2445000.603", "0.005"), ("2450500.51", "0.005"), ("2450250.504", "0.001")],
)

# The files have to reach every kind of outcome, or the comparison would show too little.
assert set(outcomes) == {
    "one fit", "several fits",
    "widened", "not widened",
    "no row steers", "one steers", "several steer",
    "numbers no minimum", "doesn't settle",
}, outcomes
