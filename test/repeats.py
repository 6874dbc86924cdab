#!/usr/bin/env python3
"""Compares --mark-repeats with a plain run on the same file, once its repeats are blanked out."""
import os
import random
import re
import subprocess
from collections import Counter
from decimal import Decimal

rng = random.Random(3)
outcomes = Counter()
star = """--reference 2450000.5 --reference-uncertainty 0.0004
    --period 2.5 --period-uncertainty 0.00004 --secondary-phase 0.4""".split()


def spelled(number):
    return rng.choice([f"{number:f}", f"{number:e}", f"+0{number:.9f}"])


def run(arguments, minima):
    """Returns the exit code, the message, the lines down to the header, and each row's cells."""
    lines = ["" if minimum is None else ",".join(map(spelled, minimum)) for minimum in minima]
    text = "\n".join(["time,uncertainty", *lines])
    done = subprocess.run([os.environ["PROGRAM"], *arguments], input=text, text=True, capture_output=True)
    printed = done.stdout.splitlines()
    top = [line for line in printed if not line[0].isdigit()]
    return done.returncode, done.stderr, top, [line.split(",") for line in printed[len(top) :]]


def repeat_row(line, minimum, minima):
    note = f"same time as line {minima.index(minimum) + 2}"
    return [str(line), f"{minimum[0].normalize():f}", "repeat", "", "", "", "", note]


def verdicts(minima, rows):
    return Counter((minima[int(line) - 2], *cells) for line, *cells in rows if cells[1] != "repeat")


def by_minimum(minima, message):
    """Returns the message's lines, with each line number replaced by the minimum that's there."""
    return Counter(re.sub(r"line (\d+)", lambda found: str(minima[int(found[1]) - 2]), message).splitlines())


def check(options, minima):
    marking = [*star, *options, "--mark-repeats"]
    code, message, top, rows = run(marking, minima)
    outcomes.update([code, *(row[2] for row in rows)])

    firsts = [None if minimum in minima[:at] else minimum for at, minimum in enumerate(minima)]
    *plain, expected = run([*star, *options], firsts)
    if code == 0:
        expected += [repeat_row(at + 2, minima[at], minima) for at, first in enumerate(firsts) if first is None]
    assert [code, message, top] == plain and rows == sorted(expected, key=lambda row: int(row[0])), minima

    # A copy at the end adds its own row, and changes nothing else.
    copy = rng.choice(minima)
    added = [repeat_row(len(minima) + 2, copy, minima)] if code == 0 else []
    assert run(marking, minima + [copy]) == (code, message, top, rows + added), (minima, copy)

    # The order of the rows doesn't change the ephemeris, any minimum's verdict or which ones steer.
    shuffled = rng.sample(minima, len(minima))
    moved_code, moved_message, moved_top, moved = run(marking, shuffled)
    assert (moved_code, moved_top) == (code, top), (minima, shuffled)
    assert by_minimum(shuffled, moved_message) == by_minimum(minima, message), (minima, shuffled)
    assert verdicts(shuffled, moved) == verdicts(minima, rows), (minima, shuffled)

    if "--refine" in options and code == 0:
        assert run(["--mark-repeats", *top[1].split()[1:]], minima) == (0, "", top[2:], rows), minima


# Each file draws on four times and three uncertainties, so rows often share one or both.
for _ in range(150):
    cycles = [rng.randint(-(10**digits), 10**digits) for digits in (2, 2, 3, 4)]
    times = [2450000 + Decimal("2.5") * cycle + Decimal(rng.randint(490, 510)) / 1000 for cycle in cycles]
    errors = [Decimal("0.001"), Decimal("0.004"), Decimal("0.5")]
    minima = [(rng.choice(times), rng.choice(errors)) for _ in range(rng.randint(1, 12))]
    check([], minima)
    check(["--refine"], minima)

assert set(outcomes) == {0, 4, "numbered", "ambiguous", "no-fit", "repeat"}, outcomes
