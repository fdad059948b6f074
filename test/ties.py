#!/usr/bin/env python3
"""Compares the built program's ties with the model's, for responses of 1 to 12 hours.

Few values and many gaps make ties common, and also corners where many readings meet without one.
"""
import os
import random
import subprocess
from collections import Counter
from fractions import Fraction

import model


def make_storm(rng, name, hours):
    length = hours + rng.randint(0, 2)
    wet_hours = rng.choice([1, 1, 2, 3, length])
    rain = [1] + [rng.randint(0, 2) if hour < wet_hours else 0 for hour in range(1, length)]
    gap_share = rng.choice([0, 0, 0.2, 0.5])
    flow = [None if hour and rng.random() < gap_share else rng.randint(0, 4) for hour in range(length)]
    return model.Storm(name, 1, rain, flow)


def printed_responses(storms, hours, volume):
    """Returns the columns of the response's table, and whether there's a note on ties."""
    lines = ["storm,hour,rain,flow"]
    for storm in storms:
        for hour, (depth, reading) in enumerate(zip(storm.rain, storm.flow)):
            lines.append(f"{storm.name},{hour},{depth},{'' if reading is None else reading}")

    command = [os.environ["PROGRAM"], "-", "--fractions", "-b1", f"--hours={hours}", f"--volume={volume}"]
    report = subprocess.check_output(command, input="\n".join(lines), text=True)
    verdict, table, _ = report.split("\n\n")
    rows = [map(Fraction, row.split()[1:]) for row in table.splitlines()[2:]]
    return [list(column) for column in zip(*rows)], "several responses fit equally well" in verdict


tried = Counter()
for hours in range(1, 13):
    for seed in range(40):
        rng = random.Random(f"{hours} {seed}")
        storms = [make_storm(rng, name, hours) for name in "abc"[: rng.randint(1, 3)]]
        volume = Fraction(rng.randint(1, 3 * hours), 2)
        earliest, latest = model.closest(storms, hours, volume)
        is_tie = earliest != latest
        expected = [earliest, latest] if is_tie else [earliest]
        assert printed_responses(storms, hours, volume) == (expected, is_tie), (hours, seed)
        tried[hours, is_tie] += 1

# A response of one hour can't tie. Every other length has to have been tried both ways.
assert all(tried[hours, is_tie] >= 3 for hours in range(2, 13) for is_tie in [False, True]), tried
