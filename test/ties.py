#!/usr/bin/env python3
"""Compares the built program's ties with the model's, for responses of 1 to 12 hours.

Few values and many gaps make ties common, and also corners where many readings meet without one.
"""
import random
from collections import Counter
from fractions import Fraction

import harness
import model


def make_storm(rng, name, hours):
    length = hours + rng.randint(0, 2)
    wet_hours = rng.choice([1, 1, 2, 3, length])
    rain = [1] + [rng.randint(0, 2) if hour < wet_hours else 0 for hour in range(1, length)]
    gap_share = rng.choice([0, 0, 0.2, 0.5])
    flow = [None if hour and rng.random() < gap_share else rng.randint(0, 4) for hour in range(length)]
    return model.Storm(name, 1, rain, flow)


def printed_responses(storms, hours, volume):
    """Returns the columns of the response's table, and whether there's a note on ties."""
    run = harness.fit(storms, "--fractions", "-b1", f"--hours={hours}", f"--volume={volume}")
    response_rows, _ = run.tables()
    rows = [map(Fraction, row[1:]) for row in response_rows]
    return [list(column) for column in zip(*rows)], "several responses fit equally well" in run.verdict()


tried = Counter()
for hours in range(1, 13):
    for seed in range(40):
        rng = random.Random(f"{hours} {seed}")
        storms = [make_storm(rng, name, hours) for name in "abc"[: rng.randint(1, 3)]]
        volume = Fraction(rng.randint(1, 3 * hours), 2)
        earliest, latest = model.closest(storms, hours, volume)
        is_tie = earliest != latest
        expected = [earliest, latest] if is_tie else [earliest]
        assert printed_responses(storms, hours, volume) == (expected, is_tie), (hours, seed)
        tried[hours, is_tie] += 1

# A response of one hour can't tie. Every other length has to have been tried both ways.
assert all(tried[hours, is_tie] >= 3 for hours in range(2, 13) for is_tie in [False, True]), tried
