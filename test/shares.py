#!/usr/bin/env python3
"""Checks that the built program isn't much slower when each storm keeps its own share of its rain.

It compares two runs' processor time, so the machine's speed doesn't matter.
"""
import math
import os
import random
import resource
import subprocess
from fractions import Fraction

MAX_SLOWDOWN = 3


def make_storms(rng, count, wet_hours, hours):
    """Returns each storm's gauge rain, the share of it that runs off, and its readings with 2% noise."""
    shape = [(hour + 0.5) ** 2 * math.exp(-10 * hour / hours) for hour in range(hours)]
    response = [10 * flow / sum(shape) for flow in shape]
    storms = []
    for _ in range(count):
        rain = [rng.randint(1, 99) / 10 for _ in range(wet_hours)] + [0] * (hours - 1)
        share = rng.uniform(0.3, 1)
        runoff = [
            share * sum(rain[hour - lag] * response[lag] for lag in range(min(hours, hour + 1)))
            for hour in range(len(rain))
        ]
        storms.append((rain, share, [f"{5 + flow * rng.gauss(1, 0.02):.2f}" for flow in runoff]))
    return storms


def timed(storms, *options, gives_losses=False):
    """Returns the seconds of processor time that a run took, and its report."""
    lines = ["storm,hour,rain,flow,loss"]
    for name, (rain, share, readings) in enumerate(storms):
        loss = 1 - share if gives_losses else ""
        lines += [f"s{name},{hour},{depth},{readings[hour]},{loss}" for hour, depth in enumerate(rain)]

    command = [os.environ["PROGRAM"], "-", "-b5", "--area=36", *options]
    before = resource.getrusage(resource.RUSAGE_CHILDREN).ru_utime
    report = subprocess.check_output(command, input="\n".join(lines), text=True)
    return resource.getrusage(resource.RUSAGE_CHILDREN).ru_utime - before, report


storms = make_storms(random.Random(1), count=80, wet_hours=12, hours=48)
usual, _ = timed(storms, "--losses=constant")
seconds, report = timed(storms, "--losses=proportional")
assert "Leftover error (total ~511.8246)" in report
assert seconds <= MAX_SLOWDOWN * usual, f"{seconds:.1f} s, against {usual:.1f} s"

# The shares may be found, given with all of a float's digits, or already taken out of the rain.
for count, wet_hours, hours in [(20, 12, 48), (40, 24, 36), (160, 6, 24)]:
    storms = make_storms(random.Random(count), count, wet_hours, hours)
    net_storms = [
        ([Fraction(str(depth)) * Fraction(share).limit_denominator(1000) for depth in rain], 1, readings)
        for rain, share, readings in storms
    ]
    usual, _ = timed(storms, "--losses=constant")
    times = {
        "found": timed(storms, "--losses=proportional")[0],
        "given": timed(storms, "--losses=proportional", gives_losses=True)[0],
        "net": timed(net_storms)[0],
    }
    assert max(times.values()) <= MAX_SLOWDOWN * usual, f"{count} storms: {times}, against {usual:.1f} s"
