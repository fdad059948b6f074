#!/usr/bin/env python3
"""Checks that the built program is about as quick on records that tie as on ones that don't.

It compares two runs' processor time, so the machine's speed doesn't matter.
"""
import math
import os
import random
import resource
import subprocess

import model

HOURS = 48
BACKGROUND = 5
VOLUME = 10
MAX_SLOWDOWN = 4


def make_records(rng, storm_count, wet_hours, noise):
    """Returns storms on a river with one smooth peak, as gauges would record them."""
    shape = [(hour + 0.5) ** 2 * math.exp(-hour / 5) for hour in range(HOURS)]
    response = [VOLUME * flow / sum(shape) for flow in shape]
    lines = ["storm,hour,rain,flow"]
    for name in range(storm_count):
        rain = [rng.randint(1, 99) / 10 for _ in range(wet_hours)]
        for hour, flow in enumerate(model.predicted(rain, BACKGROUND, response)):
            depth = rain[hour] if hour < wet_hours else 0
            lines.append(f"{name},{hour},{depth},{flow * rng.gauss(1, noise):.2f}")
    return "\n".join(lines)


def timed(records, volume=VOLUME):
    """Returns the seconds of processor time that a run took, and whether it found a tie."""
    command = [os.environ["PROGRAM"], "-", f"--background={BACKGROUND}", f"--volume={volume}"]
    before = resource.getrusage(resource.RUSAGE_CHILDREN).ru_utime
    report = subprocess.check_output(command, input=records, text=True)
    return resource.getrusage(resource.RUSAGE_CHILDREN).ru_utime - before, "equally well" in report


# If half of the rain soaks in, the model is above nearly every reading, and many responses tie.
records = make_records(random.Random(0), storm_count=10, wet_hours=12, noise=0.02)
usual, _ = timed(records)
seconds, is_tie = timed(records, volume=2 * VOLUME)
assert is_tie and seconds <= MAX_SLOWDOWN * usual, f"{seconds:.1f} s, against {usual:.1f} s"
