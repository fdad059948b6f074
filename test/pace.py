#!/usr/bin/env python3
"""Checks that options which don't suit the records don't make the built program much slower.

It compares two runs' processor time, so the machine's speed doesn't matter.
"""
import math
import os
import random
import resource
import subprocess

import model

HOURS = 48
BACKGROUND = 5
VOLUME = 10
MAX_SLOWDOWN = 4


def make_records(rng, storm_count, wet_hours, noise):
    """Returns storms on a river with one smooth peak, as gauges would record them."""
    shape = [(hour + 0.5) ** 2 * math.exp(-hour / 5) for hour in range(HOURS)]
    response = [VOLUME * flow / sum(shape) for flow in shape]
    lines = ["storm,hour,rain,flow"]
    for name in range(storm_count):
        rain = [rng.randint(1, 99) / 10 for _ in range(wet_hours)]
        for hour, flow in enumerate(model.predicted(rain, BACKGROUND, response)):
            depth = rain[hour] if hour < wet_hours else 0
            lines.append(f"{name},{hour},{depth},{flow * rng.gauss(1, noise):.2f}")
    return "\n".join(lines)


def timed(records, volume=VOLUME, background=BACKGROUND):
    """Returns the seconds of processor time that a run took, and whether it found a tie."""
    command = [os.environ["PROGRAM"], "-", f"--background={background}", f"--volume={volume}"]
    before = resource.getrusage(resource.RUSAGE_CHILDREN).ru_utime
    report = subprocess.check_output(command, input=records, text=True)
    return resource.getrusage(resource.RUSAGE_CHILDREN).ru_utime - before, "equally well" in report


# A wrong volume or background puts the model on one side of most readings, where many responses tie.
tie_count = 0
for seed, (storm_count, wet_hours, noise) in enumerate([(10, 12, 0.02), (6, 24, 0), (12, 4, 0.1)]):
    records = make_records(random.Random(seed), storm_count, wet_hours, noise)
    usual, _ = timed(records)
    for volume, background in [(20, 5), (11, 5), (9, 5), (1, 5), (10, 0), (10, 8)]:
        seconds, is_tie = timed(records, volume, background)
        assert seconds <= MAX_SLOWDOWN * usual, f"{seed, volume, background}: {seconds:.1f} s, against {usual:.1f} s"
        tie_count += is_tie

assert tie_count >= 9, "at least half of the cases have to tie"
