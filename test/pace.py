#!/usr/bin/env python3
"""Checks that options which don't suit the records don't make the built program much slower.

It compares two runs' processor time, so the machine's speed doesn't matter.
"""
import random

import harness
from samples import BACKGROUND, VOLUME, make_storms, smooth_response

RESPONSE = smooth_response(48, decay_hours=5)
MAX_SLOWDOWN = 4

# A wrong volume or background puts the model on one side of most readings, where many responses tie.
tie_count = 0
for seed, (count, wet_hours, noise) in enumerate([(10, 12, 0.02), (6, 24, 0), (12, 4, 0.1)]):
    storms = make_storms(random.Random(seed), count, wet_hours, RESPONSE, noise, has_noisy_background=True)
    usual = harness.fit(storms, f"--background={BACKGROUND}", f"--volume={VOLUME}").seconds
    for volume, background in [(20, 5), (11, 5), (9, 5), (1, 5), (10, 0), (10, 8)]:
        run = harness.fit(storms, f"--background={background}", f"--volume={volume}")
        case = (seed, volume, background)
        assert run.seconds <= MAX_SLOWDOWN * usual, f"{case}: {run.seconds:.1f} s, against {usual:.1f} s"
        tie_count += "equally well" in run.verdict()

assert tie_count >= 9, "at least half of the cases have to tie"
