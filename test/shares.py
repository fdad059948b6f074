#!/usr/bin/env python3
"""Checks that the built program isn't much slower when each storm keeps its own share of its rain.

It compares two runs' processor time, so the machine's speed doesn't matter.
"""
import random
from dataclasses import replace
from fractions import Fraction

import harness
import samples

OPTIONS = ["-b5", "--area=36"]  # the samples' background and volume
MAX_SLOWDOWN = 3

# The model is too slow for eighty storms, so this total is the program's own. It was recorded before
# proportional losses were sped up, to show that speed doesn't change the answer. It only holds for
# these very storms, so it has to be recorded again if they're drawn in another way.
EIGHTY_STORMS_ERROR = "~511.8246"


def storms_with_losses(seed, count, wet_hours, hours):
    response = samples.smooth_response(hours, decay_hours=hours / 10)
    return samples.make_storms(random.Random(seed), count, wet_hours, response, noise=0.02, has_losses=True)


def without_loss(storm):
    return replace(storm, loss=None)


def with_net_rain(storm):
    share = Fraction(1 - storm.loss).limit_denominator(1000)
    return replace(storm, rain=[Fraction(str(depth)) * share for depth in storm.rain], loss=None)


storms = [without_loss(storm) for storm in storms_with_losses(seed=1, count=80, wet_hours=12, hours=48)]
usual = harness.fit(storms, *OPTIONS, "--losses=constant").seconds
run = harness.fit(storms, *OPTIONS, "--losses=proportional")
assert f"Leftover error (total {EIGHTY_STORMS_ERROR})" in run.lines()
assert run.seconds <= MAX_SLOWDOWN * usual, f"{run.seconds:.1f} s, against {usual:.1f} s"

# The shares may be found, given with all of a float's digits, or already taken out of the rain.
for count, wet_hours, hours in [(20, 12, 48), (40, 24, 36), (160, 6, 24)]:
    given = storms_with_losses(count, count, wet_hours, hours)
    storms = [without_loss(storm) for storm in given]
    usual = harness.fit(storms, *OPTIONS, "--losses=constant").seconds
    times = {
        "found": harness.fit(storms, *OPTIONS, "--losses=proportional").seconds,
        "given": harness.fit(given, *OPTIONS, "--losses=proportional").seconds,
        "net": harness.fit([with_net_rain(storm) for storm in given], *OPTIONS).seconds,
    }
    assert max(times.values()) <= MAX_SLOWDOWN * usual, f"{count} storms: {times}, against {usual:.1f} s"
