#!/usr/bin/env python3
"""Runs the built program with --losses on large records."""
import random
from dataclasses import replace
from fractions import Fraction

import harness
import model

HOURS = 24
BACKGROUND = Fraction(5)
VOLUME = Fraction(10)


def report(storms, *options):
    return harness.fit(storms, "--fractions", f"-b{BACKGROUND}", f"--volume={VOLUME}", *options).lines()


def make_storm(rng, name, method):
    shape = [min(4 * (hour + 1), HOURS - hour) for hour in range(HOURS)]
    response = [VOLUME * flow / sum(shape) for flow in shape]
    rain = [Fraction(rng.randint(1, 99), 10) for _ in range(12)]
    net = model.net_rain(rain, method, Fraction(rng.randint(1, 9), 10))
    flow = [round(flow * rng.randint(98, 102) / 100, 2) for flow in model.predicted(net, BACKGROUND, response)]
    for hour in rng.sample(range(len(flow) - 1), 4):
        flow[hour] = None
    return model.Storm(name, BACKGROUND, rain + [Fraction(0)] * (HOURS - 1), flow)


# Apart from its lines on losses, the report is the one for net rain that was worked out by hand.
for method in ["constant", "initial", "proportional"]:
    rng = random.Random(method)
    storms = [make_storm(rng, str(name), method) for name in range(20)]
    net_storms, loss_lines = model.take_out_losses(storms, method, VOLUME, str)
    by_hand = report([replace(storm, loss=None) for storm in net_storms])
    notes_end = by_hand.index("")
    assert report(storms, f"--losses={method}") == by_hand[:notes_end] + loss_lines + by_hand[notes_end:], method

# One gap fills a long record. It's bridged at a steady rise, which carries off a quarter of the rain.
ROWS = 200_000
level = BACKGROUND + VOLUME
storm = model.Storm("long", BACKGROUND, [4] * ROWS, [level] + [None] * (ROWS - 2) + [level])
for method, loss in [("constant", 3), ("initial", 3 * ROWS), ("proportional", Fraction(3, 4))]:
    assert f"long {4 * ROWS} {ROWS} {loss} {ROWS - 2}" in report([storm], f"--losses={method}"), method
