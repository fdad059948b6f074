#!/usr/bin/env python3
"""Checks that a long, quiet record doesn't make the built program take more than a few seconds.

Without --hours, the response is as long as the record, and nearly all of it is zero.
"""
import random
from fractions import Fraction

import harness
import model

BACKGROUND = 5
MAX_SECONDS = 5  # of processor time, on all cores together


def report_on(rain, flow, rows, *options, seconds=MAX_SECONDS):
    """Returns the report's lines for one storm, whose river then stays at its background."""
    storm = model.Storm("a", BACKGROUND, rain + [0] * (rows - len(rain)), flow + [BACKGROUND] * (rows - len(flow)))
    return harness.fit([storm], f"-b{BACKGROUND}", *options, max_seconds=seconds).lines()


# One noisy storm, and a month of steady flow.
flow = """
    5.13 6.34 10.36 16.94 23.72 27.78 29.46 31.00 29.81 26.84 23.81 20.57 18.42 15.17 13.16 11.31 9.61 8.62
    7.73 7.07 6.51 6.12 5.82 5.61 5.41 5.24 5.10 5.06 5.02
""".split()
earliest = """
    ~0.0722 ~0.4433 ~0.7587 ~1.1068 ~1.0559 ~1.0910 ~1.0771 ~0.9050 ~0.7836 ~0.5508 ~0.5530 ~0.3997 ~0.3071
    ~0.2455 ~0.1625 ~0.1319 ~0.1004 ~0.0819 ~0.0561 ~0.0404 ~0.0276 ~0.0230 ~0.0161 ~0.0104
""".split()
latest = """
    ~0.0550 ~0.3931 ~0.8235 ~1.1261 ~1.0521 ~1.0763 ~1.0735 ~0.9084 ~0.7870 ~0.5510 ~0.5518 ~0.3990 ~0.3072
    ~0.2458 ~0.1626 ~0.1318 ~0.1003 ~0.0819 ~0.0561 ~0.0404 ~0.0276 ~0.0230 ~0.0161 ~0.0104
""".split()
rain = [1.8, 7.3, 9.8, 0.9, 3.3, 1.6]
assert report_on(rain, flow, 720, "--area=36") == [
    "Fit: approximate, by least total absolute error.",
    "Division didn't work: it leaves a remainder, so the readings disagree or the response is too short (see --hours).",
    "Note: several responses fit equally well. The earliest is chosen, and the latest is beside it.",
    "",
    "Response to one unit of rain (volume 10.0000)",
    "hour flow latest",
    *(f"{hour} {earliest[hour]} {latest[hour]}" for hour in range(24)),
    *(f"{hour} 0.0000 0.0000" for hour in range(24, 715)),
    "",
    "Leftover error (total 0.7400)",
    "storm background readings missing error",
    "a 5.0000 720 0 0.7400",
]

# The same storm, and a year of steady flow.
assert report_on(rain, flow, 8760, "--area=36", seconds=4 * MAX_SECONDS)[-1] == "a 5.0000 8760 0 0.7400"

# Two months of readings that all agree, with one missing.
assert report_on([2, 1], [7, 14, 15, 12, 7, 5, None], 1440, "--area=36") == [
    "Fit: exact, by least total absolute error.",
    "Division didn't work: no storm has enough readings in a row from its first rain.",
    "",
    "Response to one unit of rain (volume 10.0000)",
    "hour flow",
    *(f"{hour} {flow}.0000" for hour, flow in enumerate([1, 4, 3, 2] + [0] * 1435)),
    "",
    "Leftover error (total 0.0000)",
    "storm background readings missing error",
    "a 5.0000 1439 1 0.0000",
]

ROWS = 1440
GAPS = {
    "none": lambda rng: [],
    "in the storm": lambda rng: [rng.randrange(4)],
    "anywhere": lambda rng: [rng.randrange(ROWS)],
    "at the end": lambda rng: [ROWS - rng.randint(1, 3)],
    "a week": lambda rng: range(rng.randint(1, 30), 200),
    "most hours": lambda rng: rng.sample(range(ROWS), 1000),
}

# However the storm falls, wherever the gaps are, and whether or not the readings and the options agree.
for gaps, draw_gaps in GAPS.items():
    for flaw in ["none", "noise", "volume", "hours"]:
        print(f"gaps: {gaps}, flaw: {flaw}", flush=True)
        rng = random.Random(f"{gaps} {flaw}")
        rain = [rng.randint(1, 9) for _ in range(rng.randint(1, 6))]
        response = [rng.randint(1, 9) for _ in range(rng.randint(4, 24))]
        flow = model.predicted(rain, BACKGROUND, response)
        if flaw == "noise":
            flow = [Fraction(reading * rng.randint(98, 102), 100) for reading in flow]

        flow += [BACKGROUND] * (ROWS - len(flow))
        for hour in draw_gaps(rng):
            flow[hour] = None

        options = [f"--volume={sum(response) * (2 if flaw in ['volume', 'hours'] else 1)}"]
        options += [f"--hours={ROWS - 40}"] if flaw == "hours" else []
        report = report_on(rain, flow, ROWS, *options)
        assert flaw != "none" or report[0].startswith("Fit: exact")
