#!/usr/bin/env python3
"""Runs the built program on generated storms, and audits its report in Python's own fractions.

Its arithmetic is kept apart from the model's on purpose, so that one slip can't be in both.
"""
import random
from fractions import Fraction

import harness
from model import Storm

BACKGROUND = Fraction(21, 4)
NEW_RAIN = [Fraction(2), Fraction(0), Fraction(1, 3)]


def flows(rain, response):
    result = [BACKGROUND] * (len(rain) + len(response) - 1)
    for hour, depth in enumerate(rain):
        for lag, flow in enumerate(response):
            result[hour + lag] += depth * flow
    return result


def error(storm, response):
    pairs = zip(storm.flow, flows(storm.rain, response))
    return sum(abs(reading - flow) for reading, flow in pairs if reading is not None)


def make_storm(rng, name, response, wet_hours, wrong_share):
    rain = [Fraction(rng.randint(1, 150), 10) for _ in range(wet_hours)]
    readings = flows(rain, response)
    for hour, flow in enumerate(readings):
        if hour > 0 and rng.random() < 0.1:
            readings[hour] = None
        elif rng.random() < wrong_share:
            readings[hour] = round(flow * rng.randint(80, 120) / 100, 2)
    return Storm(name, BACKGROUND, rain + [0] * (len(response) - 1), readings)


def audit(seed, storm_count, wet_hours, hours, wrong_share):
    rng = random.Random(seed)
    truth = [Fraction(max(rng.randint(-300, 999), 0), 1000) for _ in range(hours)]
    truth[hours // 3] += 1
    storms = [make_storm(rng, str(name), truth, wet_hours, wrong_share) for name in range(storm_count)]

    options = ["--fractions", "--smooth", f"--background={BACKGROUND}", f"--volume={sum(truth)}"]
    run = harness.fit(storms, *options, "--predict=" + ",".join(map(str, NEW_RAIN)))
    response_rows, error_rows, predicted_rows = run.tables()
    response = [Fraction(row[1]) for row in response_rows]
    errors = [error(storm, response) for storm in storms]

    assert len(response) == hours and min(response) >= 0 and sum(response) == sum(truth), seed
    assert [Fraction(row[4]) for row in error_rows] == errors, seed
    assert run.verdict().startswith("Fit: exact") == (sum(errors) == 0), seed
    assert sum(errors) <= sum(error(storm, truth) for storm in storms), seed
    assert [Fraction(row[1]) for row in predicted_rows] == flows(NEW_RAIN, response), seed

    smoothed = [Fraction(row[-1]) for row in response_rows]
    assert min(smoothed) >= 0 and sum(smoothed) == sum(truth) and max(smoothed) <= max(response), seed
    assert [Fraction(row[-1]) for row in error_rows] == [error(storm, smoothed) for storm in storms], seed
    assert sum(errors) <= sum(error(storm, smoothed) for storm in storms), seed
    assert [Fraction(row[-1]) for row in predicted_rows] == flows(NEW_RAIN, smoothed), seed


for seed in range(140):
    audit(seed, 1 + seed % 4, 1 + seed % 5, hours=1 + seed % 7, wrong_share=seed % 3 / 2)

# Large studies. When few readings are wrong, nearly all the planes meet in one corner.
for share in [0, 0.02, 1]:
    audit("large", storm_count=20, wet_hours=24, hours=72, wrong_share=share)
