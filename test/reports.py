#!/usr/bin/env python3
"""Compares the built program's whole report with the model's, as options and records vary together."""
import itertools
import os
import random
from fractions import Fraction

import harness
import model

FEATURES = ["decimals", "area", "hours", "own background", "dry start", "cut short", "gaps", "noise"]
METHODS = ["constant", "initial", "proportional"]
MISSING_MARKS = ["", " ", "?", "-", "NA", "na", "n/a", "N/A", "NaN"]

# Each of these has to come up in some case, or the cases have become too narrow.
OUTCOMES = [
    "exact, by polynomial", "exact, by least", "approximate", "in a row", "remainder", "negative flow",
    "wrong volume", "equally well", "no reading covers", "over twice", "under half", "Predicted",
    "~", "nothing to fit", "--hours can't", "flow  smoothed", "latest  smoothed", "over a tenth",
]
LOSS_OUTCOMES = ["more than their rain", "still high", "well below", "last reading is missing", "(loss "]


def amount(rng, low=0):
    # 32nds end in a 5 in the fifth decimal place, where rounding goes to even.
    denominator = rng.choice([1, 1, 2, 3, 7, 10, 32, 100])
    return Fraction(rng.randint(low, 4 * denominator), denominator)


def spell(rng, number):
    """Writes the number in one of the ways that a user could."""
    spellings = [str(number), f"{number.numerator * 3}/{number.denominator * 3}"]
    for places in range(1, 8):
        digits = number * 10**places
        if digits.denominator == 1:
            whole, rest = divmod(int(digits), 10**places)
            spellings += [f"{whole}.{rest:0{places}}", f"{digits}e-{places}", f"{whole / 10:.1f}{rest:0{places}}E+1"]
            break
    return rng.choice(spellings)


def make_storm(rng, name, features, background, truth):
    if "own background" in features and rng.random() < 0.7:
        background = amount(rng)

    rain = [amount(rng, low=1)] + [rng.choice([0, 1]) * amount(rng) for _ in range(rng.randint(0, 3))]
    if "dry start" in features:
        rain = [Fraction(0)] * rng.randint(1, 3) + (rain if rng.random() < 0.9 else [])

    flow = model.predicted(rain, background, truth)
    if "cut short" in features:
        flow = flow[: rng.randint(max(1, len(flow) - 3), len(flow))]

    for hour in range(len(flow)):
        if "noise" in features and rng.random() < 0.3:
            flow[hour] = rng.choice([Fraction(0), amount(rng), flow[hour] + amount(rng)])
        if "gaps" in features and rng.random() < 0.3:
            flow[hour] = None

    return model.Storm(name, background, (rain + [Fraction(0)] * len(flow))[: len(flow)], flow)


def any_loss(rng, method):
    return amount(rng) / (4 if method == "proportional" else 2)


def add_losses(rng, storm, method):
    """Makes the rain more than what ran off, and sometimes gives the storm a loss."""
    if rng.random() < 0.8:
        storm.rain = [depth + amount(rng) if depth or rng.random() < 0.1 else depth for depth in storm.rain]
    if rng.random() < 0.25:
        storm.loss = any_loss(rng, method)


def scrambled_csv(rng, storms, background):
    """Mixes the storms' rows, and returns the text and the storms in the order that they appear."""
    rows = {}
    for storm in storms:
        first_hour, marked_hour = rng.randint(-2, 30), rng.randrange(len(storm.flow))
        rows[storm.name] = [
            {
                "storm": storm.name,
                "hour": str(first_hour + hour),
                "rain": spell(rng, depth),
                "flow": rng.choice(MISSING_MARKS) if reading is None else spell(rng, reading),
                "background": spell(rng, storm.background)
                if storm.background != background and hour in [marked_hour, rng.randrange(4)]
                else "",
                "loss": spell(rng, storm.loss) if storm.loss is not None and hour in [marked_hour, 2] else "",
                "gauge": "12",
            }
            for hour, (depth, reading) in enumerate(zip(storm.rain, storm.flow))
        ]

    columns = ["storm", "hour", "rain", "flow"] + rng.choice([[], ["gauge"]])
    if any(storm.background != background for storm in storms):
        columns.append("background")
    if any(storm.loss is not None for storm in storms):
        columns.append("loss")
    rng.shuffle(columns)

    turns = [storm.name for storm in storms for _ in storm.flow]
    rng.shuffle(turns)
    lines = [",".join(rng.choice([column, column.upper()]) for column in columns)]
    for name in turns:
        row = rows[name].pop(0)
        lines.append(",".join(row[column] for column in columns))
    return rng.choice(["\n", "\r\n"]).join(lines), sorted(storms, key=lambda storm: turns.index(storm.name))


def compare(features, seed, method=None):
    """Runs one case without --smooth and with it, and returns all that the program printed."""
    rng = random.Random(f"{features} {seed}")
    truth = [amount(rng, low=1)] + [rng.choice([0, 1, 1]) * amount(rng) for _ in range(rng.randint(0, 5))]
    rng.shuffle(truth)
    background = amount(rng)
    storms = [make_storm(rng, name, features, background, truth) for name in "abc"[: rng.randint(1, 3)]]
    if method:
        for storm in storms:
            add_losses(rng, storm, method)
    text, storms = scrambled_csv(rng, storms, background)

    options = ["--background", spell(rng, background)]
    volume = sum(truth) if rng.random() < 0.7 else amount(rng, low=1)
    if "area" in features:
        options += ["--area", spell(rng, volume * Fraction("3.6"))]
    elif rng.random() < 0.8:
        options += ["--volume", spell(rng, volume)]
    else:
        volume = Fraction(1)

    hours = rng.choice([len(truth), rng.randint(1, 8)]) if "hours" in features else None
    new_rain = [rng.choice([0, 1, 1]) * amount(rng) for _ in range(rng.randint(0, 3))]
    options += ["--hours", str(hours)] if hours else []
    options += ["--predict", ",".join(spell(rng, depth) for depth in new_rain)] if new_rain else []
    options += [] if "decimals" in features else ["--fractions"]

    new_loss = any_loss(rng, method) if method and new_rain and rng.random() < 0.3 else None
    options += ["--losses", method] if method else []
    options += [] if new_loss is None else ["--predict-loss", spell(rng, new_loss)]

    show = model.decimal if "decimals" in features else str

    def check(smooth):
        try:
            lines = model.report(storms, background, volume, hours, new_rain, show, method, new_loss, smooth)
            expected = (0, list(lines), "")
        except model.Refusal as refusal:
            expected = (1, [], f"hydrograph: {refusal}\n")

        arguments = options + ["--smooth"] * smooth
        run = harness.run(text, *arguments)
        printed = (run.exit_code, run.lines(), run.stderr)
        assert printed == expected, f"\n{arguments}\n{text}\nprinted  {printed}\nexpected {expected}"
        return run.stdout + run.stderr

    plain, smoothed = check(False), check(True)

    # --smooth only adds to the ends of lines, so even the spaces before that stay as they were.
    for before, after in zip(plain.splitlines(), smoothed.splitlines(), strict=True):
        assert after.startswith(before), f"\n{options}\n{text}\n{before}\n{after}"
    return plain + smoothed


mixes = [features for count in range(len(FEATURES) + 1) for features in itertools.combinations(FEATURES, count)]
for method in [None] + METHODS:
    outputs = [compare(features, seed, method) for features in mixes for seed in range(2 if method else 4)]
    for outcome in OUTCOMES + (LOSS_OUTCOMES if method else []):
        assert any(outcome in output for output in outputs), (method, outcome)

# A report that can't be written isn't taken for a success.
if os.path.exists("/dev/full"):
    with open("/dev/full", "w") as full:
        run = harness.run("storm,hour,rain,flow\na,0,1,1", "-b0", stdout=full)
    assert run.exit_code == 3 and "the output was lost" in run.stderr, run
