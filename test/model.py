"""A plain version of the command, written from SPEC.md, README.md and NOTES.md.

It works in the user's units, and finds the fit by a textbook tableau with Bland's rule, so it shares
neither the program's scaling nor its search.
"""
from dataclasses import dataclass
from fractions import Fraction


@dataclass
class Storm:
    name: str
    background: Fraction
    rain: list
    flow: list  # None where a reading is missing


def rain_before(rain, hour, hours):
    return [rain[hour - lag] if 0 <= hour - lag < len(rain) else 0 for lag in range(hours)]


def dot(a, b):
    return sum(x * y for x, y in zip(a, b))


def equations(storms, hours):
    """Returns the rain that each reading depends on, and its runoff."""
    return [
        (rain_before(storm.rain, hour, hours), reading - storm.background)
        for storm in storms
        for hour, reading in enumerate(storm.flow)
        if reading is not None
    ]


def error(storms, response):
    rows = equations(storms, len(response))
    return sum(abs(runoff - dot(rain, response)) for rain, runoff in rows)


def closest(storms, hours, volume):
    """Returns the earliest and the latest of the responses with the least error."""
    # The unknowns are the flows, and then how far each reading is above and below the model.
    readings = equations(storms, hours)
    width = hours + 2 * len(readings)
    rows = [[Fraction(1)] * hours + [0] * (width - hours) + [volume]]
    for at, (rain, runoff) in enumerate(readings):
        rows.append(rain + [0] * (width - hours) + [runoff])
        rows[-1][hours + 2 * at : hours + 2 * at + 2] = [1, -1]

    basis = [None] * len(rows)
    costs = [0] * hours + [1] * (width - hours) + [0]

    def pivot(at, column):
        rows[at] = [Fraction(cell) / rows[at][column] for cell in rows[at]]
        for row in rows + [costs]:
            factor = row[column]
            if row is not rows[at] and factor:
                row[:] = [cell - factor * part if part else cell for cell, part in zip(row, rows[at])]
        basis[at] = column

    def flow_change(hour, column):
        return -rows[basis.index(hour)][column] if hour in basis else int(hour == column)

    def descend(sign):
        """Lowers the error, then `sign` times the flow in hour 0, then in hour 1, and so on."""
        while True:
            for column in range(width):
                slope = [costs[column]] + [sign * flow_change(hour, column) for hour in range(hours)]
                if column not in basis and slope < [0] * len(slope):
                    break
            else:
                return [rows[basis.index(hour)][-1] if hour in basis else 0 for hour in range(hours)]

            limits = [at for at, row in enumerate(rows) if row[column] > 0]
            pivot(min(limits, key=lambda at: (rows[at][-1] / rows[at][column], basis[at])), column)

    pivot(0, 0)
    for at in range(len(readings)):
        pivot(at + 1, hours + 2 * at + (rows[at + 1][-1] < 0))
    return descend(-1), descend(1)
