"""A plain version of the command, written from SPEC.md, README.md and NOTES.md.

It works in the user's units, and finds the fit by a textbook tableau with Bland's rule, so it shares
neither the program's scaling nor its search.
"""
from dataclasses import dataclass, replace
from fractions import Fraction
from statistics import median


@dataclass
class Storm:
    name: str
    background: Fraction
    rain: list
    flow: list  # None where a reading is missing
    loss: Fraction = None  # None unless it's given


def rain_before(rain, hour, hours):
    return [rain[hour - lag] if 0 <= hour - lag < len(rain) else 0 for lag in range(hours)]


def dot(a, b):
    return sum(x * y for x, y in zip(a, b))


def equations(storms, hours):
    """Returns the rain that each reading depends on, and its runoff."""
    return [
        (rain_before(storm.rain, hour, hours), reading - storm.background)
        for storm in storms
        for hour, reading in enumerate(storm.flow)
        if reading is not None
    ]


def error(storms, response):
    rows = equations(storms, len(response))
    return sum(abs(runoff - dot(rain, response)) for rain, runoff in rows)


def closest(storms, hours, volume):
    """Returns the earliest and the latest of the responses with the least error."""
    # The unknowns are the flows, and then how far each reading is above and below the model.
    readings = equations(storms, hours)
    width = hours + 2 * len(readings)
    rows = [[Fraction(1)] * hours + [0] * (width - hours) + [volume]]
    for at, (rain, runoff) in enumerate(readings):
        rows.append(rain + [0] * (width - hours) + [runoff])
        rows[-1][hours + 2 * at : hours + 2 * at + 2] = [1, -1]

    basis = [None] * len(rows)
    costs = [0] * hours + [1] * (width - hours) + [0]

    def pivot(at, column):
        rows[at] = [Fraction(cell) / rows[at][column] for cell in rows[at]]
        for row in rows + [costs]:
            factor = row[column]
            if row is not rows[at] and factor:
                row[:] = [cell - factor * part if part else cell for cell, part in zip(row, rows[at])]
        basis[at] = column

    def flow_change(hour, column):
        return -rows[basis.index(hour)][column] if hour in basis else int(hour == column)

    def descend(sign):
        """Lowers the error, then `sign` times the flow in hour 0, then in hour 1, and so on."""
        while True:
            for column in range(width):
                slope = [costs[column]] + [sign * flow_change(hour, column) for hour in range(hours)]
                if column not in basis and slope < [0] * len(slope):
                    break
            else:
                return [rows[basis.index(hour)][-1] if hour in basis else 0 for hour in range(hours)]

            limits = [at for at, row in enumerate(rows) if row[column] > 0]
            pivot(min(limits, key=lambda at: (rows[at][-1] / rows[at][column], basis[at])), column)

    pivot(0, 0)
    for at in range(len(readings)):
        pivot(at + 1, hours + 2 * at + (rows[at + 1][-1] < 0))
    return descend(-1), descend(1)


def obstacle(storms, hours, volume):
    """Returns why division doesn't work, or None if it does."""
    for storm in storms:
        start = next((hour for hour, depth in enumerate(storm.rain) if depth), len(storm.rain))
        readings = storm.flow[start : start + hours]
        if len(readings) < hours or None in readings:
            continue

        quotient = []
        for lag, reading in enumerate(readings):
            explained = dot(rain_before(storm.rain, start + lag, lag), quotient)
            quotient.append((reading - storm.background - explained) / storm.rain[start])

        if error(storms, quotient):
            return "it leaves a remainder, so the readings disagree or the response is too short (see --hours)"
        if min(quotient) < 0:
            return "the quotient has a negative flow"
        return None if sum(quotient) == volume else f"the quotient has the wrong volume, {sum(quotient)}"

    return "no storm has enough readings in a row from its first rain"


def decimal(number):
    rounded = round(Fraction(number) * 10_000)  # Python rounds half to even.
    return f"{'' if rounded == number * 10_000 else '~'}{rounded // 10_000}.{rounded % 10_000:04}"


class Refusal(Exception):
    pass


def response_hours(storms, asked):
    # For each hour of rain, how long its record runs from there.
    spans = [[len(s.rain) - hour for hour, depth in enumerate(s.rain) if depth] for s in storms]
    spans = [span for span in spans if span]
    if spans:
        longest = max(map(max, spans))
        if asked and asked > longest:
            raise Refusal(f"--hours can't be more than {longest}, since no record runs longer from its first rain")

        # Each hour of rain shows the response until the next one, or until the record ends.
        hours = asked or max(a - b for span in spans for a, b in zip(span, span[1:] + [0]))
        if any(any(rain) for rain, _ in equations(storms, hours)):
            return hours

    raise Refusal("there's nothing to fit, since no flow reading depends on any rain")


def runoff_sums(storms, response):
    """Returns the runoff in the readings, and the runoff that the response gives in the same hours."""
    readings = equations(storms, len(response))
    return sum(runoff for _, runoff in readings), sum(dot(rain, response) for rain, _ in readings)


def is_off_by_a_tenth(storm, response):
    observed, modeled = runoff_sums([storm], response)
    return modeled != 0 and not Fraction(9, 10) <= observed / modeled <= Fraction(11, 10)


def notes(storms, responses):
    hours = len(responses[0])
    readings = equations(storms, hours)
    if len(responses) > 1:
        yield "Note: several responses fit equally well. The earliest is chosen, and the latest is beside it."

    unseen = ", ".join(str(lag) for lag in range(hours) if not any(rain[lag] for rain, _ in readings))
    if unseen:
        yield f"Note: no reading covers these hours of the response, which take any spare volume: {unseen}."

    observed, modeled = runoff_sums(storms, responses[0])
    hint = "Check the units, the background, and --area or --volume."
    if observed > 2 * modeled:
        yield f"Note: the readings show over twice the modeled runoff. {hint}"
    elif 2 * observed < modeled:
        yield f"Note: the readings show under half of the modeled runoff. {hint}"
    elif names := [storm.name for storm in storms if is_off_by_a_tenth(storm, responses[0])]:
        yield (
            "Note: these storms ran off over a tenth more or less than modeled, "
            f"so check the background and --area or --volume: {', '.join(names)}."
        )


def predicted(rain, background, response):
    hours = len(response)
    return [background + dot(rain_before(rain, hour, hours), response) for hour in range(len(rain) + hours - 1)]


def smoothed(response):
    """Shares out each hour's flow. A share that would fall outside the response stays where it was."""
    flows = [Fraction(0)] * len(response)
    for hour, flow in enumerate(response):
        for to, share in [(hour - 1, Fraction(1, 4)), (hour, Fraction(1, 2)), (hour + 1, Fraction(1, 4))]:
            flows[to if 0 <= to < len(flows) else hour] += share * flow
    return flows


def flow_table(columns, show):
    yield " ".join(["hour", *columns])
    for hour, flows in enumerate(zip(*columns.values())):
        yield " ".join([str(hour), *map(show, flows)])


def net_rain(rain, method, loss):
    if method == "constant":
        return [depth - min(depth, loss) for depth in rain]
    if method == "proportional":
        return [depth * (1 - loss) for depth in rain]

    net = []
    for depth in rain:
        net.append(depth - min(depth, loss))
        loss -= min(depth, loss)
    return net


def least_loss(rain, method, depth):
    """Tries every loss that could leave that depth."""
    wettest = sorted(rain, reverse=True)
    losses = [(sum(wettest[:hours]) - depth) / hours for hours in range(1, len(rain) + 1)]
    losses += [1 - depth / sum(rain)]
    losses += [sum(rain) - depth]
    return min(loss for loss in losses if loss >= 0 and sum(net_rain(rain, method, loss)) == depth)


@dataclass
class Loss:
    """The defaults are for a storm that isn't measured, since it has a given loss or no rain."""

    amount: Fraction
    bridged: int = 0  # hours
    exceeds_rain: bool = False  # more ran off than fell
    ends_high: bool = False
    falls_low: bool = False


def find_loss(storm, method, volume):
    if storm.loss is not None or not any(storm.rain):
        return Loss(storm.loss or Fraction(0))
    if storm.flow[-1] is None:
        raise Refusal(
            f"the loss of storm {storm.name} can't be found, since its last reading is missing; "
            "give its loss in a loss column, or end its rows at a reading"
        )

    rises = {hour: reading - storm.background for hour, reading in enumerate(storm.flow) if reading is not None}
    rises[-1] = Fraction(0)

    def bridged(hour):
        before, after = max(at for at in rises if at < hour), min(at for at in rises if at > hour)
        return rises[before] + (rises[after] - rises[before]) * (hour - before) / (after - before)

    hours = range(min(hour for hour, depth in enumerate(storm.rain) if depth), len(storm.flow))
    terms = [rises[hour] if hour in rises else bridged(hour) for hour in hours]
    depth = max(Fraction(0), sum(terms) / volume)
    exceeds_rain = depth > sum(storm.rain)
    return Loss(
        amount=Fraction(0) if exceeds_rain else least_loss(storm.rain, method, depth),
        bridged=sum(hour not in rises for hour in hours),
        exceeds_rain=exceeds_rain,
        ends_high=rises[hours[-1]] > max(rises[hour] for hour in hours if hour in rises) / 10,
        falls_low=-10 * sum(term for term in terms if term < 0) > sum(term for term in terms if term > 0),
    )


def take_out_losses(storms, method, volume, show):
    """Returns the storms with their losses and net rain, and the report's notes and table on them."""
    net_storms, overrun, high, low, rows = [], [], [], [], []
    for storm in storms:
        loss = find_loss(storm, method, volume)
        net = net_rain(storm.rain, method, loss.amount)
        net_storms.append(replace(storm, rain=net, loss=loss.amount))
        overrun += [storm.name] * loss.exceeds_rain
        high += [storm.name] * loss.ends_high
        low += [storm.name] * loss.falls_low
        rows.append(f"{storm.name} {show(sum(storm.rain))} {show(sum(net))} {show(loss.amount)} {loss.bridged}")

    remarks = [
        ("ran off more than their rain, so they have no loss", overrun),
        ("end with the river still high, so their losses may be too large", high),
        ("fall well below their background, so their losses may be too large", low),
    ]
    lines = [f"Note: these storms {remark}: {', '.join(names)}." for remark, names in remarks if names]
    return net_storms, lines + ["", f"Losses ({method})", "storm rain net loss bridged"] + rows


def report(storms, background, volume, asked_hours, new_rain, show, method=None, new_loss=None, smooth=False):
    """Yields the report's lines, with one space between a table's columns."""
    storms, loss_lines = take_out_losses(storms, method, volume, show) if method else (storms, [])
    hours = response_hours(storms, asked_hours)
    earliest, latest = closest(storms, hours, volume)
    responses = [earliest] if earliest == latest else [earliest, latest]
    quality = "approximate" if error(storms, earliest) else "exact"
    if reason := obstacle(storms, hours, volume):
        yield f"Fit: {quality}, by least total absolute error."
        yield f"Division didn't work: {reason}."
    else:
        yield f"Fit: {quality}, by polynomial division."
    yield from notes(storms, responses)
    yield from loss_lines

    columns = dict(zip(["flow", "latest"], responses))
    if smooth:
        columns["smoothed"] = smoothed(earliest)

    yield from ["", f"Response to one unit of rain (volume {show(volume)})"]
    yield from flow_table(columns, show)

    yield from ["", f"Leftover error (total {show(error(storms, earliest))})"]
    yield "storm background readings missing error" + " smoothed" * smooth
    for storm in storms:
        missing = storm.flow.count(None)
        counts = f"{len(storm.flow) - missing} {missing}"
        errors = " ".join(show(error([storm], flows)) for name, flows in columns.items() if name != "latest")
        yield f"{storm.name} {show(storm.background)} {counts} {errors}"

    if new_rain:
        title = "Predicted flow, with the background"
        if method:
            if new_loss is None:
                new_loss = median(storm.loss for storm in storms if any(storm.rain))
            new_rain = net_rain(new_rain, method, new_loss)
            title += f" (loss {show(new_loss)})"

        yield from ["", title]
        yield from flow_table({name: predicted(new_rain, background, flows) for name, flows in columns.items()}, show)
