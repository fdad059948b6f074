"""Storms on a river with one smooth peak, as gauges would record them, for the scripts that time a fit."""
import math

import model

BACKGROUND = 5
VOLUME = 10


def smooth_response(hours, decay_hours):
    """Returns a response that peaks at about twice `decay_hours`, and then dies away."""
    shape = [(hour + 0.5) ** 2 * math.exp(-hour / decay_hours) for hour in range(hours)]
    return [VOLUME * flow / sum(shape) for flow in shape]


def make_storms(rng, count, wet_hours, response, noise, has_losses=False, has_noisy_background=False):
    """Returns storms whose rain has one decimal place, and whose readings have two.

    `noise` is a share of the runoff, or of the whole flow if the background is noisy too. With losses,
    each storm loses its own share of its rain, up to 70%, which is given as its loss.
    """
    steady = 0 if has_noisy_background else BACKGROUND
    storms = []
    for name in range(count):
        rain = [rng.randint(1, 99) / 10 for _ in range(wet_hours)]
        share = rng.uniform(0.3, 1) if has_losses else 1
        flows = model.predicted([share * depth for depth in rain], BACKGROUND, response)
        readings = [round(steady + (flow - steady) * rng.gauss(1, noise), 2) for flow in flows]
        rain += [0] * (len(response) - 1)
        storms.append(model.Storm(str(name), BACKGROUND, rain, readings, 1 - share if has_losses else None))
    return storms
