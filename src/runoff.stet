// Measures how much of a storm ran off, from its readings alone.
import big { Integer }
import ./fractions { Fraction, add_up }

// `total` is the sum of the flow less the background, and may be negative. `bridged` counts the
// hours in that sum that have no reading.
pub data Runoff { total: Fraction, bridged: Size, ends_high: Bool }

// Returns the level after `step` of the `steps` along a straight line.
fn along(from: Fraction, to: Fraction, step: Int, steps: Int) -> Fraction {
  from.times(Integer.from_int(steps - step))
    .plus(to.times(Integer.from_int(step)))
    .over(Integer.from_int(steps))
}

// Returns the flow in each hour up to the last reading, with a straight line across each gap.
fn bridged_flow(flow: [Fraction?], background: Fraction) -> List<Fraction> {
  var levels = List<Fraction>(), previous = background
  for hour, entry in flow {
    reading = entry else continue
    steps = hour + 1 - levels.size
    for step in 1..steps { levels.push(along(previous, reading, step, steps)) }
    levels.push(reading)
    previous = reading
  }

  levels
}

// Measures from the hour `first` on. Returns none without a last reading, since that gap has no
// other side.
pub fn measure(flow: [Fraction?], background: Fraction, first: Size) -> Runoff? {
  require first < flow.size

  last = try flow[flow.size - 1]
  readings = flow[first..].filter_map(reading => reading)
  tenfold_rise = last.minus(background).times(Integer.from_int(10))
  Runoff {
    total: add_up(bridged_flow(flow, background)[first..].map(level => level.minus(background))),
    bridged: flow[first..].count(reading => reading is none),
    ends_high: readings.all(reading => tenfold_rise.compare(reading.minus(background)) > 0),
  }
}
