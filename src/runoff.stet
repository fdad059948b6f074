// Measures how much of a storm ran off, from its readings alone.
import big { Integer }
import ./fractions { Fraction, add_up }
import ./loss_rules {
  above_to, below_to, bridged_in, on_line, reading_after, reading_before, reading_in, runoff_to,
}
import ./ratios {
  Ratio, at_most, beyond, equals, equals_through, minus, ratio, same_beyond, same_order, same_plus,
  sum_of_all, sum_to, times,
}

part proofs/runoff

// `total` is the sum of the flow less the background, and may be negative. `bridged` counts the
// hours in that sum that have no reading.
pub data Runoff { total: Fraction, bridged: Size, ends_high: Bool, falls_low: Bool }

// Returns the level after `step` of the `steps` along a straight line.
fn along(from: Fraction, to: Fraction, step: Int, steps: Int) -> Fraction {
  claim equals(ratio(result), on_line(ratio(from), ratio(to), step, steps))

  from.times(Integer.from_int(steps - step))
    .plus(to.times(Integer.from_int(step)))
    .over(Integer.from_int(steps))
}

// Returns the flow in each hour up to the last reading, with a straight line across each gap.
fn bridged_flow(flow: [Fraction?], background: Fraction) -> List<Fraction> {
  claim result.size == reading_before(flow, flow.size) + 1
  claim are_bridged(result, flow, background)

  var levels = List<Fraction>(), previous = background
  for hour, entry in flow {
    invariant levels.size == reading_before(flow, hour) + 1 and levels.size <= hour
    invariant ratio(previous) == reading_in(flow, background, levels.size - 1)

    reading = entry else continue
    steps = hour + 1 - levels.size
    for step in 1..steps {
      invariant levels.size == hour - steps + step and are_bridged(levels, flow, background)

      proof gap_has_sides(flow, hour - steps, levels.size, hour)
      levels.push(along(previous, reading, step, steps))
    }

    levels.push(reading)
    previous = reading
  }

  levels
}

fn ends_high(flow: [Fraction?], background: Fraction, first: Size, last: Fraction) -> Bool {
  proved require ratio(last) == reading_in(flow, background, flow.size - 1)
  claim result == loss_rules.ends_high(flow, background, first)

  last_rise = last.minus(background)
  for hour in first..flow.size {
    invariant every done in first..hour { loss_rules.ends_above_tenth(flow, background, done) }

    reading = flow[hour] else continue
    is_above = last_rise.compare(reading.minus(background).over(Integer.from_int(10))) > 0
    prove is_above == loss_rules.ends_above_tenth(flow, background, hour)
    if not is_above { return false }
  }

  true
}

// `levels` is the flow with its gaps bridged.
fn falls_low(flow: [Fraction?], background: Fraction, first: Size, levels: [Fraction]) -> Bool {
  proved require levels.size == flow.size, are_bridged(levels, flow, background)
  claim result == loss_rules.falls_low(flow, background, first)

  rises = levels[first..].map(level => level.beyond(background))
  falls = levels[first..].map(level => background.beyond(level))
  above = add_up(rises)
  below = add_up(falls)

  spec true_above = above_to(flow, background, first, rises.size)
  spec true_below = below_to(flow, background, first, rises.size)
  proof sides_add_up(rises, falls, levels, flow, background, first, rises.size)
  proof equals_through(ratio(above), sum_of_all(rises), true_above)
  proof equals_through(ratio(below), sum_of_all(falls), true_below)
  proof same_tenth(ratio(below), ratio(above), true_below, true_above)

  below.compare(above.over(Integer.from_int(10))) > 0
}

// Measures from the hour `first` on. Returns none without a last reading, since that gap has no
// other side.
pub fn measure(flow: [Fraction?], background: Fraction, first: Size) -> Runoff? {
  require first < flow.size
  claim (result is none) == (flow[flow.size - 1] is none)
  claim if result is some(runoff) {
    equals(ratio(runoff.total), runoff_to(flow, background, first, flow.size - first))
      and runoff.bridged == flow[first..].count(reading => reading is none)
  }

  claim if result is some(runoff) {
    runoff.ends_high == loss_rules.ends_high(flow, background, first)
      and runoff.falls_low == loss_rules.falls_low(flow, background, first)
  }

  last = try flow[flow.size - 1]
  levels = bridged_flow(flow, background)
  rises = levels[first..].map(level => level.minus(background))
  total = add_up(rises)
  proof rises_add_up(rises, levels, flow, background, first, rises.size)
  proof equals_through(
    ratio(total),
    sum_of_all(rises),
    runoff_to(flow, background, first, rises.size),
  )

  Runoff {
    total,
    bridged: flow[first..].count(reading => reading is none),
    ends_high: ends_high(flow, background, first, last),
    falls_low: falls_low(flow, background, first, levels),
  }
}
