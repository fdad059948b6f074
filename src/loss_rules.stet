// What the words on losses mean, in the user's own units. These definitions are only for claims.
import ./fractions { Fraction }
import ./losses { Loss, NetStorm }
import ./net_rain { LossMethod }
import ./questions { Question }
import ./ratios {
  Ratio, at_most, beyond, equals, minus, plus, ratio, sum_of_all, sum_to, times, whole, zero,
}
import ./records { Record }
import ./rules { depth_in }

pub spec fn net_in(rain: [Fraction], method: LossMethod, loss: Ratio, hour: Int) -> Ratio {
  depth = depth_in(rain, hour)
  match method {
    :constant => beyond(depth, loss)
    :initial => beyond(depth, beyond(loss, sum_to(rain, hour)))
    :proportional => times(depth, minus(whole(1), loss))
  }
}

pub spec fn is_net(net: [Fraction], rain: [Fraction], method: LossMethod, loss: Ratio) -> Bool {
  net.size == rain.size
    and every hour in 0..rain.size { equals(ratio(net[hour]), net_in(rain, method, loss, hour)) }
}

// In every hour, net rain is between 0 and the gauge rain.
pub spec fn is_within(net: [Fraction], rain: [Fraction]) -> Bool {
  net.size == rain.size and every hour in 0..rain.size {
    at_most(zero(), ratio(net[hour])) and at_most(ratio(net[hour]), ratio(rain[hour]))
  }
}

// The net rain of the first `hours` hours.
pub spec fn net_to(rain: [Fraction], method: LossMethod, loss: Ratio, hours: Int) -> Ratio {
  if not (0 < hours <= rain.size) { return zero() }
  plus(net_to(rain, method, loss, hours - 1), net_in(rain, method, loss, hours - 1))
}

// Every smaller loss leaves more than that depth of net rain.
pub spec fn is_needed(loss: Ratio, rain: [Fraction], method: LossMethod, depth: Ratio) -> Bool {
  every smaller: Ratio {
    if at_most(zero(), smaller) and not at_most(loss, smaller) {
      not at_most(net_to(rain, method, smaller, rain.size), depth)
    }
  }
}

// The loss is the least that leaves exactly that depth, or 0 if the depth is more than the rain.
pub spec fn is_least_loss(loss: Ratio, rain: [Fraction], method: LossMethod, depth: Ratio) -> Bool {
  if not at_most(depth, sum_of_all(rain)) { return equals(loss, zero()) }
  at_most(zero(), loss)
    and equals(net_to(rain, method, loss, rain.size), depth)
    and is_needed(loss, rain, method, depth)
}

// The nearest hour before this one that has a reading, or -1.
pub spec fn reading_before(flow: [Fraction?], hour: Int) -> Int {
  if not (0 < hour <= flow.size) { return -1 }
  if flow[hour - 1] is not none { hour - 1 } else { reading_before(flow, hour - 1) }
}

// The nearest hour after this one that has a reading, or the hour after the record.
pub spec fn reading_after(flow: [Fraction?], hour: Int) -> Int {
  if not (0 <= hour + 1 < flow.size) or flow[hour + 1] is not none { return hour + 1 }
  reading_after(flow, hour + 1)
}

// In the hour before its first row, a storm is at its background.
pub spec fn reading_in(flow: [Fraction?], background: Fraction, hour: Int) -> Ratio {
  ratio(if 0 <= hour < flow.size { flow[hour] else background } else { background })
}

pub spec fn on_line(from: Ratio, to: Ratio, step: Int, steps: Int) -> Ratio {
  if steps <= 0 { return from }
  plus(from, times(minus(to, from), Ratio { above: step, below: steps }))
}

// The hour's reading, or else its place on the straight line between the readings on either side.
pub spec fn bridged_in(flow: [Fraction?], background: Fraction, hour: Int) -> Ratio {
  if 0 <= hour < flow.size and flow[hour] is some(reading) { return ratio(reading) }
  before = reading_before(flow, hour)
  after = reading_after(flow, hour)
  on_line(
    reading_in(flow, background, before),
    reading_in(flow, background, after),
    hour - before,
    after - before,
  )
}

// The sum of the flow less the background, over that many hours from `first` on.
pub spec fn runoff_to(flow: [Fraction?], background: Fraction, first: Int, hours: Int) -> Ratio {
  if hours <= 0 { return zero() }
  rise = minus(bridged_in(flow, background, first + hours - 1), ratio(background))
  plus(runoff_to(flow, background, first, hours - 1), rise)
}

// In those same hours, the flow's total above the background, and its total below it.
pub spec fn above_to(flow: [Fraction?], background: Fraction, first: Int, hours: Int) -> Ratio {
  if hours <= 0 { return zero() }
  level = bridged_in(flow, background, first + hours - 1)
  plus(above_to(flow, background, first, hours - 1), beyond(level, ratio(background)))
}

pub spec fn below_to(flow: [Fraction?], background: Fraction, first: Int, hours: Int) -> Ratio {
  if hours <= 0 { return zero() }
  level = bridged_in(flow, background, first + hours - 1)
  plus(below_to(flow, background, first, hours - 1), beyond(ratio(background), level))
}

// From `first` on, the total below the background is more than a tenth of the total above it.
pub spec fn falls_low(flow: [Fraction?], background: Fraction, first: Int) -> Bool {
  hours = flow.size - first
  not at_most(
    below_to(flow, background, first, hours),
    times(above_to(flow, background, first, hours), Ratio { above: 1, below: 10 }),
  )
}

// The last reading is further above the background than a tenth of this hour's, if it has one.
pub spec fn ends_above_tenth(flow: [Fraction?], background: Fraction, hour: Int) -> Bool {
  if not (0 <= hour < flow.size) { return true }
  reading = flow[hour] else return true
  last_rise = minus(reading_in(flow, background, flow.size - 1), ratio(background))
  not at_most(last_rise, times(minus(ratio(reading), ratio(background)), Ratio {
    above: 1,
    below: 10,
  }))
}

pub spec fn ends_high(flow: [Fraction?], background: Fraction, first: Int) -> Bool {
  every hour in first..flow.size { ends_above_tenth(flow, background, hour) }
}

pub spec fn has_rain(record: Record) -> Bool {
  any hour in 0..record.rain.size { rules.is_wet(record, hour) }
}

pub spec fn is_first_rain(record: Record, first: Int) -> Bool {
  rules.is_wet(record, first) and every hour in 0..first { not rules.is_wet(record, hour) }
}

// The runoff from `first` to the last row, divided by the volume. A negative depth counts as 0.
pub spec fn runoff_depth(
  flow: [Fraction?],
  background: Fraction,
  first: Int,
  volume: Fraction,
) -> Ratio {
  runoff = runoff_to(flow, background, first, flow.size - first)
  if runoff.above <= 0 or volume.numerator.value() <= 0 { return zero() }
  times(runoff, Ratio { above: volume.denominator.value(), below: volume.numerator.value() })
}

// The storm has rain, no given loss and a missing last reading.
pub spec fn lacks_an_end(record: Record) -> Bool {
  has_rain(record)
    and record.loss is none
    and record.flow.size > 0
    and record.flow[record.flow.size - 1] is none
}

// The loss is the given one, or 0 without rain, or else the one that the storm's runoff depth
// gives.
pub spec fn is_loss_of(loss: Loss, record: Record, question: Question, method: LossMethod) -> Bool {
  is_unmeasured =
    loss.bridged == 0 and not loss.exceeds_rain and not loss.ends_high and not loss.falls_low
  if record.loss is some(given) { return is_unmeasured and loss.amount == given }
  if not has_rain(record) { return is_unmeasured and equals(ratio(loss.amount), zero()) }

  background = record.background else question.background
  any first in 0..record.flow.size {
    depth = runoff_depth(record.flow, background, first, question.volume)
    is_first_rain(record, first)
      and is_least_loss(ratio(loss.amount), record.rain, method, depth)
      and loss.bridged == record.flow[first..].count(reading => reading is none)
      and loss.exceeds_rain == (not at_most(depth, sum_of_all(record.rain)))
      and loss.ends_high == ends_high(record.flow, background, first)
      and loss.falls_low == falls_low(record.flow, background, first)
  }
}

// The storm is that record less its loss. Its readings are the same, so a gap is still a gap.
pub spec fn is_net_of(storm: NetStorm, record: Record, method: LossMethod) -> Bool {
  storm.record.name == record.name
    and storm.record.background == record.background
    and storm.record.flow == record.flow
    and is_net(storm.record.rain, record.rain, method, ratio(storm.loss.amount))
    and is_within(storm.record.rain, record.rain)
    and equals(ratio(storm.gauge_total), sum_of_all(record.rain))
    and equals(ratio(storm.net_total), sum_of_all(storm.record.rain))
}

// Unless its loss is given, a storm keeps exactly its runoff depth, if that much rain fell.
pub spec fn keeps_runoff_depth(net: [Fraction], record: Record, question: Question) -> Bool {
  every first in 0..record.flow.size {
    depth =
      runoff_depth(record.flow, record.background else question.background, first, question.volume)
    if record.loss is none
        and is_first_rain(record, first)
        and at_most(depth, sum_of_all(record.rain)) {
      equals(sum_of_all(net), depth)
    }
  }
}
