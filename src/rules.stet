// What the report's words mean, of the records as they were read and in the user's own units. These
// definitions are only for claims, and know nothing of the scale that the code works in.
//
// Where a record is passed with a background, that's the river's, for a record without its own.
//
// The arithmetic is defined in ratios.stet, which responses are allowed in responses.stet, and what
// settles a tie in fitting.stet.
import ./fitting { Fit }
import ./fractions { Fraction }
import ./leftovers { Leftover }
import ./questions { Question }
import ./ratios {
  Ratio, at_most, distance, equals, minus, plus, ratio, ratio_at, times, total, total_over, zero,
}
import ./records { Record }
import ./responses { is_allowed }
import ./series { Series }
import ./smoothing { Smoothed }

// No rain falls outside the record.
pub spec fn depth_in(rain: [Fraction], hour: Int) -> Ratio {
  if 0 <= hour < rain.size { ratio(rain[hour]) } else { zero() }
}

// The background, plus the response to the rain of this hour and of each one before it.
pub spec fn flow_in(rain: [Fraction], background: Fraction, response: Series, hour: Int) -> Ratio {
  lags = range_list(0, response.numerators.size)
  plus(
    ratio(background),
    total(lags.map(lag => times(depth_in(rain, hour - lag), ratio_at(response, lag)))),
  )
}

pub spec fn reproduces(record: Record, background: Fraction, response: Series) -> Bool {
  every hour, flow in record.flow {
    if flow is some(reading) {
      equals(
        ratio(reading),
        flow_in(record.rain, record.background else background, response, hour),
      )
    }
  }
}

// How far the modeled flow is from one hour's reading. A missing reading adds no error.
pub spec fn hour_error(record: Record, background: Fraction, response: Series, hour: Int) -> Ratio {
  if not (0 <= hour < record.flow.size) { return zero() }
  reading = record.flow[hour] else return zero()
  distance(ratio(reading), flow_in(record.rain, record.background else background, response, hour))
}

pub spec fn storm_error(record: Record, background: Fraction, response: Series) -> Ratio {
  total(range_list(0, record.flow.size).map(hour => hour_error(record, background, response, hour)))
}

pub spec fn total_error(records: [Record], background: Fraction, response: Series) -> Ratio {
  total(records.map(record => storm_error(record, background, response)))
}

// The leftover is that of this record, and has the error that the response leaves in it.
pub spec fn describes(
  left: Leftover,
  record: Record,
  background: Fraction,
  response: Series,
) -> Bool {
  left.storm == record.name
    and equals(ratio(left.background), ratio(record.background else background))
    and left.readings == record.flow.count(flow => flow is not none)
    and left.missing == record.flow.count(flow => flow is none)
    and equals(ratio(left.error), storm_error(record, background, response))
}

pub spec fn describes_all(
  leftovers: [Leftover],
  records: [Record],
  background: Fraction,
  response: Series,
) -> Bool {
  leftovers.size == records.size
    and every at, record in records { describes(leftovers[at], record, background, response) }
}

// The hour's reading less the background. An hour with no reading counts for nothing.
pub spec fn observed_in(record: Record, background: Fraction, hour: Int) -> Ratio {
  if not (0 <= hour < record.flow.size) { return zero() }
  reading = record.flow[hour] else return zero()
  minus(ratio(reading), ratio(record.background else background))
}

// The modeled flow less the background, if the hour has a reading.
pub spec fn modeled_in(record: Record, background: Fraction, response: Series, hour: Int) -> Ratio {
  if not (0 <= hour < record.flow.size) or record.flow[hour] is none { return zero() }
  level = record.background else background
  minus(flow_in(record.rain, level, response, hour), ratio(level))
}

// The two differ by more than a tenth of the modeled one, and that isn't 0.
pub spec fn is_off_by_a_tenth(observed: Ratio, modeled: Ratio) -> Bool {
  not equals(modeled, zero())
    and not at_most(distance(observed, modeled), times(modeled, Ratio { above: 1, below: 10 }))
}

pub spec fn is_storm_off_by_a_tenth(
  record: Record,
  background: Fraction,
  response: Series,
) -> Bool {
  hours = range_list(0, record.flow.size)
  is_off_by_a_tenth(
    total(hours.map(hour => observed_in(record, background, hour))),
    total(hours.map(hour => modeled_in(record, background, response, hour))),
  )
}

// Among the first `count` storms, the names of those that are off by a tenth.
pub spec fn names_off_by_a_tenth(
  records: [Record],
  background: Fraction,
  response: Series,
  count: Int,
) -> [Text] {
  if not (0 < count <= records.size) { return [] }
  earlier = names_off_by_a_tenth(records, background, response, count - 1)
  last = records[count - 1]
  if is_storm_off_by_a_tenth(last, background, response) { earlier + [last.name] } else { earlier }
}

// No response of the same length and volume has less error.
pub spec fn is_closest(
  response: Series,
  records: [Record],
  background: Fraction,
  volume: Fraction,
) -> Bool {
  every other: Series {
    if is_allowed(other, response.numerators.size, volume) {
      at_most(total_error(records, background, response), total_error(records, background, other))
    }
  }
}

// `other` is an allowed response that has no more error than this one.
pub spec fn ties_with(
  other: Series,
  response: Series,
  records: [Record],
  background: Fraction,
  volume: Fraction,
) -> Bool {
  is_allowed(other, response.numerators.size, volume)
    and at_most(total_error(records, background, other), total_error(records, background, response))
}

// The flows are those that the rain gives, in every hour until the last of it has run off.
pub spec fn predicts(
  flows: Series,
  rain: [Fraction],
  background: Fraction,
  response: Series,
) -> Bool {
  flows.numerators.size == rain.size + response.numerators.size - 1
    and every hour in 0..flows.numerators.size {
      equals(ratio_at(flows, hour), flow_in(rain, background, response, hour))
    }
}

// There's a prediction from the response, and one from its rival, unless there's no new rain.
pub spec fn are_predictions(predictions: [Series], question: Question, fit: Fit) -> Bool {
  if question.new_rain.size == 0 { return predictions.size == 0 }
  predictions.size == (if fit.rival is none { 1 } else { 2 })
    and predicts(predictions[0], question.new_rain, question.background, fit.response.flows)
    and if fit.rival is some(rival) {
      predicts(predictions[1], question.new_rain, question.background, rival.flows)
    }
}

pub spec fn stays_above(flows: Series, background: Fraction) -> Bool {
  every hour in 0..flows.numerators.size { at_most(ratio(background), ratio_at(flows, hour)) }
}

// A quarter of the flow in the hour before, half of the hour's own and a quarter of that in the
// hour after. The first and last hours stand in for their own missing neighbors.
pub spec fn smoothed_flow(fitted: Series, hour: Int) -> Ratio {
  quarter = Ratio { above: 1, below: 4 }
  half = Ratio { above: 1, below: 2 }
  own = ratio_at(fitted, hour)
  earlier = if hour == 0 { own } else { ratio_at(fitted, hour - 1) }
  later = if hour == fitted.numerators.size - 1 { own } else { ratio_at(fitted, hour + 1) }
  plus(plus(times(quarter, earlier), times(half, own)), times(quarter, later))
}

pub spec fn is_smoothed(flows: Series, fitted: Series) -> Bool {
  flows.numerators.size == fitted.numerators.size and every hour in 0..flows.numerators.size {
    equals(ratio_at(flows, hour), smoothed_flow(fitted, hour))
  }
}

// The errors are those that the smoothed response leaves. If there's new rain, the prediction is
// its own too.
pub spec fn follows_from_response(
  smoothed: Smoothed,
  records: [Record],
  question: Question,
) -> Bool {
  response = smoothed.response.flows
  describes_all(smoothed.leftovers, records, question.background, response)
    and (smoothed.prediction is none) == (question.new_rain.size == 0)
    and if smoothed.prediction is some(flows) {
      predicts(flows, question.new_rain, question.background, response)
    }
}

pub spec fn is_rain(depths: [Fraction]) -> Bool {
  every depth in depths { depth.numerator.value() >= 0 }
}

pub spec fn is_wet(record: Record, hour: Int) -> Bool {
  0 <= hour < record.rain.size and record.rain[hour].numerator.value() != 0
}

// Some reading was taken while it rained, and some record runs for that many hours from some rain.
pub spec fn can_be_fitted(records: [Record], hours: Int) -> Bool {
  (any record in records {
    any hour, flow in record.flow { flow is not none and is_wet(record, hour) }
  })
    and any record in records {
      any hour in 0..record.flow.size { is_wet(record, hour) and hour + hours <= record.flow.size }
    }
}

// Some rain fell in the last `hours` hours, counting this one.
pub spec fn follows_rain(record: Record, hour: Int, hours: Int) -> Bool {
  any start in 0..=hour { is_wet(record, start) and hour - start < hours }
}

pub spec fn is_read_after_rain(record: Record) -> Bool {
  any hour, flow in record.flow { flow is not none and follows_rain(record, hour, hour + 1) }
}

// From the first rain on, a response of that length can put runoff in every hour of the record.
pub spec fn is_covered(record: Record, hours: Int) -> Bool {
  every hour in 0..record.flow.size {
    if follows_rain(record, hour, hour + 1) { follows_rain(record, hour, hours) }
  }
}

// A gap in a record never counts against a response: without a reading, a storm has no error.
pub proof fn gaps_add_no_error(record: Record, background: Fraction, response: Series) {
  require every flow in record.flow { flow is none }
  claim equals(storm_error(record, background, response), zero())
  claim reproduces(record, background, response)

  hours = range_list(0, record.flow.size)
  total_over(
    hours.map(hour => hour_error(record, background, response, hour)),
    hours.map(_ => 0),
    1,
  )
}
