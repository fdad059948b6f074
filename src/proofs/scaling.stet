// What's true of the scaled storms is true of the records.
part of scaling

proof fn flow_carries_over(
  numbers: [Integer],
  steady: Integer,
  rain: [Fraction],
  background: Fraction,
  scale: Integer,
  response: Series,
  hour: Int,
) {
  require scale.value() > 0, are_scaled(numbers, rain, scale), is_scaled(steady, background, scale)
  claim is_over(
    rules.flow_in(rain, background, response, hour),
    steady.value() * response.denominator.value() + runoff_of(numbers, response, hour),
    scale.value() * response.denominator.value(),
  )

  below = response.denominator.value()
  lags = range_list(0, response.numerators.size)
  terms = lags.map(lag => times(rules.depth_in(rain, hour - lag), ratio_at(response, lag)))
  parts = lags.map(lag => rain_in(numbers, hour - lag) * response.numerators[lag].value())
  prove every lag in 0..lags.size { is_over(terms[lag], parts[lag], scale.value() * below) } by {
    times_over(
      rules.depth_in(rain, hour - lag),
      ratio_at(response, lag),
      rain_in(numbers, hour - lag),
      response.numerators[lag].value(),
      scale.value(),
      below,
    )
  }

  total_over(terms, parts, scale.value() * below)
  plus_over(
    ratio(background),
    total(terms),
    steady.value() * below,
    parts.sum(),
    scale.value() * below,
  )
}

proof fn hour_carries_over(
  storm: Storm,
  record: Record,
  background: Fraction,
  scale: Integer,
  response: Series,
  hour: Int,
) {
  require scale.value() > 0,
    is_scaled_storm(storm, record, background, scale),
    0 <= hour < storm.flow.size
  claim is_over(
    rules.hour_error(record, background, response, hour),
    hour_error(storm, response, hour),
    scale.value() * response.denominator.value(),
  )
  claim if record.flow[hour] is some(reading) {
    equals(
      ratio(reading),
      rules.flow_in(record.rain, record.background else background, response, hour),
    ) == (hour_error(storm, response, hour) == 0)
  }

  if (record.flow[hour], storm.flow[hour]) is (some(reading), some(number)) {
    below = response.denominator.value()
    level = record.background else background
    flow_carries_over(storm.rain, storm.background, record.rain, level, scale, response, hour)
    distance_over(
      ratio(reading),
      rules.flow_in(record.rain, level, response, hour),
      number.value() * below,
      storm.background.value() * below + runoff_of(storm.rain, response, hour),
      scale.value() * below,
    )
  }
}

pub proof fn storm_carries_over(
  storm: Storm,
  record: Record,
  background: Fraction,
  scale: Integer,
  response: Series,
) {
  require scale.value() > 0, is_scaled_storm(storm, record, background, scale)
  claim rules.reproduces(record, background, response) == reproduces(storm, response)
  claim is_over(
    rules.storm_error(record, background, response),
    storm_error(storm, response),
    scale.value() * response.denominator.value(),
  )

  hours = range_list(0, record.flow.size)
  terms = hours.map(hour => rules.hour_error(record, background, response, hour))
  parts = hours.map(hour => hour_error(storm, response, hour))
  prove every hour in 0..hours.size {
    is_over(terms[hour], parts[hour], scale.value() * response.denominator.value())
  } by {
    hour_carries_over(storm, record, background, scale, response, hour)
  }

  prove every hour, flow in record.flow {
    if flow is some(reading) {
      equals(
        ratio(reading),
        rules.flow_in(record.rain, record.background else background, response, hour),
      ) == (hour_error(storm, response, hour) == 0)
    }
  } by {
    hour_carries_over(storm, record, background, scale, response, hour)
  }

  total_over(terms, parts, scale.value() * response.denominator.value())
}

proof fn runoff_carries_over(
  storm: Storm,
  record: Record,
  background: Fraction,
  scale: Integer,
  response: Series,
  hour: Int,
) {
  require scale.value() > 0,
    is_scaled_storm(storm, record, background, scale),
    0 <= hour < storm.flow.size

  spec both = scale.value() * response.denominator.value()
  claim is_over(
    rules.observed_in(record, background, hour),
    observed_in(storm, response, hour),
    both,
  )
  claim is_over(
    rules.modeled_in(record, background, response, hour),
    modeled_in(storm, response, hour),
    both,
  )

  if (record.flow[hour], storm.flow[hour]) is (some(reading), some(number)) {
    below = response.denominator.value()
    level = record.background else background
    steady = storm.background.value() * below
    minus_over(ratio(reading), ratio(level), number.value() * below, steady, both)
    flow_carries_over(storm.rain, storm.background, record.rain, level, scale, response, hour)
  }
}

proof fn tenth_carries_over(sums: RunoffSums, observed: Ratio, modeled: Ratio, scale: Int) {
  require is_over(observed, sums.observed.value(), scale),
    is_over(modeled, sums.modeled.value(), scale)
  claim rules.is_off_by_a_tenth(observed, modeled) == are_off_by_a_tenth(sums)

  excess = sums.observed.value() - sums.modeled.value()
  tenth = Ratio { above: 1, below: 10 }
  distance_over(observed, modeled, sums.observed.value(), sums.modeled.value(), scale)
  order_over(
    distance(observed, modeled),
    times(modeled, tenth),
    max(excess, -excess),
    sums.modeled.value(),
    scale,
    scale * 10,
  )
}

pub proof fn off_by_a_tenth_carries_over(
  sums: RunoffSums,
  storm: Storm,
  record: Record,
  background: Fraction,
  scale: Integer,
  response: Series,
) {
  require scale.value() > 0, is_scaled_storm(storm, record, background, scale)
  require are_sums_of(sums, storm, response)
  claim rules.is_storm_off_by_a_tenth(record, background, response) == are_off_by_a_tenth(sums)

  both = scale.value() * response.denominator.value()
  hours = range_list(0, record.flow.size)
  observed = hours.map(hour => rules.observed_in(record, background, hour))
  modeled = hours.map(hour => rules.modeled_in(record, background, response, hour))
  prove every hour in 0..hours.size {
    is_over(observed[hour], observed_in(storm, response, hour), both)
      and is_over(modeled[hour], modeled_in(storm, response, hour), both)
  } by {
    runoff_carries_over(storm, record, background, scale, response, hour)
  }

  total_over(observed, hours.map(hour => observed_in(storm, response, hour)), both)
  total_over(modeled, hours.map(hour => modeled_in(storm, response, hour)), both)
  tenth_carries_over(sums, total(observed), total(modeled), both)
}

pub proof fn all_carry_over(
  storms: [Storm],
  records: [Record],
  background: Fraction,
  scale: Integer,
  response: Series,
) {
  require are_scaled_storms(storms, records, background, scale)
  claim every at, record in records {
    rules.reproduces(record, background, response) == reproduces(storms[at], response)
  } by {
    storm_carries_over(storms[at], record, background, scale, response)
  }

  claim is_over(
    rules.total_error(records, background, response),
    error_of_all(storms, response),
    scale.value() * response.denominator.value(),
  )

  terms = records.map(record => rules.storm_error(record, background, response))
  parts = storms.map(storm => storm_error(storm, response))
  prove every at in 0..records.size {
    is_over(terms[at], parts[at], scale.value() * response.denominator.value())
  } by {
    storm_carries_over(storms[at], records[at], background, scale, response)
  }

  total_over(terms, parts, scale.value() * response.denominator.value())
}

pub proof fn closest_carries_over(
  storms: [Storm],
  records: [Record],
  background: Fraction,
  scale: Integer,
  response: Series,
  volume: Fraction,
) {
  require are_scaled_storms(storms, records, background, scale)
  require is_closest(response, storms, response.numerators.size, volume)
  claim rules.is_closest(response, records, background, volume)

  prove every other: Series {
    if is_allowed(other, response.numerators.size, volume) {
      at_most(
        rules.total_error(records, background, response),
        rules.total_error(records, background, other),
      )
    }
  } by {
    order_carries_over(storms, records, background, scale, response, other)
  }
}

pub proof fn ties_carry_over(
  storms: [Storm],
  records: [Record],
  background: Fraction,
  scale: Integer,
  response: Series,
  volume: Fraction,
) {
  require are_scaled_storms(storms, records, background, scale)
  claim every other: Series {
    rules.ties_with(other, response, records, background, volume)
      == ties_with(other, response, storms, volume)
  } by {
    order_carries_over(storms, records, background, scale, other, response)
  }
}

proof fn order_carries_over(
  storms: [Storm],
  records: [Record],
  background: Fraction,
  scale: Integer,
  a: Series,
  b: Series,
) {
  require are_scaled_storms(storms, records, background, scale)
  claim at_most(
    rules.total_error(records, background, a),
    rules.total_error(records, background, b),
  )
    == (error_of_all(storms, a) * b.denominator.value()
      <= error_of_all(storms, b) * a.denominator.value())

  all_carry_over(storms, records, background, scale, a)
  all_carry_over(storms, records, background, scale, b)
  order_over(
    rules.total_error(records, background, a),
    rules.total_error(records, background, b),
    error_of_all(storms, a),
    error_of_all(storms, b),
    scale.value() * a.denominator.value(),
    scale.value() * b.denominator.value(),
  )
}

pub proof fn prediction_carries_over(
  numbers: [Integer],
  steady: Integer,
  rain: [Fraction],
  background: Fraction,
  scale: Integer,
  response: Series,
  flows: Series,
  hour: Int,
) {
  require scale.value() > 0, are_scaled(numbers, rain, scale), is_scaled(steady, background, scale)
  require 0 <= hour < flows.numerators.size
  require flows.denominator.value() == scale.value() * response.denominator.value()
  require flows.numerators[hour].value()
    == steady.value() * response.denominator.value() + runoff_of(numbers, response, hour)
  claim equals(ratio_at(flows, hour), rules.flow_in(rain, background, response, hour))

  flow_carries_over(numbers, steady, rain, background, scale, response, hour)
}

pub proof fn background_carries_over(
  steady: Integer,
  background: Fraction,
  scale: Integer,
  below: Integer,
  flows: Series,
) {
  require scale.value() > 0, below.sign() > 0, is_scaled(steady, background, scale)
  require flows.denominator.value() == scale.value() * below.value()
  require every flow in flows.numerators { flow.value() >= steady.value() * below.value() }
  claim rules.stays_above(flows, background)
}

proof fn wet_hours_carry_over(storm: Storm, record: Record, background: Fraction, scale: Integer) {
  require scale.value() > 0, is_scaled_storm(storm, record, background, scale)
  claim every hour in 0..record.flow.size {
    rules.is_wet(record, hour) == (rain_in(storm.rain, hour) != 0)
  }
}

pub proof fn readings_carry_over(
  storms: [Storm],
  records: [Record],
  background: Fraction,
  scale: Integer,
  hours: Int,
) {
  require are_scaled_storms(storms, records, background, scale)
  claim if rules.can_be_fitted(records, hours) {
    (any storm in storms { is_read_after_rain(storm, 1) }) and any storm in storms {
      storm.first_rain() is some(first) and first + hours <= storm.flow.size
    }
  }

  claim if any record in records { rules.is_read_after_rain(record) } {
    any storm in storms {
      storm.first_rain() is some(first) and first < storm.flow.size
    }
  }

  prove every at, record in records {
    every hour in 0..record.flow.size {
      rules.is_wet(record, hour) == (rain_in(storms[at].rain, hour) != 0)
    }
  } by {
    wet_hours_carry_over(storms[at], record, background, scale)
  }
}

pub proof fn cover_carries_over(
  storms: [Storm],
  records: [Record],
  background: Fraction,
  scale: Integer,
  hours: Int,
) {
  require are_scaled_storms(storms, records, background, scale)
  claim if every storm in storms { is_covered(storm, hours) } {
    every at, record in records {
      rules.is_covered(record, hours)
        and if rules.is_read_after_rain(record) { is_read_after_rain(storms[at], hours) }
    }
  }

  prove every at, record in records {
    every hour in 0..record.flow.size {
      rules.is_wet(record, hour) == (rain_in(storms[at].rain, hour) != 0)
    }
  } by {
    wet_hours_carry_over(storms[at], record, background, scale)
  }
}
