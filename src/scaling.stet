// Turns the user's fractions into whole numbers, by multiplying them all by one scale.
import big { Integer }
import ./fractions { Fraction, divide_exactly, least_common_multiple }
import ./ratios {
  at_most, equals, distance, distance_over, is_over, minus_over, order_over, plus_over, Ratio,
  ratio, ratio_at, times, times_over, total, total_over,
}
import ./records { Record }
import ./fitting { is_closest, ties_with }
import ./responses { is_allowed }
import ./rules
import ./series { Series }
import ./storms {
  RunoffSums, Storm, are_sums_of, are_off_by_a_tenth, observed_in, modeled_in, error_of_all,
  hour_error, follows_rain, is_covered, is_read_after_rain, rain_in, reproduces, runoff_of,
  storm_error,
}

part proofs/scaling

pub spec fn is_scaled(number: Integer, amount: Fraction, scale: Integer) -> Bool {
  number.value() * amount.denominator.value() == amount.numerator.value() * scale.value()
}

pub spec fn are_scaled(numbers: [Integer], amounts: [Fraction], scale: Integer) -> Bool {
  numbers.size == amounts.size
    and every hour, amount in amounts { is_scaled(numbers[hour], amount, scale) }
}

pub spec fn is_scaled_storm(
  storm: Storm,
  record: Record,
  background: Fraction,
  scale: Integer,
) -> Bool {
  is_scaled(storm.background, record.background else background, scale)
    and are_scaled(storm.rain, record.rain, scale)
    and storm.flow.size == record.flow.size
    and every hour, flow in record.flow {
      if flow is some(reading) {
        storm.flow[hour] is some(number) and is_scaled(number, reading, scale)
      } else {
        storm.flow[hour] is none
      }
    }
}

pub spec fn are_scaled_storms(
  storms: [Storm],
  records: [Record],
  background: Fraction,
  scale: Integer,
) -> Bool {
  scale.value() > 0
    and storms.size == records.size
    and every at, record in records { is_scaled_storm(storms[at], record, background, scale) }
}

// Returns the least common multiple of the denominators.
pub fn common_scale(amounts: [Fraction]) -> Integer {
  claim result.value() > 0

  least_common_multiple(amounts.map(amount => amount.denominator))
}

pub fn amounts_in(record: Record) -> List<Fraction> {
  var amounts = record.rain + record.flow.filter_map(reading => reading)
  if record.background is some(level) { amounts.push(level) }
  amounts
}

// The scale has to be a multiple of the amount's denominator.
pub fn scaled(amount: Fraction, scale: Integer) -> Integer {
  claim is_scaled(result, amount, scale)

  divide_exactly(amount.numerator.mul(scale), amount.denominator)
}

// `background` is for a record that has none of its own.
fn scaled_storm(record: Record, background: Fraction, scale: Integer) -> Storm {
  claim is_scaled_storm(result, record, background, scale)

  Storm {
    background: scaled(record.background else background, scale),
    rain: record.rain.map(depth => scaled(depth, scale)),
    flow: record.flow.map(flow => flow.map(reading => scaled(reading, scale))),
  }
}

pub fn scaled_storms(records: [Record], background: Fraction, scale: Integer) -> List<Storm> {
  proved require scale.value() > 0
  claim are_scaled_storms(result, records, background, scale)

  records.map(record => scaled_storm(record, background, scale))
}
