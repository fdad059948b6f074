// Turns the user's fractions into whole numbers, by multiplying them all by one scale.
import big { Integer }
import ./fractions { Fraction, divide_exactly, gcd }
import ./records { Record }
import ./storms { Storm }

pub spec fn is_scaled(number: Integer, amount: Fraction, scale: Integer) -> Bool {
  number.value() * amount.denominator.value() == amount.numerator.value() * scale.value()
}

// Returns the least common multiple of the denominators.
pub fn common_scale(amounts: [Fraction]) -> Integer {
  var scale = Integer.from_int(1)
  for amount in amounts {
    scale = scale.mul(divide_exactly(amount.denominator, gcd(scale, amount.denominator)))
  }

  scale
}

pub fn amounts_in(record: Record) -> List<Fraction> {
  var amounts = record.rain + record.flow.filter_map(reading => reading)
  if record.background is some(level) { amounts.push(level) }
  amounts
}

// The scale has to be a multiple of the amount's denominator.
pub fn scaled(amount: Fraction, scale: Integer) -> Integer {
  claim is_scaled(result, amount, scale)

  divide_exactly(amount.numerator.mul(scale), amount.denominator)
}

// `background` is for a record that has none of its own.
pub fn scaled_storm(record: Record, background: Fraction, scale: Integer) -> Storm {
  claim is_scaled(result.background, record.background else background, scale)
  claim result.rain.size == record.rain.size and result.flow.size == record.flow.size
  claim every hour, depth in record.rain { is_scaled(result.rain[hour], depth, scale) }
  claim every hour, flow in record.flow {
    if flow is some(reading) {
      result.flow[hour] is some(number) and is_scaled(number, reading, scale)
    } else {
      result.flow[hour] is none
    }
  }

  Storm {
    background: scaled(record.background else background, scale),
    rain: record.rain.map(depth => scaled(depth, scale)),
    flow: record.flow.map(flow => flow.map(reading => scaled(reading, scale))),
  }
}
