// Exact fractions of any size, and how they are read and written.
import big { Integer, Nat }
import system
import ./ratios { equals, ratio, sum_of_all, sum_to }

const decimal_places = 4

// A longer exponent would let a few bytes of input fill the memory.
const max_exponent = 999

// Fractions aren't kept in lowest terms, so compare them with `compare` and not with `==`.
pub data Fraction { numerator: Integer, denominator: Integer } where denominator.sign() > 0

pub fn Fraction.whole(number: Int) -> Fraction {
  Fraction { numerator: Integer.from_int(number), denominator: Integer.from_int(1) }
}

pub fn Fraction.sign(self) -> Int { @numerator.sign() }

// Returns -1, 0 or 1, as this fraction is less than, equal to or greater than the other.
pub fn Fraction.compare(self, other: Fraction) -> Int {
  @numerator.mul(other.denominator).compare(other.numerator.mul(@denominator))
}

pub fn Fraction.times(self, factor: Integer) -> Fraction {
  Fraction { numerator: @numerator.mul(factor), denominator: @denominator }
}

pub fn Fraction.over(self, divisor: Integer) -> Fraction {
  require divisor.sign() > 0

  Fraction { numerator: @numerator, denominator: @denominator.mul(divisor) }
}

pub fn Fraction.plus(self, other: Fraction) -> Fraction {
  claim ratio(result) == ratios.plus(ratio(self), ratio(other))

  Fraction {
    numerator: @numerator.mul(other.denominator).add(other.numerator.mul(@denominator)),
    denominator: @denominator.mul(other.denominator),
  }
}

pub fn Fraction.minus(self, other: Fraction) -> Fraction {
  claim ratio(result) == ratios.minus(ratio(self), ratio(other))

  @plus(Fraction { ..other, numerator: other.numerator.neg() })
}

pub fn Fraction.multiplied_by(self, other: Fraction) -> Fraction {
  claim ratio(result) == ratios.times(ratio(self), ratio(other))

  @times(other.numerator).over(other.denominator)
}

pub fn Fraction.divided_by(self, other: Fraction) -> Fraction {
  require other.sign() > 0
  claim equals(ratios.times(ratio(result), ratio(other)), ratio(self))

  @times(other.denominator).over(other.numerator)
}

// Returns how much more this fraction is than the other, or 0 if it's no more.
pub fn Fraction.beyond(self, other: Fraction) -> Fraction {
  claim ratio(result) == ratios.beyond(ratio(self), ratio(other))

  difference = @minus(other)
  if difference.sign() > 0 { difference } else { Fraction.whole(0) }
}

// Returns the same number in lowest terms.
pub fn Fraction.reduced(self) -> Fraction {
  claim equals(ratio(result), ratio(self))

  common = gcd(@numerator, @denominator)
  Fraction {
    numerator: divide_exactly(@numerator, common),
    denominator: divide_exactly(@denominator, common),
  }
}

pub fn add_up(terms: [Fraction]) -> Fraction {
  claim equals(ratio(result), sum_of_all(terms))

  var sum = Fraction.whole(0)
  for at, term in terms {
    spec before = sum
    sum = sum.plus(term).reduced()
    proof ratios.sum_goes_on(terms, at, ratio(before), ratio(sum))
  }

  sum
}

// The library doesn't say this itself, but it follows from what `is_zero` claims.
pub proof fn sign_follows_value(number: Integer) {
  claim (number.sign() < 0) == (number.value() < 0)
  claim (number.sign() > 0) == (number.value() > 0)

  prove number.is_zero() == (number.value() == 0)
}

// Divides a number by one of its factors.
pub fn divide_exactly(multiple: Integer, factor: Integer) -> Integer {
  claim result.value() * factor.value() == multiple.value()

  division = multiple.div_rem_truncated(factor) else panic("a factor isn't zero")
  if not division.remainder.is_zero() { panic("a factor leaves no remainder") }
  division.quotient
}

pub fn gcd(a: Integer, b: Integer) -> Integer { a.magnitude.gcd(b.magnitude).to_integer() }

pub fn least_common_multiple(numbers: [Integer]) -> Integer {
  claim if numbers.all(number => number.value() > 0) { result.value() > 0 }

  var multiple = Integer.from_int(1)
  for number in numbers {
    multiple = multiple.mul(divide_exactly(number, gcd(multiple, number)))
  }

  multiple
}

fn power_of_ten(exponent: Size) -> Integer { Integer.from_int(10).pow(exponent) }

fn parse_digits(text: Str) -> Integer? {
  number = try Nat.parse_decimal(text, system.no_limit)
  number.to_integer()
}

fn parse_decimal(text: Str) -> Fraction? {
  (whole, after_point) = text.cut('.')
  places = after_point else ""
  Fraction { numerator: try parse_digits(whole + places), denominator: power_of_ten(places.size) }
}

// Reads a number that has no sign, such as 12, 0.25, 2.5e-3 or 1/3.
pub fn Fraction.parse(text: Str) -> Fraction? {
  claim if result is some(number) { number.numerator.value() >= 0 }

  if text.cut('/') is (above, some(below)) {
    denominator = try parse_digits(below)
    if denominator.is_zero() { return none }
    return Fraction { numerator: try parse_digits(above), denominator }
  }

  lowered = text.lower_ascii()
  (digits, some(exponent_text)) = lowered.cut('e') else return parse_decimal(text)
  number = try parse_decimal(digits)
  exponent = try exponent_text.to_int()
  if not (-max_exponent <= exponent <= max_exponent) { return none }
  factor = power_of_ten(exponent.abs())
  if exponent < 0 { number.over(factor) } else { number.times(factor) }
}

// Writes the fraction in lowest terms, as in 3 or 5/18.
pub fn Fraction.exact_text(self) -> Text {
  Fraction { numerator, denominator } = @reduced()
  if denominator == Integer.from_int(1) { "{numerator}" } else { "{numerator}/{denominator}" }
}

// Writes the fraction as a decimal. A ~ marks one that was rounded, so that a small error can't
// pass for none.
pub fn Fraction.decimal_text(self) -> Text {
  require @sign() >= 0

  scaled = @numerator.mul(power_of_ten(decimal_places))
  rounded = scaled.div_rounded(@denominator, :half_even) else panic("a denominator isn't zero")
  mark = if rounded.mul(@denominator) == scaled { "" } else { "~" }
  digits = rounded.decimal().pad_start(decimal_places + 1, '0')
  point = digits.size - decimal_places
  "{mark}{digits[..point]}.{digits[point..]}"
}

pub Fraction is Shown {
  fn text(self) -> Text { @exact_text() }
}

pub Fraction is FromText {
  misfit = "has to be a number without a sign, such as 2, 0.5 or 1/3"

  fn read(text: Str) -> Fraction? { Fraction.parse(text) }
}
