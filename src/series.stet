// Lists of fractions that share a denominator, so that all their arithmetic is on whole numbers.
import big { Integer }
import ./fractions { Fraction }

pub data Series { numerators: List<Integer>, denominator: Integer } where denominator.sign() > 0

pub spec fn sum_of(numbers: [Integer]) -> Int { numbers.sum(number => number.value()) }

pub fn sum(numbers: [Integer]) -> Integer {
  claim result.value() == sum_of(numbers)

  var total = Integer.from_int(0)
  for number in numbers { total = total.add(number) }
  total
}

pub fn Series.at(self, index: Int) -> Fraction {
  Fraction { numerator: @numerators[index], denominator: @denominator }
}

pub fn Series.total(self) -> Fraction {
  Fraction { numerator: sum(@numerators), denominator: @denominator }
}

pub fn Series.over(self, divisor: Integer) -> Series {
  require divisor.sign() > 0

  Series { numerators: @numerators, denominator: @denominator.mul(divisor) }
}
