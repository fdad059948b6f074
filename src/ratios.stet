// The arithmetic of fractions, for claims. It shares nothing with the code that the claims judge.
import ./fractions { Fraction }
import ./series { Series }

pub spec data Ratio { above: Int, below: Int } where below > 0

pub spec fn zero() -> Ratio { Ratio { above: 0, below: 1 } }

pub spec fn whole(number: Int) -> Ratio { Ratio { above: number, below: 1 } }

pub spec fn ratio(fraction: Fraction) -> Ratio {
  Ratio { above: fraction.numerator.value(), below: fraction.denominator.value() }
}

// A series is zero outside its hours.
pub spec fn ratio_at(series: Series, hour: Int) -> Ratio {
  if not (0 <= hour < series.numerators.size) { return zero() }
  Ratio { above: series.numerators[hour].value(), below: series.denominator.value() }
}

pub spec fn equals(a: Ratio, b: Ratio) -> Bool { a.above * b.below == b.above * a.below }

pub spec fn at_most(a: Ratio, b: Ratio) -> Bool { a.above * b.below <= b.above * a.below }

pub spec fn plus(a: Ratio, b: Ratio) -> Ratio {
  Ratio { above: a.above * b.below + b.above * a.below, below: a.below * b.below }
}

pub spec fn minus(a: Ratio, b: Ratio) -> Ratio {
  Ratio { above: a.above * b.below - b.above * a.below, below: a.below * b.below }
}

// How much more `a` is than `b`, or zero if it's no more.
pub spec fn beyond(a: Ratio, b: Ratio) -> Ratio {
  if at_most(a, b) { zero() } else { minus(a, b) }
}

pub spec fn times(a: Ratio, b: Ratio) -> Ratio {
  Ratio { above: a.above * b.above, below: a.below * b.below }
}

pub spec fn distance(a: Ratio, b: Ratio) -> Ratio {
  difference = a.above * b.below - b.above * a.below
  Ratio { above: max(difference, -difference), below: a.below * b.below }
}

pub spec fn total(terms: [Ratio]) -> Ratio {
  last = terms.last() else return zero()
  plus(total(terms[..terms.size - 1]), last)
}

// The sum of the first `count` amounts.
pub spec fn sum_to(amounts: [Fraction], count: Int) -> Ratio {
  if not (0 < count <= amounts.size) { return zero() }
  plus(sum_to(amounts, count - 1), ratio(amounts[count - 1]))
}

pub spec fn sum_of_all(amounts: [Fraction]) -> Ratio { sum_to(amounts, amounts.size) }

// The ratio is `number / scale`.
pub spec fn is_over(amount: Ratio, number: Int, scale: Int) -> Bool {
  scale > 0 and amount.above * scale == number * amount.below
}

pub proof fn plus_over(a: Ratio, b: Ratio, m: Int, n: Int, scale: Int) {
  require is_over(a, m, scale), is_over(b, n, scale)
  claim is_over(plus(a, b), m + n, scale)
}

pub proof fn minus_over(a: Ratio, b: Ratio, m: Int, n: Int, scale: Int) {
  require is_over(a, m, scale), is_over(b, n, scale)
  claim is_over(minus(a, b), m - n, scale)
}

pub proof fn times_over(a: Ratio, b: Ratio, m: Int, n: Int, a_scale: Int, b_scale: Int) {
  require is_over(a, m, a_scale), is_over(b, n, b_scale)
  claim is_over(times(a, b), m * n, a_scale * b_scale)
}

pub proof fn distance_over(a: Ratio, b: Ratio, m: Int, n: Int, scale: Int) {
  require is_over(a, m, scale), is_over(b, n, scale)
  claim is_over(distance(a, b), max(m - n, n - m), scale)

  // Without this step, the proof takes ten seconds.
  prove (a.above * b.below - b.above * a.below) * scale == (m - n) * (a.below * b.below)
}

pub proof fn order_over(a: Ratio, b: Ratio, m: Int, n: Int, a_scale: Int, b_scale: Int) {
  require is_over(a, m, a_scale), is_over(b, n, b_scale)
  claim at_most(a, b) == (m * b_scale <= n * a_scale)
  claim equals(a, b) == (m * b_scale == n * a_scale)
}

pub proof fn total_over(terms: [Ratio], numbers: [Int], scale: Int) {
  require scale > 0, terms.size == numbers.size
  require every at in 0..terms.size { is_over(terms[at], numbers[at], scale) }
  claim is_over(total(terms), numbers.sum(), scale)

  if terms.size > 0 {
    last = terms.size - 1
    total_over(terms[..last], numbers[..last], scale)
  }
}

// Equal ratios may be written differently, so it takes a lemma to put one in place of the other.
pub proof fn equals_through(a: Ratio, b: Ratio, c: Ratio) {
  require equals(a, b), equals(b, c)
  claim equals(a, c)
}

pub proof fn order_through(a: Ratio, b: Ratio, c: Ratio) {
  claim if at_most(a, b) and at_most(b, c) { at_most(a, c) }
}

pub proof fn same_order(a: Ratio, b: Ratio, c: Ratio, d: Ratio) {
  require equals(a, c), equals(b, d)
  claim at_most(a, b) == at_most(c, d)
}

pub proof fn plus_in_order(a: Ratio, b: Ratio, c: Ratio, d: Ratio) {
  require at_most(a, c), at_most(b, d)
  claim at_most(plus(a, b), plus(c, d))
}

pub proof fn plus_regroups(a: Ratio, b: Ratio, c: Ratio, d: Ratio) {
  claim plus(plus(a, b), plus(c, d)) == plus(plus(a, c), plus(b, d))
}

pub proof fn same_plus(a: Ratio, b: Ratio, c: Ratio, d: Ratio) {
  require equals(a, c), equals(b, d)
  claim equals(plus(a, b), plus(c, d))
  claim equals(minus(a, b), minus(c, d))
}

pub proof fn same_beyond(a: Ratio, b: Ratio, c: Ratio, d: Ratio) {
  require equals(a, c), equals(b, d)
  claim equals(beyond(a, b), beyond(c, d))
}

pub proof fn sum_goes_on(amounts: [Fraction], at: Int, before: Ratio, after: Ratio) {
  require 0 <= at < amounts.size, equals(before, sum_to(amounts, at))
  require equals(after, plus(before, ratio(amounts[at])))
  claim equals(after, sum_to(amounts, at + 1))

  same_plus(before, ratio(amounts[at]), sum_to(amounts, at), ratio(amounts[at]))
}
