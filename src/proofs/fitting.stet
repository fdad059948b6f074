part of fitting

// The order of fractions is transitive.
proof fn at_most_through(a: Int, b: Int, c: Int, a_below: Int, b_below: Int, c_below: Int) {
  require a_below > 0, b_below > 0, c_below > 0
  require a * b_below <= b * a_below, b * c_below <= c * b_below
  claim a * c_below <= c * a_below
}

proof fn exact_is_closest(flows: Series, storms: [Storm], hours: Int, volume: Fraction) {
  require every storm in storms { reproduces(storm, flows) }
  claim is_closest(flows, storms, hours, volume)

  prove every storm in storms { storm_error(storm, flows) == 0 }

  prove every other: Series { error_of_all(storms, other) >= 0 }
}

proof fn nothing_lies_between(first: Series, other: Series, last: Series, hours: Int) {
  require are_same(first, last), 0 <= hours <= first.numerators.size == other.numerators.size
  require is_no_later(first, other), is_no_later(other, last)
  claim agree_before(other, first, hours) and agree_before(other, last, hours)
  decreases hours

  if hours > 0 {
    hour = hours - 1
    nothing_lies_between(first, other, last, hour)
    prove agree_before(first, other, hour)
    prove lead(first, other, hour) >= 0
      and lead(other, last, hour) >= 0
      and lead(first, last, hour) == 0
    prove lead(first, other, hour) * last.denominator.value()
        + lead(other, last, hour) * first.denominator.value()
      == lead(first, last, hour) * other.denominator.value()
    prove lead(other, first, hour) == 0 and lead(other, last, hour) == 0
  }
}

proof fn only_exact_ties_with_exact(
  other: Series,
  flows: Series,
  storms: [Storm],
  volume: Fraction,
) {
  require ties_with(other, flows, storms, volume),
    every storm in storms { reproduces(storm, flows) }
  claim every storm in storms { reproduces(storm, other) }

  prove every storm in storms { storm_error(storm, flows) == 0 }
  prove every storm in storms { storm_error(storm, other) >= 0 }
  prove error_of_all(storms, other) <= 0
  prove every storm in storms { storm_error(storm, other) == 0 }
}
