part of fitting

// The order of fractions is transitive.
proof fn at_most_through(a: Int, a_below: Integer, b: Fraction, c: Int, c_below: Integer) {
  require a_below.sign() > 0, c_below.sign() > 0
  require a * b.denominator.value() <= b.numerator.value() * a_below.value()
  require b.numerator.value() * c_below.value() <= c * b.denominator.value()
  claim a * c_below.value() <= c * a_below.value()
}

proof fn exact_is_closest(flows: Series, storms: [Storm], hours: Int, volume: Fraction) {
  require every storm in storms { reproduces(storm, flows) }
  claim is_closest(flows, storms, hours, volume)

  prove every storm in storms { storm_error(storm, flows) == 0 }

  prove every other: Series { error_of_all(storms, other) >= 0 }
}
