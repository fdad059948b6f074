import ./samples { number }

test "decimals, exponents and fractions are read exactly" {
  expect number("12").exact_text() == "12"
  expect number("0.10").exact_text() == "1/10"
  expect number(".5").exact_text() == "1/2"
  expect number("0.0").exact_text() == "0"
  expect number("2.5e-3").exact_text() == "1/400"
  expect number("1.5E+02").exact_text() == "150"
  expect number("6/4").exact_text() == "3/2"
  expect number("99999999999999999999.5").exact_text() == "199999999999999999999/2"
}

test "anything else is refused" {
  text = each("", ".", "-1", "1.-2", "1.2.3", "1,5", "1/0", "1/", "1/2/3", "e3", "1e", "1e1000")
  expect Fraction.parse(text) is none
}

test "a decimal is marked if it was rounded" {
  expect number("0").decimal_text() == "0.0000"
  expect number("25/2").decimal_text() == "12.5000"
  expect number("2/3").decimal_text() == "~0.6667"
  expect number("9.99999").decimal_text() == "~10.0000"
  expect number("1e-30").decimal_text() == "~0.0000"
}

test "what's written reads back the same, unless it's marked" (above: u32, below: u16) {
  fraction = Fraction.whole(above).over(Integer.from_int(Int(below) + 1))
  expect number(fraction.exact_text()).compare(fraction) == 0

  decimal = fraction.decimal_text()
  expect decimal.starts_with("~") == (number(decimal.trim_prefix("~")).compare(fraction) != 0)
}

test "arithmetic is exact" {
  expect number("1/3").plus(number("0.5")).exact_text() == "5/6"
  expect number("1/3").minus(number("0.5")).exact_text() == "-1/6"
  expect number("2/3").multiplied_by(number("0.25")).exact_text() == "1/6"
  expect number("2/3").divided_by(number("0.25")).exact_text() == "8/3"
  expect number("0.5").beyond(number("1/3")).exact_text() == "1/6"
  expect number("1/3").beyond(number("0.5")).exact_text() == "0"
}

test "a long sum stays in lowest terms" {
  expect add_up(List.filled(1000, number("0.10"))) == Fraction.whole(100)
  expect add_up([]) == Fraction.whole(0)
}
