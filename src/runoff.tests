import ./samples { listed, number }

// Each word is a reading, or ? for a missing one.
fn flow_of(text: Str) -> List<Fraction?> { text.words().map(word => Fraction.parse(word)) }

// The background is 2.
fn measured(flow: Str, first: Size = 0) -> Runoff {
  measure(flow_of(flow), number("2"), first) else panic("there's a last reading")
}

test "a gap is bridged by a straight line, from the background if it comes first" {
  expect listed(bridged_flow(flow_of("? ? 5 ? 4 ? ? 0"), number("2"))) == "3 4 5 9/2 4 8/3 4/3 0"
}

test "the sum starts at the first rain, and a reading below the background counts as minus" {
  expect measured("9 3 5 1.5", first: 1).total.exact_text() == "7/2"
  expect measured("1 2").total.exact_text() == "-1"
}

test "a bridge may start before the rain, but only its hours in the sum are counted" {
  runoff = measured("? 10 ? ? ? 2", first: 3)
  expect runoff.total.exact_text() == "6" and runoff.bridged == 2
}

test "there's no measure without a last reading" {
  expect measure(flow_of(each("?", "3 2 ?")), number("2"), 0) is none
}

test "a storm ends high above a tenth of its greatest rise" {
  expect measured("12 3.01").ends_high
  expect not measured("12 3").ends_high
  expect not measured(each("2 2", "0 1", "1")).ends_high
}

test "the greatest rise is a reading's, from the first rain on" {
  expect measured("90 ? 4 3", first: 1).ends_high
}

test "a storm falls low if over a tenth as much is below its background as above it" {
  expect measured(each("12 0.99", "12 1.6 ? 1.6", "1.99")).falls_low
  expect not measured(each("12 1", "12 1.6 2 1.6", "2 2")).falls_low
  expect not measured("0 12 1", first: 1).falls_low
}
