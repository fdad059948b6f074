part of responses

// Four times the smoothed flow in one hour.
spec fn quarters(flows: [Integer], hour: Int) -> Int {
  if not (0 <= hour < flows.size) { return 0 }
  flows[max(hour - 1, 0)].value()
    + 2 * flows[hour].value()
    + flows[min(hour + 1, flows.size - 1)].value()
}

spec fn are_quarters(numerators: [Integer], flows: [Integer]) -> Bool {
  numerators.size == flows.size
    and every hour in 0..flows.size { numerators[hour].value() == quarters(flows, hour) }
}

proof fn quarters_are_smoothed(flows: Series, fitted: Series) {
  require are_quarters(flows.numerators, fitted.numerators)
  require flows.denominator.value() == 4 * fitted.denominator.value()
  claim rules.is_smoothed(flows, fitted)

  prove every hour in 0..flows.numerators.size {
    equals(ratio_at(flows, hour), rules.smoothed_flow(fitted, hour))
  } by {
    hour_is_smoothed(fitted, hour)
  }
}

proof fn hour_is_smoothed(fitted: Series, hour: Int) {
  require 0 <= hour < fitted.numerators.size
  claim is_over(
    rules.smoothed_flow(fitted, hour),
    quarters(fitted.numerators, hour),
    4 * fitted.denominator.value(),
  )
}

// The first `count` hours only gain or lose what crosses their end, and nothing crosses the last.
proof fn volume_is_kept(numerators: [Integer], flows: [Integer], count: Int) {
  require are_quarters(numerators, flows), 0 <= count <= flows.size
  claim sum_of(numerators[..count])
    == 4 * sum_of(flows[..count])
      + if 0 < count < flows.size { flows[count].value() - flows[count - 1].value() } else { 0 }

  if count > 0 { volume_is_kept(numerators, flows, count - 1) }
}
