// A unit hydrograph: the flow that one unit of rain adds in each hour, from the hour when it falls.
import big { Integer }
import ./fractions { Fraction, sign_follows_value }
import ./ratios { equals, is_over, ratio_at }
import ./rules
import ./series { Series, sum_of }

part proofs/responses

pub spec fn is_nonnegative(flows: Series) -> Bool {
  every flow in flows.numerators { flow.value() >= 0 }
}

pub spec fn carries(flows: Series, volume: Fraction) -> Bool {
  sum_of(flows.numerators) * volume.denominator.value()
    == volume.numerator.value() * flows.denominator.value()
}

pub spec fn is_allowed(flows: Series, hours: Int, volume: Fraction) -> Bool {
  flows.numerators.size == hours and is_nonnegative(flows) and carries(flows, volume)
}

// How much more flow `a` has than `b` in one hour, times both denominators.
pub spec fn lead(a: Series, b: Series, hour: Int) -> Int {
  if not (0 <= hour < a.numerators.size and hour < b.numerators.size) { return 0 }
  a.numerators[hour].value() * b.denominator.value()
    - b.numerators[hour].value() * a.denominator.value()
}

pub spec fn agree_before(a: Series, b: Series, hour: Int) -> Bool {
  every earlier in 0..hour { lead(a, b, earlier) == 0 }
}

pub spec fn are_same(a: Series, b: Series) -> Bool {
  a.numerators.size == b.numerators.size and agree_before(a, b, a.numerators.size)
}

// In the first hour where they differ, if there is one, `a` has more flow.
pub spec fn is_no_later(a: Series, b: Series) -> Bool {
  every hour in 0..a.numerators.size {
    if agree_before(a, b, hour) { lead(a, b, hour) >= 0 }
  }
}

pub type Response { pub readonly flows: Series, pub readonly volume: Fraction }
  claim is_nonnegative(@flows)
  claim carries(@flows, @volume)

// Why some flows can't be a response.
pub type Flaw = negative_flow | wrong_volume(carried: Fraction)

pub fn Response.new(take flows: Series, volume: Fraction) -> Response {
  claim succeeds == (is_nonnegative(old flows) and carries(old flows, volume))
  claim if succeeds { result.flows == old flows and result.volume == volume }

  for flow in flows.numerators {
    proof sign_follows_value(flow)
    if flow.sign() < 0 { fail Flaw.negative_flow }
  }

  carried = flows.total()
  if carried.compare(volume) != 0 { fail Flaw.wrong_volume(carried) }
  Response { flows, volume }
}

// Each hour keeps half of its flow, and gives a quarter to the hour on either side. The first and
// last hours keep the quarter that has nowhere to go, so that no volume is lost.
pub fn Response.smoothed(self) -> Response {
  claim rules.is_smoothed(result.flows, @flows)
  claim result.volume == @volume

  flows = @flows.numerators
  last = flows.size - 1
  numerators = List.filled_by(
    flows.size,
    hour => flows[max(hour - 1, 0)].add(flows[hour].mul_int(2)).add(flows[min(hour + 1, last)]),
  )

  smoothed = Series { numerators, denominator: @flows.denominator.mul_int(4) }
  proof quarters_are_smoothed(smoothed, @flows)
  proof volume_is_kept(smoothed.numerators, flows, flows.size)
  Response { flows: smoothed, volume: @volume }
}

pub spec fn weighed(weights: [Int], flows: Series) -> Int {
  range_list(0, flows.numerators.size)
    .sum(lag => (weights.get(lag) else 0) * flows.numerators[lag].value())
}

// A weighted sum of the leads is the difference between the two responses' weighted sums.
pub proof fn sum_of_leads(weights: [Int], a: Series, b: Series) {
  require weights.size == a.numerators.size == b.numerators.size
  claim range_list(0, weights.size).sum(lag => weights[lag] * lead(a, b, lag))
    == weighed(weights, a) * b.denominator.value() - weighed(weights, b) * a.denominator.value()

  scale_weighed(weights, a, b.denominator.value())
  scale_weighed(weights, b, a.denominator.value())
}

proof fn scale_weighed(weights: [Int], flows: Series, factor: Int) {
  require weights.size == flows.numerators.size
  claim weighed(weights, flows) * factor
    == range_list(0, weights.size).sum(lag => weights[lag] * flows.numerators[lag].value() * factor)

  sum_scaled(
    range_list(0, weights.size),
    factor,
    lag => (weights.get(lag) else 0) * flows.numerators[lag].value(),
    lag => weights[lag] * flows.numerators[lag].value() * factor,
  )
}
