// A unit hydrograph: the flow that one unit of rain adds in each hour, from the hour when it falls.
import ./fractions { Fraction, sign_follows_value }
import ./series { Series, sum_of }

pub spec fn is_nonnegative(flows: Series) -> Bool {
  every flow in flows.numerators { flow.value() >= 0 }
}

pub spec fn carries(flows: Series, volume: Fraction) -> Bool {
  sum_of(flows.numerators) * volume.denominator.value()
    == volume.numerator.value() * flows.denominator.value()
}

pub spec fn is_allowed(flows: Series, hours: Int, volume: Fraction) -> Bool {
  flows.numerators.size == hours and is_nonnegative(flows) and carries(flows, volume)
}

pub type Response { pub readonly flows: Series, pub readonly volume: Fraction }
  claim is_nonnegative(@flows)
  claim carries(@flows, @volume)

// Why some flows can't be a response.
pub type Flaw = negative_flow | wrong_volume(carried: Fraction)

pub fn Response.new(take flows: Series, volume: Fraction) -> Response {
  claim succeeds == (is_nonnegative(old flows) and carries(old flows, volume))
  claim if succeeds { result.flows == old flows and result.volume == volume }

  for flow in flows.numerators {
    proof sign_follows_value(flow)
    if flow.sign() < 0 { fail Flaw.negative_flow }
  }

  carried = flows.total()
  if carried.compare(volume) != 0 { fail Flaw.wrong_volume(carried) }
  Response { flows, volume }
}
