// What the words on losses mean, in the user's own units. These definitions are only for claims.
import ./fractions { Fraction }
import ./net_rain { LossMethod }
import ./ratios { Ratio, at_most, beyond, equals, minus, ratio, sum_to, times, whole, zero }
import ./rules { depth_in }

pub spec fn net_in(rain: [Fraction], method: LossMethod, loss: Ratio, hour: Int) -> Ratio {
  depth = depth_in(rain, hour)
  match method {
    :constant => beyond(depth, loss)
    :initial => beyond(depth, beyond(loss, sum_to(rain, hour)))
    :proportional => times(depth, minus(whole(1), loss))
  }
}

pub spec fn is_net(net: [Fraction], rain: [Fraction], method: LossMethod, loss: Ratio) -> Bool {
  net.size == rain.size
    and every hour in 0..rain.size { equals(ratio(net[hour]), net_in(rain, method, loss, hour)) }
}

// In every hour, net rain is between 0 and the gauge rain.
pub spec fn is_within(net: [Fraction], rain: [Fraction]) -> Bool {
  net.size == rain.size and every hour in 0..rain.size {
    at_most(zero(), ratio(net[hour])) and at_most(ratio(net[hour]), ratio(rain[hour]))
  }
}
