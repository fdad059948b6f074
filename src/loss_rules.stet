// What the words on losses mean, in the user's own units. These definitions are only for claims.
import ./fractions { Fraction }
import ./net_rain { LossMethod }
import ./ratios {
  Ratio, at_most, beyond, equals, minus, plus, ratio, sum_of_all, sum_to, times, whole, zero,
}
import ./rules { depth_in }

pub spec fn net_in(rain: [Fraction], method: LossMethod, loss: Ratio, hour: Int) -> Ratio {
  depth = depth_in(rain, hour)
  match method {
    :constant => beyond(depth, loss)
    :initial => beyond(depth, beyond(loss, sum_to(rain, hour)))
    :proportional => times(depth, minus(whole(1), loss))
  }
}

pub spec fn is_net(net: [Fraction], rain: [Fraction], method: LossMethod, loss: Ratio) -> Bool {
  net.size == rain.size
    and every hour in 0..rain.size { equals(ratio(net[hour]), net_in(rain, method, loss, hour)) }
}

// In every hour, net rain is between 0 and the gauge rain.
pub spec fn is_within(net: [Fraction], rain: [Fraction]) -> Bool {
  net.size == rain.size and every hour in 0..rain.size {
    at_most(zero(), ratio(net[hour])) and at_most(ratio(net[hour]), ratio(rain[hour]))
  }
}

// The net rain of the first `hours` hours.
pub spec fn net_to(rain: [Fraction], method: LossMethod, loss: Ratio, hours: Int) -> Ratio {
  if not (0 < hours <= rain.size) { return zero() }
  plus(net_to(rain, method, loss, hours - 1), net_in(rain, method, loss, hours - 1))
}

// Every smaller loss leaves more than that depth of net rain.
pub spec fn is_needed(loss: Ratio, rain: [Fraction], method: LossMethod, depth: Ratio) -> Bool {
  every smaller: Ratio {
    if at_most(zero(), smaller) and not at_most(loss, smaller) {
      not at_most(net_to(rain, method, smaller, rain.size), depth)
    }
  }
}

// The loss is the least that leaves exactly that depth, or 0 if the depth is more than the rain.
pub spec fn is_least_loss(loss: Ratio, rain: [Fraction], method: LossMethod, depth: Ratio) -> Bool {
  if not at_most(depth, sum_of_all(rain)) { return equals(loss, zero()) }
  at_most(zero(), loss)
    and equals(net_to(rain, method, loss, rain.size), depth)
    and is_needed(loss, rain, method, depth)
}
