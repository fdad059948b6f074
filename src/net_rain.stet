// Turns gauge rain into net rain, and finds the loss that leaves a given depth of it.
import ./fractions { Fraction, add_up }
import ./loss_rules { is_least_loss, is_needed, is_net, is_within, net_in, net_to }
import ./ratios {
  Ratio, at_most, beyond, equals, equals_through, minus, order_through, plus, ratio, plus_in_order,
  same_beyond, same_order, same_plus, sum_of_all, sum_to, times, whole, zero,
}
import ./rules { is_rain }

part proofs/net_rain

// What a loss is: a depth off every hour, a depth off the first rain, or a share of every hour.
pub type LossMethod = constant | initial | proportional

pub fn LossMethod.allows(self, loss: Fraction) -> Bool {
  claim result
    == (at_most(zero(), ratio(loss))
      and (self is not :proportional or at_most(ratio(loss), whole(1))))

  loss.sign() >= 0 and (self is not :proportional or loss.compare(Fraction.whole(1)) <= 0)
}

// The depths are in lowest terms, since their denominators set the size of every number in the fit.
pub fn net_rain(rain: [Fraction], method: LossMethod, loss: Fraction) -> List<Fraction> {
  require method.allows(loss)
  proved require is_rain(rain)
  claim is_net(result, rain, method, ratio(loss))
  claim is_within(result, rain)

  var net = List<Fraction>(), fallen = Fraction.whole(0)
  for hour, depth in rain {
    invariant net.size == hour
      and every done in 0..hour { is_net_in(ratio(net[done]), rain, method, ratio(loss), done) }

    lost = match method {
      :constant => loss
      :initial => loss.beyond(fallen)
      :proportional => depth.multiplied_by(loss)
    }

    net.push(depth.beyond(lost).reduced())
    proof hour_is_net(ratio(net[hour]), ratio(lost), ratio(fallen), rain, method, ratio(loss), hour)

    spec before = fallen
    fallen = fallen.plus(depth).reduced()
    proof ratios.sum_goes_on(rain, hour, ratio(before), ratio(fallen))
  }

  net
}

// Returns the net rain that one more unit of loss takes away, at most.
fn rate_of_loss(rain: [Fraction], method: LossMethod, net: [Fraction]) -> Fraction {
  claim equals(ratio(result), rate_of(net, rain, method))

  match method {
    :constant => Fraction.whole(net.count(depth => depth.sign() > 0))
    :initial => Fraction.whole(1)
    :proportional => add_up(rain)
  }
}

// Returns the least loss that leaves no more than `depth` of net rain.
//
// This is Newton's method. The rate never grows with the loss, so no step goes too far, and one
// only falls short if it dries up an hour.
pub fn least_loss(rain: [Fraction], method: LossMethod, depth: Fraction) -> Fraction {
  require depth.sign() >= 0
  proved require is_rain(rain)
  claim is_least_loss(ratio(result), rain, method, ratio(depth))

  var loss = Fraction.whole(0)
  loop {
    invariant is_not_too_much(ratio(loss), rain, method, ratio(depth))

    net = net_rain(rain, method, loss)
    left = add_up(net)
    proof totals_agree(net, rain, method, ratio(loss), rain.size)
    proof equals_through(ratio(left), sum_of_all(net), net_to(rain, method, ratio(loss), rain.size))
    if left.compare(depth) <= 0 {
      proof search_ends(ratio(loss), rain, method, ratio(depth), ratio(left))
      return loss
    }

    rate = rate_of_loss(rain, method, net)
    step = left.minus(depth).divided_by(rate)
    spec before = loss
    loss = loss.plus(step).reduced()
    proof search_goes_on(
      ratio(before),
      ratio(step),
      ratio(loss),
      net,
      rain,
      method,
      ratio(depth),
      ratio(left),
      ratio(rate),
    )
  }
}
