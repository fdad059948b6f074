part of net_rain

spec fn is_net_in(
  net: Ratio,
  rain: [Fraction],
  method: LossMethod,
  loss: Ratio,
  hour: Int,
) -> Bool {
  equals(net, net_in(rain, method, loss, hour))
    and at_most(zero(), net)
    and at_most(net, rules.depth_in(rain, hour))
}

proof fn hour_is_net(
  net: Ratio,
  lost: Ratio,
  fallen: Ratio,
  rain: [Fraction],
  method: LossMethod,
  loss: Ratio,
  hour: Int,
) {
  require 0 <= hour < rain.size, is_rain(rain), equals(fallen, sum_to(rain, hour))
  require at_most(zero(), loss), method is not :proportional or at_most(loss, whole(1))
  require lost == match method {
    :constant => loss
    :initial => beyond(loss, fallen)
    :proportional => times(ratio(rain[hour]), loss)
  }

  require equals(net, beyond(ratio(rain[hour]), lost))
  claim is_net_in(net, rain, method, loss, hour)

  depth = ratio(rain[hour])
  same_beyond(loss, fallen, loss, sum_to(rain, hour))
  if method is :initial {
    same_beyond(depth, lost, depth, beyond(loss, sum_to(rain, hour)))
  }

  prove equals(beyond(depth, lost), net_in(rain, method, loss, hour)) by { cases method }
  equals_through(net, beyond(depth, lost), net_in(rain, method, loss, hour))
  prove at_most(zero(), lost)
  prove at_most(beyond(depth, lost), depth)
  order_through(net, beyond(depth, lost), depth)
  order_through(zero(), beyond(depth, lost), net)
}
