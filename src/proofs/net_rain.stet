part of net_rain

spec fn is_net_in(
  net: Ratio,
  rain: [Fraction],
  method: LossMethod,
  loss: Ratio,
  hour: Int,
) -> Bool {
  equals(net, net_in(rain, method, loss, hour))
    and at_most(zero(), net)
    and at_most(net, rules.depth_in(rain, hour))
}

proof fn hour_is_net(
  net: Ratio,
  lost: Ratio,
  fallen: Ratio,
  rain: [Fraction],
  method: LossMethod,
  loss: Ratio,
  hour: Int,
) {
  require 0 <= hour < rain.size, is_rain(rain), equals(fallen, sum_to(rain, hour))
  require at_most(zero(), loss), method is not :proportional or at_most(loss, whole(1))
  require lost == match method {
    :constant => loss
    :initial => beyond(loss, fallen)
    :proportional => times(ratio(rain[hour]), loss)
  }

  require equals(net, beyond(ratio(rain[hour]), lost))
  claim is_net_in(net, rain, method, loss, hour)

  depth = ratio(rain[hour])
  same_beyond(loss, fallen, loss, sum_to(rain, hour))
  if method is :initial {
    same_beyond(depth, lost, depth, beyond(loss, sum_to(rain, hour)))
  }

  prove equals(beyond(depth, lost), net_in(rain, method, loss, hour))
  equals_through(net, beyond(depth, lost), net_in(rain, method, loss, hour))
  prove at_most(beyond(depth, lost), depth)
}

pub proof fn totals_agree(
  net: [Fraction],
  rain: [Fraction],
  method: LossMethod,
  loss: Ratio,
  hours: Int,
) {
  require is_net(net, rain, method, loss), 0 <= hours <= rain.size
  claim equals(sum_to(net, hours), net_to(rain, method, loss, hours))

  if hours > 0 {
    last = hours - 1
    totals_agree(net, rain, method, loss, last)
    same_plus(
      sum_to(net, last),
      ratio(net[last]),
      net_to(rain, method, loss, last),
      net_in(rain, method, loss, last),
    )
  }
}

// The net rain in closed form, where it has one.
spec fn closed_form(total: Ratio, method: LossMethod, loss: Ratio) -> Ratio {
  if method is :proportional { times(total, minus(whole(1), loss)) } else { beyond(total, loss) }
}

proof fn initial_adds_up(total: Ratio, depth: Ratio, loss: Ratio) {
  require at_most(zero(), depth)
  claim equals(
    plus(beyond(total, loss), beyond(depth, beyond(loss, total))),
    beyond(plus(total, depth), loss),
  )

  if at_most(loss, total) { prove at_most(loss, plus(total, depth)) }
}

proof fn nothing_adds_up(total: Ratio, depth: Ratio, loss: Ratio) {
  require at_most(zero(), total), at_most(zero(), depth), loss.above == 0
  claim equals(plus(beyond(total, loss), beyond(depth, loss)), beyond(plus(total, depth), loss))
}

proof fn has_closed_form(rain: [Fraction], method: LossMethod, loss: Ratio, hours: Int) {
  require is_rain(rain), at_most(zero(), loss), 0 <= hours <= rain.size
  require method is not :constant or equals(loss, zero())
  claim at_most(zero(), sum_to(rain, hours))
  claim equals(net_to(rain, method, loss, hours), closed_form(sum_to(rain, hours), method, loss))

  if hours > 0 {
    last = hours - 1
    has_closed_form(rain, method, loss, last)
    before = closed_form(sum_to(rain, last), method, loss)
    net = net_in(rain, method, loss, last)
    same_plus(net_to(rain, method, loss, last), net, before, net)
    initial_adds_up(sum_to(rain, last), ratio(rain[last]), loss)
    if method is :constant { nothing_adds_up(sum_to(rain, last), ratio(rain[last]), loss) }

    equals_through(
      net_to(rain, method, loss, hours),
      plus(before, net),
      closed_form(sum_to(rain, hours), method, loss),
    )
  }
}

spec fn wet_hours(net: [Fraction]) -> Int { net.count(depth => depth.numerator.value() > 0) }

spec fn rate_of(net: [Fraction], rain: [Fraction], method: LossMethod) -> Ratio {
  match method {
    :constant => whole(wet_hours(net))
    :initial => whole(1)
    :proportional => sum_of_all(rain)
  }
}

// From `before` to `after`, the net rain falls by no more than the rate times the extra loss.
spec fn falls_slowly(before: Ratio, after: Ratio, rate: Ratio, extra: Ratio) -> Bool {
  at_most(before, plus(after, times(rate, extra)))
}

proof fn falls_add_up(
  a: Ratio,
  a_after: Ratio,
  m: Int,
  b: Ratio,
  b_after: Ratio,
  n: Int,
  extra: Ratio,
) {
  require falls_slowly(a, a_after, whole(m), extra), falls_slowly(b, b_after, whole(n), extra)
  claim falls_slowly(plus(a, b), plus(a_after, b_after), whole(m + n), extra)

  a_bound = plus(a_after, times(whole(m), extra))
  b_bound = plus(b_after, times(whole(n), extra))
  bound = plus(plus(a_after, b_after), times(whole(m + n), extra))
  plus_in_order(a, b, a_bound, b_bound)
  a_fall = times(whole(m), extra)
  b_fall = times(whole(n), extra)
  after = plus(a_after, b_after)
  ratios.plus_regroups(a_after, a_fall, b_after, b_fall)
  same_plus(after, plus(a_fall, b_fall), after, times(whole(m + n), extra))
  equals_through(plus(a_bound, b_bound), plus(after, plus(a_fall, b_fall)), bound)
}

proof fn rest_falls_slowly(depth: Ratio, loss: Ratio, more: Ratio) {
  require at_most(loss, more)
  claim falls_slowly(beyond(depth, loss), beyond(depth, more), whole(1), minus(more, loss))
  claim if at_most(depth, loss) { at_most(depth, more) }
}

proof fn constant_falls_slowly(
  net: [Fraction],
  rain: [Fraction],
  loss: Ratio,
  more: Ratio,
  hours: Int,
) {
  require is_net(net, rain, :constant, loss), at_most(loss, more), 0 <= hours <= rain.size
  claim falls_slowly(
    net_to(rain, :constant, loss, hours),
    net_to(rain, :constant, more, hours),
    whole(wet_hours(net[..hours])),
    minus(more, loss),
  )

  if hours > 0 {
    last = hours - 1
    constant_falls_slowly(net, rain, loss, more, last)
    rest_falls_slowly(ratio(rain[last]), loss, more)
    falls_add_up(
      net_to(rain, :constant, loss, last),
      net_to(rain, :constant, more, last),
      wet_hours(net[..last]),
      net_in(rain, :constant, loss, last),
      net_in(rain, :constant, more, last),
      if net[last].numerator.value() > 0 { 1 } else { 0 },
      minus(more, loss),
    )
  }
}

proof fn same_fall(
  a: Ratio,
  b: Ratio,
  rate: Ratio,
  c: Ratio,
  d: Ratio,
  other_rate: Ratio,
  extra: Ratio,
) {
  require equals(a, c), equals(b, d), equals(rate, other_rate)
  claim falls_slowly(a, b, rate, extra) == falls_slowly(c, d, other_rate, extra)

  same_plus(b, times(rate, extra), d, times(other_rate, extra))
}

proof fn net_falls_slowly(
  net: [Fraction],
  rain: [Fraction],
  method: LossMethod,
  loss: Ratio,
  more: Ratio,
) {
  require is_rain(rain), is_net(net, rain, method, loss), at_most(zero(), loss), at_most(loss, more)
  claim falls_slowly(
    net_to(rain, method, loss, rain.size),
    net_to(rain, method, more, rain.size),
    rate_of(net, rain, method),
    minus(more, loss),
  )

  if method is :constant {
    constant_falls_slowly(net, rain, loss, more, rain.size)
  } else {
    total = sum_of_all(rain)
    rate = rate_of(net, rain, method)
    has_closed_form(rain, method, loss, rain.size)
    has_closed_form(rain, method, more, rain.size)
    rest_falls_slowly(total, loss, more)
    prove falls_slowly(
      closed_form(total, method, loss),
      closed_form(total, method, more),
      rate,
      minus(more, loss),
    )
    same_fall(
      net_to(rain, method, loss, rain.size),
      net_to(rain, method, more, rain.size),
      rate,
      closed_form(total, method, loss),
      closed_form(total, method, more),
      rate,
      minus(more, loss),
    )
  }
}

// The search never passes the least loss, and only leaves 0 if more rain fell than the depth.
spec fn is_not_too_much(loss: Ratio, rain: [Fraction], method: LossMethod, depth: Ratio) -> Bool {
  at_most(zero(), loss)
    and is_needed(loss, rain, method, depth)
    and (equals(loss, zero()) or at_most(depth, net_to(rain, method, loss, rain.size)))
}

proof fn no_loss_leaves_all(rain: [Fraction], method: LossMethod, loss: Ratio) {
  require is_rain(rain), equals(loss, zero())
  claim equals(net_to(rain, method, loss, rain.size), sum_of_all(rain))

  has_closed_form(rain, method, loss, rain.size)
  equals_through(
    net_to(rain, method, loss, rain.size),
    closed_form(sum_of_all(rain), method, loss),
    sum_of_all(rain),
  )
}

proof fn search_ends(loss: Ratio, rain: [Fraction], method: LossMethod, depth: Ratio, left: Ratio) {
  require is_rain(rain), is_not_too_much(loss, rain, method, depth)
  require equals(left, net_to(rain, method, loss, rain.size)), at_most(left, depth)
  claim is_least_loss(loss, rain, method, depth)

  start = if equals(loss, zero()) { loss } else { zero() }
  no_loss_leaves_all(rain, method, start)
}

// Up to the end of Newton's step, the net rain is still at least the depth.
proof fn step_falls_short(
  left: Ratio,
  after: Ratio,
  rate: Ratio,
  extra: Ratio,
  step: Ratio,
  depth: Ratio,
) {
  require rate.above > 0,
    equals(times(step, rate), minus(left, depth)),
    falls_slowly(left, after, rate, extra)
  claim if at_most(extra, step) { at_most(depth, after) }
  claim if not at_most(step, extra) { not at_most(after, depth) }

  fall = times(rate, extra)
  prove at_most(minus(left, after), fall)
  same_order(fall, times(step, rate), fall, minus(left, depth))
  same_order(times(step, rate), fall, minus(left, depth), fall)
  prove at_most(extra, step) == at_most(fall, times(step, rate))
  prove at_most(step, extra) == at_most(times(step, rate), fall)
  order_through(minus(left, after), fall, minus(left, depth))
}

proof fn search_goes_on(
  loss: Ratio,
  step: Ratio,
  next: Ratio,
  net: [Fraction],
  rain: [Fraction],
  method: LossMethod,
  depth: Ratio,
  left: Ratio,
  rate: Ratio,
) {
  require is_rain(rain), is_not_too_much(loss, rain, method, depth), is_net(net, rain, method, loss)
  require equals(left, net_to(rain, method, loss, rain.size)), not at_most(left, depth)
  require rate.above > 0, equals(rate, rate_of(net, rain, method))
  require equals(times(step, rate), minus(left, depth)), equals(next, plus(loss, step))
  claim is_not_too_much(next, rain, method, depth)

  prove step.above > 0

  order_through(loss, plus(loss, step), next)
  prove every more: Ratio {
    if at_most(loss, more) {
      (if at_most(more, next) { at_most(depth, net_to(rain, method, more, rain.size)) })
        and if not at_most(next, more) { not at_most(net_to(rain, method, more, rain.size), depth) }
    }
  } by {
    after = net_to(rain, method, more, rain.size)
    net_falls_slowly(net, rain, method, loss, more)
    same_fall(
      left,
      after,
      rate,
      net_to(rain, method, loss, rain.size),
      after,
      rate_of(net, rain, method),
      minus(more, loss),
    )
    step_falls_short(left, after, rate, minus(more, loss), step, depth)
    same_order(next, more, plus(loss, step), more)
  }
}
