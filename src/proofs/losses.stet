part of losses

proof fn same_depth(measured: Fraction, runoff: Ratio, volume: Fraction) {
  require equals(ratio(measured), runoff), volume.numerator.value() > 0

  spec per_unit = Ratio { above: volume.denominator.value(), below: volume.numerator.value() }
  claim equals(ratios.times(ratio(measured), per_unit), ratios.times(runoff, per_unit))
  claim (measured.numerator.value() > 0) == (runoff.above > 0)
}

proof fn same_least_loss(
  loss: Ratio,
  rain: [Fraction],
  method: LossMethod,
  depth: Ratio,
  other: Ratio,
) {
  require equals(depth, other), is_least_loss(loss, rain, method, depth)
  claim is_least_loss(loss, rain, method, other)
}

proof fn loss_keeps_runoff_depth(
  net: [Fraction],
  loss: Loss,
  record: Record,
  question: Question,
  method: LossMethod,
) {
  require is_loss_of(loss, record, question, method),
    is_net(net, record.rain, method, ratio(loss.amount))
  claim keeps_runoff_depth(net, record, question)

  left = net_to(record.rain, method, ratio(loss.amount), net.size)
  totals_agree(net, record.rain, method, ratio(loss.amount), net.size)
  prove every depth: Ratio {
    if equals(left, depth) { equals(sum_of_all(net), depth) }
  }
}
