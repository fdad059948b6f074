part of ties

spec fn along(normal: Vector, flows: Series) -> Int {
  range_list(0, flows.numerators.size)
    .sum(hour => part_of(normal, hour) * flows.numerators[hour].value())
}

proof fn dot_of_change(normal: Vector, from: Series, to: Series) {
  require from.numerators.size == to.numerators.size
  claim dot(normal, change(from, to))
    == along(normal, to) * from.denominator.value() - along(normal, from) * to.denominator.value()

  hours = range_list(0, from.numerators.size)
  weights = hours.map(hour => part_of(normal, hour))
  sum_of_leads(weights, to, from)
  prove weighed(weights, to) == along(normal, to)
  prove weighed(weights, from) == along(normal, from)
  prove dot(normal, change(from, to)) == hours.sum(hour => weights[hour] * lead(to, from, hour))
}

proof fn volume_allows(wall: Wall, flows: Series, other: Series, volume: Fraction) {
  require is_allowed(flows, flows.numerators.size, volume)
  require is_allowed(other, flows.numerators.size, volume)
  require wall.side == 0, every hour in 0..flows.numerators.size { part_of(wall.normal, hour) == 1 }
  claim allows(wall, change(flows, other))

  dot_of_change(wall.normal, flows, other)
  prove along(wall.normal, flows) == sum_of(flows.numerators)
  prove along(wall.normal, other) == sum_of(other.numerators)
}

proof fn floor_allows(wall: Wall, flows: Series, other: Series, hour: Int) {
  require 0 <= hour < flows.numerators.size, flows.numerators.size == other.numerators.size
  require every at in 0..flows.numerators.size {
    part_of(wall.normal, at) == if at == hour { 1 } else { 0 }
  }

  require flows.numerators[hour].value() == 0, other.numerators[hour].value() >= 0
  require wall.side == 1 or other.numerators[hour].value() == 0
  claim allows(wall, change(flows, other))
}

proof fn reading_allows(
  wall: Wall,
  flows: Series,
  other: Series,
  equation: Equation,
  weight: Int,
  limit: Int,
) {
  require flows.numerators.size == other.numerators.size, wall.normal == equation.rain, limit > 0
  require residual(equation, flows) == 0
  require weight * residual(equation, other) == limit * miss(equation, other)
  require wall.side == if weight == limit { -1 } else if weight == -limit { 1 } else { 0 }
  claim allows(wall, change(flows, other))

  dot_of_change(wall.normal, flows, other)
  prove along(wall.normal, flows) == modeled(equation, flows)
  prove along(wall.normal, other) == modeled(equation, other)
  prove dot(wall.normal, change(flows, other))
    == -residual(equation, other) * flows.denominator.value()
}

proof fn reversal_allows(wall: Wall, from: Series, to: Series) {
  require from.numerators.size == to.numerators.size, allows(wall, change(from, to))
  claim allows(reversed(wall), change(to, from))

  dot_of_change(wall.normal, from, to)
  dot_of_change(wall.normal, to, from)
}

proof fn walls_give_order(walls: [Wall], from: Series, to: Series) {
  require from.numerators.size == to.numerators.size, is_delaying_cone(walls, from.numerators.size)
  require every wall in walls { allows(wall, change(from, to)) }
  claim is_no_later(from, to)

  only_delays(walls, change(from, to))
  prove every hour in 0..from.numerators.size { change(from, to)[hour] == -lead(from, to, hour) }
}
