part of runoff

spec fn are_bridged(levels: [Fraction], flow: [Fraction?], background: Fraction) -> Bool {
  every hour, level in levels { equals(ratio(level), bridged_in(flow, background, hour)) }
}

proof fn gap_has_sides(flow: [Fraction?], before: Int, hour: Int, after: Int) {
  require -1 <= before < hour < after < flow.size
  require before == -1 or flow[before] is not none, flow[after] is not none
  require every gap in before + 1..after { flow[gap] is none }
  claim reading_before(flow, hour) == before
  claim reading_after(flow, hour) == after
}

proof fn rises_add_up(
  rises: [Fraction],
  levels: [Fraction],
  flow: [Fraction?],
  background: Fraction,
  first: Int,
  hours: Int,
) {
  require are_bridged(levels, flow, background),
    first >= 0,
    first + rises.size == levels.size,
    0 <= hours <= rises.size
  require every at, rise in rises {
    ratio(rise) == minus(ratio(levels[first + at]), ratio(background))
  }

  claim equals(sum_to(rises, hours), runoff_to(flow, background, first, hours))

  if hours > 0 {
    last = hours - 1
    level = bridged_in(flow, background, first + last)
    rises_add_up(rises, levels, flow, background, first, last)
    same_plus(ratio(levels[first + last]), ratio(background), level, ratio(background))
    same_plus(
      sum_to(rises, last),
      ratio(rises[last]),
      runoff_to(flow, background, first, last),
      minus(level, ratio(background)),
    )
  }
}

proof fn sides_add_up(
  rises: [Fraction],
  falls: [Fraction],
  levels: [Fraction],
  flow: [Fraction?],
  background: Fraction,
  first: Int,
  hours: Int,
) {
  require are_bridged(levels, flow, background),
    first >= 0,
    first + rises.size == levels.size,
    0 <= hours <= rises.size == falls.size
  require every at, rise in rises {
    ratio(rise) == beyond(ratio(levels[first + at]), ratio(background))
  }

  require every at, fall in falls {
    ratio(fall) == beyond(ratio(background), ratio(levels[first + at]))
  }

  claim equals(sum_to(rises, hours), above_to(flow, background, first, hours))
  claim equals(sum_to(falls, hours), below_to(flow, background, first, hours))

  if hours > 0 {
    last = hours - 1
    level = bridged_in(flow, background, first + last)
    sides_add_up(rises, falls, levels, flow, background, first, last)
    same_beyond(ratio(levels[first + last]), ratio(background), level, ratio(background))

    // A fall mirrors a rise.
    same_beyond(ratio(background), ratio(levels[first + last]), ratio(background), level)
    same_plus(
      sum_to(rises, last),
      ratio(rises[last]),
      above_to(flow, background, first, last),
      beyond(level, ratio(background)),
    )
    same_plus(
      sum_to(falls, last),
      ratio(falls[last]),
      below_to(flow, background, first, last),
      beyond(ratio(background), level),
    )
  }
}

proof fn same_tenth(a: Ratio, b: Ratio, c: Ratio, d: Ratio) {
  require equals(a, c), equals(b, d)

  spec tenth = Ratio { above: 1, below: 10 }
  claim at_most(a, times(b, tenth)) == at_most(c, times(d, tenth))

  same_order(a, times(b, tenth), c, times(d, tenth))
}
