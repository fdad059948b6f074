part of division

// Each reading brings in one more hour of the response, and so fixes it.
proof fn quotient_is_unique(storm: Storm, start: Int, a: Series, b: Series, hours: Int) {
  require is_divisible(storm, start, a.numerators.size), b.numerators.size == a.numerators.size
  require reproduces(storm, a), reproduces(storm, b), 0 <= hours <= a.numerators.size
  claim agree_before(a, b, hours)
  decreases hours

  if hours > 0 {
    last = hours - 1
    hour = start + last
    lags = range_list(0, a.numerators.size)
    quotient_is_unique(storm, start, a, b, last)
    rain = lags.map(lag => rain_in(storm.rain, hour - lag))
    sum_of_leads(rain, a, b)
    prove weighed(rain, a) == runoff_of(storm.rain, a, hour)
    prove weighed(rain, b) == runoff_of(storm.rain, b, hour)
    prove storm.flow[hour] is not none
    prove runoff_of(storm.rain, a, hour) * b.denominator.value()
      == runoff_of(storm.rain, b, hour) * a.denominator.value()
    sum_differs_at(lags, last, lag => rain[lag] * lead(a, b, lag), _ => 0)
    prove rain_in(storm.rain, start) * lead(a, b, last) == 0
  }
}
