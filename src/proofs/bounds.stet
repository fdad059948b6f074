part of bounds

spec fn weighted_model(equations: [Equation], weights: Series, response: Series) -> Int {
  range_list(0, equations.size).sum(at => weight_at(weights, at) * modeled(equations[at], response))
}

proof fn weight_shrinks(weight: Int, limit: Int, gap: Int) {
  require -limit <= weight <= limit
  claim weight * gap <= limit * max(gap, -gap)
}

proof fn weighted_residuals(equations: [Equation], weights: Series, response: Series) {
  claim range_list(0, equations.size)
      .sum(at => weight_at(weights, at) * residual(equations[at], response))
    == response.denominator.value() * weighted_runoff(equations, weights)
      - weighted_model(equations, weights, response)

  scale = response.denominator.value()
  sum_scaled(
    range_list(0, equations.size),
    scale,
    at => weight_at(weights, at) * equations[at].runoff.value(),
    at => scale * (weight_at(weights, at) * equations[at].runoff.value()),
  )
}

// The weighted sum of the residuals is at most the total error.
proof fn weights_shrink_the_error(equations: [Equation], weights: Series, response: Series) {
  require are_weights(weights, equations)
  claim response.denominator.value() * weighted_runoff(equations, weights)
      - weighted_model(equations, weights, response)
    <= weights.denominator.value() * total_miss(equations, response)

  rows = range_list(0, equations.size)
  limit = weights.denominator.value()
  prove every at in 0..equations.size {
    weight_at(weights, at) * residual(equations[at], response)
      <= limit * miss(equations[at], response)
  } by {
    weight_shrinks(weight_at(weights, at), limit, residual(equations[at], response))
  }

  weighted_residuals(equations, weights, response)
  sum_scaled(
    rows,
    limit,
    at => miss(equations[at], response),
    at => limit * miss(equations[at], response),
  )
}

// What one lag of one equation adds to the weighted model.
spec fn term(equations: [Equation], weights: Series, response: Series, at: Int, lag: Int) -> Int {
  if not (0 <= at < equations.size and 0 <= lag < response.numerators.size) { return 0 }
  weight_at(weights, at) * part_of(equations[at].rain, lag) * response.numerators[lag].value()
}

// The weighted model can be added up lag by lag, as well as equation by equation.
proof fn model_by_lags(equations: [Equation], weights: Series, response: Series) {
  claim weighted_model(equations, weights, response) == range_list(0, response.numerators.size)
    .sum(lag => weighted_rain(equations, weights, lag) * response.numerators[lag].value())

  rows = range_list(0, equations.size)
  lags = range_list(0, response.numerators.size)
  prove every at in 0..equations.size {
    weight_at(weights, at) * modeled(equations[at], response)
      == lags.sum(lag => term(equations, weights, response, at, lag))
  } by {
    sum_scaled(
      lags,
      weight_at(weights, at),
      lag => part_of(equations[at].rain, lag) * response.numerators[lag].value(),
      lag => term(equations, weights, response, at, lag),
    )
  }

  prove every lag in 0..response.numerators.size {
    weighted_rain(equations, weights, lag) * response.numerators[lag].value()
      == rows.sum(at => term(equations, weights, response, at, lag))
  } by {
    sum_scaled(
      rows,
      response.numerators[lag].value(),
      at => weight_at(weights, at) * part_of(equations[at].rain, lag),
      at => term(equations, weights, response, at, lag),
    )
  }

  sum_by_rows_or_columns(
    rows,
    lags,
    (at, lag) => term(equations, weights, response, at, lag),
    at => lags.sum(lag => term(equations, weights, response, at, lag)),
    lag => rows.sum(at => term(equations, weights, response, at, lag)),
  )
}

// The weighted model is greatest when the whole volume arrives at the lag with the most rain.
proof fn model_is_limited(equations: [Equation], weights: Series, response: Series, most: Int) {
  require is_nonnegative(response)
  require every lag in 0..response.numerators.size {
    weighted_rain(equations, weights, lag) <= most
  }

  claim weighted_model(equations, weights, response) <= most * sum_of(response.numerators)

  lags = range_list(0, response.numerators.size)
  flows = response.numerators
  model_by_lags(equations, weights, response)
  sum_le(
    lags,
    lag => weighted_rain(equations, weights, lag) * flows[lag].value(),
    lag => most * flows[lag].value(),
  )
}

proof fn weak_duality(
  equations: [Equation],
  weights: Series,
  response: Series,
  volume: Fraction,
  most: Int,
) {
  require are_weights(weights, equations), is_allowed(response, response.numerators.size, volume)
  require every lag in 0..response.numerators.size {
    weighted_rain(equations, weights, lag) <= most
  }

  claim (
    weighted_runoff(equations, weights) * volume.denominator.value()
      - most * volume.numerator.value()
  ) * response.denominator.value()
    <= total_miss(equations, response) * (weights.denominator.value() * volume.denominator.value())

  weights_shrink_the_error(equations, weights, response)
  model_is_limited(equations, weights, response, most)
  sign_follows_value(volume.denominator)
}

// If no term is larger than its counterpart and the sums are equal, so are the terms.
proof fn terms_are_equal(small: [Int], large: [Int]) {
  require small.size == large.size, every at in 0..small.size { small[at] <= large[at] }
  require large.sum() <= small.sum()
  claim every at in 0..small.size { small[at] == large[at] }
}

proof fn misses_are_weighed_fully(equations: [Equation], weights: Series, response: Series) {
  require are_weights(weights, equations)
  require weights.denominator.value() * total_miss(equations, response)
    <= response.denominator.value() * weighted_runoff(equations, weights)
      - weighted_model(equations, weights, response)
  claim every at, equation in equations {
    weight_at(weights, at) * residual(equation, response)
      == weights.denominator.value() * miss(equation, response)
  }

  rows = range_list(0, equations.size)
  limit = weights.denominator.value()
  prove every at in 0..equations.size {
    weight_at(weights, at) * residual(equations[at], response)
      <= limit * miss(equations[at], response)
  }

  weighted_residuals(equations, weights, response)
  terms_are_equal(
    rows.map(at => weight_at(weights, at) * residual(equations[at], response)),
    rows.map(at => limit * miss(equations[at], response)),
  )
}

proof fn flow_goes_to_most_rain(
  equations: [Equation],
  weights: Series,
  response: Series,
  most: Int,
) {
  require is_nonnegative(response)
  require every lag in 0..response.numerators.size {
    weighted_rain(equations, weights, lag) <= most
  }

  require most * sum_of(response.numerators) <= weighted_model(equations, weights, response)
  claim every lag, flow in response.numerators {
    flow.value() == 0 or weighted_rain(equations, weights, lag) == most
  }

  flows = response.numerators
  lags = range_list(0, flows.size)
  model_by_lags(equations, weights, response)
  terms_are_equal(
    lags.map(lag => weighted_rain(equations, weights, lag) * flows[lag].value()),
    lags.map(lag => most * flows[lag].value()),
  )
}

proof fn complementary_slackness(
  equations: [Equation],
  weights: Series,
  response: Series,
  volume: Fraction,
  most: Int,
) {
  require are_weights(weights, equations), is_allowed(response, response.numerators.size, volume)
  require every lag in 0..response.numerators.size {
    weighted_rain(equations, weights, lag) <= most
  }

  require total_miss(equations, response)
      * (weights.denominator.value() * volume.denominator.value())
    <= (
      weighted_runoff(equations, weights) * volume.denominator.value()
        - most * volume.numerator.value()
    ) * response.denominator.value()
  claim is_tight(response, equations, weights)

  sign_follows_value(volume.denominator)
  prove weights.denominator.value() * total_miss(equations, response)
    <= response.denominator.value() * weighted_runoff(equations, weights)
      - most * sum_of(response.numerators)
  weights_shrink_the_error(equations, weights, response)
  model_is_limited(equations, weights, response, most)
  misses_are_weighed_fully(equations, weights, response)
  flow_goes_to_most_rain(equations, weights, response, most)
}
