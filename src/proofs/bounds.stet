part of bounds

spec fn weighted_model(equations: [Equation], weights: Series, response: Series) -> Int {
  range_list(0, equations.size).sum(at => weight_at(weights, at) * modeled(equations[at], response))
}

proof fn weight_shrinks(weight: Int, limit: Int, residual: Int) {
  require -limit <= weight <= limit
  claim weight * residual <= limit * max(residual, -residual)
}

// The weighted sum of the residuals is at most the total error.
proof fn weights_shrink_the_error(equations: [Equation], weights: Series, response: Series) {
  require are_weights(weights, equations)
  claim response.denominator.value() * weighted_runoff(equations, weights)
      - weighted_model(equations, weights, response)
    <= weights.denominator.value() * total_miss(equations, response)

  rows = range_list(0, equations.size)
  scale = response.denominator.value()
  limit = weights.denominator.value()
  prove every at in 0..equations.size {
    scale * (weight_at(weights, at) * equations[at].runoff.value())
        - weight_at(weights, at) * modeled(equations[at], response)
      <= limit * miss(equations[at], response)
  } by {
    weight_shrinks(
      weight_at(weights, at),
      limit,
      equations[at].runoff.value() * scale - modeled(equations[at], response),
    )
  }

  sum_scaled(
    rows,
    scale,
    at => weight_at(weights, at) * equations[at].runoff.value(),
    at => scale * (weight_at(weights, at) * equations[at].runoff.value()),
  )
  sum_scaled(
    rows,
    limit,
    at => miss(equations[at], response),
    at => limit * miss(equations[at], response),
  )
}

// What one lag of one equation adds to the weighted model.
spec fn term(equations: [Equation], weights: Series, response: Series, at: Int, lag: Int) -> Int {
  if not (0 <= at < equations.size and 0 <= lag < response.numerators.size) { return 0 }
  weight_at(weights, at) * rain_in(equations[at].rain, lag) * response.numerators[lag].value()
}

// The weighted model can be added up lag by lag, as well as equation by equation.
proof fn model_by_lags(equations: [Equation], weights: Series, response: Series) {
  claim weighted_model(equations, weights, response) == range_list(0, response.numerators.size)
    .sum(lag => weighted_rain(equations, weights, lag) * response.numerators[lag].value())

  rows = range_list(0, equations.size)
  lags = range_list(0, response.numerators.size)
  prove every at in 0..equations.size {
    weight_at(weights, at) * modeled(equations[at], response)
      == lags.sum(lag => term(equations, weights, response, at, lag))
  } by {
    sum_scaled(
      lags,
      weight_at(weights, at),
      lag => rain_in(equations[at].rain, lag) * response.numerators[lag].value(),
      lag => term(equations, weights, response, at, lag),
    )
  }

  prove every lag in 0..response.numerators.size {
    weighted_rain(equations, weights, lag) * response.numerators[lag].value()
      == rows.sum(at => term(equations, weights, response, at, lag))
  } by {
    sum_scaled(
      rows,
      response.numerators[lag].value(),
      at => weight_at(weights, at) * rain_in(equations[at].rain, lag),
      at => term(equations, weights, response, at, lag),
    )
  }

  sum_by_rows_or_columns(
    rows,
    lags,
    (at, lag) => term(equations, weights, response, at, lag),
    at => lags.sum(lag => term(equations, weights, response, at, lag)),
    lag => rows.sum(at => term(equations, weights, response, at, lag)),
  )
}

// The weighted model is greatest when the whole volume arrives at the lag with the most rain.
proof fn model_is_limited(equations: [Equation], weights: Series, response: Series, most: Int) {
  require is_nonnegative(response)
  require every lag in 0..response.numerators.size {
    weighted_rain(equations, weights, lag) <= most
  }

  claim weighted_model(equations, weights, response) <= most * sum_of(response.numerators)

  lags = range_list(0, response.numerators.size)
  flows = response.numerators
  model_by_lags(equations, weights, response)
  sum_le(
    lags,
    lag => weighted_rain(equations, weights, lag) * flows[lag].value(),
    lag => most * flows[lag].value(),
  )
}

proof fn weak_duality(
  equations: [Equation],
  weights: Series,
  response: Series,
  volume: Fraction,
  most: Int,
) {
  require are_weights(weights, equations), is_allowed(response, response.numerators.size, volume)
  require every lag in 0..response.numerators.size {
    weighted_rain(equations, weights, lag) <= most
  }

  claim (
    weighted_runoff(equations, weights) * volume.denominator.value()
      - most * volume.numerator.value()
  ) * response.denominator.value()
    <= total_miss(equations, response) * (weights.denominator.value() * volume.denominator.value())

  weights_shrink_the_error(equations, weights, response)
  model_is_limited(equations, weights, response, most)
  sign_follows_value(volume.denominator)
}
