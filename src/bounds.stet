// A lower bound on the error of every response. A response that meets it is the closest there is,
// however it was found.
//
// Give each equation a weight between -1 and 1. The weighted sum of the residuals is then at most
// the total error. That sum is linear in the response, so it's least when the whole volume arrives
// at the lag that has the most weighted rain. This is weak duality in linear programming.
import big { Integer }
import ./equations { Equation, miss, modeled, residual, total_miss }
import ./fractions { Fraction, sign_follows_value }
import ./responses { is_allowed, is_nonnegative }
import ./series { Series, sum_of }
import ./vectors { part_of }

part proofs/bounds

spec fn are_weights(weights: Series, equations: [Equation]) -> Bool {
  limit = weights.denominator.value()
  weights.numerators.size == equations.size
    and every weight in weights.numerators { -limit <= weight.value() <= limit }
}

pub spec fn weight_at(weights: Series, at: Int) -> Int {
  if 0 <= at < weights.numerators.size { weights.numerators[at].value() } else { 0 }
}

pub spec fn weighted_rain(equations: [Equation], weights: Series, lag: Int) -> Int {
  range_list(0, equations.size).sum(at => weight_at(weights, at) * part_of(equations[at].rain, lag))
}

spec fn weighted_runoff(equations: [Equation], weights: Series) -> Int {
  range_list(0, equations.size).sum(at => weight_at(weights, at) * equations[at].runoff.value())
}

pub spec fn has_most_rain(equations: [Equation], weights: Series, lag: Int, hours: Int) -> Bool {
  every other in 0..hours {
    weighted_rain(equations, weights, other) <= weighted_rain(equations, weights, lag)
  }
}

// What it takes to meet the bound: a reading is only missed if it has a full weight, and on that
// weight's side, and flow only arrives at the lags that have the most weighted rain. This is
// complementary slackness.
pub spec fn is_tight(response: Series, equations: [Equation], weights: Series) -> Bool {
  hours = response.numerators.size
  (every at, equation in equations {
    weight_at(weights, at) * residual(equation, response)
      == weights.denominator.value() * miss(equation, response)
  })
    and every lag, flow in response.numerators {
      flow.value() == 0 or has_most_rain(equations, weights, lag, hours)
    }
}

pub fn weigh_rain(equations: [Equation], weights: Series, lag: Int) -> Integer {
  claim result.value() == weighted_rain(equations, weights, lag)

  var total = Integer.from_int(0)
  for at, equation in equations {
    if equation.rain.parts.get(lag) is some(depth) {
      total = total.add(weights.numerators[at].mul(depth))
    }
  }

  total
}

fn weigh_runoff(equations: [Equation], weights: Series) -> Integer {
  claim result.value() == weighted_runoff(equations, weights)

  var total = Integer.from_int(0)
  for at, equation in equations {
    total = total.add(weights.numerators[at].mul(equation.runoff))
  }

  total
}

pub fn most_rain(equations: [Equation], weights: Series, hours: Size) -> Integer {
  claim hours == 0
    or any lag in 0..hours { weighted_rain(equations, weights, lag) == result.value() }
  claim every lag in 0..hours { weighted_rain(equations, weights, lag) <= result.value() }

  var most = weigh_rain(equations, weights, 0)
  for lag in 1..hours {
    rain = weigh_rain(equations, weights, lag)
    if rain.compare(most) > 0 { most = rain }
  }

  most
}

// Returns the bound that these weights give, or none unless there's one in range for each equation.
pub fn least_error(
  equations: [Equation],
  weights: Series,
  hours: Size,
  volume: Fraction,
) -> Fraction? {
  claim (result is not none) == are_weights(weights, equations)
  claim if result is some(bound) {
    every response: Series {
      if is_allowed(response, hours, volume) {
        bound.numerator.value() * response.denominator.value()
          <= total_miss(equations, response) * bound.denominator.value()
      }
    }
  }

  claim if result is some(bound) {
    every response: Series {
      if is_allowed(response, hours, volume)
          and total_miss(equations, response) * bound.denominator.value()
            <= bound.numerator.value() * response.denominator.value() {
        is_tight(response, equations, weights)
      }
    }
  }

  if weights.numerators.size != equations.size { return none }
  if weights.numerators.any(weight => weight.abs().compare(weights.denominator) > 0) { return none }

  most = most_rain(equations, weights, hours)
  prove every response: Series {
    if is_allowed(response, hours, volume) {
      (
        weighted_runoff(equations, weights) * volume.denominator.value()
          - most.value() * volume.numerator.value()
      ) * response.denominator.value()
        <= total_miss(equations, response)
          * (weights.denominator.value() * volume.denominator.value())
    }
  } by {
    weak_duality(equations, weights, response, volume, most.value())
  }

  prove every response: Series {
    if is_allowed(response, hours, volume)
        and total_miss(equations, response)
            * (weights.denominator.value() * volume.denominator.value())
          <= (
            weighted_runoff(equations, weights) * volume.denominator.value()
              - most.value() * volume.numerator.value()
          ) * response.denominator.value() {
      is_tight(response, equations, weights)
    }
  } by {
    complementary_slackness(equations, weights, response, volume, most.value())
  }

  Fraction {
    numerator: weigh_runoff(equations, weights)
      .mul(volume.denominator)
      .sub(most.mul(volume.numerator)),
    denominator: weights.denominator.mul(volume.denominator),
  }
}
