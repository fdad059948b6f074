// Finds a river's response: by division if that works, and otherwise as the closest fit.
import ./bounds
import ./division { Obstacle }
import ./equations { equations_of }
import ./fractions { Fraction, sign_follows_value }
import ./responses { Response, agree_before, are_same, is_allowed, is_no_later, lead }
import ./series { Series }
import ./simplex
import ./storms { Storm, error_of_all, hour_error, is_exact, reproduces, storm_error, total_error }
import ./ties { Extreme, Tiebreak, is_extreme, is_rival, wins }

part proofs/fitting

pub type Method = division | least_error(Obstacle)

// If several responses tie, `response` is the earliest of them and `rival` is the latest.
pub data Fit { response: Response, rival: Response?, method: Method, is_exact: Bool }

// Returns the response's flows, and then its rival's if it has one.
pub fn Fit.candidates(self) -> List<Series> {
  if @rival is some(rival) { [@response.flows, rival.flows] } else { [@response.flows] }
}

// No allowed response has less error. Each side is multiplied by the other's denominator.
pub spec fn is_closest(flows: Series, storms: [Storm], hours: Int, volume: Fraction) -> Bool {
  every other: Series {
    if is_allowed(other, hours, volume) {
      error_of_all(storms, flows) * other.denominator.value()
        <= error_of_all(storms, other) * flows.denominator.value()
    }
  }
}

// `other` is an allowed response that has no more error than `flows`.
pub spec fn ties_with(other: Series, flows: Series, storms: [Storm], volume: Fraction) -> Bool {
  is_allowed(other, flows.numerators.size, volume)
    and error_of_all(storms, other) * flows.denominator.value()
      <= error_of_all(storms, flows) * other.denominator.value()
}

// Without a rival, no other response ties. With one, the two differ, and all that tie lie between.
pub spec fn settles(fit: Fit, other: Series) -> Bool {
  flows = fit.response.flows
  rival = fit.rival else return are_same(other, flows)
  not are_same(flows, rival.flows) and is_no_later(flows, other) and is_no_later(other, rival.flows)
}

// The search isn't proved, so its answer is only used if it meets the bound that its weights give,
// and if its edges show that it wins the tiebreak.
fn verified(
  extreme: Extreme,
  tiebreak: Tiebreak,
  weights: Series,
  storms: [Storm],
  hours: Size,
  volume: Fraction,
) -> Response? {
  proved require hours > 0
  claim if result is some(response) {
    is_allowed(response.flows, hours, volume)
      and is_closest(response.flows, storms, hours, volume)
      and response.volume == volume
  }

  claim if result is some(response) {
    every other: Series {
      if ties_with(other, response.flows, storms, volume) { wins(response.flows, other, tiebreak) }
    }
  }

  flows = extreme.flows
  if flows.numerators.size != hours { return none }
  response = Response(flows, volume) catch _ { return none }
  equations = equations_of(storms, hours)
  bound = try bounds.least_error(equations, weights, hours, volume)
  if total_error(storms, flows).compare(bound) > 0 { return none }
  if not is_extreme(extreme, tiebreak, equations, weights, volume) { return none }

  prove every other: Series {
    if is_allowed(other, hours, volume) {
      error_of_all(storms, flows) * other.denominator.value()
        <= error_of_all(storms, other) * flows.denominator.value()
    }
  } by {
    at_most_through(
      error_of_all(storms, flows),
      bound.numerator.value(),
      error_of_all(storms, other),
      flows.denominator.value(),
      bound.denominator.value(),
      other.denominator.value(),
    )
  }

  // Whatever ties with this response meets the bound too, so `is_extreme` has covered it.
  prove every other: Series {
    if ties_with(other, flows, storms, volume) {
      is_rival(other, flows, equations, weights, volume)
    }
  }

  response
}

fn is_same(a: Series, b: Series) -> Bool {
  proved require a.numerators.size == b.numerators.size
  claim result == are_same(a, b)

  every hour in 0..a.numerators.size { a.at(hour).compare(b.at(hour)) == 0 }
}

fn closest_fit(storms: [Storm], hours: Size, volume: Fraction, obstacle: Obstacle) -> Fit {
  proved require hours > 0
  claim every other: Series {
    if ties_with(other, result.response.flows, storms, volume) { settles(result, other) }
  }

  solution = simplex.solve(equations_of(storms, hours), hours, volume)
  earliest = verified(solution.earliest, :earliest, solution.weights, storms, hours, volume)
    else panic("the search finds the earliest of the closest responses")
  latest = verified(solution.latest, :latest, solution.weights, storms, hours, volume)
    else panic("the search finds the latest of the closest responses")

  prove every other: Series {
    if ties_with(other, earliest.flows, storms, volume) {
      ties_with(other, latest.flows, storms, volume)
    }
  }

  prove every other: Series {
    if ties_with(other, earliest.flows, storms, volume) and are_same(earliest.flows, latest.flows) {
      are_same(other, earliest.flows)
    }
  } by {
    nothing_lies_between(earliest.flows, other, latest.flows, hours)
  }

  Fit {
    response: earliest,
    rival: if is_same(earliest.flows, latest.flows) { none } else { latest },
    method: :least_error(obstacle),
    is_exact: is_exact(storms, earliest.flows),
  }
}

pub fn fit(storms: [Storm], hours: Size, volume: Fraction) -> Fit {
  require hours > 0, volume.sign() > 0

  claim is_allowed(result.response.flows, hours, volume) and result.response.volume == volume
  claim result.is_exact == every storm in storms { reproduces(storm, result.response.flows) }
  claim is_closest(result.response.flows, storms, hours, volume)
  claim if result.rival is some(rival) {
    is_allowed(rival.flows, hours, volume) and is_closest(rival.flows, storms, hours, volume)
  }

  claim every other: Series {
    if ties_with(other, result.response.flows, storms, volume) { settles(result, other) }
  }

  response = division.divide(storms, hours, volume) catch obstacle {
    return closest_fit(storms, hours, volume, obstacle)
  }

  proof exact_is_closest(response.flows, storms, hours, volume)
  prove every other: Series {
    if ties_with(other, response.flows, storms, volume) {
      every storm in storms { reproduces(storm, other) }
    }
  } by {
    only_exact_ties_with_exact(other, response.flows, storms, volume)
  }

  Fit { response, rival: none, method: :division, is_exact: true }
}
