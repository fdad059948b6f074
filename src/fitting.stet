// Finds a river's response: by division if that works, and otherwise as the closest fit.
import big { Integer }
import ./bounds
import ./division { Obstacle }
import ./equations { equations_of }
import ./fractions { Fraction, sign_follows_value }
import ./responses { Response, is_allowed }
import ./series { Series }
import ./simplex
import ./storms { Storm, error_of_all, hour_error, is_exact, reproduces, storm_error, total_error }

part proofs/fitting

pub type Method = division | least_error(Obstacle)

// If several responses tie, `response` is the earliest of them and `rival` is the latest.
pub data Fit { response: Response, rival: Response?, method: Method, is_exact: Bool }

// Returns the response's flows, and then its rival's if it has one.
pub fn Fit.candidates(self) -> List<Series> {
  if @rival is some(rival) { [@response.flows, rival.flows] } else { [@response.flows] }
}

// No allowed response has less error. Each side is multiplied by the other's denominator.
pub spec fn is_closest(flows: Series, storms: [Storm], hours: Int, volume: Fraction) -> Bool {
  every other: Series {
    if is_allowed(other, hours, volume) {
      error_of_all(storms, flows) * other.denominator.value()
        <= error_of_all(storms, other) * flows.denominator.value()
    }
  }
}

// The search isn't proved, so its answer is only used if it meets the bound that its weights give.
fn verified(
  flows: Series,
  weights: Series,
  storms: [Storm],
  hours: Size,
  volume: Fraction,
) -> Response? {
  claim if result is some(response) {
    is_allowed(response.flows, hours, volume) and is_closest(response.flows, storms, hours, volume)
  }

  if flows.numerators.size != hours { return none }
  response = Response(flows, volume) catch _ { return none }
  bound = try bounds.least_error(equations_of(storms, hours), weights, hours, volume)
  if total_error(storms, flows).compare(bound) > 0 { return none }

  prove every other: Series {
    if is_allowed(other, hours, volume) {
      error_of_all(storms, flows) * other.denominator.value()
        <= error_of_all(storms, other) * flows.denominator.value()
    }
  } by {
    at_most_through(
      error_of_all(storms, flows),
      flows.denominator,
      bound,
      error_of_all(storms, other),
      other.denominator,
    )
  }

  response
}

fn is_same(a: Series, b: Series) -> Bool {
  every hour in 0..a.numerators.size { a.at(hour).compare(b.at(hour)) == 0 }
}

fn closest_fit(storms: [Storm], hours: Size, volume: Fraction, obstacle: Obstacle) -> Fit {
  solution = simplex.solve(equations_of(storms, hours), hours, volume)
  earliest = verified(solution.earliest.flows, solution.weights, storms, hours, volume)
    else panic("the search finds a closest response")
  latest = verified(solution.latest.flows, solution.weights, storms, hours, volume)
    else panic("the search finds a closest response")

  Fit {
    response: earliest,
    rival: if is_same(earliest.flows, latest.flows) { none } else { latest },
    method: :least_error(obstacle),
    is_exact: is_exact(storms, earliest.flows),
  }
}

pub fn fit(storms: [Storm], hours: Size, volume: Fraction) -> Fit {
  require hours > 0, volume.sign() > 0

  claim is_allowed(result.response.flows, hours, volume)
  claim result.is_exact == every storm in storms { reproduces(storm, result.response.flows) }
  claim is_closest(result.response.flows, storms, hours, volume)
  claim if result.rival is some(rival) {
    is_allowed(rival.flows, hours, volume) and is_closest(rival.flows, storms, hours, volume)
  }

  response = division.divide(storms, hours, volume) catch obstacle {
    return closest_fit(storms, hours, volume, obstacle)
  }

  proof exact_is_closest(response.flows, storms, hours, volume)
  Fit { response, rival: none, method: :division, is_exact: true }
}
