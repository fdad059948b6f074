// The storms as a system of linear equations in the response, one for each reading.
import big { Integer }
import ./series { Series }
import ./storms { Storm, error_of_all, hour_error, rain_in, runoff_of, storm_error }
import ./vectors { Vector, part_of }

// The part of `rain` at each lag fell that many hours before the reading. `runoff` is the reading
// minus the background flow, and may be negative.
pub data Equation { rain: Vector, runoff: Integer }

pub spec fn modeled(equation: Equation, response: Series) -> Int {
  range_list(0, response.numerators.size)
    .sum(lag => part_of(equation.rain, lag) * response.numerators[lag].value())
}

// How far the reading is above the modeled flow, times the response's denominator.
pub spec fn residual(equation: Equation, response: Series) -> Int {
  equation.runoff.value() * response.denominator.value() - modeled(equation, response)
}

pub spec fn miss(equation: Equation, response: Series) -> Int {
  max(residual(equation, response), -residual(equation, response))
}

pub spec fn total_miss(equations: [Equation], response: Series) -> Int {
  equations.sum(equation => miss(equation, response))
}

fn Equation.runoff_from(self, response: Series) -> Integer {
  claim result.value() == modeled(self, response)

  var total = Integer.from_int(0)
  for lag, flow in response.numerators {
    if @rain.parts.get(lag) is some(depth) { total = total.add(depth.mul(flow)) }
  }

  total
}

pub fn Equation.is_met_by(self, response: Series) -> Bool {
  claim result == (residual(self, response) == 0)

  @runoff_from(response).compare(@runoff.mul(response.denominator)) == 0
}

fn equation_at(storm: Storm, hour: Size, hours: Size) -> Equation? {
  claim (result is none) == (storm.flow[hour] is none)
  claim if result is some(equation) {
    every response: Series {
      if response.numerators.size == hours {
        miss(equation, response) == hour_error(storm, response, hour)
      }
    }
  }

  reading = try storm.flow[hour]
  recent = List.filled_by(min(hours, hour + 1), lag => storm.rain[hour - lag])
  Equation { rain: Vector.of(recent), runoff: reading.sub(storm.background) }
}

fn storm_equations(storm: Storm, hours: Size) -> List<Equation> {
  claim every response: Series {
    if response.numerators.size == hours {
      total_miss(result, response) == storm_error(storm, response)
    }
  }

  var equations = List<Equation>()
  for hour in 0..storm.flow.size {
    if equation_at(storm, hour, hours) is some(equation) { equations.push(equation) }
  }

  equations
}

pub fn equations_of(storms: [Storm], hours: Size) -> List<Equation> {
  claim every response: Series {
    if response.numerators.size == hours {
      total_miss(result, response) == error_of_all(storms, response)
    }
  }

  var equations = List<Equation>()
  for storm in storms { equations.append(storm_equations(storm, hours)) }
  equations
}
