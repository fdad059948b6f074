// Polynomial division. With an hour as a power of x, a storm's runoff is its rain times the
// response, so dividing the runoff by the rain gives the response back.
import big { Integer }
import ./fractions { Fraction, divide_exactly }
import ./responses { Flaw, Response, is_allowed }
import ./series { Series }
import ./storms { Storm, is_exact, reproduces }

// Why division didn't give the response.
pub type Obstacle = too_few_readings | remainder | flawed(Flaw)

// Returns the quotient's first terms, or none if the storm lacks a reading that they depend on.
fn quotient(storm: Storm, hours: Size) -> Series? {
  claim if result is some(flows) { flows.numerators.size == hours }

  start = try storm.first_rain()
  rain = storm.rain[start..]
  readings = storm.flow[start..].first_items(hours).filter_map(flow => flow)
  if readings.size < hours { return none }

  // Each term divides by the first rain once more, so this denominator keeps them all whole.
  denominator = rain[0].abs().pow(hours)
  var terms = List<Integer>()
  for hour, reading in readings {
    var unexplained = reading.sub(storm.background).mul(denominator)
    for lag, term in terms {
      if rain.get(hour - lag) is some(depth) { unexplained = unexplained.sub(depth.mul(term)) }
    }

    terms.push(divide_exactly(unexplained, rain[0]))
  }

  Series { numerators: terms, denominator }
}

// Returns the response that reproduces every reading, if dividing finds one. One storm is enough to
// try, since no other response could reproduce the readings that were divided.
pub fn divide(storms: [Storm], hours: Size, volume: Fraction) -> Response {
  claim if succeeds { is_allowed(result.flows, hours, volume) }
  claim if succeeds {
    every storm in storms { reproduces(storm, result.flows) }
  }

  for storm in storms {
    flows = quotient(storm, hours) else continue
    if not is_exact(storms, flows) { fail Obstacle.remainder }
    return Response(flows, volume) catch flaw { fail Obstacle.flawed(flaw) }
  }

  fail Obstacle.too_few_readings
}
