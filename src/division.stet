// Polynomial division. With an hour as a power of x, a storm's runoff is its rain times the
// response, so dividing the runoff by the rain gives the response back.
import big { Integer }
import ./fractions { Fraction, divide_exactly }
import ./responses {
  Flaw, Response, agree_before, are_same, is_allowed, lead, sum_of_leads, weighed,
}
import ./series { Series }
import ./storms { Storm, is_exact, rain_in, reproduces, runoff_of }

part proofs/division

// Why division didn't give the response.
pub type Obstacle = too_few_readings | remainder | flawed(Flaw)

// The storm has a reading in each of the hours from its first rain, which falls at `start`.
spec fn is_divisible(storm: Storm, start: Int, hours: Int) -> Bool {
  0 <= start < storm.rain.size
    and start + hours <= storm.flow.size
    and rain_in(storm.rain, start) != 0
    and (every hour in 0..start { rain_in(storm.rain, hour) == 0 })
    and every hour in start..start + hours { storm.flow[hour] is not none }
}

// Returns the quotient's first terms, or none if the storm lacks a reading that they depend on.
fn quotient(storm: Storm, hours: Size) -> Series? {
  claim if result is some(flows) { flows.numerators.size == hours }
  claim if result is not none {
    storm.first_rain() is some(start) and is_divisible(storm, start, hours)
  }

  start = try storm.first_rain()
  rain = storm.rain[start..]
  readings = storm.flow[start..].first_items(hours).filter_map(flow => flow)
  if readings.size < hours { return none }

  // Each term divides by the first rain once more, so this denominator keeps them all whole.
  denominator = rain[0].abs().pow(hours)
  var terms = List<Integer>()
  for hour, reading in readings {
    var unexplained = reading.sub(storm.background).mul(denominator)
    for lag, term in terms {
      if rain.get(hour - lag) is some(depth) and not depth.is_zero() {
        unexplained = unexplained.sub(depth.mul(term))
      }
    }

    terms.push(divide_exactly(unexplained, rain[0]))
  }

  Series { numerators: terms, denominator }
}

// Returns the response that reproduces every reading, if dividing finds one. One storm is enough to
// try, since no other response could reproduce the readings that were divided.
pub fn divide(storms: [Storm], hours: Size, volume: Fraction) -> Response {
  claim if succeeds {
    is_allowed(result.flows, hours, volume) and result.volume == volume
  }

  claim if succeeds {
    every storm in storms { reproduces(storm, result.flows) }
  }

  claim if succeeds {
    every other: Series {
      if other.numerators.size == hours and (every storm in storms { reproduces(storm, other) }) {
        are_same(other, result.flows)
      }
    }
  }

  for storm in storms {
    flows = quotient(storm, hours) else continue
    if not is_exact(storms, flows) { fail Obstacle.remainder }
    prove every other: Series {
      if other.numerators.size == hours and reproduces(storm, other) { are_same(other, flows) }
    } by {
      quotient_is_unique(storm, storm.first_rain() else 0, other, flows, hours)
    }

    return Response(flows, volume) catch flaw { fail Obstacle.flawed(flaw) }
  }

  fail Obstacle.too_few_readings
}
