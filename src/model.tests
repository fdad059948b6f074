// Compares the fit with a slow model that shares none of its code. A response of three hours has
// two free flows, x and y, and the least error is where two lines cross, so the model tries them
// all.
import big { Integer }
import ./fitting
import ./fractions { Fraction }
import ./samples { series_of, storm_of, written }

type Depth = Int where 0 <= it <= 3
type Flow = Int where 0 <= it <= 8
type Thirds = Int where 1 <= it <= 12
data Sample { background: Depth, hours: [(Depth, Flow?); 4] }

// The line where a x + b y = c.
data Line { a: Int, b: Int, c: Int }

// The flows and the error are both divided by `over`.
data Candidate { flows: [Int; 3], error: Int, over: Int }

// Returns the rain of the last three hours and the runoff, for each reading.
fn readings_of(samples: [Sample]) -> List<([Int; 3], Int)> {
  var readings = List<([Int; 3], Int)>()
  for sample in samples {
    var recent = [0, 0, 0]
    for (rain, flow) in sample.hours {
      recent = [rain, recent[0], recent[1]]
      if flow is some(reading) { readings.push((recent, reading - sample.background)) }
    }
  }

  readings
}

// Returns the crossings that have the least error, from the latest response to the earliest.
fn closest_candidates(samples: [Sample], thirds: Thirds) -> List<Candidate> {
  readings = readings_of(samples)
  var lines: List<Line> = [
    Line { a: 1, b: 0, c: 0 },
    Line { a: 0, b: 1, c: 0 },
    Line { a: 3, b: 3, c: thirds },
  ]
  for (rain, runoff) in readings {
    lines.push(Line {
      a: 3 * (rain[0] - rain[2]),
      b: 3 * (rain[1] - rain[2]),
      c: 3 * runoff - thirds * rain[2],
    })
  }

  var found = List<Candidate>()
  for first in lines {
    for second in lines {
      determinant = first.a * second.b - first.b * second.a
      if determinant <= 0 { continue }  // The same two lines also come up the other way around.
      x = 3 * (first.c * second.b - first.b * second.c)
      y = 3 * (first.a * second.c - first.c * second.a)
      z = thirds * determinant - x - y
      if x < 0 or y < 0 or z < 0 { continue }

      over = 3 * determinant
      error = readings.sum(
        ((rain, runoff)) => (runoff * over - rain[0] * x - rain[1] * y - rain[2] * z).abs()
      )
      found.push(Candidate { flows: [x, y, z], error, over })
    }
  }

  var closest =
    found.filter(one => found.all(other => one.error * other.over <= other.error * one.over))
  closest.sort_with(
    (a, b) => a.flows.map(flow => flow * b.over) < b.flows.map(flow => flow * a.over)
  )
  closest
}

test "the fit and its rival are the ones that trying every corner finds" (
  samples: [Sample; 3],
  count: Depth,
  thirds: Thirds,
) {
  storms = samples[..count].map(
    sample => storm_of(
      sample.hours.map(hour => Int(hour.0)),
      sample.hours.map(hour => hour.1.map(flow => Int(flow))),
      sample.background,
    )
  )
  found = fitting.fit(storms, 3, Fraction.whole(thirds).over(Integer.from_int(3)))

  closest =
    closest_candidates(samples[..count], thirds).map(one => written(series_of(one.flows, one.over)))
  (latest, earliest) = (closest[0], closest[closest.size - 1])
  expect written(found.response.flows) == earliest
  expect found.rival.map(rival => written(rival.flows))
    == if latest == earliest { none } else { some(latest) }
}
