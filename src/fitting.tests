import ./samples { series_of, storm_of, tied_storms, written }

fn one() -> Fraction { Fraction.whole(1) }

test "division is tried first" {
  found = fit([storm_of([8, 4, 0, 0], [2, 5, 4, 1])], 3, one())
  expect found.method is :division and found.is_exact and found.rival is none
  expect written(found.response.flows) == "1/4 1/2 1/4"
}

test "a fit around a missing reading can be exact, where one through a zero isn't" {
  found = fit([storm_of([8, 4, 0, 0], [2, none, 4, 1])], 3, one())
  expect found.method is :least_error(:too_few_readings) and found.is_exact
  expect written(found.response.flows) == "1/4 1/2 1/4"

  expect not fit([storm_of([8, 4, 0, 0], [2, 0, 4, 1])], 3, one()).is_exact
}

test "the smallest disagreement isn't exact" {
  half = 1_000_000_000_000_000_000
  expect not fit([storm_of([2 * half, 0], [half, half + 1])], 2, one()).is_exact
}

// Checks the search's earliest answer, after changing its flows to these quarters.
fn is_accepted(quarters: [Int], tiebreak: Tiebreak = :earliest) -> Bool {
  solution = simplex.solve(equations_of(tied_storms(), 2), 2, one())
  extreme = Extreme { ..solution.earliest, flows: series_of(quarters, over: 4) }
  verified(extreme, tiebreak, series_of([-1, 1, 1, -1]), tied_storms(), 2, one()) is not none
}

test "the check refuses an answer that's worse, negative, too small or too long" {
  expect is_accepted([3, 1])

  wrong: List<List<Int>> = [[4, 0], [5, -1], [1, 1], [2, 2, 0], [3, 1, 0]]
  for quarters in wrong { expect not is_accepted(quarters) }
}

test "the check refuses a closest answer that loses the tiebreak" {
  expect not is_accepted([2, 2]) and not is_accepted([1, 3])
  expect not is_accepted([3, 1], :latest)
}

// Few values, so that ties and shared corners are common.
type Small = Int where 0 <= it <= 4

test "a response is recovered from its own flows, whichever readings are missing" (
  shares: [Small; 6],
  showers: [([Small; 3], [Bool; 8]); 2],
) {
  volume = shares.sum()
  if volume == 0 { return }
  storms = showers.map(((rain, is_read)) => {
    var flow = [0; 8]
    for hour, depth in rain {
      for lag, share in shares { flow[hour + lag] += depth * share }
    }

    storm_of(
      List.filled_by(8, hour => Int(rain.get(hour) else 0)),
      List.filled_by(8, hour => if is_read[hour] { some(flow[hour] + 7) } else { none }),
      background: 7,
    )
  })

  found = fit(storms, 6, Fraction.whole(volume))
  expect found.is_exact
  if found.rival is none {
    expect written(found.response.flows) == shares.map(share => "{share}").join(" ")
  }
}
