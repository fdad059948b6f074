import ./samples { series_of, storm_of, written }

fn one() -> Fraction { Fraction.whole(1) }

test "division is tried first" {
  found = fit([storm_of([8, 4, 0, 0], [2, 5, 4, 1])], 3, one())
  expect found.method is :division and found.is_exact and found.rival is none
  expect written(found.response.flows) == "1/4 1/2 1/4"
}

test "a fit around a missing reading can be exact, where one through a zero isn't" {
  found = fit([storm_of([8, 4, 0, 0], [2, none, 4, 1])], 3, one())
  expect found.method is :least_error(:too_few_readings) and found.is_exact
  expect written(found.response.flows) == "1/4 1/2 1/4"

  expect not fit([storm_of([8, 4, 0, 0], [2, 0, 4, 1])], 3, one()).is_exact
}

test "the smallest disagreement isn't exact" {
  half = 1_000_000_000_000_000_000
  expect not fit([storm_of([2 * half, 0], [half, half + 1])], 2, one()).is_exact
}

test "the check refuses an answer that's worse, negative, too small or too long" {
  storms = [storm_of([4, 0], [1, 3]), storm_of([4, 0], [3, 1])]
  weights = series_of([-1, 1, 1, -1])
  expect verified(series_of([2, 2], over: 4), weights, storms, 2, one()) is not none

  wrong: List<List<Int>> = [[4, 0], [5, -1], [1, 1], [2, 2, 0]]
  for flows in wrong {
    expect verified(series_of(flows, over: 4), weights, storms, 2, one()) is none
  }
}

// Few values, so that ties and shared corners are common.
type Small = Int where 0 <= it <= 4

test "a response is recovered from its own flows, whichever readings are missing" (
  shares: [Small; 6],
  showers: [([Small; 3], [Bool; 8]); 2],
) {
  volume = shares.sum()
  if volume == 0 { return }
  storms = showers.map(((rain, is_read)) => {
    var flow = [0; 8]
    for hour, depth in rain {
      for lag, share in shares { flow[hour + lag] += depth * share }
    }

    storm_of(
      List.filled_by(8, hour => Int(rain.get(hour) else 0)),
      List.filled_by(8, hour => if is_read[hour] { some(flow[hour] + 7) } else { none }),
      background: 7,
    )
  })

  found = fit(storms, 6, Fraction.whole(volume))
  expect found.is_exact
  if found.rival is none {
    expect written(found.response.flows) == shares.map(share => "{share}").join(" ")
  }
}
