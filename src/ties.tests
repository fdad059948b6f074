import ./equations { equations_of }
import ./samples { series_of, storm_of, tied_storms }
import ./simplex
import ./storms { Storm }

// Returns whether the search's two answers pass as the earliest, and then as the latest.
fn verdicts(storms: [Storm], hours: Size) -> List<Bool> {
  equations = equations_of(storms, hours)
  solution = simplex.solve(equations, hours, Fraction.whole(1))
  [Tiebreak.earliest, :latest].flat_map(
    tiebreak => [solution.earliest, solution.latest].map(
      extreme => is_extreme(extreme, tiebreak, equations, solution.weights, Fraction.whole(1))
    )
  )
}

test "each end of a tie passes as itself, and not as the other" {
  expect verdicts(tied_storms(), 2) == [true, false, false, true]
  expect verdicts([], 3) == [true, false, false, true]
}

test "a response with no rival is both the earliest and the latest" {
  expect verdicts([storm_of([4, 0], [9, 2], background: 3)], 2) == [true, true, true, true]
}

// Both corners are the response 3/4, 0, 1/4, and the edges of each only show its own side.
test "where too many planes meet, one response takes two corners" {
  expect verdicts([storm_of([4, 0, 0], [8, 2, 6], background: 5)], 3) == [true, false, false, true]
}

test "the middle of a tie can't pass with the edges of either end" {
  equations = equations_of(each(tied_storms(), []), 2)
  solution = simplex.solve(equations, 2, Fraction.whole(1))
  middle = Extreme { ..each(solution.earliest, solution.latest), flows: series_of([1, 1], over: 2) }
  tiebreak = each(Tiebreak.all)
  expect not is_extreme(middle, tiebreak, equations, solution.weights, Fraction.whole(1))
}
