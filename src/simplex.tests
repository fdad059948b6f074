import ./equations { equations_of }
import ./samples { storm_of, tied_storms, written }
import ./storms { Storm }

// Returns the earliest and the latest response. The first precision makes the nudges far too large,
// so that the search has to notice and try again.
fn solved(storms: [Storm], hours: Size) -> (Text, Text) {
  solution = solve(equations_of(storms, hours), hours, Fraction.whole(1), each(1, usual_precision))
  (written(solution.earliest.flows), written(solution.latest.flows))
}

test "two storms that agree outvote one that doesn't" {
  good = storm_of([4, 0, 0], [1, 2, 1])
  expect solved([good, storm_of([4, 0, 0], [0, 0, 90]), good], 3) == ("1/4 1/2 1/4", "1/4 1/2 1/4")
}

test "a storm with more rain outweighs two with less, though their rain has the same shape" {
  light = storm_of([2, 0], [0, 2])
  expect solved([light, storm_of([5, 0], [4, 1]), light], 2) == ("4/5 1/5", "4/5 1/5")
}

test "a flow stops at zero when the readings pull it lower" {
  expect solved([storm_of([4, 0, 0], [8, 2, 6], background: 5)], 3) == ("3/4 0 1/4", "3/4 0 1/4")
}

test "a tie gives both of its ends" { expect solved(tied_storms(), 2) == ("3/4 1/4", "1/4 3/4") }

test "with no readings, any response is as close as another" {
  expect solved([], 3) == ("1 0 0", "0 0 1")
}

test "a response of one hour has no choice" {
  expect solved([storm_of([2, 1], [9, 0])], 1) == ("1", "1")
}

test "the search gives up on nudges that leave too many planes in one corner" {
  problem = Problem(equations_of([storm_of([4, 0], [4, 0])], 2), 2, Fraction.whole(1))
  var corner = problem.first_corner()
  expect problem.descend(edit corner, problem.targets(), :earliest) is none
}
