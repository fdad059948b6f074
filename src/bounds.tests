import ./equations { equations_of }
import ./samples { series_of, tied_storms }

fn bound(weights: Series) -> Text? {
  equations = equations_of(tied_storms(), 2)
  least_error(equations, weights, 2, Fraction.whole(1)).map(error => error.exact_text())
}

test "the right weights give the least error, and others give less" {
  expect bound(series_of([-1, 1, 1, -1])) == "4"
  expect bound(series_of([-1, 1, 1, -1], over: 2)) == "2"
  expect bound(series_of([1, 1, 1, 1])) == "0"
  expect bound(series_of([0, 1, 0, 0])) == "-1"
}

test "weights that are too large or too few give no bound" {
  expect bound(series_of([-2, 1, 1, -1])) is none
  expect bound(series_of([-1, 1, 1])) is none
}
