import ./samples { storm_of, vector_of }

fn equation(rain: [Int], runoff: Int) -> Equation {
  Equation { rain: vector_of(rain), runoff: Integer.from_int(runoff) }
}

test "a missing reading has no equation, and a low one has its own" {
  storms = [storm_of([2, 3, 0], [6, none, 0], background: 5), storm_of([7], [1])]
  expect equations_of(storms, 2) == [equation([2, 0], 1), equation([0, 3], -5), equation([7, 0], 1)]
}
