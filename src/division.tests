import ./samples { storm_of, written }

fn divided(storms: [Storm], hours: Size, volume: Int = 1) -> Text {
  written(divide(storms, hours, Fraction.whole(volume)).flows)
}

test "division separates overlapping bursts of rain" {
  storm = storm_of([0, 8, 4, 0, 0], [5, 7, 10, 9, 6], background: 5)
  expect divided([storm], 3) == "1/4 1/2 1/4"
  expect divided([storm], 4) == "1/4 1/2 1/4 0"
}

test "a gap in one storm is no obstacle if another can be divided" {
  gappy = storm_of([3, 3, 0], [1, none, 2])
  dry = storm_of([0, 0], [0, 0])
  expect divided([gappy, dry], 2) fails :too_few_readings
  expect divided([gappy, dry, storm_of([6, 3, 0], [2, 5, none])], 2) == "1/3 2/3"
}

test "a record that ends too soon can't be divided" {
  expect divided([storm_of([2, 0], [1, 1])], 3) fails :too_few_readings
}

test "a remainder in any storm is an obstacle" {
  expect divided([storm_of([2, 2, 0], [1, 2, 2])], 2) fails :remainder
  expect divided([storm_of([2, 0], [1, 1]), storm_of([2, 0], [2, 0])], 2) fails :remainder
}

test "a quotient isn't a response if it's negative or carries the wrong volume" {
  expect divided([storm_of([1, 0], [7, 4], background: 5)], 2) fails :flawed(:negative_flow)

  storm = storm_of([1, 0], [1, 2])
  expect divided([storm], 2, each(2, 4)) fails :flawed(:wrong_volume(_))
  expect divided([storm], 2, 3) == "1 2"
}
