import ./samples { integers, series_of, storm_of, written }

fn response() -> Series { series_of([1, 2, 1], over: 4) }

test "the responses to each hour's rain overlap, on top of the background" {
  flows = predict(integers([4, 0, 2]), Integer.from_int(10), response())
  expect written(flows) == "11 12 23/2 11 21/2"
}

test "errors above and below the readings don't cancel" {
  storm = storm_of([4, 0, 0], [12, 11, 11], background: 10)
  expect storm.error(response()).exact_text() == "2"
  expect not is_exact([storm], response())
}

test "a missing reading adds no error, but a reading of zero does" {
  expect is_exact([storm_of([4, 0, 0], [11, none, 11], background: 10)], response())
  expect storm_of([4, 0, 0], [11, 0, 11], background: 10).error(response()).exact_text() == "12"
}

test "readings before the rain and after the response count too" {
  expect storm_of([0, 4, 0, 0, 0], [3, 1, 2, 1, 5]).error(response()).exact_text() == "8"
}

test "one wrong reading in any storm spoils an exact fit" {
  good = storm_of([4, 4, 0, 0], [1, 3, 3, 1])
  var storms: List<Storm> = [good, good]
  expect is_exact(storms, response())

  storms[each(0..2)].flow[each(0..4)] = Integer.from_int(2)
  expect not is_exact(storms, response())
}
