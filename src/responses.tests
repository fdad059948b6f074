import ./samples { series_of, written }

type Flow = Int where 0 <= it <= 1000

fn smoothed_from(flows: [Int], over: Int = 1) -> Series {
  fitted = series_of(flows, over)
  Response(fitted, fitted.total()).smoothed().flows
}

test "each hour gives a quarter of its flow to either neighbor, once" {
  expect written(smoothed_from([0, 4, 8, 4, 0])) == "1 4 6 4 1"
  expect written(smoothed_from([0, 0, 0, 4, 0, 0])) == "0 0 1 2 1 0"
  expect written(smoothed_from([0, 1, 2, 0], over: 3)) == "1/12 1/3 5/12 1/6"
}

test "the first and last hours keep the quarter that has nowhere to go" {
  expect written(smoothed_from([4, 8, 4])) == "5 6 5"
  expect written(smoothed_from([8, 0, 0, 4])) == "6 2 1 3"
  expect written(smoothed_from([4, 0])) == "3 1"
  expect written(smoothed_from([7])) == "7"
}

test "smoothing keeps the hours and the volume" (flows: List<Flow>) {
  smoothed = smoothed_from(flows.map(flow => Int(flow)))
  expect smoothed.numerators.size == flows.size
  expect smoothed.total().exact_text() == "{flows.sum(flow => Int(flow))}"
}
