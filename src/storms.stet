// The model of the river: its flow is the background flow, plus one copy of the response for each
// unit of rain, starting in the hour when that rain fell.
import big { Integer }
import ./fractions { Fraction }
import ./series { Series }

// One storm's record, hour by hour. A missing reading is none.
//
// Rain and flow have been multiplied by one common scale that makes them whole numbers. That scales
// the errors and the predicted flows with them, and leaves the response as it is.
pub data Storm { background: Integer, rain: List<Integer>, flow: List<Integer?> }
  where rain.size == flow.size

pub fn Storm.first_rain(self) -> Size? { @rain.find_where(depth => not depth.is_zero()) }

// Returns the longest stretch from an hour of rain through the dry hours after it, or 0 without
// rain.
pub fn Storm.longest_recession(self) -> Size {
  claim is_covered(self, result)

  var longest = 0, last_rain: Size? = none
  for hour, depth in @rain {
    invariant if last_rain is some(start) {
      start < hour and rain_in(@rain, start) != 0
    } else {
      every earlier in 0..hour { rain_in(@rain, earlier) == 0 }
    }

    if not depth.is_zero() { last_rain = hour }
    if last_rain is some(start) { longest = max(longest, hour - start + 1) }
  }

  longest
}

// No rain falls outside the record.
pub spec fn rain_in(rain: [Integer], hour: Int) -> Int {
  if 0 <= hour < rain.size { rain[hour].value() } else { 0 }
}

// Some rain fell in the last `hours` hours, counting this one.
pub spec fn follows_rain(storm: Storm, hour: Int, hours: Int) -> Bool {
  any start in 0..=hour { rain_in(storm.rain, start) != 0 and hour - start < hours }
}

pub spec fn is_read_after_rain(storm: Storm, hours: Int) -> Bool {
  any hour, flow in storm.flow { flow is not none and follows_rain(storm, hour, hours) }
}

pub spec fn is_covered(storm: Storm, hours: Int) -> Bool {
  every hour in 0..storm.flow.size {
    if follows_rain(storm, hour, hour + 1) { follows_rain(storm, hour, hours) }
  }
}

// The flow that the rain adds in one hour. Like the errors below, it's multiplied by the response's
// denominator.
pub spec fn runoff_of(rain: [Integer], response: Series, hour: Int) -> Int {
  range_list(0, response.numerators.size)
    .sum(lag => rain_in(rain, hour - lag) * response.numerators[lag].value())
}

// How far the modeled flow is from one hour's reading. A missing reading adds no error.
pub spec fn hour_error(storm: Storm, response: Series, hour: Int) -> Int {
  if not (0 <= hour < storm.flow.size) { return 0 }
  reading = storm.flow[hour] else return 0
  observed = (reading.value() - storm.background.value()) * response.denominator.value()
  modeled = runoff_of(storm.rain, response, hour)
  max(observed - modeled, modeled - observed)
}

pub spec fn storm_error(storm: Storm, response: Series) -> Int {
  range_list(0, storm.flow.size).sum(hour => hour_error(storm, response, hour))
}

pub spec fn error_of_all(storms: [Storm], response: Series) -> Int {
  storms.sum(storm => storm_error(storm, response))
}

pub spec fn reproduces(storm: Storm, response: Series) -> Bool {
  every hour in 0..storm.flow.size {
    if storm.flow[hour] is some(reading) {
      reading.value() * response.denominator.value()
        == storm.background.value() * response.denominator.value()
          + runoff_of(storm.rain, response, hour)
    }
  }
}

pub fn runoff(rain: [Integer], response: Series, hour: Int) -> Integer {
  claim result.value() == runoff_of(rain, response, hour)

  var total = Integer.from_int(0)
  for lag, flow in response.numerators {
    if rain.get(hour - lag) is some(depth) and not depth.is_zero() {
      total = total.add(depth.mul(flow))
    }
  }

  total
}

// Returns the sum of the distances between the readings and the modeled flow.
pub fn Storm.error(self, response: Series) -> Fraction {
  claim result.numerator.value() == storm_error(self, response)
  claim result.denominator == response.denominator
  claim (result.numerator.value() == 0) == reproduces(self, response)

  var total = Integer.from_int(0)
  for hour, flow in @flow {
    reading = flow else continue
    observed = reading.sub(@background).mul(response.denominator)
    total = total.add(observed.sub(runoff(@rain, response, hour)).abs())
  }

  Fraction { numerator: total, denominator: response.denominator }
}

pub fn total_error(storms: [Storm], response: Series) -> Fraction {
  claim result.numerator.value() == error_of_all(storms, response)
  claim result.denominator == response.denominator
  claim (result.numerator.value() == 0) == every storm in storms { reproduces(storm, response) }

  var total = Integer.from_int(0)
  for at, storm in storms {
    invariant total.value() >= 0
    invariant (total.value() == 0) == every done in storms[..at] { reproduces(done, response) }

    total = total.add(storm.error(response).numerator)
  }

  Fraction { numerator: total, denominator: response.denominator }
}

pub fn is_exact(storms: [Storm], response: Series) -> Bool {
  claim result == every storm in storms { reproduces(storm, response) }

  storms.all(storm => storm.error(response).numerator.is_zero())
}

// The runoff in a storm's readings, and the runoff that a response gives in the same hours.
pub data RunoffSums { observed: Integer, modeled: Integer }

pub spec fn observed_in(storm: Storm, response: Series, hour: Int) -> Int {
  if not (0 <= hour < storm.flow.size) { return 0 }
  reading = storm.flow[hour] else return 0
  (reading.value() - storm.background.value()) * response.denominator.value()
}

pub spec fn modeled_in(storm: Storm, response: Series, hour: Int) -> Int {
  if not (0 <= hour < storm.flow.size) or storm.flow[hour] is none { return 0 }
  runoff_of(storm.rain, response, hour)
}

pub spec fn are_sums_of(sums: RunoffSums, storm: Storm, response: Series) -> Bool {
  hours = range_list(0, storm.flow.size)
  sums.observed.value() == hours.sum(hour => observed_in(storm, response, hour))
    and sums.modeled.value() == hours.sum(hour => modeled_in(storm, response, hour))
}

pub fn Storm.runoff_sums(self, response: Series) -> RunoffSums {
  claim are_sums_of(result, self, response)

  var observed = Integer.from_int(0), modeled = Integer.from_int(0)
  for hour, flow in @flow {
    reading = flow else continue
    observed = observed.add(reading.sub(@background).mul(response.denominator))
    modeled = modeled.add(runoff(@rain, response, hour))
  }

  RunoffSums { observed, modeled }
}

// The sums differ by more than a tenth of the modeled one, and that isn't 0.
pub spec fn are_off_by_a_tenth(sums: RunoffSums) -> Bool {
  excess = sums.observed.value() - sums.modeled.value()
  sums.modeled.value() != 0 and 10 * max(excess, -excess) > sums.modeled.value()
}

pub fn RunoffSums.is_off_by_a_tenth(self) -> Bool {
  claim result == are_off_by_a_tenth(self)

  not @modeled.is_zero() and @observed.sub(@modeled).abs().mul_int(10).compare(@modeled) > 0
}

// Returns the river's flow in each hour, until the last of the rain has run off.
pub fn predict(rain: [Integer], background: Integer, response: Series) -> Series {
  require rain.size > 0

  claim result.denominator == response.denominator
  claim result.numerators.size == rain.size + response.numerators.size - 1
  claim every hour, flow in result.numerators {
    flow.value()
      == background.value() * response.denominator.value() + runoff_of(rain, response, hour)
  }

  // Rain never lowers the river.
  claim if rain.all(depth => depth.value() >= 0)
      and response.numerators.all(flow => flow.value() >= 0) {
    every flow in result.numerators {
      flow.value() >= background.value() * response.denominator.value()
    }
  }

  steady = background.mul(response.denominator)
  hours = rain.size + response.numerators.size - 1
  Series {
    numerators: List.filled_by(hours, hour => steady.add(runoff(rain, response, hour))),
    denominator: response.denominator,
  }
}
