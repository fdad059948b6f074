// Short ways for tests to write and read storms and responses.
import big { Integer }
import ./series { Series }
import ./storms { Storm }

pub fn integers(numbers: [Int]) -> List<Integer> { numbers.map(number => Integer.from_int(number)) }

pub fn series_of(numerators: [Int], over: Int = 1) -> Series {
  Series { numerators: integers(numerators), denominator: Integer.from_int(over) }
}

pub fn storm_of(rain: [Int], flow: [Int?], background: Int = 0) -> Storm {
  Storm {
    background: Integer.from_int(background),
    rain: integers(rain),
    flow: flow.map(reading => reading.map(number => Integer.from_int(number))),
  }
}

pub fn written(series: Series) -> Text {
  List.filled_by(series.numerators.size, index => series.at(index).exact_text()).join(" ")
}
