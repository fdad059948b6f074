// Short ways for tests to write and read storms and responses.
import big { Integer }
import ./fractions { Fraction }
import ./series { Series }
import ./storms { Storm }
import ./vectors { Vector }

// A small flow or depth of rain, for tests to generate.
pub type Amount = Int where 0 <= it <= 3

pub fn integers(wholes: [Int]) -> List<Integer> { wholes.map(whole => Integer.from_int(whole)) }

pub fn vector_of(wholes: [Int]) -> Vector { Vector.of(integers(wholes)) }

pub fn series_of(numerators: [Int], over: Int = 1) -> Series {
  Series { numerators: integers(numerators), denominator: Integer.from_int(over) }
}

pub fn storm_of(rain: [Int], flow: [Int?], background: Int = 0) -> Storm {
  Storm {
    background: Integer.from_int(background),
    rain: integers(rain),
    flow: flow.map(reading => reading.map(whole => Integer.from_int(whole))),
  }
}

// Two storms with the same rain, whose readings differ by 2 in each hour. With a volume of 1, every
// response from 3/4, 1/4 to 1/4, 3/4 has the least error, 4.
pub fn tied_storms() -> List<Storm> { [storm_of([4, 0], [1, 3]), storm_of([4, 0], [3, 1])] }

// Returns records as a user would give them, with a row for each word of `rows`. Its cells are the
// storm, hour, rain and flow, and then that of any extra column.
pub fn csv_of(rows: Str, extra_column: Str? = none) -> Text {
  header = "storm,hour,rain,flow" + if extra_column is some(name) { ",{name}" } else { "" }
  "{header}\n{rows.replace(" ", "\n")}"
}

pub fn written(series: Series) -> Text {
  List.filled_by(series.numerators.size, index => series.at(index).exact_text()).join(" ")
}

pub fn number(text: Str) -> Fraction { Fraction.parse(text) else panic("that's a number") }

// Each word is a number.
pub fn numbers(text: Str) -> List<Fraction> { text.words().map(word => number(word)) }

pub fn listed(amounts: [Fraction]) -> Text { listed_with_gaps(amounts.map(amount => some(amount))) }

pub fn listed_with_gaps(amounts: [Fraction?]) -> Text {
  amounts.map(amount => amount.map(known => known.exact_text()) else "missing").join(" ")
}
