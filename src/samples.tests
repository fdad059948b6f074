// Short ways for tests to write and read storms and responses.
import big { Integer }
import ./fractions { Fraction }
import ./series { Series }
import ./storms { Storm }
import ./vectors { Vector }

pub fn integers(wholes: [Int]) -> List<Integer> { wholes.map(whole => Integer.from_int(whole)) }

pub fn vector_of(wholes: [Int]) -> Vector { Vector.of(integers(wholes)) }

pub fn series_of(numerators: [Int], over: Int = 1) -> Series {
  Series { numerators: integers(numerators), denominator: Integer.from_int(over) }
}

pub fn storm_of(rain: [Int], flow: [Int?], background: Int = 0) -> Storm {
  Storm {
    background: Integer.from_int(background),
    rain: integers(rain),
    flow: flow.map(reading => reading.map(whole => Integer.from_int(whole))),
  }
}

pub fn written(series: Series) -> Text {
  List.filled_by(series.numerators.size, index => series.at(index).exact_text()).join(" ")
}

pub fn number(text: Str) -> Fraction { Fraction.parse(text) else panic("that's a number") }

// Each word is a number.
pub fn numbers(text: Str) -> List<Fraction> { text.words().map(word => number(word)) }

pub fn listed(amounts: [Fraction]) -> Text { amounts.map(amount => amount.exact_text()).join(" ") }
