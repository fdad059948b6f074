// What the user asks of the records, and why that may be refused.
import ./fractions { Fraction }

pub type Hours = Int where it >= 1

// `new_rain` is empty if no prediction is wanted.
pub data Question {
  background: Fraction,
  volume: Fraction,
  hours: Hours? = none,
  new_rain: List<Fraction> = [],
  smooth: Bool = false,
}

pub type Refusal = nothing_to_fit | too_long(longest: Int)

pub fn Refusal.message(self) -> Text {
  match self {
    :nothing_to_fit => "there's nothing to fit, since no flow reading depends on any rain"
    :too_long(longest) =>
      "--hours can't be more than {longest}, since no record runs longer from its first rain"
  }
}
