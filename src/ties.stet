// Checks that a response is the earliest, or the latest, of those that have the least error.
//
// They all meet the same bound, which keeps each of them on one side of the planes that this
// response lies on, or in those planes. If no edge of that corner leads earlier, none is earlier.
import big { Integer }
import ./bounds { is_tight, most_rain, weigh_rain, weight_at, weighted_rain }
import ./cones { Side, Wall, allows, dot, is_delaying_cone, only_delays }
import ./equations { Equation, miss, modeled, residual }
import ./fractions { Fraction, sign_follows_value }
import ./responses { is_allowed, is_no_later, lead, sum_of_leads, weighed }
import ./series { Series, sum_of }
import ./vectors { Vector, part_of }

part proofs/ties

pub type Tiebreak = earliest | latest

// What a plane stands for. A floor is where one hour's flow is zero.
pub type Kind = floor(hour: Size) | volume | reading(equation: Size)

// One of a corner's edges, as the search hands it to this check. It names the plane that it leaves
// by what that stands for, so the check needn't trust the search's list of planes.
pub data Exit { kind: Kind, direction: Vector }

// A response, and the edges of the corner that it's in.
pub data Extreme { flows: Series, exits: List<Exit> }

pub spec fn wins(flows: Series, other: Series, tiebreak: Tiebreak) -> Bool {
  if tiebreak is :earliest { is_no_later(flows, other) } else { is_no_later(other, flows) }
}

// How each hour's flow changes from one response to another, times both denominators.
spec fn change(from: Series, to: Series) -> [Int] {
  range_list(0, from.numerators.size).map(hour => lead(to, from, hour))
}

// The change that has to be a delay, if `flows` wins this tiebreak.
spec fn forward(flows: Series, other: Series, tiebreak: Tiebreak) -> [Int] {
  if tiebreak is :earliest { change(flows, other) } else { change(other, flows) }
}

// `other` is allowed, and has what it takes to meet the bound that these weights give.
pub spec fn is_rival(
  other: Series,
  flows: Series,
  equations: [Equation],
  weights: Series,
  volume: Fraction,
) -> Bool {
  is_allowed(other, flows.numerators.size, volume) and is_tight(other, equations, weights)
}

// Returns the wall that keeps the closest responses in, or none if the response isn't on the plane.
fn wall_at(
  exit: Exit,
  flows: Series,
  equations: [Equation],
  weights: Series,
  volume: Fraction,
  most: Integer,
) -> Wall? {
  proved require is_allowed(flows, flows.numerators.size, volume)
  proved require any lag in 0..flows.numerators.size {
    weighted_rain(equations, weights, lag) == most.value()
  }

  claim if result is some(wall) {
    every other: Series {
      if is_rival(other, flows, equations, weights, volume) { allows(wall, change(flows, other)) }
    }
  }

  hours = flows.numerators.size
  match exit.kind {
    :volume => {
      wall = Wall { normal: Vector.ones(hours), side: 0, direction: exit.direction }
      prove every other: Series {
        if is_rival(other, flows, equations, weights, volume) { allows(wall, change(flows, other)) }
      } by {
        volume_allows(wall, flows, other, volume)
      }

      wall
    }
    :floor(hour) => {
      if not flows.numerators[hour].is_zero() { return none }
      is_best_lag = weigh_rain(equations, weights, hour).compare(most) >= 0
      wall = Wall {
        normal: Vector.unit(hour),
        side: if is_best_lag { 1 } else { 0 },
        direction: exit.direction,
      }

      prove every other: Series {
        if is_rival(other, flows, equations, weights, volume) { allows(wall, change(flows, other)) }
      } by {
        floor_allows(wall, flows, other, hour)
      }

      wall
    }
    :reading(at) => {
      if not equations[at].is_met_by(flows) { return none }
      weight = weights.numerators[at]
      is_full = weight.abs().compare(weights.denominator) == 0
      wall = Wall {
        normal: equations[at].rain,
        side: if is_full { -weight.sign() } else { 0 },
        direction: exit.direction,
      }

      prove every other: Series {
        if is_rival(other, flows, equations, weights, volume) { allows(wall, change(flows, other)) }
      } by {
        reading_allows(
          wall,
          flows,
          other,
          equations[at],
          weight.value(),
          weights.denominator.value(),
        )
      }

      wall
    }
  }
}

// The same wall, for changes that go the other way.
fn reversed(take wall: Wall) -> Wall { Wall { ..wall, side: -wall.side } }

// Returns true only if the response wins the tiebreak against all that meet the weights' bound.
pub fn is_extreme(
  extreme: Extreme,
  tiebreak: Tiebreak,
  equations: [Equation],
  weights: Series,
  volume: Fraction,
) -> Bool {
  proved require extreme.flows.numerators.size > 0,
    is_allowed(extreme.flows, extreme.flows.numerators.size, volume)
  claim if result {
    every other: Series {
      if is_rival(other, extreme.flows, equations, weights, volume) {
        wins(extreme.flows, other, tiebreak)
      }
    }
  }

  flows = extreme.flows
  hours = flows.numerators.size
  most = most_rain(equations, weights, hours)
  var walls = List<Wall>()
  for exit in extreme.exits {
    invariant every other: Series {
      if is_rival(other, flows, equations, weights, volume) {
        every wall in walls { allows(wall, forward(flows, other, tiebreak)) }
      }
    }

    wall = wall_at(exit, flows, equations, weights, volume, most) else return false
    prove every other: Series {
      if is_rival(other, flows, equations, weights, volume) {
        allows(reversed(wall), change(other, flows))
      }
    } by {
      reversal_allows(wall, flows, other)
    }

    walls.push(if tiebreak is :earliest { wall } else { reversed(wall) })
  }

  if not cones.check(walls, hours) { return false }
  prove every other: Series {
    if is_rival(other, flows, equations, weights, volume) { wins(flows, other, tiebreak) }
  } by {
    if tiebreak is :earliest {
      walls_give_order(walls, flows, other)
    } else {
      walls_give_order(walls, other, flows)
    }
  }

  true
}
