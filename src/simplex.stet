// Searches for the response with the least total absolute error, by the simplex method.
//
// Each reading is a plane of the responses that match it, and the error is linear between those
// planes. So the search walks downhill from corner to corner, and follows each edge for as long as
// the error falls, as Barrodale and Roberts do.
//
// When many readings agree, their planes share a corner, where the search could turn forever. So
// each reading is nudged by a tiny amount, and put back once the best corner is known. The nudges
// choose the route, and have no effect on the answer.
import big { Integer }
import random
import ./corners { Corner, Edge }
import ./equations { Equation }
import ./fractions { Fraction, divide_exactly, gcd, least_common_multiple }
import ./series { Series, sum }
import ./ties { Exit, Extreme, Kind, Tiebreak }
import ./vectors { Vector, add_multiple }

// Each nudge is drawn from 1 to this. With so many to choose from, it's very rare for the nudged
// planes to share a corner by chance.
const largest_nudge = 1 << 40

// The readings, which are whole numbers, are magnified by 2 to this power before they're nudged. So
// a nudge is at most 2^-56 of their unit, which is seldom enough to lead to the wrong corner. A
// higher power would only lengthen the search's numbers. Neither constant can change the answer,
// since a search that its nudges spoil starts again with twice the precision.
const usual_precision = 96

// `earliest` and `latest` both have the least error. Of all that do, one has the most flow in the
// first hour, then in the second and so on, and the other has the least. `weights` has one weight
// for each equation, for `bounds.least_error`.
pub data Solution { earliest: Extreme, latest: Extreme, weights: Series }

// The responses whose dot product with `normal` is `target`. A reading's rain is `factor` times its
// normal, so missing the target costs that many times as much.
data Plane { kind: Kind, normal: Vector, target: Fraction, factor: Integer = Integer.from_int(1) }

// `planes` has each hour's floor, then the volume at `volume_plane`, and then one plane for each
// equation, in order, from `first_reading` to its end.
data Problem { hours: Size, planes: List<Plane>, volume_plane: Size, first_reading: Size }

// A way out of a corner, along the edge at `edge_index` in its list, and how fast the error changes
// along it.
data Move { edge_index: Size, direction: Vector, slope: Integer }

// Where a move meets a plane, and how fast it closes the gap.
data Crossing { plane: Size, distance: Fraction, rate: Integer }

// A corner's numbers are about as long as all of its normals together, so each normal is in lowest
// terms. A storm's share of its rain, however long a fraction, then only shows in the factor.
fn Plane.of_reading(at: Size, equation: Equation) -> Plane {
  var factor = Integer.from_int(0)
  for _, depth in equation.rain.parts { factor = gcd(factor, depth) }
  if factor.is_zero() { factor = Integer.from_int(1) }

  Plane {
    kind: :reading(at),
    normal: equation.rain.over(factor),
    target: Fraction { numerator: equation.runoff, denominator: factor },
    factor,
  }
}

fn Problem.new(equations: [Equation], hours: Size, volume: Fraction) -> Problem {
  // The floors have to come first, since `Corner.of_axes` numbers its planes by their hours.
  var planes = List.filled_by(hours, hour => Plane {
    kind: :floor(hour),
    normal: Vector.unit(hour),
    target: Fraction.whole(0),
  })

  volume_plane = planes.size
  planes.push(Plane { kind: :volume, normal: Vector.ones(hours), target: volume })

  first_reading = planes.size
  for at, equation in equations { planes.push(Plane.of_reading(at, equation)) }
  Problem { hours, planes, volume_plane, first_reading }
}

// The response whose whole volume arrives in the first hour. It's on every floor but that hour's.
fn Problem.first_corner(self) -> Corner {
  var corner = Corner.of_axes(@hours)
  corner.pivot(0, @volume_plane, @planes[@volume_plane].normal)
  corner
}

// Returns how far the corner falls short of each plane's target, times the denominators of that
// target and of the corner's point.
fn Problem.gaps(self, corner: Corner, targets: [Fraction]) -> List<Integer> {
  point = corner.point(targets)
  List.filled_by(@planes.size, at => {
    reached = @planes[at].normal.dot(point.numerators)
    targets[at].numerator.mul(point.denominator).sub(reached.mul(targets[at].denominator))
  })
}

// Returns, for each edge, how fast it lowers the error of the readings that the corner misses.
fn Problem.gains(self, corner: Corner, gaps: [Integer]) -> List<Integer> {
  var pull = List.filled(@hours, Integer.from_int(0))
  for at, plane in @planes {
    if plane.kind is not :reading(_) { continue }
    add_multiple(edit pull, plane.factor.mul_int(gaps[at].sign()), plane.normal)
  }

  corner.edges.map(edge => edge.direction.dot(pull))
}

// A move that leaves the error as it is leads to a response that ties, so the tiebreak judges it.
fn Move.only_settles_tie(self) -> Bool { @slope.is_zero() }

// The first hour whose flow the move changes, which is the one that decides a tiebreak.
fn Move.first_change(self) -> Size {
  @direction.first_axis() else panic("an edge leads somewhere")
}

fn Move.improves(self, tiebreak: Tiebreak) -> Bool {
  if not @only_settles_tie() { return @slope.sign() < 0 }
  (@direction.parts[@first_change()].sign() > 0) == (tiebreak is :earliest)
}

// A move improves on the error, or else on one hour's flow. Lower ranks matter more.
fn Move.rank(self) -> Int {
  if @only_settles_tie() { 1 + @first_change() } else { 0 }
}

// How fast the move changes what it improves on.
fn Move.steepness(self) -> Fraction {
  change = if @only_settles_tie() { @direction.parts[@first_change()] } else { @slope }
  Fraction {
    numerator: change.abs(),
    denominator: sum(@direction.parts.map((_, part) => part.abs())),
  }
}

// Settling the hours in order keeps a tiebreak short, since a change in one hour undoes what was
// gained in later ones.
fn Move.beats(self, other: Move) -> Bool {
  if @rank() != other.rank() { return @rank() < other.rank() }
  order = @steepness().compare(other.steepness())

  // In a tiebreak the later of two equals wins, so that spare volume crosses a quiet stretch in one
  // step, and not hour by hour. Otherwise the earlier one stays. At the first corner many hours
  // lower the error equally, and starting from the last made thousands of short storms take up to
  // half as long again.
  order > 0 or (order == 0 and @only_settles_tie())
}

// Returns the move that improves most on the corner, or none if the corner is the best.
fn Problem.best_move(self, corner: Corner, gaps: [Integer], tiebreak: Tiebreak) -> Move? {
  var best: Move? = none
  for at, gain in @gains(corner, gaps) {
    edge = corner.edges[at]
    move = match @planes[edge.plane].kind {
      :volume => continue
      :floor(_) => Move { edge_index: at, direction: edge.direction, slope: gain.neg() }
      // A reading can be left on either side, at the cost of missing it.
      :reading(_) => Move {
        edge_index: at,
        direction: edge.direction.times(Integer.from_int(if gain.sign() < 0 { -1 } else { 1 })),
        slope: corner.determinant.mul(@planes[edge.plane].factor).sub(gain.abs()),
      }
    }

    if not move.improves(tiebreak) { continue }
    if best is some(other) and not move.beats(other) { continue }
    best = move
  }

  best
}

fn is_nearer(a: Crossing, b: Crossing) -> Bool { a.distance.compare(b.distance) < 0 }

// Returns the plane where a move ends, because a flow reaches zero or the error stops falling.
fn Problem.end_of(self, move: Move, gaps: [Integer]) -> Size {
  direction = move.direction.spread(@hours)
  var crossings = List<Crossing>()
  for at, plane in @planes {
    rate = plane.normal.dot(direction).mul_int(gaps[at].sign())
    if rate.sign() <= 0 { continue }
    distance = Fraction {
      numerator: gaps[at].abs(),
      denominator: rate.mul(plane.target.denominator),
    }

    crossings.push(Crossing { plane: at, distance, rate })
  }

  var ahead = Heap.of(crossings, is_nearer), slope = move.slope
  loop {
    crossing = ahead.pop(is_nearer) else panic("the volume is fixed, so some flow falls to zero")

    // Past a reading, its error grows as fast as it was shrinking.
    plane = @planes[crossing.plane]
    slope = slope.add(crossing.rate.mul(plane.factor).mul_int(2))
    if plane.kind is :floor(_) or slope.sign() >= 0 { return crossing.plane }
  }
}

// Moves to the best corner, and returns its gaps. Every step improves on the last, so this ends.
// Returns none if the nudges left too many planes in one corner, or were so large that the corner
// they lead to may not be the best without them.
fn Problem.descend(
  self,
  edit corner: Corner,
  nudged: [Fraction],
  tiebreak: Tiebreak,
) -> List<Integer>? {
  loop {
    gaps = @gaps(corner, nudged)
    if gaps.count(gap => gap.is_zero()) > @hours { return none }

    move = @best_move(corner, gaps, tiebreak) else {
      for at, true_gap in @gaps(corner, @targets()) {
        if true_gap.sign() * gaps[at].sign() < 0 { return none }
      }

      return gaps
    }

    plane = @end_of(move, gaps)
    corner.pivot(move.edge_index, plane, @planes[plane].normal)
  }
}

fn Problem.targets(self) -> List<Fraction> { @planes.map(plane => plane.target) }

fn Problem.common_factor(self, corner: Corner) -> Integer {
  least_common_multiple(corner.edges.map(edge => @planes[edge.plane].factor))
}

// The check sees the rain undivided, so each edge is shortened by its plane's factor.
fn Problem.response_at(self, corner: Corner) -> Extreme {
  common = @common_factor(corner)
  exits = corner.edges.map(edge => {
    plane = @planes[edge.plane]
    Exit { kind: plane.kind, direction: edge.direction.times(divide_exactly(common, plane.factor)) }
  })

  Extreme { flows: corner.point(@targets()), exits }
}

// A reading that the best corner misses weighs 1 or -1, by its side. Those that it matches weigh
// whatever cancels the others.
fn Problem.weights(self, corner: Corner, gaps: [Integer]) -> Series {
  common = @common_factor(corner)
  full = corner.determinant.mul(common)
  var weights = gaps.map(gap => full.mul_int(gap.sign()))
  for at, gain in @gains(corner, gaps) {
    plane = corner.edges[at].plane
    weights[plane] = gain.neg().mul(divide_exactly(common, @planes[plane].factor))
  }

  Series { numerators: weights.split_off(@first_reading), denominator: full }
}

// Searches with the targets magnified by 2^precision, which makes the nudges that much smaller.
fn Problem.search(self, precision: Size) -> Solution? {
  var rng = random.new(precision)

  // Only readings are nudged, and only downward. That puts one at the background out of any
  // response's reach, so the search never stops at it, and a long, quiet record adds no steps.
  nudged = @planes.map(plane => {
    nudge = if plane.kind is :reading(_) { 1 + rng.below(largest_nudge) } else { 0 }
    Fraction { ..plane.target, numerator: plane.target.numerator.shl(precision).sub_int(nudge) }
  })

  var corner = @first_corner()
  gaps = try @descend(edit corner, nudged, :earliest)
  earliest = @response_at(corner)
  weights = @weights(corner, gaps)
  _ = try @descend(edit corner, nudged, :latest)
  Solution { earliest, latest: @response_at(corner), weights }
}

// `first_precision` is only a parameter so that tests can start too low, and make the search try
// again.
pub fn solve(
  equations: [Equation],
  hours: Size,
  volume: Fraction,
  first_precision: Size = usual_precision,
) -> Solution {
  require hours > 0, volume.sign() > 0, first_precision > 0

  problem = Problem(equations, hours, volume)
  var precision = first_precision
  loop {
    if problem.search(precision) is some(solution) { return solution }
    precision *= 2
  }
}
