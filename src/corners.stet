// The point where n planes meet in n dimensions, in whole numbers. The planes' matrix is kept as
// its inverse times its determinant, which stays whole when a plane is replaced (Bareiss's method),
// so no fraction ever has to be reduced.
import big { Integer }
import ./fractions { Fraction, divide_exactly, least_common_multiple }
import ./series { Series }
import ./vectors { Vector, add_multiple }

// A way to leave one of a corner's planes and stay on the others. The direction's dot product is
// the determinant with that plane's normal, and zero with theirs.
pub data Edge { plane: Size, direction: Vector }

pub type Corner { pub readonly edges: List<Edge>, pub readonly determinant: Integer }

// The corner of the planes numbered from 0, each of which has to fix the axis with its number.
pub fn Corner.of_axes(dimensions: Size) -> Corner {
  Corner {
    edges: List.filled_by(dimensions, axis => Edge { plane: axis, direction: Vector.unit(axis) }),
    determinant: Integer.from_int(1),
  }
}

// Returns where the corner is, given the right side of every plane's equation.
pub fn Corner.point(self, targets: [Fraction]) -> Series {
  common = least_common_multiple(@edges.map(edge => targets[edge.plane].denominator))
  var numerators = List.filled(@edges.size, Integer.from_int(0))
  for edge in @edges {
    target = targets[edge.plane]
    whole = target.numerator.mul(divide_exactly(common, target.denominator))
    add_multiple(edit numerators, whole, edge.direction)
  }

  Series { numerators, denominator: @determinant.mul(common) }
}

// Moves along one of the edges to a plane that crosses it.
pub fn Corner.pivot(edit self, along: Size, plane: Size, normal: Vector) {
  coefficients = normal.spread(@edges.size)
  rate = @edges[along].direction.dot(coefficients)
  direction = @edges[along].direction.times(Integer.from_int(rate.sign()))
  determinant = rate.abs()
  previous = replace(edit @determinant, determinant)

  @edges.parallel_each((_, edit edge) => {
    drift = edge.direction.dot(coefficients)
    edge.direction =
      edge.direction.times(determinant).less_multiple(drift, direction).over(previous)
  })

  @edges[along] = Edge { plane, direction }
}
