// The point where n planes meet in n dimensions, in whole numbers. The planes' matrix is kept as
// its inverse times its determinant, which stays whole when a plane is replaced (Bareiss's method),
// so no fraction ever has to be reduced.
import big { Integer }
import ./fractions { divide_exactly }
import ./series { Series }

pub data Term { axis: Size, coefficient: Integer }

// The left side of a plane's equation. Most coefficients are zero, and those have no term.
pub data Normal { terms: List<Term> }

pub fn Normal.of(coefficients: [Integer]) -> Normal {
  var terms = List<Term>()
  for axis, coefficient in coefficients {
    if not coefficient.is_zero() { terms.push(Term { axis, coefficient }) }
  }

  Normal { terms }
}

pub fn Normal.dot(self, vector: [Integer]) -> Integer {
  var total = Integer.from_int(0)
  for term in @terms {
    part = vector[term.axis]
    if not part.is_zero() { total = total.add(term.coefficient.mul(part)) }
  }

  total
}

pub fn unit_vector(axis: Int, dimensions: Size) -> List<Integer> {
  List.filled_by(dimensions, index => Integer.from_int(if index == axis { 1 } else { 0 }))
}

// A way to leave one of a corner's planes and stay on the others. The direction's dot product is
// the determinant with that plane's normal, and zero with theirs.
pub data Edge { plane: Size, direction: List<Integer> }

pub type Corner { pub readonly edges: List<Edge>, pub readonly determinant: Integer }

// The corner of the planes numbered from 0, each of which has to fix the axis with its number.
pub fn Corner.of_axes(dimensions: Size) -> Corner {
  Corner {
    edges: List.filled_by(dimensions, axis => Edge {
      plane: axis,
      direction: unit_vector(axis, dimensions),
    }),
    determinant: Integer.from_int(1),
  }
}

// Returns where the corner is, given the right side of every plane's equation.
pub fn Corner.point(self, targets: [Integer]) -> Series {
  var numerators = List.filled(@edges.size, Integer.from_int(0))
  for edge in @edges {
    for axis, part in edge.direction {
      if not part.is_zero() {
        numerators[axis] = numerators[axis].add(part.mul(targets[edge.plane]))
      }
    }
  }

  Series { numerators, denominator: @determinant }
}

// Moves along one of the edges to a plane that crosses it.
pub fn Corner.pivot(edit self, along: Size, plane: Size, normal: Normal) {
  rate = normal.dot(@edges[along].direction)
  direction = @edges[along].direction.map(part => part.mul_int(rate.sign()))
  determinant = rate.abs()
  previous = replace(edit @determinant, determinant)

  @edges.parallel_each((_, edit edge) => {
    drift = normal.dot(edge.direction)
    for axis, edit part in edge.direction {
      part = divide_exactly(part.mul(determinant).sub(drift.mul(direction[axis])), previous)
    }
  })

  @edges[along] = Edge { plane, direction }
}
