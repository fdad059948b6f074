import ./samples { numbers, vector_of, written }

type Coefficient = Int where -9 <= it <= 9
type Divisor = Int where 1 <= it <= 6
type Slot = Int where 0 <= it < 3

test "two pivots solve two equations" {
  var corner = Corner.of_axes(2)
  corner.pivot(0, 2, vector_of([1, 1]))
  corner.pivot(1, 3, vector_of([1, -2]))
  expect written(corner.point(numbers("0 0 1 0"))) == "2/3 1/3"
}

test "a corner lies on all its planes after any pivots" (
  pivots: List<(Slot, [Coefficient; 3], i8, Divisor)>,
) {
  var corner = Corner.of_axes(3)
  var normals = List.filled_by(3, axis => Vector.unit(axis))
  var targets = numbers("1 2 3")
  for (along, coefficients, target, divisor) in pivots {
    normal = vector_of(coefficients.map(number => Int(number)))
    if normal.dot(corner.edges[along].direction.spread(3)).is_zero() { continue }
    corner.pivot(along, normals.size, normal)
    normals.push(normal)
    targets.push(Fraction.whole(target).over(Integer.from_int(divisor)))
  }

  point = corner.point(targets)
  for edge in corner.edges {
    reached = normals[edge.plane].dot(point.numerators)
    expect targets[edge.plane].compare(Fraction {
      numerator: reached,
      denominator: point.denominator,
    }) == 0
  }
}
