import ./samples { integers, written }

type Coefficient = Int where -9 <= it <= 9
type Slot = Int where 0 <= it < 3

test "two pivots solve two equations" {
  var corner = Corner.of_axes(2)
  corner.pivot(0, 2, Vector.of(integers([1, 1])))
  corner.pivot(1, 3, Vector.of(integers([1, -2])))
  expect written(corner.point(integers([0, 0, 1, 0]))) == "2/3 1/3"
}

test "a corner lies on all its planes after any pivots" (
  pivots: List<(Slot, [Coefficient; 3], i8)>,
) {
  var corner = Corner.of_axes(3)
  var normals = List.filled_by(3, axis => Vector.unit(axis))
  var targets = integers([1, 2, 3])
  for (along, coefficients, target) in pivots {
    normal = Vector.of(coefficients.map(number => Integer.from_int(number)))
    if normal.dot(corner.edges[along].direction.spread(3)).is_zero() { continue }
    corner.pivot(along, normals.size, normal)
    normals.push(normal)
    targets.push(Integer.from_int(target))
  }

  point = corner.point(targets)
  for edge in corner.edges {
    expect normals[edge.plane].dot(point.numerators) == targets[edge.plane].mul(point.denominator)
  }
}
