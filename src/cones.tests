import ./samples { vector_of }

fn wall(normal: [Int], side: Side, direction: [Int]) -> Wall {
  Wall { normal: vector_of(normal), side, direction: vector_of(direction) }
}

// The volume of a response of two hours can't change.
fn volume() -> Wall { wall([1, 1], 0, [1, 0]) }

test "a second hour that can only gain flow delays the response" {
  expect check([volume(), wall([0, 1], each(0, 1), [-1, 1])], 2)
  expect not check([volume(), wall([0, 1], -1, [-1, 1])], 2)
}

test "edges that aren't the inverse of the normals show nothing" {
  expect not check([volume()], 2)
  expect not check([volume(), wall([0, 1], 1, [-2, 1])], 2)
  expect not check([volume(), wall([0, 1], 0, [-1, 0])], 2)
  expect not check([wall([1, 1], 0, [-1, 0]), wall([0, 1], -1, [1, -1])], 2)
}
