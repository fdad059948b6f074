import ./samples { integers, vector_of }

type Part = Int where -2 <= it <= 2

test "the first axis is the lowest that isn't zero, whenever its part was added" {
  changed = vector_of([0, 0, 4, 6]).less_multiple(Integer.from_int(2), vector_of([0, 1, 2, 0]))
  expect changed.first_axis() == 1
  expect vector_of([0, 0]).first_axis() is none
}

test "arithmetic goes part by part, and keeps no zeros" (a: [Part; 4], b: [Part; 4], factor: Part) {
  three = Integer.from_int(3)
  result = vector_of(a.map(part => Int(part)))
    .times(three)
    .less_multiple(three.mul_int(factor), vector_of(b.map(part => Int(part))))
    .over(three)

  expected = List.filled_by(4, axis => a[axis] - factor * b[axis])
  expect result.spread(4) == integers(expected)
  expect result.parts.size == expected.count(part => part != 0)
}
