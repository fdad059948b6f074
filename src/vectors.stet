// Vectors of whole numbers, with a part for each hour of a response. In a long response nearly all
// of the parts are zero, so only the others are kept.
import big { Integer }
import ./fractions { divide_exactly }

pub type Vector { pub readonly parts: Map<Int, Integer> }

pub spec fn part_of(vector: Vector, axis: Int) -> Int {
  if vector.parts.get(axis) is some(part) { part.value() } else { 0 }
}

pub fn Vector.of(numbers: [Integer]) -> Vector {
  claim every axis: Int {
    part_of(result, axis) == if 0 <= axis < numbers.size { numbers[axis].value() } else { 0 }
  }

  var parts = Map<Int, Integer>()
  for axis, number in numbers {
    if not number.is_zero() { parts[axis] = number }
  }

  Vector { parts }
}

pub fn Vector.ones(dimensions: Size) -> Vector {
  Vector.of(List.filled(dimensions, Integer.from_int(1)))
}

pub fn Vector.unit(axis: Int) -> Vector {
  var parts = Map<Int, Integer>()
  parts[axis] = Integer.from_int(1)
  Vector { parts }
}

// Returns all of the parts, zeros included.
pub fn Vector.spread(self, dimensions: Size) -> List<Integer> {
  var numbers = List.filled(dimensions, Integer.from_int(0))
  for axis, part in @parts { numbers[axis] = part }
  numbers
}

// Returns the first axis whose part isn't zero.
pub fn Vector.first_axis(self) -> Int? { @parts.keys().min() }

pub fn Vector.dot(self, numbers: [Integer]) -> Integer {
  var total = Integer.from_int(0)
  for axis, part in @parts {
    if not numbers[axis].is_zero() { total = total.add(part.mul(numbers[axis])) }
  }

  total
}

pub fn Vector.times(take self, factor: Integer) -> Vector {
  require not factor.is_zero()

  for _, edit part in @parts { part = part.mul(factor) }
  self
}

// Divides by a factor that all of the parts share.
pub fn Vector.over(take self, factor: Integer) -> Vector {
  for _, edit part in @parts { part = divide_exactly(part, factor) }
  self
}

pub fn Vector.less_multiple(take self, factor: Integer, other: Vector) -> Vector {
  if factor.is_zero() { return self }
  for axis, part in other.parts {
    edit own = @parts.get_or_insert(axis, Integer.from_int(0))
    own = own.sub(factor.mul(part))
  }

  @parts.retain((_, part) => not part.is_zero())
  self
}

pub fn add_multiple(edit totals: List<Integer>, factor: Integer, vector: Vector) {
  claim totals.size == (old totals).size
  claim every at, total in totals {
    total.value() == (old totals)[at].value() + factor.value() * part_of(vector, at)
  }

  if factor.is_zero() { return }
  for axis, part in vector.parts {
    invariant every at, total in totals {
      total.value()
        == (old totals)[at].value()
          + if _rest.has(at) { 0 } else { factor.value() * part_of(vector, at) }
    }

    totals[axis] = totals[axis].add(factor.mul(part))
  }
}
