// Shows that no change to a response, among those that some walls allow, makes it earlier.
//
// If the walls' edges are the inverse of their normals, every change is a mix of the edges, and the
// walls say which way each edge can be followed. So it's enough to look at the edges one by one.
import big { Integer }
import ./fractions { sign_follows_value }
import ./vectors { Vector, add_multiple, part_of }

part proofs/cones

pub type Side = Int where -1 <= it <= 1

// A change's dot product with `normal` is zero if `side` is 0, and otherwise zero or of that sign.
// `direction` is that of the wall's edge, which leaves this wall and stays on the others.
pub data Wall { normal: Vector, side: Side, direction: Vector }

pub spec fn dot(normal: Vector, change: [Int]) -> Int {
  range_list(0, change.size).sum(hour => part_of(normal, hour) * change[hour])
}

pub spec fn allows(wall: Wall, change: [Int]) -> Bool {
  if wall.side == 0 {
    dot(wall.normal, change) == 0
  } else {
    wall.side * dot(wall.normal, change) >= 0
  }
}

// The first hour that changes, if any does, loses flow.
pub spec fn delays(change: [Int]) -> Bool {
  every hour in 0..change.size {
    if (every earlier in 0..hour { change[earlier] == 0 }) { change[hour] <= 0 }
  }
}

spec fn edge_delays(wall: Wall, hours: Int) -> Bool {
  every hour in 0..hours {
    if (every earlier in 0..hour { part_of(wall.direction, earlier) == 0 }) {
      wall.side * part_of(wall.direction, hour) <= 0
    }
  }
}

// One cell of the edges' matrix times the normals' matrix.
spec fn product(walls: [Wall], row: Int, column: Int) -> Int {
  walls.sum(wall => part_of(wall.direction, row) * part_of(wall.normal, column))
}

spec fn is_inverse_row(walls: [Wall], row: Int, hours: Int) -> Bool {
  every column in 0..hours {
    if column == row { product(walls, row, column) > 0 } else { product(walls, row, column) == 0 }
  }
}

pub spec fn is_delaying_cone(walls: [Wall], hours: Int) -> Bool {
  (every wall in walls { edge_delays(wall, hours) })
    and every row in 0..hours { is_inverse_row(walls, row, hours) }
}

fn check_edge(wall: Wall, hours: Size) -> Bool {
  claim if result { edge_delays(wall, hours) }

  for hour in 0..hours {
    part = wall.direction.parts.get(hour) else continue
    if not part.is_zero() { return wall.side * part.sign() <= 0 }
  }

  true
}

fn check_row(walls: [Wall], row: Size, hours: Size) -> Bool {
  claim result == is_inverse_row(walls, row, hours)

  var cells = List.filled(hours, Integer.from_int(0))
  for at, wall in walls {
    invariant every column, cell in cells { cell.value() == product(walls[..at], row, column) }

    if wall.direction.parts.get(row) is some(part) { add_multiple(edit cells, part, wall.normal) }
  }

  for column, cell in cells {
    proof sign_follows_value(cell)
    if cell.sign() != (if column == row { 1 } else { 0 }) { return false }
  }

  true
}

// Returns true only if every change that the walls allow delays the response, by `only_delays`.
pub fn check(walls: [Wall], hours: Size) -> Bool {
  claim if result { is_delaying_cone(walls, hours) }

  walls.all(wall => check_edge(wall, hours))
    and every row in 0..hours { check_row(walls, row, hours) }
}
