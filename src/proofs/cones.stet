part of cones

// What one wall's edge adds to one hour of the change.
spec fn share(wall: Wall, change: [Int], hour: Int) -> Int {
  part_of(wall.direction, hour) * dot(wall.normal, change)
}

spec fn term(wall: Wall, change: [Int], hour: Int, column: Int) -> Int {
  if not (0 <= column < change.size) { return 0 }
  part_of(wall.direction, hour) * part_of(wall.normal, column) * change[column]
}

// The change is a mix of the edges.
proof fn shares_add_up(walls: [Wall], change: [Int], hour: Int) {
  require 0 <= hour < change.size, is_inverse_row(walls, hour, change.size)
  claim walls.sum(wall => share(wall, change, hour)) == product(walls, hour, hour) * change[hour]

  columns = range_list(0, change.size)
  prove every wall in walls {
    share(wall, change, hour) == columns.sum(column => term(wall, change, hour, column))
  } by {
    sum_scaled(
      columns,
      part_of(wall.direction, hour),
      column => part_of(wall.normal, column) * change[column],
      column => term(wall, change, hour, column),
    )
  }

  prove every column in 0..change.size {
    product(walls, hour, column) * change[column]
      == walls.sum(wall => term(wall, change, hour, column))
  } by {
    sum_scaled(
      walls,
      change[column],
      wall => part_of(wall.direction, hour) * part_of(wall.normal, column),
      wall => term(wall, change, hour, column),
    )
  }

  sum_by_rows_or_columns(
    walls,
    columns,
    (wall, column) => term(wall, change, hour, column),
    wall => share(wall, change, hour),
    column => product(walls, hour, column) * change[column],
  )
  sum_differs_at(columns, hour, column => product(walls, hour, column) * change[column], _ => 0)
}

proof fn share_delays(wall: Wall, change: [Int], hour: Int) {
  require 0 <= hour < change.size, edge_delays(wall, change.size), allows(wall, change)
  require every earlier in 0..hour { share(wall, change, earlier) == 0 }
  claim share(wall, change, hour) <= 0
}

// No edge can add flow to the first hour that it changes, so the edges can't cancel each other.
proof fn no_share_before(walls: [Wall], change: [Int], hour: Int) {
  require is_delaying_cone(walls, change.size), every wall in walls { allows(wall, change) }
  require 0 <= hour <= change.size, every earlier in 0..hour { change[earlier] == 0 }
  claim every wall in walls {
    every earlier in 0..hour { share(wall, change, earlier) == 0 }
  }

  decreases hour

  if hour > 0 {
    last = hour - 1
    no_share_before(walls, change, last)
    prove every wall in walls { share(wall, change, last) <= 0 } by {
      share_delays(wall, change, last)
    }

    shares_add_up(walls, change, last)

    // None of the shares is positive, and they add up to zero.
    prove every wall in walls { share(wall, change, last) == 0 }
  }
}

pub proof fn only_delays(walls: [Wall], change: [Int]) {
  require is_delaying_cone(walls, change.size), every wall in walls { allows(wall, change) }
  claim delays(change)

  prove every hour in 0..change.size {
    if (every earlier in 0..hour { change[earlier] == 0 }) { change[hour] <= 0 }
  } by {
    no_share_before(walls, change, hour)
    prove every wall in walls { share(wall, change, hour) <= 0 } by {
      share_delays(wall, change, hour)
    }

    shares_add_up(walls, change, hour)
  }
}
