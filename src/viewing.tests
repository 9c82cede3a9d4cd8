import ./angles { degree }
import ./mask { Columns, Row }

// A wall up to 30° and branches from 60°, all the way around.
fn gazebo() -> Mask {
  Mask {
    columns: Columns { left_edge: 0, count: 1 },
    rows: [
      Row { floor: 0, cells: [some(:wall)] },
      Row { floor: 30 * degree, cells: [none] },
      Row { floor: 60 * degree, cells: [some(:branches)] },
    ],
  }
}

fn track_of(altitudes: List<Int?>) -> List<Direction?> {
  altitudes.map(seen => seen.map(altitude => Direction { bearing: 0, altitude: altitude * degree }))
}

test "a star is seen beneath an overhang on its way up, and again on its way down" {
  expect clear_periods(gazebo(), track_of([-1, 29, 30, 59, 60, 59, 29, -1]))
    == [Period { first: 2, last: 3 }, Period { first: 5, last: 5 }]
}

test "periods can touch both ends of the night, and an unwatched minute divides them" {
  expect clear_periods(gazebo(), track_of([45, none, 45, 45]))
    == [Period { first: 0, last: 0 }, Period { first: 2, last: 3 }]
  expect clear_periods(gazebo(), []) == []
}
