import ./angles { degree, right_angle }

// Four columns centered on north, east, south and west. The north has a wall, a gap and branches.
fn porch() -> Mask {
  Mask {
    columns: Columns { left_edge: 315 * degree, count: 4 },
    rows: [
      Row { floor: 0, cells: [some(:wall), none, none, some(:lamp)] },
      Row { floor: 30 * degree, cells: [none, none, none, none] },
      Row { floor: 60 * degree, cells: [some(:branches), none, none, none] },
    ],
  }
}

fn look(bearing: Bearing, altitude: Altitude) -> View {
  porch().view(Direction { bearing, altitude })
}

test "the gap between a wall and an overhang is open from edge to edge" {
  expect look(0, 30 * degree - 1) == :behind(:wall)
  expect look(0, 30 * degree) == :clear
  expect look(0, 60 * degree - 1) == :clear
  expect look(0, 60 * degree) == :behind(:branches)
  expect look(0, right_angle) == :behind(:branches)
}

test "an open column ends at the horizon" {
  expect look(90 * degree, 0) == :clear
  expect look(90 * degree, -1) == :below_horizon
}

test "the last column meets the first, and north is no edge" {
  expect look(315 * degree - 1, 0) == :behind(:lamp)
  expect look(315 * degree, 0) == :behind(:wall)
  expect look(full_circle - 1, 0) == :behind(:wall)
  expect look(45 * degree - 1, 0) == :behind(:wall)
  expect look(45 * degree, 0) == :clear
}
