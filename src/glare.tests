import ./angles { degree }
import ./mask { Columns }

type RowIndex = Int where 0 <= it < 9
type ColumnIndex = Int where 0 <= it < 36

// Cells of 10° by 10°.
fn sky_with(lamps: [(RowIndex, ColumnIndex)], walls: [(RowIndex, ColumnIndex)]) -> Mask {
  var rows =
    List.filled_by(9, row => Row { floor: row * 10 * degree, cells: List.filled(36, none) })
  for (row, column) in walls { rows[row].cells[column] = some(:wall) }
  for (row, column) in lamps { rows[row].cells[column] = some(:lamp) }
  Mask { columns: Columns { left_edge: 0, count: 36 }, rows }
}

fn glaring(mask: Mask) -> List<(Int, Int)> {
  var found = List<(Int, Int)>()
  for row, band in mask.rows {
    for column, cell in band.cells {
      if cell is some(:glare) { found.push((row, column)) }
    }
  }

  found
}

test "glare crosses the edge of the panorama, and leaves a wall a wall" {
  var mask = sky_with([(1, 0)], [(0, 0)])
  spread(edit mask, 10)
  expect glaring(mask) == [(1, 1), (1, 35), (2, 0)]
}

test "a lamp overhead dazzles every bearing" {
  var mask = sky_with([(8, 4)], [])
  spread(edit mask, 10)
  expect glaring(mask).count(((row, _)) => row == 8) == 35
}

// The angle between two cells, from the straight line between their points on a unit sphere.
fn degrees_apart(a: (Int, Int), b: (Int, Int)) -> F64 {
  (p, q) = (point(a), point(b))
  chord = (p.0 - q.0).hypot(p.1 - q.1).hypot(p.2 - q.2)
  2.0 * (chord / 2.0).asin().to_degrees()
}

fn point(cell: (Int, Int)) -> (F64, F64, F64) {
  up = F64(cell.0 * 10 + 5).to_radians()
  around = F64(cell.1 * 10 + 5).to_radians()
  (up.cos() * around.cos(), up.cos() * around.sin(), up.sin())
}

test "glare matches a model that measures from each lamp to each cell" (
  lamps: List<(RowIndex, ColumnIndex)>,
  walls: List<(RowIndex, ColumnIndex)>,
  radius: Radius,
) {
  drawn = sky_with(lamps, walls)
  var mask = copy drawn
  spread(edit mask, radius)
  for row in 0..9 {
    for column in 0..36 {
      was = drawn.rows[row].cells[column]
      is_near =
        lamps.any(lamp => degrees_apart((lamp.0, lamp.1), (row, column)) < F64(radius) + 1e-7)
      expect mask.rows[row].cells[column]
        == if was is none and is_near { some(:glare) } else { was }
    }
  }
}
