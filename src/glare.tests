import ./angles { degree }
import ./drawing { Patch }
import ./mask { Columns, Obstacle }

type RowIndex = Int where 0 <= it < 9
type ColumnIndex = Int where 0 <= it < 36

const scale = Scale { rise: 10, run: 1 }

// Cells of 10° by 10°.
fn sky_with(lamps: [(RowIndex, ColumnIndex)], walls: [(RowIndex, ColumnIndex)]) -> Mask {
  var rows =
    List.filled_by(9, row => Row { floor: row * 10 * degree, cells: List.filled(36, none) })
  for (row, column) in walls { rows[row].cells[column] = some(:wall) }
  for (row, column) in lamps { rows[row].cells[column] = some(:lamp) }
  Mask { columns: Columns { left_edge: 0, count: 36 }, rows }
}

fn glaring(mask: Mask) -> List<(Int, Int)> {
  var found = List<(Int, Int)>()
  for row, band in mask.rows {
    for column, cell in band.cells {
      if cell is some(:glare) { found.push((row, column)) }
    }
  }

  found
}

test "glare crosses the edge of the panorama, and leaves a wall a wall" {
  var mask = sky_with([(1, 0)], [(0, 0)])
  spread(edit mask, scale, 10)
  expect glaring(mask) == [(0, 1), (0, 35), (1, 1), (1, 35), (2, 0), (2, 1), (2, 35)]
}

test "a lamp overhead dazzles every bearing" {
  var mask = sky_with([(8, 4)], [])
  spread(edit mask, scale, 10)
  expect glaring(mask).count(((row, _)) => row == 8) == 35
}

// The lamp is at 75°. On the far side, the top row is nearest to it at the zenith, 15° away.
test "glare goes over the zenith only if that's nearer than the radius" {
  (radius, far_side) = each((15, none), (16, some(Obstacle.glare)))
  var mask = sky_with([(7, 0)], [])
  spread(edit mask, scale, Radius(radius))
  expect mask.rows[8].cells[18] == far_side
  expect mask.rows[7].cells[18] is none
}

test "a radius of 0 dazzles nothing, even where the cells meet at the zenith" {
  var mask = sky_with([(8, 4)], [])
  mask.rows.push(Row { floor: 90 * degree, cells: [some(:lamp)] + List.filled(35, none) })
  spread(edit mask, scale, 0)
  expect glaring(mask).is_empty()
}

test "glare matches a model that measures from each lamp to each cell" (
  lamps: List<(RowIndex, ColumnIndex)>,
  walls: List<(RowIndex, ColumnIndex)>,
  radius: Radius,
) {
  drawn = sky_with(lamps, walls)
  var mask = copy drawn
  spread(edit mask, scale, radius)
  for row in 0..9 {
    for column in 0..36 {
      was = drawn.rows[row].cells[column]
      floor = F64(row * 10)
      cell = Patch { left: F64(column * 10), width: 10.0, floor, ceiling: floor + 10.0 }
      is_near = lamps.any(
        lamp => cell.is_in_glare((F64(lamp.1 * 10 + 5), F64(lamp.0 * 10 + 5)), F64(radius))
      )

      expect mask.rows[row].cells[column]
        == if was is none and is_near { some(:glare) } else { was }
    }
  }
}
