// The sky around a lamp, where it's too bright to see a star.
import ./angles { radians, right_angle }
import ./mask { Cell, Mask, Row }

// In degrees, measured across the sky and not across the page.
pub type Radius = Int where 0 <= it <= 180

pub const default_radius: Radius = 10

// Whether a cell is still what was drawn, apart from glare in open sky.
pub spec fn is_kept(cell: Cell, drawn: Cell) -> Bool {
  cell == drawn or (drawn is none and cell is some(:glare))
}

spec fn is_row_kept(row: Row, drawn: Row) -> Bool {
  row.floor == drawn.floor
    and row.cells.size == drawn.cells.size
    and every column, cell in row.cells { is_kept(cell, drawn.cells[column]) }
}

pub spec fn has_lamp(mask: Mask) -> Bool {
  any row in mask.rows {
    any cell in row.cells { cell is some(:lamp) }
  }
}

// Marks each open cell whose middle is within `radius` of the middle of a lamp's cell.
pub fn spread(edit mask: Mask, radius: Radius) {
  // Glare never moves a cell or opens one, and there's none without a lamp.
  claim mask.columns == old mask.columns and mask.rows.size == old mask.rows.size
  claim every row in 0..mask.rows.size { is_row_kept(mask.rows[row], (old mask).rows[row]) }
  claim has_lamp(old mask) or mask == old mask

  dazzled = find_dazzled(mask, radius)
  for row in 0..mask.rows.size {
    for column in 0..mask.columns.count {
      if dazzled[row][column] and mask.rows[row].cells[column] is none {
        mask.rows[row].cells[column] = some(:glare)
      }
    }
  }
}

fn find_dazzled(mask: Mask, radius: Radius) -> List<List<Bool>> {
  claim has_lamp(mask) or every row in result {
    every is_dazzled in row { not is_dazzled }
  }

  count = mask.columns.count
  var dazzled = List.filled(mask.rows.size, List.filled(count, false))
  for lamp_row in 0..mask.rows.size {
    // Until a lamp is found, nothing is dazzled.
    invariant has_lamp(mask) or dazzled == List.filled(mask.rows.size, List.filled(count, false))

    lamps = lamp_columns(mask.rows[lamp_row].cells)
    if lamps.is_empty() { continue }

    for row in 0..mask.rows.size {
      reach = reach_in_columns(mask, lamp_row, row, radius) else continue
      dazzle(edit dazzled[row], lamps, reach)
    }
  }

  dazzled
}

// Marks `reach` columns on each side of the lamps, which are in order. Each lamp goes on from where
// the one before stopped, so that a crowd of them takes no longer than the row is wide.
fn dazzle(edit row: List<Bool>, lamps: [Int], reach: Int) {
  var next = -reach
  for lamp in lamps {
    for column in max(next, lamp - reach)..lamp + reach + 1 {
      row[column.floor_mod(row.size)] = true
    }

    next = lamp + reach + 1
  }
}

fn lamp_columns(cells: [Cell]) -> List<Int> {
  claim result.is_empty() or any cell in cells { cell is some(:lamp) }

  var columns = List<Int>()
  for column, cell in cells {
    if cell is some(:lamp) { columns.push(column) }
  }

  columns
}

// Returns how many columns to each side of a lamp are dazzled in `row`, or none if that row is out
// of reach. Columns narrow toward the zenith, so the same radius spans more of them there.
fn reach_in_columns(mask: Mask, lamp_row: Int, row: Int, radius: Radius) -> Int? {
  lamp_altitude = middle_of_row(mask, lamp_row)
  altitude = middle_of_row(mask, row)

  // The slack keeps a cell that's exactly `radius` away from falling outside by a rounding error.
  least_cosine = F64(radius).to_radians().cos() - 1e-12

  var reach: Int? = none
  for step in 0..=mask.columns.count / 2 {
    turn = (360.0 * F64(step) / F64(mask.columns.count)).to_radians()
    cosine =
      lamp_altitude.sin() * altitude.sin() + lamp_altitude.cos() * altitude.cos() * turn.cos()
    if cosine < least_cosine { break }
    reach = step
  }

  reach
}

fn middle_of_row(mask: Mask, row: Int) -> F64 {
  ceiling = mask.rows.get(row + 1)?.floor else right_angle
  radians(mask.rows[row].floor + ceiling) / 2.0
}
