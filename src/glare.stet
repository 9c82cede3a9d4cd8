// The sky around a lamp, where it's too bright to see a star.
import ./axes { Scale }
import ./mask { Cell, ColumnCount, Mask, Row }

// In degrees, measured across the sky and not across the page.
pub type Radius = Int where 0 <= it <= 180

pub const default_radius: Radius = 10

// Whether a cell is still what was drawn, apart from glare in open sky.
pub spec fn is_kept(cell: Cell, drawn: Cell) -> Bool {
  cell == drawn or (drawn is none and cell is some(:glare))
}

pub spec fn is_row_kept(row: Row, drawn: Row) -> Bool {
  row.floor == drawn.floor
    and row.cells.size == drawn.cells.size
    and every column, cell in row.cells { is_kept(cell, drawn.cells[column]) }
}

pub spec fn has_lamp(mask: Mask) -> Bool {
  any row in mask.rows {
    any cell in row.cells { cell is some(:lamp) }
  }
}

// Whether `column` is within `reach` of the lamp's, in a turn of `count` columns.
spec fn is_beside(column: Int, lamp: Int, reach: Int, count: Int) -> Bool {
  count > 0 and any near in lamp - reach..lamp + reach + 1 { near.floor_mod(count) == column }
}

spec fn is_in_reach(mask: Mask, scale: Scale, radius: Radius, row: Int, column: Int) -> Bool {
  any lamp_row, band in mask.rows {
    reach_in_columns(mask.columns.count, scale, lamp_row, row, radius) is some(reach)
      and any lamp, cell in band.cells {
        cell is some(:lamp) and is_beside(column, lamp, reach, mask.columns.count)
      }
  }
}

// Marks each open cell that has any part nearer than `radius` to the middle of a lamp's cell.
// `scale` is the one that the mask's rows were drawn to.
pub fn spread(edit mask: Mask, scale: Scale, radius: Radius) {
  // Glare never moves a cell or opens one, and there's none without a lamp.
  claim mask.columns == old mask.columns and mask.rows.size == old mask.rows.size
  claim every row in 0..mask.rows.size { is_row_kept(mask.rows[row], (old mask).rows[row]) }
  claim has_lamp(old mask) or mask == old mask

  // Nothing in any lamp's reach is left open, even across the panorama's edges.
  claim every lamp_row, band in (old mask).rows {
    every lamp, cell in band.cells {
      every row in 0..mask.rows.size {
        if cell is some(:lamp)
            and reach_in_columns(mask.columns.count, scale, lamp_row, row, radius) is some(reach) {
          every column in lamp - reach..lamp + reach + 1 {
            mask.rows[row].cells[column.floor_mod(mask.columns.count)] is not none
          }
        }
      }
    }
  }

  // A cell that's in no lamp's reach stays as it was.
  claim every row, band in mask.rows {
    every column, cell in band.cells {
      cell == (old mask).rows[row].cells[column]
        or is_in_reach(old mask, scale, radius, row, column)
    }
  }

  dazzled = find_dazzled(mask, scale, radius)
  for row in 0..mask.rows.size {
    invariant every done in 0..row { is_covered(mask.rows[done].cells, dazzled[done]) }

    cover(edit mask.rows[row].cells, dazzled[row])
  }
}

spec fn is_covered(cells: [Cell], dazzled: [Bool]) -> Bool {
  cells.size <= dazzled.size and every column, cell in cells {
    if dazzled[column] { cell is not none }
  }
}

fn cover(edit cells: [Cell], dazzled: [Bool]) {
  require cells.size == dazzled.size
  claim is_covered(cells, dazzled)
  claim every column, cell in cells { is_kept(cell, (old cells)[column]) }
  claim every column, cell in cells { dazzled[column] or cell == (old cells)[column] }

  for column in 0..cells.size {
    if dazzled[column] and cells[column] is none { cells[column] = some(:glare) }
  }
}

// Whether each lamp among `cells` has dazzled `reach` columns on each side of its own.
spec fn is_lit(dazzled: [Bool], cells: [Cell], reach: Int?) -> Bool {
  dazzled.size == cells.size and every lamp, cell in cells {
    if cell is some(:lamp) and reach is some(columns) {
      every column in lamp - columns..lamp + columns + 1 { dazzled[column.floor_mod(cells.size)] }
    }
  }
}

spec fn is_all_in_reach(dazzled: [List<Bool>], mask: Mask, scale: Scale, radius: Radius) -> Bool {
  every row, lit in dazzled {
    every column, is_dazzled in lit {
      if is_dazzled { is_in_reach(mask, scale, radius, row, column) }
    }
  }
}

fn find_dazzled(mask: Mask, scale: Scale, radius: Radius) -> List<List<Bool>> {
  claim has_lamp(mask) or every row in result {
    every is_dazzled in row { not is_dazzled }
  }

  claim result.size == mask.rows.size
  claim every row, dazzled in result {
    every lamp_row, band in mask.rows {
      is_lit(
        dazzled,
        band.cells,
        reach_in_columns(mask.columns.count, scale, lamp_row, row, radius),
      )
    }
  }

  claim is_all_in_reach(result, mask, scale, radius)

  count = mask.columns.count
  var dazzled = List.filled(mask.rows.size, List.filled(count, false))
  for lamp_row in 0..mask.rows.size {
    // Until a lamp is found, nothing is dazzled.
    invariant has_lamp(mask) or dazzled == List.filled(mask.rows.size, List.filled(count, false))

    // Each earlier row of lamps has lit its whole reach. Without this, the proof is a long search.
    invariant every row, lit in dazzled {
      lit.size == count and every done in 0..lamp_row {
        is_lit(lit, mask.rows[done].cells, reach_in_columns(count, scale, done, row, radius))
      }
    }

    lamps = lamp_columns(mask.rows[lamp_row].cells)
    if lamps.is_empty() { continue }

    for row in 0..mask.rows.size {
      invariant is_all_in_reach(dazzled, mask, scale, radius)
      invariant every other, lit in dazzled {
        lit.size == count and every done in 0..if other < row { lamp_row + 1 } else { lamp_row } {
          is_lit(lit, mask.rows[done].cells, reach_in_columns(count, scale, done, other, radius))
        }
      }

      reach = reach_in_columns(count, scale, lamp_row, row, radius) else continue
      dazzle(edit dazzled[row], lamps, reach)
    }
  }

  dazzled
}

// Marks `reach` columns on each side of the lamps, which are in order. Each lamp goes on from where
// the one before stopped, so that a crowd of them takes no longer than the row is wide.
fn dazzle(edit row: List<Bool>, lamps: [Int], reach: Int) {
  proved require lamps.is_sorted() and every lamp in lamps { 0 <= lamp < row.size }

  claim row.size == old row.size
  claim every column, was_dazzled in old row {
    if was_dazzled { row[column] }
  }

  claim every lamp in lamps {
    every column in lamp - reach..lamp + reach + 1 { row[column.floor_mod(row.size)] }
  }

  claim every column, is_dazzled in row {
    if is_dazzled {
      (old row)[column] or any lamp in lamps { is_beside(column, lamp, reach, row.size) }
    }
  }

  var next = -reach
  for done, lamp in lamps {
    invariant next == if done == 0 { -reach } else { lamps[done - 1] + reach + 1 }

    for column in max(next, lamp - reach)..lamp + reach + 1 {
      row[column.floor_mod(row.size)] = true
    }

    next = lamp + reach + 1
  }
}

fn lamp_columns(cells: [Cell]) -> List<Int> {
  claim result.is_sorted()
  claim every column in result { 0 <= column < cells.size and cells[column] is some(:lamp) }
  claim every column, cell in cells {
    if cell is some(:lamp) { result.has(column) }
  }

  var columns = List<Int>()
  for column, cell in cells {
    if cell is some(:lamp) { columns.push(column) }
  }

  columns
}

// Returns how many columns to each side of a lamp are dazzled in `row`, or none if that row is out
// of reach. Columns narrow toward the zenith, so the same radius spans more of them there.
fn reach_in_columns(
  count: ColumnCount,
  scale: Scale,
  lamp_row: Int,
  row: Int,
  radius: Radius,
) -> Int? {
  (lamp_floor, lamp_ceiling) = scale.edges(lamp_row)
  lamp = (lamp_floor + lamp_ceiling) / 2.0
  (floor, ceiling) = scale.edges(row)

  // Most rows are too far above or below, and a fine sketch has millions of pairs of them.
  rim = F64(radius).to_radians()
  if max(floor - lamp, lamp - ceiling) > rim { return none }

  // The slack keeps a cell that's exactly `radius` away from falling inside by a rounding error.
  rim_cosine = rim.cos() + 1e-12

  reached = (count / 2 + 1).partition_point(step => {
    // The lamp is in the middle of its column, so the next one begins half a column away.
    turn = (360.0 * max(F64(step) - 0.5, 0.0) / F64(count)).to_radians()
    nearest_cosine(lamp, turn, floor, ceiling) > rim_cosine
  })

  if reached == 0 { none } else { reached - 1 }
}

// The cosine of the angle from a lamp at this altitude to the nearest point between `floor` and
// `ceiling`, at a bearing that's `turn` from its own. All are in radians.
fn nearest_cosine(lamp: F64, turn: F64, floor: F64, ceiling: F64) -> F64 {
  (up, ahead) = (lamp.sin(), lamp.cos() * turn.cos())

  // Bearings draw together toward the zenith, so another is nearest higher up than the lamp.
  altitude = up.atan2(ahead).clamp(floor, ceiling)
  up * altitude.sin() + ahead * altitude.cos()
}
