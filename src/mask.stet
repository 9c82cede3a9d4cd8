// The sky around one spot, as a grid of cells that wraps around the compass.
import ./angles { Altitude, Bearing, Direction, bearing_of, full_circle }

pub type Obstacle = wall | branches | lamp | glare

// What stands in one part of the sky, or none if it's open.
pub type Cell = Obstacle?

// A column can't be narrower than the arcsecond that bearings are counted in.
pub type ColumnCount = Int where 1 <= it <= full_circle

// Equal columns that share the whole compass between them, clockwise from `left_edge`.
pub data Columns { left_edge: Bearing, count: ColumnCount }

// A band of sky from `floor` up to the next row's floor, or to the zenith if there's none.
pub data Row { floor: Altitude, cells: List<Cell> }

// The rows go upward from the horizon.
pub data Mask { columns: Columns, rows: List<Row> }
  where rows.size > 0
    and rows[0].floor == 0
    and every row in rows { row.cells.size == columns.count }
    and rows.is_sorted_by(row => row.floor)

pub data Position { row: Size, column: Size }

pub spec fn Columns.covers(self, column: Int, bearing: Int) -> Bool {
  turn = if bearing >= @left_edge {
    bearing - @left_edge
  } else {
    bearing + full_circle - @left_edge
  }

  column * full_circle <= turn * @count < (column + 1) * full_circle
}

// The bearing of a column's middle, rounded down.
pub spec fn Columns.middle(self, column: Int) -> Int {
  (@left_edge + (2 * column + 1) * full_circle / (2 * @count)).floor_mod(full_circle)
}

pub fn Columns.at(self, bearing: Bearing) -> Size {
  // Every bearing is in exactly one column.
  claim result < @count
  claim every column: Int { @covers(column, bearing) == (column == result) }

  bearing_of(bearing - @left_edge) * @count / full_circle
}

// Turning clockwise by the smallest step stays in a column or enters the next. The only way from
// the last column to the first is across the left edge, so a full turn visits each column once.
pub proof fn edges_join(columns: Columns, bearing: Bearing) {
  claim {
    next = bearing_of(bearing + 1)
    if next == columns.left_edge {
      columns.at(bearing) == columns.count - 1 and columns.at(next) == 0
    } else {
      0 <= columns.at(next) - columns.at(bearing) <= 1
    }
  }
}

pub spec fn Mask.row_covers(self, row: Int, altitude: Int) -> Bool {
  0 <= row < @rows.size
    and @rows[row].floor <= altitude
    and (row == @rows.size - 1 or altitude < @rows[row + 1].floor)
}

// Returns the cell that this direction passes through, or none if it's below the horizon.
pub fn Mask.position_of(self, direction: Direction) -> Position? {
  claim (result is none) == (direction.altitude < 0)
  claim if result is some(at) {
    at.column == @columns.at(direction.bearing)
      and every row: Int { @row_covers(row, direction.altitude) == (row == at.row) }
  }

  if direction.altitude < 0 { return none }
  rows_reached = @rows.partition_point(row => row.floor <= direction.altitude)
  Position { row: rows_reached - 1, column: @columns.at(direction.bearing) }
}

pub type View = clear | below_horizon | behind(Obstacle)

pub fn Mask.view(self, direction: Direction) -> View {
  claim if direction.altitude < 0 { result == :below_horizon }

  // Only the cell in that direction matters, whatever is above or below it.
  claim every row in 0..@rows.size {
    every column in 0..@columns.count {
      if @row_covers(row, direction.altitude) and @columns.covers(column, direction.bearing) {
        (result == :clear) == (@rows[row].cells[column] is none)
      }
    }
  }

  at = @position_of(direction) else return :below_horizon
  if @rows[at.row].cells[at.column] is some(obstacle) { :behind(obstacle) } else { :clear }
}
