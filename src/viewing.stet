// Finds when a star is in clear view from a spot.
import ./angles { Direction }
import ./mask { Mask }
import ./period { Period, is_listed, runs, total_minutes }

// Whether the minute is watched, and the mask's cell in the star's direction is the one described.
spec fn is_in_cell(mask: Mask, seen: Direction?, row: Int, column: Int) -> Bool {
  seen is some(direction)
    and mask.row_covers(row, direction.altitude)
    and mask.columns.covers(column, direction.bearing)
}

// How many of the watched minutes the star spends in open sky.
pub spec fn clear_minutes(mask: Mask, track: [Direction?]) -> Int {
  track.count(seen => seen is some(direction) and mask.view(direction) == :clear)
}

pub fn clear_periods(mask: Mask, track: [Direction?]) -> List<Period> {
  // No period has a minute that's unwatched, or when the star is below the horizon.
  claim every period in result {
    period.last < track.size and every minute in period.first..=period.last {
      track[minute] is some(direction) and direction.altitude >= 0
    }
  }

  // A minute is listed exactly when the star's own cell is open, whatever is above or below it.
  claim every minute in 0..track.size {
    every row in 0..mask.rows.size {
      every column in 0..mask.columns.count {
        if is_in_cell(mask, track[minute], row, column) {
          is_listed(result, minute) == (mask.rows[row].cells[column] is none)
        }
      }
    }
  }

  // The periods are in order, and none is split in two.
  claim every i in 1..result.size { result[i - 1].last + 1 < result[i].first }

  claim total_minutes(result) == clear_minutes(mask, track)

  runs(track.map(seen => is_in_view(mask, seen)))
}

// Whether the minute is watched, and the star is in clear view then.
pub fn is_in_view(mask: Mask, seen: Direction?) -> Bool {
  seen is some(direction) and mask.view(direction) == :clear
}
