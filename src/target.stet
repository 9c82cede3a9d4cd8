// Finds when and where one star could have a slot in a running order.
import ./angles { Direction, degree }
import ./mask { Mask }
import ./sketch { Sketch }
import ./stars { Minutes }
import ./viewing { Period, clear_periods, runs }

// The least height for a slot, in degrees.
pub type Lowest = Int where 0 <= it <= 89, "has to be from 0 to 89"

// Why a star has no slot. The first that applies is given.
pub table Reason | words: Str {
  never_in_view  | "never in view"
  too_low        | "too low"
  too_brief      | "too brief"
  no_room        | "no room"
}

pub data Target {
  minutes: Minutes,
  windows: List<List<Period>>,  // for each spot, the periods that could hold the slot, in order
  if_left_out: Reason,
}

pub fn of(track: [Direction?], spots: [Sketch], minutes: Minutes, lowest: Lowest) -> Target {
  usable = spots.map(spot => usable_periods(spot.mask, track, lowest))
  windows = usable.map(periods => periods.filter(period => period.minutes() >= minutes))
  if_left_out: Reason = if windows.any(periods => not periods.is_empty()) {
    :no_room
  } else if usable.any(periods => not periods.is_empty()) {
    :too_brief
  } else if spots.any(spot => not clear_periods(spot.mask, track).is_empty()) {
    :too_low
  } else {
    :never_in_view
  }

  Target { minutes, windows, if_left_out }
}

// When the star is both in clear view and high enough.
fn usable_periods(mask: Mask, track: [Direction?], lowest: Lowest) -> List<Period> {
  runs(track.map(seen => {
    seen is some(direction)
      and direction.altitude >= lowest * degree
      and mask.view(direction) == :clear
  }))
}

// Whether it could have a slot on its own.
pub fn Target.is_possible(self) -> Bool { @windows.any(periods => not periods.is_empty()) }

// The first minute at which its slot could start at this spot, once the telescope is `ready` there.
pub fn Target.earliest_start(self, spot: Size, ready: Int) -> Int? {
  windows = @windows[spot]
  window = try windows.get(windows.partition_point(each => each.last + 1 - @minutes < ready))
  max(window.first, ready)
}

// The last minute at which its slot could start at this spot, and be over before the minute `end`.
pub fn Target.latest_start(self, spot: Size, end: Int) -> Int? {
  windows = @windows[spot]
  window = try windows.get(windows.partition_point(each => each.first + @minutes <= end) - 1)
  min(window.last + 1, end) - @minutes
}
