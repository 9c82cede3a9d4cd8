// Finds when and where one star could have a slot in a running order.
import ./angles { Direction, degree }
import ./mask { Mask }
import ./sketch { Sketch }
import ./stars { Minutes }
import ./viewing { Period, clear_periods, runs }

// The least height for a slot, in degrees.
pub type Lowest = Int where 0 <= it <= 89, "has to be from 0 to 89"

// Why a star has no slot. The first that applies is given.
pub table Reason | words: Str {
  never_in_view  | "never in view"
  too_low        | "too low"
  too_brief      | "too brief"
  no_room        | "no room"
}

pub data Target {
  minutes: Minutes,
  windows: List<List<Period>>,  // for each spot, the periods that could hold the slot, in order
  if_left_out: Reason,
  has_set_time: Bool = false,
}
  where every periods in windows {
    every window in periods { window.last - window.first + 1 >= minutes }
  }

// Whether the minute is watched, and the star is in clear view and at least this many degrees high.
pub spec fn is_usable(mask: Mask, seen: Direction?, lowest: Int) -> Bool {
  seen is some(direction) and mask.view(direction) == :clear and direction.altitude >= lowest * 3600
}

// Whether some spot could give the star its slot, if it had the night to itself.
pub spec fn fits_alone(
  track: [Direction?],
  spots: [Sketch],
  minutes: Int,
  lowest: Int,
  at: Size?,
) -> Bool {
  any spot in spots {
    any first in 0..=track.size - minutes {
      (at is none or at == first)
        and every minute in first..first + minutes { is_usable(spot.mask, track[minute], lowest) }
    }
  }
}

// Whether the minutes from `first` to `last` are all in one of the windows at this spot.
pub spec fn Target.allows(self, spot: Int, first: Int, last: Int) -> Bool {
  0 <= spot < @windows.size
    and any window in @windows[spot] { window.first <= first and last <= window.last }
}

// `at` is the minute when its slot has to start, if it has a set time.
pub fn of(
  track: [Direction?],
  spots: [Sketch],
  minutes: Minutes,
  lowest: Lowest,
  at: Size? = none,
) -> Target {
  claim result.minutes == minutes and result.windows.size == spots.size
  claim every spot, periods in result.windows {
    every window in periods {
      window.last < track.size and every minute in window.first..=window.last {
        is_usable(spots[spot].mask, track[minute], lowest)
      }
    }
  }

  claim if at is some(minute) {
    every periods in result.windows {
      every window in periods {
        window.first == minute and window.last == minute + minutes - 1
      }
    }
  }

  claim if result.if_left_out == :no_room { fits_alone(track, spots, minutes, lowest, at) }

  usable = spots.map(spot => usable_periods(spot.mask, track, lowest))
  windows = usable.map(periods => periods.filter(period => period.minutes() >= minutes))
  if_left_out: Reason = if windows.any(periods => not periods.is_empty()) {
    :no_room
  } else if usable.any(periods => not periods.is_empty()) {
    :too_brief
  } else if spots.any(spot => not clear_periods(spot.mask, track).is_empty()) {
    :too_low
  } else {
    :never_in_view
  }

  first = at else return Target { minutes, windows, if_left_out }
  slot = Period { first, last: first + minutes - 1 }
  set_windows = windows.map(periods => narrowed(periods, slot))
  Target { minutes, windows: set_windows, if_left_out, has_set_time: true }
}

// A set time leaves a spot one window at most, which is the slot itself.
fn narrowed(windows: [Period], slot: Period) -> List<Period> {
  is_held = windows.any(window => window.first <= slot.first and slot.last <= window.last)
  if is_held { [slot] } else { [] }
}

// When the star is both in clear view and high enough.
fn usable_periods(mask: Mask, track: [Direction?], lowest: Lowest) -> List<Period> {
  claim every period in result {
    period.last < track.size
      and every minute in period.first..=period.last { is_usable(mask, track[minute], lowest) }
  }

  runs(track.map(seen => {
    seen is some(direction)
      and direction.altitude >= lowest * degree
      and mask.view(direction) == :clear
  }))
}

// Whether it could have a slot on its own.
pub fn Target.is_possible(self) -> Bool { @windows.any(periods => not periods.is_empty()) }

// The first minute at which its slot could start at this spot, once the telescope is `ready` there.
pub fn Target.earliest_start(self, spot: Size, ready: Int) -> Int? {
  claim if result is some(first) {
    first >= ready and @allows(spot, first, first + @minutes - 1)
  }

  windows = @windows[spot]
  window = try windows.get(windows.partition_point(each => each.last + 1 - @minutes < ready))
  max(window.first, ready)
}

// The last minute at which its slot could start at this spot, and be over before the minute `end`.
pub fn Target.latest_start(self, spot: Size, end: Int) -> Int? {
  windows = @windows[spot]
  window = try windows.get(windows.partition_point(each => each.first + @minutes <= end) - 1)
  min(window.last + 1, end) - @minutes
}
