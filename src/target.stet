// Finds when and where one star could have a slot in a running order.
import ./angles { Direction, degree }
import ./mask { Mask }
import ./period { Minutes, Period, runs }
import ./sketch { Sketch }
import ./viewing { clear_periods }

// The least height for a slot, in degrees.
pub type Lowest = Int where 0 <= it <= 89, "has to be from 0 to 89"

// Why a star has no slot. The first that applies is given.
pub table Reason  | words: Str {
  never_in_view   | "never in view"
  too_low         | "too low"
  too_brief       | "too brief"
  outside_hours   | "its time is outside the hours"
  hidden_at_time  | "hidden at its time"
  too_low_at_time | "too low at its time"
  no_room         | "no room"
}

pub data Target {
  minutes: Minutes,
  windows: List<List<Period>>,  // for each spot, the periods that could hold the slot, in order
  if_left_out: Reason,
  has_set_time: Bool = false,
}
  where every periods in windows {
    every window in periods { window.last - window.first + 1 >= minutes }
  }

// Whether the minute is watched, and the star is in clear view and at least this many degrees high.
pub spec fn is_usable(mask: Mask, seen: Direction?, lowest: Int) -> Bool {
  seen is some(direction) and mask.view(direction) == :clear and direction.altitude >= lowest * 3600
}

spec fn is_usable_for(
  mask: Mask,
  track: [Direction?],
  first: Int,
  minutes: Int,
  lowest: Int,
) -> Bool {
  0 <= first
    and first + minutes <= track.size
    and every minute in first..first + minutes { is_usable(mask, track[minute], lowest) }
}

// Whether some spot could give the star its slot, if it had the night to itself.
pub spec fn fits_alone(
  track: [Direction?],
  spots: [Sketch],
  minutes: Int,
  lowest: Int,
  at: Size?,
) -> Bool {
  any spot in spots {
    any first in 0..=track.size - minutes {
      (at is none or at == first) and is_usable_for(spot.mask, track, first, minutes, lowest)
    }
  }
}

// Whether the minutes from `first` to `last` are all in one of the windows at this spot.
pub spec fn Target.allows(self, spot: Int, first: Int, last: Int) -> Bool {
  0 <= spot < @windows.size
    and any window in @windows[spot] { window.first <= first and last <= window.last }
}

// `at` is the minute when its slot has to start, if it has a set time.
pub fn of(
  track: [Direction?],
  spots: [Sketch],
  minutes: Minutes,
  lowest: Lowest,
  at: Size? = none,
) -> Target {
  claim result.minutes == minutes and result.windows.size == spots.size
  claim every spot, periods in result.windows {
    every window in periods {
      window.last < track.size and every minute in window.first..=window.last {
        is_usable(spots[spot].mask, track[minute], lowest)
      }
    }
  }

  claim if at is some(minute) {
    every periods in result.windows {
      every window in periods {
        window.first == minute and window.last == minute + minutes - 1
      }
    }
  }

  claim (result.if_left_out == :no_room) == result.is_possible()
  claim if result.is_possible() { fits_alone(track, spots, minutes, lowest, at) } by {
    window_fits(result, track, spots, lowest, at)
  }

  usable = spots.map(spot => usable_periods(spot.mask, track, lowest))
  windows = usable.map(periods => periods.filter(period => period.minutes() >= minutes))
  if_left_out: Reason = if windows.any(periods => not periods.is_empty()) {
    :no_room
  } else if usable.any(periods => not periods.is_empty()) {
    :too_brief
  } else if spots.any(spot => not clear_periods(spot.mask, track).is_empty()) {
    :too_low
  } else {
    :never_in_view
  }

  first = at else return Target { minutes, windows, if_left_out }
  slot = Period { first, last: first + minutes - 1 }
  set_windows = windows.map(periods => narrowed(periods, slot))
  is_time_at_fault = if_left_out == :no_room and set_windows.all(periods => periods.is_empty())
  Target {
    minutes,
    windows: set_windows,
    if_left_out: if is_time_at_fault { why_unusable(track, spots, slot) } else { if_left_out },
    has_set_time: true,
  }
}

// The start of any window is a slot that the star could have.
proof fn window_fits(target: Target, track: [Direction?], spots: [Sketch], lowest: Int, at: Size?) {
  require target.windows.size == spots.size
  require every spot, periods in target.windows {
    every window in periods {
      (at is none or at == window.first)
        and window.last < track.size
        and every minute in window.first..=window.last {
          is_usable(spots[spot].mask, track[minute], lowest)
        }
    }
  }

  claim if target.is_possible() { fits_alone(track, spots, target.minutes, lowest, at) }

  if target.windows.find_where(periods => not periods.is_empty()) is some(spot) {
    first = target.windows[spot][0].first
    prove is_usable_for(spots[spot].mask, track, first, target.minutes, lowest)
  }
}

// For a set slot that no spot can hold.
fn why_unusable(track: [Direction?], spots: [Sketch], slot: Period) -> Reason {
  if slot.last >= track.size { return :outside_hours }

  during = track[slot.first..=slot.last]
  if during.any(seen => seen is none) { return :outside_hours }

  is_clear = spots.any(spot => {
    during.all(seen => seen is some(direction) and spot.mask.view(direction) == :clear)
  })

  if is_clear { :too_low_at_time } else { :hidden_at_time }
}

// A set time leaves a spot one window at most, which is the slot itself.
fn narrowed(windows: [Period], slot: Period) -> List<Period> {
  is_held = windows.any(window => window.first <= slot.first and slot.last <= window.last)
  if is_held { [slot] } else { [] }
}

// When the star is both in clear view and high enough.
fn usable_periods(mask: Mask, track: [Direction?], lowest: Lowest) -> List<Period> {
  claim every period in result {
    period.last < track.size
      and every minute in period.first..=period.last { is_usable(mask, track[minute], lowest) }
  }

  runs(track.map(seen => {
    seen is some(direction)
      and direction.altitude >= lowest * degree
      and mask.view(direction) == :clear
  }))
}

// Whether it could have a slot on its own.
pub fn Target.is_possible(self) -> Bool { @windows.any(periods => not periods.is_empty()) }

// The first minute at which its slot could start at this spot, once the telescope is `ready` there.
pub fn Target.earliest_start(self, spot: Size, ready: Int) -> Int? {
  claim if result is some(first) {
    first >= ready and @allows(spot, first, first + @minutes - 1)
  }

  windows = @windows[spot]
  window = try windows.get(windows.partition_point(each => each.last + 1 - @minutes < ready))
  max(window.first, ready)
}

// The last minute at which its slot could start at this spot, and be over before the minute `end`.
pub fn Target.latest_start(self, spot: Size, end: Int) -> Int? {
  windows = @windows[spot]
  window = try windows.get(windows.partition_point(each => each.first + @minutes <= end) - 1)
  min(window.last + 1, end) - @minutes
}
