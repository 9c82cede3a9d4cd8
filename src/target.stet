// Finds when and where one star could have a slot in a running order.
import ./angles { Direction, degree }
import ./mask { Mask }
import ./period { Minutes, Period, runs }
import ./sketch { Sketch }
import ./viewing { is_in_view }

// The least height for a slot, in degrees.
pub type Lowest = Int where 0 <= it <= 89, "has to be from 0 to 89"

// Why a star has no slot. The first that applies is given.
pub table Reason  | words: Str {
  never_in_view   | "never in view"
  too_low         | "too low"
  too_brief       | "too brief"
  outside_hours   | "its time is outside the hours"
  hidden_at_time  | "hidden at its time"
  too_low_at_time | "too low at its time"
  no_room         | "no room"
}

pub data Target {
  minutes: Minutes,
  windows: List<List<Period>>,  // for each spot, the periods that could hold the slot, in order
  if_left_out: Reason,
  has_set_time: Bool = false,
}
  where every periods in windows {
    every window in periods { window.last - window.first + 1 >= minutes }
  }

// Whether the minute is watched, and the star is in clear view and at least this many degrees high.
pub spec fn is_usable(mask: Mask, seen: Direction?, lowest: Int) -> Bool {
  seen is some(direction) and mask.view(direction) == :clear and direction.altitude >= lowest * 3600
}

spec fn is_usable_for(
  mask: Mask,
  track: [Direction?],
  first: Int,
  minutes: Int,
  lowest: Int,
) -> Bool {
  0 <= first
    and first + minutes <= track.size
    and every minute in first..first + minutes { is_usable(mask, track[minute], lowest) }
}

// Whether some spot could give the star its slot, if it had the night to itself.
pub spec fn fits_alone(
  track: [Direction?],
  spots: [Sketch],
  minutes: Int,
  lowest: Int,
  at: Size?,
) -> Bool {
  any spot in spots {
    any first in 0..=track.size - minutes {
      (at is none or at == first) and is_usable_for(spot.mask, track, first, minutes, lowest)
    }
  }
}

// Whether the minutes from `first` to `last` are all in one of the windows at this spot.
pub spec fn Target.allows(self, spot: Int, first: Int, last: Int) -> Bool {
  0 <= spot < @windows.size
    and any window in @windows[spot] { window.first <= first and last <= window.last }
}

// `at` is the minute when its slot has to start, if it has a set time.
pub fn of(
  track: [Direction?],
  spots: [Sketch],
  minutes: Minutes,
  lowest: Lowest,
  at: Size? = none,
) -> Target {
  claim result.minutes == minutes and result.windows.size == spots.size
  claim every spot, periods in result.windows {
    every window in periods {
      window.last < track.size and every minute in window.first..=window.last {
        is_usable(spots[spot].mask, track[minute], lowest)
      }
    }
  }

  claim if at is some(minute) {
    every periods in result.windows {
      every window in periods {
        window.first == minute and window.last == minute + minutes - 1
      }
    }
  }

  claim (result.if_left_out == :no_room) == result.is_possible()
  claim if result.is_possible() { fits_alone(track, spots, minutes, lowest, at) } by {
    window_fits(result, track, spots, lowest, at)
  }

  // Each of these three has a list of periods for each spot, and narrows the one before.
  usable = spots.map(spot => usable_periods(spot.mask, track, lowest))
  long_enough = usable.map(periods => periods.filter(period => period.minutes() >= minutes))
  set_slot = at.map(first => Period { first, last: first + minutes - 1 })
  windows = long_enough.map(periods => narrowed(periods, set_slot))

  if_left_out: Reason = if are_empty(usable) and not is_ever_in_view(track, spots) {
    :never_in_view
  } else if are_empty(usable) {
    :too_low
  } else if are_empty(long_enough) {
    :too_brief
  } else if are_empty(windows) and set_slot is some(slot) {
    if not is_watched_throughout(track, slot) {
      :outside_hours
    } else if not is_in_view_throughout(track, spots, slot) {
      :hidden_at_time
    } else {
      :too_low_at_time
    }
  } else {
    :no_room
  }

  Target { minutes, windows, if_left_out, has_set_time: at is not none }
}

// The start of any window is a slot that the star could have.
proof fn window_fits(target: Target, track: [Direction?], spots: [Sketch], lowest: Int, at: Size?) {
  require target.windows.size == spots.size
  require every spot, periods in target.windows {
    every window in periods {
      (at is none or at == window.first)
        and window.last < track.size
        and every minute in window.first..=window.last {
          is_usable(spots[spot].mask, track[minute], lowest)
        }
    }
  }

  claim if target.is_possible() { fits_alone(track, spots, target.minutes, lowest, at) }

  if target.windows.find_where(periods => not periods.is_empty()) is some(spot) {
    first = target.windows[spot][0].first
    prove is_usable_for(spots[spot].mask, track, first, target.minutes, lowest)
  }
}

fn are_empty(by_spot: [List<Period>]) -> Bool { by_spot.all(periods => periods.is_empty()) }

fn is_ever_in_view(track: [Direction?], spots: [Sketch]) -> Bool {
  spots.any(spot => track.any(seen => is_in_view(spot.mask, seen)))
}

fn is_watched_throughout(track: [Direction?], slot: Period) -> Bool {
  slot.last < track.size and track[slot.first..=slot.last].all(seen => seen is not none)
}

// Whether one spot shows the star for the whole of a slot that's within the night.
fn is_in_view_throughout(track: [Direction?], spots: [Sketch], slot: Period) -> Bool {
  spots.any(spot => track[slot.first..=slot.last].all(seen => is_in_view(spot.mask, seen)))
}

// A set time leaves a spot one window at most, which is the slot itself.
fn narrowed(windows: [Period], set_slot: Period?) -> List<Period> {
  slot = set_slot else return copy windows
  is_held = windows.any(window => window.first <= slot.first and slot.last <= window.last)
  if is_held { [slot] } else { [] }
}

// When the star is both in clear view and high enough.
fn usable_periods(mask: Mask, track: [Direction?], lowest: Lowest) -> List<Period> {
  claim every period in result {
    period.last < track.size
      and every minute in period.first..=period.last { is_usable(mask, track[minute], lowest) }
  }

  runs(track.map(seen => is_high_enough(seen, lowest) and is_in_view(mask, seen)))
}

fn is_high_enough(seen: Direction?, lowest: Lowest) -> Bool {
  seen is some(direction) and direction.altitude >= lowest * degree
}

// Whether it could have a slot on its own.
pub fn Target.is_possible(self) -> Bool { @windows.any(periods => not periods.is_empty()) }

// The first minute at which its slot could start at this spot, once the telescope is `ready` there.
pub fn Target.earliest_start(self, spot: Size, ready: Int) -> Int? {
  claim if result is some(first) {
    first >= ready and @allows(spot, first, first + @minutes - 1)
  }

  windows = @windows[spot]
  window = try windows.get(windows.partition_point(each => each.last + 1 - @minutes < ready))
  max(window.first, ready)
}

// The last minute at which its slot could start at this spot, and be over before the minute `end`.
pub fn Target.latest_start(self, spot: Size, end: Int) -> Int? {
  windows = @windows[spot]
  window = try windows.get(windows.partition_point(each => each.first + @minutes <= end) - 1)
  min(window.last + 1, end) - @minutes
}
