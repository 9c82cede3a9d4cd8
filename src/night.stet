// One night at one place, sampled on each minute.
import time
import zone { Zone }
import ./angles { Direction, degree }
import ./dial { Dial, minutes_per_day, second_of_day, time_shown }
import ./sky { Equatorial, Place }

// `depth` is how many degrees the Sun has to be below the horizon.
pub table Twilight | depth: Int {
  civil            | 6
  nautical         | 12
  astronomical     | 18
}

// The day from the Sun's noon to the next, so that no night is cut in two, whatever the clocks say.
// `is_watched` says for each minute after `start` whether anyone is looking for stars.
pub data Night { place: Place, start: Moment, is_watched: List<Bool> }

// The tracks are only checked for these years. They leave out the stars' own motions, which add up
// to degrees in distant ones.
pub type Evening = time.Date where 1800 <= it.year <= 2200, "has to be in the years 1800 to 2200"

// The night that begins on the evening of `date`.
pub fn of(date: Evening, place: Place, clocks: Zone, twilight: Twilight) -> Night {
  start = solar_noon(date, place, clocks)
  is_watched = List.filled_by(minutes_per_day, minute => {
    moment = start + 1m * minute
    sky.direction(sky.sun(moment), place, moment).altitude < -twilight.depth * degree
  })

  Night { place, start, is_watched }
}

// Returns the mean solar noon that's nearest to noon on the clocks. Near the date line, that can be
// on another day than the longitude alone would suggest.
fn solar_noon(date: time.Date, place: Place, clocks: Zone) -> Moment {
  greenwich_noon = date.start_of_day() + 12h
  clocks_ahead = clocks.offset_at(greenwich_noon).seconds / 60
  sun_ahead = (place.longitude * 4.0).round().to_int() else panic("a longitude is in range")
  apart = sun_ahead - clocks_ahead
  days_apart = if apart.abs() > minutes_per_day / 2 { apart.sign() } else { 0 }
  greenwich_noon + 1m * (days_apart * minutes_per_day - sun_ahead)
}

pub data EmptyHours {}

// Whether the clocks show this time at one of the minutes from `first` up to `end`.
spec fn Night.shows(self, clocks: Zone, clock: time.TimeOfDay, first: Int, end: Int) -> Bool {
  any minute in first..end { time_shown(clocks, @moment(minute)) == second_of_day(clock) }
}

// Stops watching before `from` and after `until`, which are times on the clocks.
pub fn Night.keep_hours(edit self, from: time.TimeOfDay?, until: time.TimeOfDay?, clocks: Zone) {
  // The hours can only take minutes away, so they never reach into daylight.
  claim identical(self, Night { ..old self, is_watched: @is_watched })
  claim @is_watched.size == old @is_watched.size
  claim every minute, is_watched in @is_watched {
    if is_watched { (old @is_watched)[minute] }
  }

  claim if from is none and until is none { succeeds and @is_watched == old @is_watched }

  // A dark minute is kept if the clocks have shown `from` by then, and have still to show `until`.
  claim every minute, was_watched in old @is_watched {
    if was_watched
        and (if from is some(clock) { @shows(clocks, clock, 0, minute + 1) })
        and (if until is some(clock) { @shows(clocks, clock, minute, @is_watched.size) }) {
      succeeds and @is_watched[minute]
    }
  }

  // If the clocks show a time at all, no minute is kept before `from`, or after `until`.
  claim if succeeds
      and from is some(clock)
      and (old self).shows(clocks, clock, 0, @is_watched.size) {
    every minute, is_watched in @is_watched {
      if is_watched { (old self).shows(clocks, clock, 0, minute + 1) }
    }
  }

  claim if succeeds
      and until is some(clock)
      and (old self).shows(clocks, clock, 0, @is_watched.size) {
    every minute, is_watched in @is_watched {
      if is_watched { (old self).shows(clocks, clock, minute, @is_watched.size) }
    }
  }

  dial = @dial(clocks)
  first = from.map(clock => dial.first_showing_or_next(clock)) else 0
  last = until.map(clock => dial.last_showing_or_previous(clock)) else @is_watched.size
  if first > last { fail EmptyHours {} }

  // `first` and `last` are the showings that the claims ask for, for every minute between them.
  prove if from is some(clock) and @shows(clocks, clock, 0, @is_watched.size) {
    first < @is_watched.size and time_shown(clocks, @moment(first)) == second_of_day(clock)
  }

  prove if until is some(clock) and @shows(clocks, clock, 0, @is_watched.size) {
    last < @is_watched.size and time_shown(clocks, @moment(last)) == second_of_day(clock)
  }

  prove every minute in first..@is_watched.size {
    if from is some(clock) and @shows(clocks, clock, 0, @is_watched.size) {
      @shows(clocks, clock, 0, minute + 1)
    }
  }

  prove every minute in 0..=last {
    if until is some(clock) and @shows(clocks, clock, 0, @is_watched.size) {
      @shows(clocks, clock, minute, @is_watched.size)
    }
  }

  @is_watched =
    List.filled_by(@is_watched.size, minute => @is_watched[minute] and first <= minute <= last)
}

pub fn Night.dial(self, clocks: Zone) -> Dial {
  Dial { shown: List.filled_by(@is_watched.size, minute => time_shown(clocks, @moment(minute))) }
}

// A set time is the first minute when the clocks show it, and is only refused if they never do.
pub proof fn dial_finds_first_showing(night: Night, clocks: Zone, clock: time.TimeOfDay) {
  claim if night.dial(clocks).first_showing_or_none(clock) is some(minute) {
    minute < night.is_watched.size
      and night.shows(clocks, clock, minute, minute + 1)
      and not night.shows(clocks, clock, 0, minute)
  } else {
    not night.shows(clocks, clock, 0, night.is_watched.size)
  }
}

pub fn Night.moment(self, minute: Int) -> Moment { @start + 1m * minute }

// Where a star is at each minute of a night, or none for a minute that isn't watched.
pub type Track = List<Direction?>

// `star` is for J2000.
pub fn Night.track(self, star: Equatorial) -> Track {
  claim result.size == @is_watched.size
  claim every minute in 0..result.size { (result[minute] is not none) == @is_watched[minute] }

  tonight = sky.precess(star, @moment(minutes_per_day / 2))
  List.filled_by(@is_watched.size, minute => {
    if @is_watched[minute] { some(sky.direction(tonight, @place, @moment(minute))) } else { none }
  })
}
