// What the clocks show during a night, and which minute of the night a time on them means.
import time
import zone { Zone }

pub const minutes_per_day = 24 * 60
const seconds_per_day = minutes_per_day * 60

pub type SecondOfDay = Int where 0 <= it < seconds_per_day

// What the clocks show at each minute of a night.
pub data Dial { shown: List<SecondOfDay> }

// Reads 21:30, 00:15 or 0:15.
pub fn parse_clock(text: Str) -> time.TimeOfDay? {
  (hour, some(minute)) = text.cut(':') else return none
  if hour.size > 2 or minute.size != 2 { return none }
  time.TimeOfDay.of(try hour.parse_digits(10), try minute.parse_digits(10), 0)
}

pub fn second_of_day(clock: time.TimeOfDay) -> SecondOfDay { clock.ms_since_midnight() / 1000 }

// Old offsets have seconds too, which the printed times leave out.
pub fn time_shown(clocks: Zone, moment: Moment) -> SecondOfDay {
  minutes = (moment.seconds() + clocks.offset_at(moment).seconds).floor_div(60)
  60 * minutes.floor_mod(minutes_per_day)
}

// A time that the clocks never show, such as one that they skip, gives none.
pub fn Dial.first_showing_or_none(self, clock: time.TimeOfDay) -> Size? {
  @shown.find(second_of_day(clock))
}

// A time that the clocks never show stands for the next that they do.
pub fn Dial.first_showing_or_next(self, clock: time.TimeOfDay) -> Int {
  claim 0 <= result < @shown.size
  claim every minute, each in @shown {
    if each == second_of_day(clock) { result <= minute and @shown[result] == each }
  }

  wanted = second_of_day(clock)
  @shown.find_min_by(each => (each - wanted).floor_mod(seconds_per_day))
    else panic("a night has minutes")
}

// A time that the clocks never show stands for the last that they show before it.
pub fn Dial.last_showing_or_previous(self, clock: time.TimeOfDay) -> Int {
  claim 0 <= result < @shown.size
  claim every minute, each in @shown {
    if each == second_of_day(clock) { result >= minute and @shown[result] == each }
  }

  wanted = second_of_day(clock)
  from_end = @shown.reversed().find_min_by(each => (wanted - each).floor_mod(seconds_per_day))
    else panic("a night has minutes")
  @shown.size - 1 - from_end
}
