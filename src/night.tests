import random
import tzdata
import ./almanac { Observer, star_slack, sun_slack }
import ./drawing { degrees_apart }

const greenwich = Place { latitude: 51.48, longitude: 0.0 }

fn night_of(date: Str, place: Place, zone_name: Str, twilight: Twilight = :nautical) -> Night {
  day = time.Date.parse(date) else panic("that's a date")
  of(day, place, tzdata.load(zone_name) else panic("that's a zone"), twilight)
}

fn Night.dark_minutes(self) -> Int { @is_watched.count(is_watched => is_watched) }

// On the equator at an equinox, the Sun sinks a degree every four minutes.
test "each twilight shortens the equator's night by its own depth" {
  twilight = each(Twilight.all)
  night = night_of("2027-03-20", Place { latitude: 0.0, longitude: 0.0 }, "UTC", twilight)
  expected = match twilight {
    :civil => 672
    :nautical => 624
    :astronomical => 576
  }

  expect (night.dark_minutes() - expected).abs() <= 1
}

test "a summer night may never get dark, and a polar one may never end" {
  expect night_of("2027-06-21", greenwich, "Europe/London", :astronomical).dark_minutes() == 0
  expect night_of("2027-06-21", greenwich, "Europe/London").dark_minutes() > 0
  expect night_of("2027-06-21", Place { latitude: -90.0, longitude: 0.0 }, "UTC").dark_minutes()
    == 1440
}

test "the night begins on its own date, on both sides of the date line" {
  (zone_name, longitude, start) = each(
    ("Australia/Sydney", 151.25, "2027-01-08T01:55:00Z"),
    ("UTC", 151.25, "2027-01-08T01:55:00Z"),
    ("UTC", 180.0, "2027-01-08T00:00:00Z"),
    ("UTC", -180.0, "2027-01-09T00:00:00Z"),
    ("Pacific/Honolulu", -157.5, "2027-01-08T22:30:00Z"),
    ("Pacific/Kiritimati", -157.5, "2027-01-07T22:30:00Z"),
  )

  night = night_of("2027-01-08", Place { latitude: 0.0, longitude }, zone_name)
  expect night.start == time.parse(start)
}

// Sidereal time at Greenwich is 7h13m at the next midnight, and Sirius has precessed to 6h46m.
test "Sirius is due south at 23:34 on a January night in Greenwich" {
  night = night_of("2027-01-08", greenwich, "UTC")
  track = night.track(Equatorial { right_ascension: 101.287, declination: -16.716 })
  expect track[0] is none
  expect track.find_where(seen => seen is some(at) and at.bearing >= 180 * degree) == 11 * 60 + 34
}

test "the dark and the stars are the almanac's, anywhere from 1800 to 2200" (seed: u64) {
  var rng = random.new(seed)
  (latitude, longitude) = (180.0 * rng.float() - 90.0, 360.0 * rng.float() - 180.0)
  (ra, dec) = (360.0 * rng.float(), 180.0 * rng.float() - 90.0)
  (twilight, depth) =
    [(Twilight.civil, 6.0), (:nautical, 12.0), (:astronomical, 18.0)][rng.below(3)]
  date = time.Date { year: 1800, month: 1, day: 1 }.plus_days(rng.below(146_462))
    else panic("it's before 2201")

  night = of(date, Place { latitude, longitude }, Zone.new_utc(), twilight)
  observer = Observer { latitude, longitude }
  for minute, seen in night.track(Equatorial { right_ascension: ra, declination: dec }) {
    moment = night.start + 1m * minute
    sun = observer.sun_altitude(moment)
    expect (seen is not none) == (sun < -depth) or sun.is_near(-depth, sun_slack)
    if seen is some(direction) {
      found = (F64(direction.bearing) / 3600.0, F64(direction.altitude) / 3600.0)
      expect degrees_apart(found, observer.star(ra, dec, moment)) < star_slack
    }
  }
}

type Minute = Int where 0 <= it < 1440

// Each time is read off the clocks at some minute of the night, as a user would copy it from a
// list.
test "the hours run from the first showing of --from to the last showing of --until" (
  a: Minute,
  b: Minute,
) {
  (date, zone_name, longitude) = each(
    ("2027-01-08", "Asia/Kathmandu", 85.3),
    ("2027-03-27", "Europe/London", 0.0),          // The clocks go forward.
    ("2027-10-30", "Europe/London", 0.0),          // They go back.
    ("2027-04-03", "Australia/Lord_Howe", 159.0),  // They go back by half an hour.
    ("1800-01-08", "Europe/London", 0.0),          // They're 75 seconds behind Greenwich.
    ("2011-12-29", "Pacific/Apia", -171.8),        // They skip a day.
  )

  clocks = tzdata.load(zone_name) else panic("that's a zone")
  var night = night_of(date, Place { latitude: 0.0, longitude }, zone_name)
  night.expect_hours(clocks, a, b)
}

test "the hours hold wherever in the night the clocks change" (a: Minute, b: Minute, at: Minute) {
  (zone_name, after) = each(
    ("Europe/London", "2027-01-01T00:00:00Z"),
    ("Europe/London", "2027-07-01T00:00:00Z"),
    ("Antarctica/Troll", "2027-01-01T00:00:00Z"),  // These change by two hours.
    ("Antarctica/Troll", "2027-07-01T00:00:00Z"),
  )

  clocks = tzdata.load(zone_name) else panic("that's a zone")
  change = clocks.next_change(time.parse(after) else panic("that's a time"))
    else panic("it has summer time")
  for minutes_before in [10, 1430, at] {
    var night = Night { place: greenwich, start: change - 1m * minutes_before, is_watched: [] }
    night.expect_hours(clocks, a, b)
  }
}

// Gives the times that are shown at two of the night's minutes as --from and --until.
fn Night.expect_hours(edit self, clocks: Zone, a: Minute, b: Minute) {
  @is_watched = List.filled(1440, true)
  shown = List.filled_by(1440, minute => clocks.format("%H:%M", @moment(minute)))
  (from, until) = (shown[min(a, b)], shown[max(a, b)])
  @keep_hours(time.TimeOfDay.parse(from), time.TimeOfDay.parse(until), clocks)

  first = shown.find(from) else panic("it was shown")
  last = shown.find_last_where(clock => clock == until) else panic("it was shown")
  expect @is_watched.find(true) == first
  expect @is_watched.find_last_where(is_watched => is_watched) == last
  expect @dark_minutes() == last - first + 1
}
