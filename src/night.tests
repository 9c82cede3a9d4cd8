import tzdata

const greenwich = Place { latitude: 51.48, longitude: 0.0 }

fn night_of(date: Str, place: Place, zone_name: Str, twilight: Twilight = :nautical) -> Night {
  day = time.Date.parse(date) else panic("that's a date")
  of(day, place, tzdata.load(zone_name) else panic("that's a zone"), twilight)
}

fn Night.dark_minutes(self) -> Int { @is_watched.count(is_watched => is_watched) }

// On the equator at an equinox, the Sun sinks a degree every four minutes.
test "each twilight shortens the equator's night by its own depth" {
  twilight = each(Twilight.all)
  night = night_of("2027-03-20", Place { latitude: 0.0, longitude: 0.0 }, "UTC", twilight)
  expected = match twilight {
    :civil => 672
    :nautical => 624
    :astronomical => 576
  }

  expect (night.dark_minutes() - expected).abs() <= 1
}

test "a summer night may never get dark, and a polar one may never end" {
  expect night_of("2027-06-21", greenwich, "Europe/London", :astronomical).dark_minutes() == 0
  expect night_of("2027-06-21", greenwich, "Europe/London").dark_minutes() > 0
  expect night_of("2027-06-21", Place { latitude: -90.0, longitude: 0.0 }, "UTC").dark_minutes()
    == 1440
}

test "the night begins on its own date, on both sides of the date line" {
  (zone_name, longitude, start) = each(
    ("Australia/Sydney", 151.25, "2027-01-08T01:55:00Z"),
    ("UTC", 151.25, "2027-01-08T01:55:00Z"),
    ("UTC", 180.0, "2027-01-08T00:00:00Z"),
    ("UTC", -180.0, "2027-01-09T00:00:00Z"),
    ("Pacific/Honolulu", -157.5, "2027-01-08T22:30:00Z"),
    ("Pacific/Kiritimati", -157.5, "2027-01-07T22:30:00Z"),
  )

  night = night_of("2027-01-08", Place { latitude: 0.0, longitude }, zone_name)
  expect night.start == time.parse(start)
}

// Sidereal time at Greenwich is 7h13m at the next midnight, and Sirius has precessed to 6h46m.
test "Sirius is due south at 23:34 on a January night in Greenwich" {
  night = night_of("2027-01-08", greenwich, "UTC")
  track = night.track(Equatorial { right_ascension: 101.287, declination: -16.716 })
  expect track[0] is none
  expect track.find_where(seen => seen is some(at) and at.bearing >= 180 * degree) == 11 * 60 + 34
}
