// The numbered examples are Meeus's own.
import time

fn at(text: Str) -> Moment { time.parse(text) else panic("that's a time") }

fn degrees(arcseconds: Int) -> F64 { F64(arcseconds) / 3600.0 }

test "sidereal time matches examples 12.a and 12.b" {
  expect sidereal_degrees(at("1987-04-10T00:00:00Z")).is_near(197.693_195, 0.000_001)
  expect sidereal_degrees(at("1987-04-10T19:21:00Z")).is_near(128.737_873, 0.000_001)
}

test "Venus from Washington matches example 13.b" {
  venus = Equatorial { right_ascension: 347.319_337, declination: -6.719_892 }
  washington = Place { latitude: 38.921_389, longitude: -77.065_556 }
  seen = direction(venus, washington, at("1987-04-10T19:21:00Z"))
  expect degrees(seen.bearing).is_near(248.0337, 0.002)
  expect degrees(seen.altitude).is_near(15.1249, 0.002)
}

test "the precession of Theta Persei matches example 21.b" {
  star = Equatorial { right_ascension: 41.054_063, declination: 49.227_750 }
  moved = precess(star, at("2028-11-13T04:33:36Z"))
  expect moved.right_ascension.is_near(41.547_214, 0.000_002)
  expect moved.declination.is_near(49.348_483, 0.000_002)
}

test "the Sun matches example 25.a" {
  found = sun(at("1992-10-13T00:00:00Z"))
  expect found.right_ascension.is_near(198.380_83, 0.01)
  expect found.declination.is_near(-7.785_07, 0.01)
}

test "south of the equator, a star rises in the east and is highest in the north" {
  sydney = Place { latitude: -34.0, longitude: 151.0 }
  noon = at("2027-01-08T12:00:00Z")
  star = Equatorial { right_ascension: sidereal_degrees(noon) + 151.01, declination: 0.0 }
  expect degrees(direction(star, sydney, noon).bearing).is_near(0.0, 0.1)
  expect degrees(direction(star, sydney, noon).altitude).is_near(56.0, 0.001)
  expect degrees(direction(star, sydney, noon - 359m).bearing).is_near(90.0, 0.1)
}

test "the celestial pole stands as high as the latitude, anywhere and in any year" (
  place: Place,
  date: time.Date,
) {
  pole = Equatorial { right_ascension: 0.0, declination: 90.0 }
  expect degrees(direction(pole, place, date.start_of_day()).altitude)
    .is_near(place.latitude, 0.001)
}

test "a star that's a hair below the horizon isn't rounded up to it" {
  north_pole = Place { latitude: 90.0, longitude: 0.0 }
  (declination, altitude) = each((-0.000_01, -1), (0.000_01, 0))
  star = Equatorial { right_ascension: 0.0, declination }
  expect direction(star, north_pole, at("2027-01-08T12:00:00Z")).altitude == altitude
}

test "a star straight up or down has a direction" {
  noon = at("2027-01-08T12:00:00Z")
  north_pole = Place { latitude: 90.0, longitude: 0.0 }
  sign = each(1.0, -1.0)
  star = Equatorial { right_ascension: 0.0, declination: sign * 90.0 }
  expect degrees(direction(star, north_pole, noon).altitude).is_near(sign * 90.0, 0.001)
}
