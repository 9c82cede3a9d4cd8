// Where the stars and the Sun are. The formulas are from Jean Meeus, Astronomical Algorithms, 2nd
// edition. They leave out refraction, nutation, aberration and the stars' own motion.
import ./angles { Direction, bearing_of, degree, right_angle }

pub type Latitude = F64 where -90.0 <= it <= 90.0, "has to be from -90 to 90"
pub type Longitude = F64 where -180.0 <= it <= 180.0, "has to be from -180 to 180"

// In degrees north and east.
pub data Place { latitude: Latitude, longitude: Longitude }

// A point on the celestial sphere, in degrees.
pub data Equatorial { right_ascension: F64, declination: F64 }

const j2000_unix_seconds = 946_728_000

fn days_since_2000(moment: Moment) -> F64 { F64(moment.seconds() - j2000_unix_seconds) / 86_400.0 }

fn centuries_since_2000(moment: Moment) -> F64 { days_since_2000(moment) / 36_525.0 }

fn sin(degrees: F64) -> F64 { degrees.to_radians().sin() }
fn cos(degrees: F64) -> F64 { degrees.to_radians().cos() }
fn atan2(y: F64, x: F64) -> F64 { y.atan2(x).to_degrees() }

// The right ascension that's on the meridian at Greenwich (formula 12.4).
fn sidereal_degrees(moment: Moment) -> F64 {
  t = centuries_since_2000(moment)
  turned = 280.460_618_37 + 360.985_647_366_29 * days_since_2000(moment)
  (turned + 0.000_387_933 * t * t - t * t * t / 38_710_000.0).floor_mod(360.0)
}

// Carries a catalog's J2000 coordinates to the equator of another date (formulas 21.3 and 21.4).
pub fn precess(star: Equatorial, moment: Moment) -> Equatorial {
  t = centuries_since_2000(moment)
  zeta = t * (2306.2181 + t * (0.30188 + t * 0.017998)) / 3600.0
  z = t * (2306.2181 + t * (1.09468 + t * 0.018203)) / 3600.0
  theta = t * (2004.3109 - t * (0.42665 + t * 0.041833)) / 3600.0

  along = cos(star.declination) * cos(star.right_ascension + zeta)
  a = cos(star.declination) * sin(star.right_ascension + zeta)
  b = cos(theta) * along - sin(theta) * sin(star.declination)
  c = sin(theta) * along + cos(theta) * sin(star.declination)
  Equatorial {
    right_ascension: (atan2(a, b) + z).floor_mod(360.0),
    declination: atan2(c, a.hypot(b)),
  }
}

// The Sun on the equator of that date, to about a hundredth of a degree (chapter 25).
pub fn sun(moment: Moment) -> Equatorial {
  t = centuries_since_2000(moment)
  anomaly = 357.529_11 + 35_999.050_29 * t
  center = (1.914_602 - 0.004_817 * t) * sin(anomaly) + 0.019_993 * sin(2.0 * anomaly)
  longitude = 280.466_46 + 36_000.769_83 * t + center - 0.005_69
  obliquity = 23.439_291 - 0.013_004_2 * t
  Equatorial {
    right_ascension: atan2(cos(obliquity) * sin(longitude), cos(longitude)).floor_mod(360.0),
    declination: (sin(obliquity) * sin(longitude)).asin().to_degrees(),
  }
}

// Where to look for a point whose coordinates are for that date (formulas 13.5 and 13.6).
pub fn direction(point: Equatorial, place: Place, moment: Moment) -> Direction {
  hour_angle = sidereal_degrees(moment) + place.longitude - point.right_ascension
  (sin_latitude, cos_latitude) = (sin(place.latitude), cos(place.latitude))
  (toward_pole, from_axis) = (sin(point.declination), cos(point.declination))
  toward_meridian = from_axis * cos(hour_angle)
  east = -from_axis * sin(hour_angle)
  north = cos_latitude * toward_pole - sin_latitude * toward_meridian
  up = sin_latitude * toward_pole + cos_latitude * toward_meridian
  Direction {
    bearing: bearing_of(floor_arcseconds(atan2(east, north))),
    altitude: floor_arcseconds(atan2(up, east.hypot(north))),
  }
}

// Rounding down keeps a star that's a hair below the horizon from landing on it.
fn floor_arcseconds(degrees: F64) -> Int {
  (degrees * F64(degree)).floor().to_int(-2 * right_angle, 2 * right_angle)
    else panic("atan2 is within half a turn")
}
