// A plain model of the sky, which calls none of the program's code and has other formulas: the
// Earth's rotation angle and the drift of its pole from the IERS Conventions, and the Astronomical
// Almanac's short series for the Sun. Angles are in degrees.

// From 1800 to 2200, the two sets of formulas agree to within this many degrees.
pub const star_slack = 0.002
pub const sun_slack = 0.02

pub data Observer { latitude: F64, longitude: F64 }

fn sin(degrees: F64) -> F64 { degrees.to_radians().sin() }
fn cos(degrees: F64) -> F64 { degrees.to_radians().cos() }

fn days_since_2000(moment: Moment) -> F64 { F64(moment.seconds()) / 86_400.0 - 10_957.5 }

// Returns the bearing and the altitude of a star whose coordinates are for J2000.
pub fn Observer.star(self, ra: F64, dec: F64, moment: Moment) -> (F64, F64) {
  t = days_since_2000(moment) / 36_525.0
  pole_x = (t * (2004.1919 - t * (0.4298 + t * 0.1986)) / 3600.0).to_radians()
  pole_y = (-22.4073 * t * t / 3600.0).to_radians()
  pole_z = (1.0 - pole_x * pole_x - pole_y * pole_y).sqrt()

  (x, y, z) = (cos(dec) * cos(ra), cos(dec) * sin(ra), sin(dec))
  along_pole = pole_x * x + pole_y * y + pole_z * z
  tilt = (along_pole + z) / (1.0 + pole_z)
  @seen((y - pole_y * tilt).atan2(x - pole_x * tilt).to_degrees(), along_pole, moment)
}

pub fn Observer.sun_altitude(self, moment: Moment) -> F64 {
  days = days_since_2000(moment)
  anomaly = 357.528 + 0.985_600_3 * days
  along = 280.46 + 0.985_647_4 * days + 1.915 * sin(anomaly) + 0.02 * sin(2.0 * anomaly)
  obliquity = 23.439 - 0.000_000_4 * days
  from_equinox = (cos(obliquity) * sin(along)).atan2(cos(along)).to_degrees()
  equinox_drift = 4612.16 / 3600.0 * days / 36_525.0
  @seen(from_equinox - equinox_drift, sin(obliquity) * sin(along), moment).1
}

// `ra` is counted from where the Earth's rotation angle is, and not from the equinox.
fn Observer.seen(self, ra: F64, sin_dec: F64, moment: Moment) -> (F64, F64) {
  turns = 0.779_057_273_264 + 1.002_737_811_911_354_5 * days_since_2000(moment)
  hour_angle = turns.floor_mod(1.0) * 360.0 + @longitude - ra
  dec = sin_dec.clamp(-1.0, 1.0).asin()
  sine = sin(@latitude) * sin_dec + cos(@latitude) * dec.cos() * cos(hour_angle)
  from_south = sin(hour_angle).atan2(cos(hour_angle) * sin(@latitude) - dec.tan() * cos(@latitude))
  (from_south.to_degrees() + 180.0, sine.clamp(-1.0, 1.0).asin().to_degrees())
}
