// Directions in the sky, in whole arcseconds. Integers put each direction on exactly one side of a
// cell's edge, which floats wouldn't.

pub const degree = 3600
pub const right_angle = 90 * degree
pub const full_circle = 360 * degree

// Clockwise from true north.
pub type Bearing = Int where 0 <= it < full_circle

// Above the horizon, or negative if below it.
pub type Altitude = Int where -right_angle <= it <= right_angle

pub data Direction { bearing: Bearing, altitude: Altitude }

// Returns the bearing that's reached by turning this far clockwise from north.
pub fn bearing_of(arcseconds: Int) -> Bearing { arcseconds.floor_mod(full_circle) }

pub const compass_points: List<Text> = [
  "N", "NNE", "NE", "ENE", "E", "ESE", "SE", "SSE", "S", "SSW", "SW", "WSW", "W", "WNW", "NW",
  "NNW",
]

pub fn nearest_compass_point(bearing: Bearing) -> Text {
  spacing = full_circle / compass_points.size
  compass_points[bearing_of(bearing + spacing / 2) / spacing]
}

expect bearing_of(-1) == full_circle - 1
expect bearing_of(full_circle) == 0
expect nearest_compass_point(350 * degree) == "N"
expect nearest_compass_point(12 * degree) == "NNE"
