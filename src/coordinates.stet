// Reads a star's right ascension and declination, in the ways that catalogs write them.

// Returns degrees. A bare number is refused, since catalogs use both hours and degrees for it.
pub fn parse_right_ascension(text: Str) -> F64? {
  angle = try parse_angle(text, degree_digits: 3)
  degrees = match angle.unit {
    :hours | :unnamed_like_time => angle.value * 15.0
    :degrees => angle.value
    :unnamed => return none
  }

  if degrees < 360.0 { degrees } else { none }
}

pub fn parse_declination(text: Str) -> F64? {
  // An s could mean south as well as seconds, unless the minutes have their letter too.
  if text.ends_with("s") and not text.has('m') { return none }

  // The sign is read apart from the degrees, or -00:30 would lose it.
  southern = text.strip_prefix("-") else text.strip_prefix("−")
  angle = try parse_angle(southern else text.trim_prefix("+"), degree_digits: 2)
  if angle.unit == :hours or angle.value > 90.0 { return none }
  if southern is none { angle.value } else { -angle.value }
}

// An angle with no unit is like a time if it has minutes, and no mark for minutes or seconds of
// arc.
type Unit = hours | degrees | unnamed | unnamed_like_time
data Angle { value: F64, unit: Unit }

// What may follow the whole units, the minutes and the seconds.
const marks: List<List<Text>> = [
  ["h", "d", "°", ":"],
  ["m", "'", "′", ":"],
  ["s", "\"", "\u{2033}"],
]

const number_bytes = ascii_set("0123456789.")

// Reads one to three numbers with no sign, as in 6.75h, 06:45:09 or 16d 42m 58s. A number that's
// marked as degrees may have `degree_digits` before its point, and any other may have two.
fn parse_angle(text: Str, degree_digits: Int) -> Angle? {
  var rest = text, angle = Angle { value: 0.0, unit: :unnamed }
  for part, allowed in marks {
    digits = rest[..rest.bytes.skip(0, number_bytes)]
    number = try digits.to_float()

    // In 6h.75, the fraction belongs to the hours, and isn't a number of minutes.
    if part > 0 and (digits.starts_with(".") or number >= 60.0) { return none }
    angle.value += number / 60.0.powi(part)

    rest = rest[digits.size..].trim_start()
    mark = allowed.first_where(each => rest.starts_with(each)) else ""
    rest = rest[mark.size..].trim_start()
    if mark == "h" { angle.unit = :hours }
    if mark == "d" or mark == "°" { angle.unit = :degrees }
    if part == 1 and angle.unit == :unnamed { angle.unit = :unnamed_like_time }
    if angle.unit == :unnamed_like_time and mark is "'" | "′" | "\"" | "\u{2033}" {
      angle.unit = :unnamed
    }

    // A longer number could be two that have run together, as 0°49′ has in 0049.
    most_digits = if mark is "d" | "°" { degree_digits } else { 2 }
    if digits.find_or_end('.') > most_digits { return none }

    if rest.is_empty() and mark != ":" { return angle }
    if digits.has('.') { return none }  // Only the last number can have a fraction.
  }

  none
}
