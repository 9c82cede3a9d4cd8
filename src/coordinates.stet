// Reads a star's right ascension and declination, in the ways that catalogs write them.

// Returns degrees. One that isn't marked as degrees is written in hours.
pub fn parse_right_ascension(text: Str) -> F64? {
  angle = try parse_angle(text)
  if angle.has_point_after_mark() or angle.has_long_number(degree_digits: 3) { return none }
  if angle.could_be_hours_or_degrees() { return none }

  degrees = if angle.whole.mark == :degrees { angle.value() } else { angle.value() * 15.0 }
  if degrees < 360.0 { degrees } else { none }
}

pub fn parse_declination(text: Str) -> F64? {
  // The sign is read apart from the degrees, or -00:30 would lose it.
  southern = text.strip_prefix("-") else text.strip_prefix("−")
  angle = try parse_angle(southern else text.trim_prefix("+"))
  if angle.has_point_after_mark() or angle.has_long_number(degree_digits: 2) { return none }
  if angle.could_mean_south() { return none }

  if angle.whole.mark == :hours or angle.value() > 90.0 { return none }
  if southern is none { angle.value() } else { -angle.value() }
}

// An angle as it's written, with no sign.
data Angle { whole: Number, minutes: Number? = none, seconds: Number? = none }

// `digits` includes any point, and `mark` is what follows them.
data Number { digits: Str, value: F64, mark: Mark? }

table Mark   | spellings: List<Text> {
  hours      | ["h"]
  degrees    | ["d", "°"]
  minutes    | ["m"]
  arcminutes | ["'", "′"]
  seconds    | ["s"]
  arcseconds | ["\"", "\u{2033}"]
  colon      | [":"]
}

// In the unit of its first number.
fn Angle.value(self) -> F64 {
  @whole.value + (@minutes?.value else 0.0) / 60.0 + (@seconds?.value else 0.0) / 3600.0
}

// The next four are the ways that an angle could be misread, in the order that README.md has them.

// In 6h.75, the fraction belongs to the hours, and isn't a number of minutes.
fn Angle.has_point_after_mark(self) -> Bool {
  [@minutes, @seconds].any(each => each is some(number) and number.digits.starts_with("."))
}

// An s could mean south as well as seconds, unless the minutes have their letter too.
fn Angle.could_mean_south(self) -> Bool {
  @seconds?.mark == :seconds and @minutes?.mark != :minutes
}

// A long number could be two that have run together, as 0°49′ has in 0049. One that's marked as
// degrees may have `degree_digits` before its point, and any other may have two.
fn Angle.has_long_number(self, degree_digits: Int) -> Bool {
  [some(@whole), @minutes, @seconds].any(each => {
    number = each else return false
    number.digits.find_or_end('.') > if number.mark == :degrees { degree_digits } else { 2 }
  })
}

// Catalogs use both for a bare number. With no unit, only what looks like a time is in hours.
fn Angle.could_be_hours_or_degrees(self) -> Bool {
  has_unit = @whole.mark == :hours or @whole.mark == :degrees
  has_arc_mark = @minutes?.mark == :arcminutes or @seconds?.mark == :arcseconds
  not has_unit and (@minutes is none or has_arc_mark)
}

// Reads one to three numbers, as in 6.75h, 06:45:09 or 16d 42m 58s.
fn parse_angle(text: Str) -> Angle? {
  (whole, after_whole) = try read_number(text, [:hours, :degrees, :colon])
  if after_whole.is_empty() and whole.mark != :colon { return Angle { whole } }

  (minutes, after_minutes) = try read_number(after_whole, [:minutes, :arcminutes, :colon])
  if not can_follow(whole, minutes) { return none }
  if after_minutes.is_empty() and minutes.mark != :colon { return Angle { whole, minutes } }

  (seconds, rest) = try read_number(after_minutes, [:seconds, :arcseconds])
  if can_follow(minutes, seconds) and rest.is_empty() {
    Angle { whole, minutes, seconds }
  } else {
    none
  }
}

// Minutes and seconds are below 60, and only the last number can have a fraction.
fn can_follow(before: Number, next: Number) -> Bool {
  next.value < 60.0 and not before.digits.has('.')
}

const number_bytes = ascii_set("0123456789.")

// Reads the number that starts the text, with one of these marks if it has one, and returns the
// rest of the text too. Spaces beside a mark don't count.
fn read_number(text: Str, marks: [Mark]) -> (Number, Str)? {
  digits = text[..text.bytes.skip(0, number_bytes)]
  value = try digits.to_float()
  rest = text[digits.size..].trim_start()
  for mark in marks {
    for spelling in mark.spellings {
      if rest.strip_prefix(spelling) is some(after) {
        return (Number { digits, value, mark }, after.trim_start())
      }
    }
  }

  (Number { digits, value, mark: none }, rest)
}
