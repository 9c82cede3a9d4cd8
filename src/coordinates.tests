test "a right ascension can be written in hours or degrees" {
  text = each(
    "06:45:09",
    "06 45 09.0",
    "6h45m09s",
    "6h 45.15m",
    "6.7525h",
    "101.2875d",
    "101°17′15\u{2033}",
  )
  expect parse_right_ascension(text) is some(degrees) and degrees.is_near(101.2875, 1e-9)
}

test "a declination keeps its sign, even with no whole degrees" {
  south = each("-00:30:00", "-0.5", "−0° 30′", "-0d30m", "-0 30")
  expect parse_declination(south) == -0.5
  expect parse_declination(each("+00:30", "0.5")) == 0.5
  expect parse_declination("-90") == -90.0
}

test "an angle that's ambiguous or out of range is refused" {
  expect parse_right_ascension(
    each("6.75", "", "24:00", "360d", "-1:00", "6:60", "6:45:60", "6.5:30", "6:", "6h9s", "1:2:3:4")
  ) is none
}

test "minutes and seconds have to begin with a digit, but hours and degrees needn't" {
  expect parse_right_ascension(each("6h.75", "101°.29", "6h45m.9", "6:.5", "6 45 .5")) is none
  expect parse_declination(each("-16°.716", "16d .5m", "16:42:.5")) is none
  expect parse_right_ascension(each(".5h", "0h30.", "0:30:0.0")) == 7.5
  expect parse_declination("-.5") == -0.5
}

test "a declination can only end in s if its minutes are marked m" {
  expect parse_declination(each("16:30:00s", "16 30 00 s", "-16d30'00s", "16d30 00s")) is none
  expect parse_declination(each("16d30m00s", "16° 30m 00 s", "16:30m00s", "16:30:00\"")) == 16.5
  expect parse_right_ascension("06:30:00s") == 97.5
}

test "a number has two digits at most before its point, or three as a right ascension's degrees" {
  expect parse_right_ascension(
    each("006h", "006:30", "0097.5d", "6h030m", "97d030m", "6:30:000", "97d30m000.0s")
  ) is none
  expect parse_declination(each("-0049", "049", "+045d", "045°", "016.5", "16:030")) is none
  expect parse_right_ascension(each("097.500d", "097 °30′", "06.500h", "06:30:00.000")) == 97.5
}

test "minutes of arc with no unit before them aren't taken for minutes of time" {
  expect parse_right_ascension("10 41′ 05\u{2033}") is none
}

test "a right ascension is in the unit that it names, or in hours if no mark suggests degrees" {
  (whole, minutes, seconds) =
    (each("h", "d", "°", ":", " "), each("m", "'", "′", ":", " "), each("s", "\"", "\u{2033}", ""))

  suggests_degrees = minutes is "'" | "′" or seconds is "\"" | "\u{2033}"
  expected: F64? = match whole {
    "d" | "°" => 10.5
    "h" => 157.5
    else => if suggests_degrees { none } else { 157.5 }
  }

  expect parse_right_ascension("10{whole}30{minutes}00{seconds}") == expected
}

test "a declination past a pole, or that isn't one, is refused" {
  expect parse_declination(
    each("90:00:00.1", "90:00:01", "-91", "4h", "--4", "-+4", "nan", "1e1", "1.2.3", ".")
  ) is none
}
