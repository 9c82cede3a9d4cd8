import random
import time
import tzdata
import ./night
import ./sky { Place }

// For a night at Greenwich, which starts at 12:00 GMT.
fn dial_of(date: Str = "2027-01-08") -> Dial {
  clocks = tzdata.load("Europe/London") else panic("that's a zone")
  day = time.Date.parse(date) else panic("that's a date")
  night.of(day, Place { latitude: 51.48, longitude: 0.0 }, clocks, :nautical).dial(clocks)
}

fn refusal(text: Str, for_order: Dial? = none) -> Text {
  _ = parse(text, for_order) catch e { return e.describe("f") }
  "accepted"
}

type Hours = Int where 0 <= it < 24
type Degrees = Int where 0 <= it < 90
type Sixtieths = Int where 0 <= it < 60

test "any position reads back as it was written" (
  ra: (Hours, Sixtieths, Sixtieths),
  dec: (Degrees, Sixtieths, Sixtieths),
  is_southern: Bool,
) {
  right_ascension = F64(ra.0 * 3600 + ra.1 * 60 + ra.2) / 240.0
  declination = F64(dec.0 * 3600 + dec.1 * 60 + dec.2) / if is_southern { -3600.0 } else { 3600.0 }
  sign = if is_southern { "-" } else { "+" }
  written = each(
    "{ra.0.zero_pad(2)}:{ra.1.zero_pad(2)}:{ra.2.zero_pad(2)},{sign}{dec.0}:{dec.1}:{dec.2}",
    "{ra.0}h{ra.1}m{ra.2}s,{sign}{dec.0}d{dec.1}m{dec.2}s",
    "{right_ascension.to_fixed(8)}d,{declination.to_fixed(8)}",
    "{(right_ascension / 15.0).to_fixed(9)}h,{sign}{dec.0}° {dec.1}′ {dec.2}\u{2033}",
  )

  position = parse("name,ra,dec\na,{written}")[0].position
  expect position.right_ascension.is_near(right_ascension, 1e-7)
  expect position.declination.is_near(declination, 1e-7)
}

// The ways that catalogs write an angle that's this many thousandths of a second, with no sign.
// `unit` is its mark, and `width` is how many digits its whole units are padded to.
fn spellings(thousandths: Int, unit: Str, width: Int) -> List<Text> {
  units = (F64(thousandths) / 3_600_000.0).to_fixed(8)
  minutes = (F64(thousandths % 3_600_000) / 60_000.0).to_fixed(6).pad_start(9, '0')
  seconds = (F64(thousandths % 60_000) / 1000.0).to_fixed(3).pad_start(6, '0')
  whole = (thousandths / 3_600_000).zero_pad(width)

  // The last number has the fraction, and a mark can be after that or before its point.
  var texts: List<Text> = [units + unit, units.replace(".", "{unit}.")]
  for (minute_mark, second_mark) in [("m", "s"), ("′", "\u{2033}")] {
    start = "{whole}{unit}{minutes[..2]}{minute_mark}"
    texts.push(whole + unit + minutes + minute_mark)
    texts.push(whole + unit + minutes.replace(".", "{minute_mark}."))
    texts.push(start + seconds + second_mark)
    texts.push(start + seconds.replace(".", "{second_mark}."))
  }

  // Without marks, a right ascension is in hours and a declination is in degrees.
  if width == 2 {
    for gap in [":", " ", ""] {
      texts.push(whole + gap + minutes)
      texts.push(whole + gap + minutes[..2] + gap + seconds)
    }
  }

  texts + texts.filter_map(text => without_fraction(text))
}

// Drops a fraction that's all zeros, or returns none if it isn't.
fn without_fraction(text: Str) -> Text? {
  (whole, some(fraction)) = text.cut('.') else return none
  mark = fraction[fraction.bytes.skip(0, "0")..]
  if mark.bytes.any(byte => byte.is_digit()) { none } else { whole + mark }
}

fn expect_read_or_refused(ra: Str, dec: Str, meant: Equatorial) {
  stars = parse("name,ra,dec\na,{ra},{dec}") catch mistake {
    expect mistake.line == 2
    return
  }

  expect stars[0].position.right_ascension.is_near(meant.right_ascension, 1e-6)
  expect stars[0].position.declination.is_near(meant.declination, 1e-6)
}

type Thousandths = Int where 0 <= it < 1000

test "however a catalog writes a position, it's read as it was meant or refused with its line" (
  whole: Degrees,
  minutes: Sixtieths,
  seconds: Sixtieths,
  fraction: Thousandths,
) {
  for below_minutes in [0, seconds * 1000, seconds * 1000 + fraction] {
    angle = (whole * 60 + minutes) * 60_000 + below_minutes
    for (unit, width, per_degree) in [("h", 2, 240_000), ("d", 3, 3_600_000), ("°", 3, 3_600_000)] {
      turn = angle % (360 * per_degree)
      meant = Equatorial { right_ascension: F64(turn) / F64(per_degree), declination: 0.0 }
      for text in spellings(turn, unit, width) { expect_read_or_refused(text, "0", meant) }
    }

    north = Equatorial { right_ascension: 0.0, declination: F64(angle) / 3_600_000.0 }
    south = Equatorial { ..north, declination: -north.declination }
    for text in spellings(angle, "d", 2) + spellings(angle, "°", 2) {
      for signed in [text, "+{text}", "{text}n", "{text} N"] {
        expect_read_or_refused("0h", signed, north)
      }

      for signed in ["-{text}", "−{text}", "{text}s", "{text} s", "{text}S", "S{text}"] {
        expect_read_or_refused("0h", signed, south)
      }
    }
  }
}

test "columns are found by name, and others are ignored" {
  expect parse("\u{feff}Dec, RA ,mag,Name\r\n-30, 12:00 ,1.2,\"Cross, Southern\"\r\n") == [
    Star {
      name: "Cross, Southern",
      position: Equatorial { right_ascension: 180.0, declination: -30.0 },
    },
  ]
}

test "a cell that runs on is refused where it opens, however its line ends" {
  (ending, header) = (each("\n", "\r\n", "\r"), "name,ra,dec,notes\n")
  message = "a quote isn't closed, and a cell can't run on to another line"
  expect refusal("{header}a,1h,1,\"red,{ending}and faint\"\nb,2h,2,") == "f:2: {message}"
  expect refusal("{header}a,1h,1,\n\n\"b{ending}\",2h,2,") == "f:4: {message}"
  expect refusal("name,ra,dec,\"my{ending}notes\"\na,1h,1,") == "f:1: {message}"
  expect refusal("{header}a,1,1,\nb,1h,1,\"{ending}c,2h,2,\"").starts_with("f:2: '1' isn't a right")
}

test "a quoted cell can have quotes of its own" {
  stars = parse("name,ra,dec\n\"\"\"a\"\"\",1h,\"1°30'00\"\"\"\nb,2h,2\n")
  expect stars.map(star => (star.name, star.position.declination)) == [("\"a\"", 1.5), ("b", 2.0)]
}

test "each line is a star of its own, or the first with a stray quote is refused" (seed: u64) {
  var rng = random.new(seed)
  var rows: List<List<Text>> = [["type", "name", "ra", "notes", "dec", "at", "seen"]]
  var stars = List<Star>()
  for index in 0..1 + rng.below(5) {
    rows.push(["", "s{index}", "{index}h", "faint", "{index}", "12:0{index}", ""])
    position = Equatorial { right_ascension: F64(15 * index), declination: F64(index) }
    stars.push(Star { name: "s{index}", position, at: index })
  }

  // Stray quotes are often in one column, as ditto marks are, and some cells are rightly quoted.
  (ending, usual_column) = (each("\n", "\r\n"), rng.below(7))
  var text = "", line = 0, first_stray: Int? = none
  for row in rows {
    var cells = row.map(cell => if rng.below(4) == 0 { "\"{cell}\"" } else { cell })
    blank_lines = rng.below(2)
    line += blank_lines + 1
    if rng.below(3) == 0 {
      column = if rng.below(4) == 0 { rng.below(7) } else { usual_column }
      cells[column] = ["\"", "\"{row[column]}", "{row[column]}\""][rng.below(3)]
      first_stray = first_stray else line
    }

    text.add(ending.repeat(blank_lines) + cells.join(",") + ending)
  }

  if first_stray is some(stray) {
    expect refusal(text, for_order: dial_of()).starts_with("f:{stray}: ")
  } else {
    expect parse(text, for_order: dial_of()) == stars
  }
}

test "a mistake is refused with its line" {
  header = "name,ra,dec\n"
  expect refusal(each("", "Vega,18:37,38"))
    == "f:1: the first line has to name the columns name, ra and dec"
  expect refusal("\n\nname,ra").starts_with("f:3: the first line has to name")
  expect refusal("name,ra,dec,RA\na,1h,1,2h") == "f:1: two columns have the same name"
  expect refusal(header) == "f: there are no stars in it"
  expect refusal(header + "a,1h,1\n\na,2h,2") == "f:4: 'a' is listed twice"
  expect refusal(header + " ,1h,1") == "f:2: the star's name is missing"
  expect refusal(header + "a,1,1").starts_with("f:2: '1' isn't a right ascension")
  expect refusal(header + "a,1h,99").starts_with("f:2: '99' isn't a declination")
  expect refusal(header + "a,1h").starts_with("f:2: ")
}

test "a star has its own minutes, unless they're blank or there's no such column" {
  text = "name, Minutes ,ra,dec\na,1,1h,1\nb,,1h,1\nc, 240 ,1h,1\nd, \u{a0},1h,1"
  expect parse(text, for_order: dial_of()).map(star => star.minutes) == [1, none, 240, none]
  expect parse("name,ra,dec\na,1h,1", for_order: dial_of())[0].minutes is none
}

// Unicode's spaces, apart from those that end a line, and then what has no width.
const spaces = "\t\u{b}\u{c} \u{85}\u{a0}\u{1680}\u{2000}\u{2001}\u{2002}\u{2003}\u{2004}\u{2005}"
  + "\u{2006}\u{2007}\u{2008}\u{2009}\u{200a}\u{2028}\u{2029}\u{202f}\u{205f}\u{3000}"

const unseen = "\u{ad}\u{180e}\u{200b}\u{200c}\u{200d}\u{200e}\u{200f}\u{2060}\u{feff}"

// The same heading to the eye.
fn disguised(heading: Str, edit rng: random.Rng) -> Text {
  (at_ends, inside) = ((spaces + unseen).char_list(), unseen.char_list())
  var text = ""
  for _ in 0..rng.below(4) { text.push_char(at_ends[rng.below(at_ends.size)]) }
  for letter in heading.chars {
    if rng.below(8) == 0 { text.push_char(inside[rng.below(inside.size)]) }
    text.push_char(letter)
  }

  for _ in 0..rng.below(4) { text.push_char(at_ends[rng.below(at_ends.size)]) }
  text
}

test "headings that look alike mean the same, and can't be used together" (seed: u64) {
  var rng = random.new(seed)
  headings = ["name", "ra", "dec", "minutes", "at", "time"]
  header = headings.map(heading => disguised(heading, edit rng)).join(",")
  position = Equatorial { right_ascension: 15.0, declination: 2.0 }
  expect parse("{header}\na,1h,2,30,21:30,22:00", for_order: dial_of())
    == [Star { name: "a", position, minutes: 30, at: 570 }]

  for heading in headings {
    expect refusal("{header},{disguised(heading, edit rng)}\na,1h,2,30,21:30,22:00,")
      == "f:1: two columns have the same name"
  }
}

test "bad minutes are refused with their line, but only if they're wanted" {
  minutes = each("0", "241", "-5", "7.5", "10m", "1e1", "1_0", "ten", "99999999999999999999")
  text = "name,ra,dec,minutes\na,1h,1,5\n\nb,1h,1,{minutes}"
  expect refusal(text, for_order: dial_of())
    == "f:4: '{minutes}' isn't a whole number of minutes from 1 to 240"
  expect parse(text).map(star => star.minutes) == [none, none]
}

test "a set time is a minute of the night, unless it's blank or there's no such column" {
  text = "name, At ,ra,dec\na,21:30,1h,1\nb,,1h,1\nc, 00:15 ,1h,1\nd,0:15,1h,1\ne, \u{a0},1h,1"
  expect parse(text, for_order: dial_of()).map(star => star.at) == [570, none, 735, 735, none]
  expect parse("name,ra,dec\na,1h,1", for_order: dial_of())[0].at is none
}

test "every time that a night shows is read as its first showing, and any other is refused" {
  (date, hours) = each(
    ("2027-01-08", "12 13 14 15 16 17 18 19 20 21 22 23 0 1 2 3 4 5 6 7 8 9 10 11"),
    ("2027-03-27", "12 13 14 15 16 17 18 19 20 21 22 23 0 2 3 4 5 6 7 8 9 10 11 12"),
    ("2027-10-30", "13 14 15 16 17 18 19 20 21 22 23 0 1 1 2 3 4 5 6 7 8 9 10 11"),
  )

  dial = dial_of(date)
  for hour in 0..24 {
    for minute in 0..60 {
      clock = "{hour}:{minute.zero_pad(2)}"
      text = "name,ra,dec,at\na,1h,1,{clock}"
      if hours.words().list().find("{hour}") is some(hours_gone) {
        expect parse(text, for_order: dial)[0].at == 60 * hours_gone + minute
      } else {
        expect refusal(text, for_order: dial) == "f:2: the clocks never show {clock} that night"
      }
    }
  }
}

test "a bad time is refused with its line, but only if it's wanted" {
  clock = each(
    "9pm",
    "9:30pm",
    "21",
    "2130",
    "21.30",
    "21:",
    ":30",
    "21:5",
    "21:300",
    "021:30",
    "24:00",
    "21:60",
    "21:30:00",
    "21:30 GMT",
    "21: 3",
    "+1:30",
    "-0:30",
    "1:+3",
    "1:-0",
    "٩:30",
  )

  text = "name,ra,dec,at\na,1h,1,21:30\n\nb,1h,1,{clock}"
  expect refusal(text, for_order: dial_of())
    == "f:4: '{clock}' isn't a time on the 24-hour clock, such as 21:30"
  expect parse(text).map(star => star.at) == [none, none]
}
