// Reads the list of targets, which is a CSV file with the columns name, ra and dec, and perhaps
// minutes and at.
import csv
import unicode
import ./coordinates { parse_declination, parse_right_ascension }
import ./dial { Dial, parse_clock }
import ./mistake { Mistake }
import ./period { Minutes }
import ./sky { Equatorial }

// `position` is for J2000. `minutes` is the length of its slot, if it has one of its own, and `at`
// is the minute of the night when that has to start, if it has a set time.
pub data Star { name: Text, position: Equatorial, minutes: Minutes? = none, at: Size? = none }

// Only a running order has a use for minutes and times, and it gives its night's dial to read the
// times by. Any other plan ignores whatever is in those columns.
pub fn parse(text: Str, for_order: Dial? = none) -> List<Star> {
  read_rows(up_to_open_quote(text), for_order) catch csv.ParseError(e) {
    detail = if e.kind == :unclosed_quote {
      ", and a cell can't run on to another line"
    } else {
      ""
    }

    fail Mistake { line: e.line, message: "{e.kind.message()}{detail}" }
  }
}

// CSV lets a quoted cell take in the lines after it, and so their stars. Ending the text with the
// first line that leaves a quote open has the reader refuse that line, after any mistake above it.
fn up_to_open_quote(text: Str) -> Str {
  var is_quoted = false
  for at, byte in text.bytes {
    if byte == '"' { is_quoted = not is_quoted }
    if is_quoted and byte is '\n' | '\r' { return text[..at] }
  }

  text
}

fn read_rows(text: Str, for_order: Dial?) -> List<Star> {
  var reader = csv.named_reader(text, ',')
  reader.rename_columns(column_name)
  if not ["name", "ra", "dec"].all(column => reader.names.has(column)) {
    fail Mistake {
      line: reader.line,
      message: "the first line has to name the columns name, ra and dec",
    }
  }

  var stars = List<Star>(), names = Set<Text>()
  while reader.next() {
    star = read_star(reader, for_order)
    if not names.add(unicode.nfc(star.name)) {
      fail Mistake { line: reader.line, message: "'{star.name}' is listed twice" }
    }

    stars.push(star)
  }

  if stars.is_empty() {
    fail Mistake { line: none, message: "there are no stars in it" }
  }

  stars
}

// A heading means what it looks like, so what can't be seen in it doesn't count.
fn column_name(heading: Str) -> Text {
  var visible = ""
  for glyph in heading.chars {
    if not unicode.is_default_ignorable(glyph) { visible.push_char(glyph) }
  }

  unicode.trim(visible).lower_ascii()
}

fn read_star(reader: csv.Reader, for_order: Dial?) -> Star {
  line = reader.line
  (name, ra, dec) = (cell(reader, "name"), cell(reader, "ra"), cell(reader, "dec"))
  if name.is_empty() { fail Mistake { line, message: "the star's name is missing" } }

  right_ascension = parse_right_ascension(ra) else fail Mistake {
    line,
    message: "'{ra}' isn't a right ascension, such as 06:45:09, 6.7525h or 101.29d",
  }

  declination = parse_declination(dec) else fail Mistake {
    line,
    message: "'{dec}' isn't a declination from -90 to 90, such as -16:42:58 or -16.716",
  }

  position = Equatorial { right_ascension, declination }
  dial = for_order else return Star { name, position }
  Star { name, position, minutes: read_minutes(reader), at: read_set_time(reader, dial) }
}

fn read_minutes(reader: csv.Reader) -> Minutes? {
  text = unicode.trim(try reader.get("minutes"))
  if text.is_empty() { return none }
  if text.to_int() is some(number) and Minutes.of(number) is some(minutes) { return minutes }

  fail Mistake {
    line: reader.line,
    message: "'{text}' isn't a whole number of minutes from 1 to 240",
  }
}

fn read_set_time(reader: csv.Reader, dial: Dial) -> Size? {
  line = reader.line
  text = unicode.trim(try reader.get("at"))
  if text.is_empty() { return none }

  clock = parse_clock(text)
    else fail Mistake { line, message: "'{text}' isn't a time on the 24-hour clock, such as 21:30" }
  minute = dial.first_showing_or_none(clock)
    else fail Mistake { line, message: "the clocks never show {text} that night" }
  minute
}

fn cell(reader: csv.Reader, column: Str) -> Text {
  unicode.trim(reader.get(column) else panic("the header has that column"))
}
