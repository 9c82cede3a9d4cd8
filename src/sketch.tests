import random
import ./angles { Direction, bearing_of, degree }
import ./drawing { Drawing }
import ./mask { View }

const porch = """
  // Drawn from the step.
  spot: Back porch

  60 |%%     %|
     |.      &|
   0 |#/ *   #|
     +--------+
      N E S W
  """

fn look(text: Str, bearing: Int, altitude: Int) -> View {
  parse(text, "").mask.view(Direction { bearing: bearing * degree, altitude: altitude * degree })
}

fn refusal(text: Str) -> Text {
  _ = parse(text, "") catch e { return e.describe("f") }
  "accepted"
}

test "each character blocks its own part of the sky" {
  expect look(porch, 0, 29) == :behind(:wall)
  expect look(porch, 0, 45) == :clear
  expect look(porch, 0, 60) == :behind(:branches)
  expect look(porch, 45, 10) == :behind(:wall)
  expect look(porch, 135, 10) == :behind(:lamp)
  expect look(porch, 337, 45) == :behind(:branches)
  expect look(porch, 338, 45) == :clear
}

test "each character means what README.md says, and any other is refused" {
  for code in 0..256 {
    glyph = Char(u8(code))
    if glyph == '\n' { continue }

    text = "45 |    |\n 0 | {glyph}  |\n    N S"
    if " .".chars.has(glyph) {
      expect look(text, 90, 10) == :clear
    } else if `#/\|_^=`.chars.has(glyph) {
      expect look(text, 90, 10) == :behind(:wall)
    } else if "%&@".chars.has(glyph) {
      expect look(text, 90, 10) == :behind(:branches)
    } else if glyph == '*' {
      expect look(text, 90, 10) == :behind(:lamp)
    } else {
      expect refusal(text).starts_with("f:2: ") and refusal(text).contains("has no meaning here")
    }
  }
}

test "a spot has the name that it's given, or the default" {
  expect parse(porch, "porch").name == "Back porch"
  expect parse(porch.replace("spot: Back porch", ""), "porch").name == "porch"
}

// Rows of 1°, with a lamp on the horizon in the east.
const street = " 1 |    |\n 0 | *  |\n    N S"

test "a lamp glares for 10°, unless the sketch says otherwise" {
  (setting, radius) = each(("", 10), ("glare: 3", 3), ("glare: 11°", 11))
  expect look("{setting}\n{street}", 90, radius) == :behind(:glare)
  expect look("{setting}\n{street}", 90, radius + 1) == :clear
}

// These rows climb 10° in every seven, so their edges fall between arcseconds.
test "a cell that's exactly the radius above or below a lamp stays open, however thin the rows" {
  lamp_row = each(4..11)
  var text = "glare: 5\n"
  for row in reverse 0..=21 {
    height = if row % 7 == 0 { "{row / 7 * 10}" } else { "" }
    text.add("{height.pad_start(2)} |{if row == lamp_row { "*" } else { " " }}   |\n")
  }

  rows = parse(text + "    N S", "").mask.rows
  for row, band in rows {
    expect (band.cells[0] is none) == ((row - lamp_row).abs() >= 4)
  }
}

test "a lamp with no glare still blocks its own cell" {
  expect look("glare: 0\n{street}", 90, 0) == :behind(:lamp)
  expect look("glare: 0\n{street}", 90, 1) == :clear
}

test "a sketch can say how far its lamps glare" {
  expect look(porch, 135, 45) == :clear
  expect look("glare: 30\n" + porch, 135, 45) == :behind(:glare)
  expect refusal(each("glare: far", "glare: 181", "glare: -1", "glare:"))
    == "f:1: the glare has to be whole degrees from 0 to 180"
  expect refusal("glare: 1\nglare: 2") == "f:2: 'glare' is set twice"
}

test "a file from Windows reads the same" {
  expect parse("\u{feff}" + porch.replace("\n", "\r\n"), "") == parse(porch, "")
}

test "walls and branches in the top row go on to the zenith, and lamps don't" {
  low = "10 |# % *   |\n 0 |# # #  #|\n    N E S W"
  expect look(low, 0, 90) == :behind(:wall)
  expect look(low, 90, 50) == :behind(:branches)
  expect look(low, 180, 50) == :clear
  expect look(low, 315, 50) == :clear
}

test "a top row is refused just if it's at 90, with a wall or branches over open sky" {
  (top, below, is_at_90) = each(
    ("90", "45", true),
    ("  ", "45", true),
    ("90", "  ", true),
    ("88", "44", false),
    ("  ", "44", false),
  )

  glyphs = ` .#/\|_^=%&@*`.char_list()
  for upper in glyphs {
    for lower in glyphs {
      is_roof = not " .*".chars.has(upper) and " .".chars.has(lower)
      for column in 0..4 {
        // The lamp's glare fills the open cells, and mustn't hold a roof up.
        (left, right) = (" ".repeat(column), " ".repeat(3 - column))
        text = "glare: 180\n{top} |{left}{upper}{right}|\n{below} |{left}{lower}{right}|\n"
          + " 0 |*###|\n    N S"
        expect refusal(text)
          .starts_with(if is_at_90 and is_roof { "f:2: this row is at 90" } else { "accepted" })
      }
    }
  }
}

test "a column that's drawn at both edges counts once" {
  single = parse("45 |%       |\n 0 |#   #  #|\n    N E S W N", "")
  expect parse("45 |%       %|\n 0 |#   #  ##|\n    N E S W N", "")
    == Sketch { ..single, overlap: Overlap { line: 3, width: 9 } }
  expect single.overlap is none
  expect refusal("45 |%        |\n 0 |#   #  ##|\n    N E S W N")
    == "f:1: columns 1 and 9 have the same bearing, but are drawn differently"
}

// The bearings say that a column is 5° wide, so a turn takes 72.
test "a column too many or too few is refused, even if the bearings stop part of the way round" {
  (width, bearings) = each(
    (73, "N".pad_end(18) + "E".pad_end(18) + "S"),
    (71, "N".pad_end(36) + "S"),
    (76, "N".pad_end(9) + "NE"),
    (90, "0 10"),
  )

  row = " ".repeat(width)
  expect refusal("45 |{row}|\n 0 |{row}|\n    {bearings}")
    .starts_with("f:3: by the bearings a turn takes 72 columns, but {width} are drawn")
}

test "the bearings under an overlap are dropped with it" {
  labels = parse("45 |           |\n 0 |           |\n    N E S W N E", "").labels
  expect labels.map(label => label.text) == ["N", "E", "S", "W", "N"]
}

test "a degree sign beside a row takes one place" {
  expect parse("45°|%   |\n 0 | #  |\n    N S", "") == parse("45 |%   |\n 0 | #  |\n    N S", "")
}

test "every column of an overlap has to match, in every row" {
  (top, bottom, message) = each(
    ("% #     % #", "#.*    ## *", "accepted"),
    ("% #     %%#", "#.*    ## *", "f:1: columns 2 and 10 have the same bearing"),
    ("% #     % %", "#.*    ## *", "f:1: columns 3 and 11 have the same bearing"),
    ("% #     % #", "#.*    ##  ", "f:2: columns 3 and 11 have the same bearing"),
  )

  expect refusal("45 |{top}|\n 0 |{bottom}|\n    N E S W N").starts_with(message)
}

test "what can't be understood is refused with its line" {
  expect refusal("") == "f: there's no row between | bars"
  expect refusal("45 |  |\n 0 |  |") == "f: there's no line of bearings under the panorama"
  expect refusal("45 ||\n 0 ||\n    N S").starts_with("f:3: 'S' doesn't start under")
  expect refusal("Porch\n" + porch) == "f:1: expected a setting, or a row between | bars"
  expect refusal("spot: a\n" + porch) == "f:3: 'spot' is set twice"
  expect refusal("spot:") == "f:1: the spot's name is missing"
  expect refusal("place: a").starts_with("f:1: 'place' isn't a setting")
  expect refusal(porch + "\n 0 |########|") == "f:9: only comments can follow the line of bearings"
  expect refusal(porch.replace("&|", "&")) == "f:5: a row has to end with a |"
  expect refusal(porch.replace("&|", "&&|"))
    == "f:5: this row's bars don't line up with those on line 4"
  expect refusal(porch.replace(" 0 |", "0 |")).starts_with("f:6: this row's bars don't line up")
  expect refusal(porch.replace("&", "x")).starts_with("f:5: 'x' has no meaning here")
  expect refusal(porch.replace("&", "\t")).starts_with("f:5: a tab has no meaning here")
  expect refusal(porch.replace("60", "91")).starts_with("f:4: '91' isn't a height")
}

fn arcseconds(degrees: F64) -> Int { (degrees * 3600.0).round().to_int() else panic("finite") }

fn name_of(view: View) -> Text {
  match view {
    :clear => "open"
    :below_horizon => "ground"
    :behind(obstacle) => obstacle.name
  }
}

test "a generated sketch has the model's sky, right to the corners of each cell" (seed: u64) {
  var rng = random.new(seed)
  model = Drawing.random(edit rng)
  mask = parse(model.text(edit rng), "").mask
  sky = model.sky()
  expect mask.rows.size == sky.size and mask.columns.count == model.count

  // The mask rounds its edges to arcseconds, so this looks two of those inside each corner.
  half_width = arcseconds(model.column_width() / 2.0) - 2
  for row, inks in sky {
    (floor, ceiling) = (arcseconds(model.floor(row)), arcseconds(model.floor(row + 1)))
    altitudes = if floor == ceiling { [floor, floor] } else { [floor + 2, ceiling - 2] }
    for column, ink in inks {
      middle = arcseconds(model.middle_of_column(column))
      for bearing in [bearing_of(middle - half_width), bearing_of(middle + half_width)] {
        for altitude in altitudes {
          expect name_of(mask.view(Direction { bearing, altitude })) == ink.name
        }
      }
    }
  }
}

// Where a walk across the sky ends, if it sets off `heading` degrees clockwise from straight up.
fn walk(from: (F64, F64), heading: Int, degrees: F64) -> Direction {
  (up, turn, far) = (from.1.to_radians(), F64(heading).to_radians(), degrees.to_radians())
  height = up.sin() * far.cos() + up.cos() * far.sin() * turn.cos()
  ahead = up.cos() * far.cos() - up.sin() * far.sin() * turn.cos()
  aside = far.sin() * turn.sin()
  Direction {
    bearing: bearing_of(arcseconds(from.0 + aside.atan2(ahead).to_degrees())),
    altitude: arcseconds(height.atan2(ahead.hypot(aside)).to_degrees()),
  }
}

test "no direction that's nearer to a lamp than its glare is clear" (seed: u64) {
  var rng = random.new(seed)
  model = Drawing.random(edit rng)
  mask = parse(model.text(edit rng), "").mask

  // The mask rounds its edges to arcseconds, so the rim is taken three of those further in.
  rim = max(model.radius() - 3.0 / 3600.0, 0.0)
  for lamp in model.lamps() {
    for heading in 0..360 {
      expect mask.view(walk(lamp, heading, rim)) != :clear
      expect mask.view(walk(lamp, heading, rim * rng.float())) != :clear
    }
  }
}
