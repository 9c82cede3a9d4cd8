// Turns the text of a panorama into a mask. README.md describes the format.
import unicode
import ./angles { Altitude, right_angle }
import ./axes { Height, Label }
import ./glare
import ./mask { Cell, Columns, Mask, Row }
import ./mistake { Mistake }

// `glyphs` has the character that was drawn in each of the mask's cells.
pub data Sketch {
  name: Text,
  mask: Mask,
  glyphs: List<List<Char>>,
  labels: List<Label>,
  overlap: Overlap?,
}

// A picture that's `width` columns wide, which is more than the bearings on `line` give a turn.
pub data Overlap { line: Int, width: Int }

// One line of the picture. `indent` counts the characters up to and including its left bar.
data DrawnRow { height: Height, indent: Int, glyphs: List<Char> }

// The parts of a file, before they're checked against each other. The rows go downward.
data Draft {
  name: Text? = none,
  glare: glare.Radius? = none,
  rows: List<DrawnRow> = [],
  bearings: (Int, List<Label>)? = none,
}

table meaning(glyph: Char) -> Cell? {
  ' ' or '.'        => some(none)
  '#' or '/' or '\\' or '|' or '_' or '^' or '=' => some(some(:wall))
  '%' or '&' or '@' => some(some(:branches))
  '*'               => some(some(:lamp))
  else              => none
}

// Nothing that's drawn in ink is ever taken for open sky, apart from a dot.
claim every glyph: Char { (meaning(glyph) is some(none)) == (glyph is ' ' | '.') }

fn cell_of(glyph: Char) -> Cell {
  meaning(glyph) else panic("read_row refuses other characters")
}

pub fn parse(text: Str, default_name: Str) -> Sketch {
  var draft = Draft {}
  for index, line in text.trim_prefix("\u{feff}").lines() { draft.add(line.trim_end(), index + 1) }
  draft.finish(default_name)
}

// Whether the mask has each character of the rows, which go upward, in its own row and column. One
// in an overlap is in the column that it repeats.
spec fn has_every_glyph(mask: Mask, rows: [DrawnRow]) -> Bool {
  rows.size <= mask.rows.size and every row, drawn in rows {
    every column, glyph in drawn.glyphs {
      meaning(glyph) is some(cell)
        and glare.is_kept(mask.rows[row].cells[column % mask.columns.count], cell)
    }
  }
}

// Whether the rows from `first` up have the walls and branches of `top`, and nothing else.
spec fn continues_upward(mask: Mask, first: Size, top: DrawnRow) -> Bool {
  mask.columns.count <= top.glyphs.size and every row in first..mask.rows.size {
    every column, cell in mask.rows[row].cells {
      meaning(top.glyphs[column]) is some(below)
        and glare.is_kept(cell, if below is some(:wall | :branches) { below } else { none })
    }
  }
}

// Whether each wall or branch that's over open sky has some sky in its own cell to hide.
spec fn roofs_hide_sky(mask: Mask) -> Bool {
  every row in 1..mask.rows.size {
    every column, cell in mask.rows[row].cells {
      if cell is some(:wall | :branches)
          and mask.rows[row - 1].cells[column] is none | some(:glare) {
        mask.rows[row].floor < right_angle
      }
    }
  }
}

// Glare moves no roof, and stands only where the sky was open.
proof fn glare_keeps_roofs(mask: Mask, unlit: Mask) {
  require mask.rows.size == unlit.rows.size
  require every row in 0..mask.rows.size { glare.is_row_kept(mask.rows[row], unlit.rows[row]) }
  claim if roofs_hide_sky(unlit) { roofs_hide_sky(mask) }
}

fn Draft.finish(self, default_name: Str) -> Sketch {
  // The mask's columns and rows are where the scales say.
  claim if succeeds {
    @bearings is some((_, labels))
      and @rows.last() is some(bottom)
      and axes.follows_labels(result.mask.columns, labels, bottom.glyphs.size)
  }

  claim if succeeds {
    axes.follows_heights(
      result.mask.rows.map(row => row.floor),
      @rows.reversed().map(row => row.height),
    )
  }

  // No column is dropped without a record of it, and there's no record unless one is.
  claim if succeeds {
    @bearings is some((line, _)) and @rows.last() is some(bottom) and match result.overlap {
      some(overlap) => overlap.line == line
        and overlap.width == bottom.glyphs.size
        and result.mask.columns.count < overlap.width
      none => result.mask.columns.count == bottom.glyphs.size
    }
  }

  // Each of its cells is what was drawn there.
  claim if succeeds { has_every_glyph(result.mask, @rows.reversed()) }
  claim if succeeds {
    @rows.first() is some(top) and continues_upward(result.mask, @rows.size, top)
  }

  claim if succeeds and any row in result.mask.rows { row.cells.has(some(:glare)) } {
    any row in @rows { row.glyphs.has('*') }
  }

  claim if succeeds { roofs_hide_sky(result.mask) }

  rows = @rows.reversed()
  bottom = rows.first() else fail Mistake { line: none, message: "there's no row between | bars" }
  (bearings_line, labels) = @bearings
    else fail Mistake { line: none, message: "there's no line of bearings under the panorama" }
  width = bottom.glyphs.size
  columns = axes.fit_columns(labels, width, bearings_line)
  heights = rows.map(row => row.height)
  floors = axes.fit_floors(heights)

  glyphs = whole_sky(rows, columns, floors.size)
  var mask = mask_of(glyphs, columns, floors)
  prove has_every_glyph(mask, rows)
  prove continues_upward(mask, rows.size, @rows[0])
  prove if glare.has_lamp(mask) {
    any row in rows { row.glyphs.has('*') }
  }

  prove every row in 0..floors.size { mask.rows[row].floor == floors[row] }
  refuse_roof_at_zenith(mask, @rows[0].height.line)
  spec unlit = mask
  glare.spread(edit mask, axes.read_scale(heights), @glare else glare.default_radius)
  proof glare_keeps_roofs(mask, unlit)  // This keeps the search short.

  Sketch {
    name: @name else default_name,
    mask,
    glyphs,
    labels: labels.filter(label => label.column <= columns.count),
    overlap: if columns.count < width { Overlap { line: bearings_line, width } } else { none },
  }
}

// Returns a character for each cell of the sky, given the rows that were drawn, from the bottom up.
fn whole_sky(rows: [DrawnRow], columns: Columns, row_count: Int) -> List<List<Char>> {
  require 0 < rows.size <= row_count

  claim if succeeds {
    result.size == row_count and every row, drawn in rows {
      columns.count <= drawn.glyphs.size
        and result[row] == drawn.glyphs[..columns.count]
        and every column, glyph in drawn.glyphs {
          meaning(glyph) == meaning(result[row][column % columns.count])
        }
    }
  }

  claim if succeeds {
    every row in rows.size..result.size {
      result[row].size == columns.count and every column, glyph in result[row] {
        glyph == continued_upward(result[rows.size - 1][column])
      }
    }
  }

  var glyphs = rows.map(row => once_around(row, columns))
  above = glyphs[glyphs.size - 1].map(glyph => continued_upward(glyph))
  glyphs.grow_to(row_count, above)
  glyphs
}

fn mask_of(glyphs: [List<Char>], columns: Columns, floors: [Altitude]) -> Mask {
  require glyphs.size == floors.size

  claim result.columns == columns and result.rows.map(row => row.floor) == floors
  claim every row, drawn in glyphs {
    drawn.size == columns.count
      and every column, glyph in drawn { meaning(glyph) == some(result.rows[row].cells[column]) }
  }

  rows = List.filled_by(floors.size, row => Row {
    floor: floors[row],
    cells: glyphs[row].map(glyph => cell_of(glyph)),
  })

  Mask { columns, rows }
}

// A row at 90 is only the zenith, so a roof that's drawn there alone would hide nothing.
fn refuse_roof_at_zenith(mask: Mask, line: Int) {
  proved require every row in 1..mask.rows.size { mask.rows[row - 1].floor < right_angle }
  proved require every row in mask.rows {
    every cell in row.cells { cell is not some(:glare) }
  }

  claim succeeds == roofs_hide_sky(mask)

  [.., below, top] = mask.rows else panic("a scale has two rows")
  if top.floor < right_angle { return }

  for column, cell in top.cells {
    if cell is some(:wall | :branches) and below.cells[column] is none {
      fail Mistake {
        line,
        message: "this row is at 90, and a height is a row's lower edge, so the roof in column "
          + "{column + 1} belongs in the row below",
      }
    }
  }
}

fn Draft.add(edit self, text: Str, line: Int) {
  content = text.trim()
  if content.is_empty() or content.starts_with("//") { return }
  if @bearings is not none {
    fail Mistake { line, message: "only comments can follow the line of bearings" }
  }

  if @rows.is_empty() and content.cut(':') is (key, some(value)) and not key.has('|') {
    @set(key.trim(), unicode.trim(value), line)
  } else if text.has('|') {
    @add_row(read_row(text, line))
  } else if content.bytes.all(byte => byte is '+' | '-') {
    // A ruled line is only decoration.
  } else {
    top = @rows.first()
      else fail Mistake { line, message: "expected a setting, or a row between | bars" }
    @bearings = (line, axes.read_labels(text, top.indent, line))
  }
}

fn Draft.set(edit self, key: Str, value: Str, line: Int) {
  match key {
    "spot" if @name is not none => fail Mistake { line, message: "'{key}' is set twice" }
    "spot" if value.is_empty() => fail Mistake { line, message: "the spot's name is missing" }
    "spot" => @name = value
    "glare" if @glare is not none => fail Mistake { line, message: "'{key}' is set twice" }
    "glare" => {
      @glare = axes.parse_degrees(value, 180)
        else fail Mistake { line, message: "the glare has to be whole degrees from 0 to 180" }
    }
    else => fail Mistake { line, message: "'{key}' isn't a setting: use 'spot' or 'glare'" }
  }
}

fn Draft.add_row(edit self, take row: DrawnRow) {
  if @rows.first() is some(top) and (row.indent, row.glyphs.size) != (top.indent, top.glyphs.size) {
    fail Mistake {
      line: row.height.line,
      message: "this row's bars don't line up with those on line {top.height.line}",
    }
  }

  @rows.push(row)
}

fn read_row(text: Str, line: Int) -> DrawnRow {
  (margin, some(rest)) = text.cut('|') else panic("a row has a bar")
  picture = rest.strip_suffix("|") else fail Mistake { line, message: "a row has to end with a |" }

  var height = Height { line, degrees: none }
  if not margin.trim_chars(" ").is_empty() {
    height.degrees = axes.parse_degrees(margin.trim_chars(" "), 90) else fail Mistake {
      line,
      message: "'{margin.trim_chars(" ")}' isn't a height: write whole degrees from 0 to 90",
    }
  }

  glyphs = picture.char_list()
  if glyphs.first_where(glyph => meaning(glyph) is none) is some(unknown) {
    shown = if unknown == '\t' { "a tab" } else { "'{unknown}'" }
    fail Mistake {
      line,
      message: "{shown} has no meaning here: use # for walls, % for branches and * for lamps",
    }
  }

  DrawnRow { height, indent: margin.char_count() + 1, glyphs }
}

// Drops the columns that were drawn again after the circle closed, so that none counts twice.
fn once_around(row: DrawnRow, columns: Columns) -> List<Char> {
  require columns.count <= row.glyphs.size

  claim succeeds == every column, glyph in row.glyphs {
    meaning(glyph) == meaning(row.glyphs[column % columns.count])
  }

  claim if succeeds { result == row.glyphs[..columns.count] }

  for column in columns.count..row.glyphs.size {
    if meaning(row.glyphs[column]) != meaning(row.glyphs[column % columns.count]) {
      fail Mistake {
        line: row.height.line,
        message: "columns {column % columns.count + 1} and {column + 1} have the same bearing, "
          + "but are drawn differently",
      }
    }
  }

  copy row.glyphs[..columns.count]
}

// Nothing says where a wall or a tree ends if it touches the top row, so it's taken to go on.
fn continued_upward(glyph: Char) -> Char {
  if cell_of(glyph) is some(:wall | :branches) { glyph } else { ' ' }
}
