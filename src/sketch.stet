// Turns the text of a panorama into a mask. README.md describes the format.
import ./axes { Height, Label }
import ./glare
import ./mask { Cell, Columns, Mask, Row }
import ./mistake { Mistake }

// `glyphs` has the character that was drawn in each of the mask's cells.
pub data Sketch { name: Text, mask: Mask, glyphs: List<List<Char>>, labels: List<Label> }

// One line of the picture. `indent` counts the characters up to and including its left bar.
data DrawnRow { height: Height, indent: Int, glyphs: List<Char> }

// The parts of a file, before they're checked against each other. The rows go downward.
data Draft {
  name: Text? = none,
  glare: glare.Radius? = none,
  rows: List<DrawnRow> = [],
  bearings: (Int, List<Label>)? = none,
}

table meaning(glyph: Char) -> Cell? {
  ' ' or '.'        => some(none)
  '#' or '/' or '\\' or '|' or '_' or '^' or '=' => some(some(:wall))
  '%' or '&' or '@' => some(some(:branches))
  '*'               => some(some(:lamp))
  else              => none
}

// Nothing that's drawn in ink is ever taken for open sky, apart from a dot.
claim every glyph: Char { (meaning(glyph) is some(none)) == (glyph is ' ' | '.') }

fn cell_of(glyph: Char) -> Cell {
  meaning(glyph) else panic("read_row refuses other characters")
}

pub fn parse(text: Str, default_name: Str) -> Sketch {
  var draft = Draft {}
  for index, line in text.trim_prefix("\u{feff}").lines() { draft.add(line.trim_end(), index + 1) }

  rows = draft.rows.reversed()
  bottom = rows.first() else fail Mistake { line: none, message: "there's no row between | bars" }
  (bearings_line, labels) = draft.bearings
    else fail Mistake { line: none, message: "there's no line of bearings under the panorama" }
  columns = axes.fit_columns(labels, bottom.glyphs.size, bearings_line)
  floors = axes.fit_floors(rows.map(row => row.height))

  var glyphs = rows.map(row => once_around(row, columns))
  above = glyphs[glyphs.size - 1].map(glyph => continued_upward(glyph))
  glyphs.grow_to(floors.size, above)

  mask_rows = List.filled_by(floors.size, row => Row {
    floor: floors[row],
    cells: glyphs[row].map(glyph => cell_of(glyph)),
  })

  var mask = Mask { columns, rows: mask_rows }
  glare.spread(edit mask, draft.glare else glare.default_radius)

  Sketch {
    name: draft.name else default_name,
    mask,
    glyphs,
    labels: labels.filter(label => label.column <= columns.count),
  }
}

fn Draft.add(edit self, text: Str, line: Int) {
  content = text.trim()
  if content.is_empty() or content.starts_with("//") { return }
  if @bearings is not none {
    fail Mistake { line, message: "only comments can follow the line of bearings" }
  }

  if @rows.is_empty() and content.cut(':') is (key, some(value)) and not key.has('|') {
    @set(key.trim(), value.trim(), line)
  } else if text.has('|') {
    @add_row(read_row(text, line))
  } else if content.bytes.all(byte => byte is '+' | '-') {
    // A ruled line is only decoration.
  } else {
    top = @rows.first()
      else fail Mistake { line, message: "expected a setting, or a row between | bars" }
    @bearings = (line, axes.read_labels(text, top.indent, line))
  }
}

fn Draft.set(edit self, key: Str, value: Str, line: Int) {
  match key {
    "spot" if @name is not none => fail Mistake { line, message: "'{key}' is set twice" }
    "spot" if value.is_empty() => fail Mistake { line, message: "the spot's name is missing" }
    "spot" => @name = value
    "glare" if @glare is not none => fail Mistake { line, message: "'{key}' is set twice" }
    "glare" => {
      @glare = axes.parse_degrees(value, 180)
        else fail Mistake { line, message: "the glare has to be whole degrees from 0 to 180" }
    }
    else => fail Mistake { line, message: "'{key}' isn't a setting: use 'spot' or 'glare'" }
  }
}

fn Draft.add_row(edit self, take row: DrawnRow) {
  if @rows.first() is some(top) and (row.indent, row.glyphs.size) != (top.indent, top.glyphs.size) {
    fail Mistake {
      line: row.height.line,
      message: "this row's bars don't line up with those on line {top.height.line}",
    }
  }

  @rows.push(row)
}

fn read_row(text: Str, line: Int) -> DrawnRow {
  (margin, some(rest)) = text.cut('|') else panic("a row has a bar")
  picture = rest.strip_suffix("|") else fail Mistake { line, message: "a row has to end with a |" }

  var height = Height { line, degrees: none }
  if not margin.trim_chars(" ").is_empty() {
    height.degrees = axes.parse_degrees(margin.trim_chars(" "), 90) else fail Mistake {
      line,
      message: "'{margin.trim_chars(" ")}' isn't a height: write whole degrees from 0 to 90",
    }
  }

  glyphs = picture.char_list()
  if glyphs.first_where(glyph => meaning(glyph) is none) is some(unknown) {
    shown = if unknown == '\t' { "a tab" } else { "'{unknown}'" }
    fail Mistake {
      line,
      message: "{shown} has no meaning here: use # for walls, % for branches and * for lamps",
    }
  }

  DrawnRow { height, indent: margin.char_count() + 1, glyphs }
}

// Drops the columns that were drawn again after the circle closed, so that none counts twice.
fn once_around(row: DrawnRow, columns: Columns) -> List<Char> {
  for column in columns.count..row.glyphs.size {
    if meaning(row.glyphs[column]) != meaning(row.glyphs[column % columns.count]) {
      fail Mistake {
        line: row.height.line,
        message: "columns {column % columns.count + 1} and {column + 1} have the same bearing, "
          + "but are drawn differently",
      }
    }
  }

  copy row.glyphs[..columns.count]
}

// Nothing says where a wall or a tree ends if it touches the top row, so it's taken to go on.
fn continued_upward(glyph: Char) -> Char {
  if cell_of(glyph) is some(:wall | :branches) { glyph } else { ' ' }
}
