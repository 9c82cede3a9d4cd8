// Reads the scales along the bottom of a panorama and up its side.
import ./angles { Altitude, Bearing, bearing_of, compass_points, degree, full_circle, right_angle }
import ./mask { ColumnCount, Columns }
import ./mistake { Mistake }

// A bearing that's written under a column. The first column is 0.
pub data Label { column: Int, text: Text, bearing: Bearing }

// Reads whole degrees, as in 30 or 30°.
pub fn parse_degrees(text: Str, most: Int) -> Int? {
  degrees = try text.trim_suffix("°").parse_digits(10)
  if degrees <= most { degrees } else { none }
}

fn parse_bearing(text: Str) -> Bearing? {
  if compass_points.find(text.upper_ascii()) is some(point) {
    return point * full_circle / compass_points.size
  }

  bearing_of(try parse_degrees(text, 360) * degree)
}

// `indent` is the number of characters that come before the first column.
pub fn read_labels(text: Str, indent: Int, line: Int) -> List<Label> {
  var labels = List<Label>(), column = -indent
  for word in text.split(' ') {
    if not word.is_empty() {
      bearing = parse_bearing(word) else fail Mistake {
        line,
        message: "'{word}' isn't a bearing: write a compass point or whole degrees from 0 to 360",
      }

      labels.push(Label { column, text: word, bearing })
    }

    column += word.char_count() + 1
  }

  labels
}

// Finds where the columns point. If the first bearing is written a second time, the circle closes
// there, and the result has fewer columns than the `width` that was drawn.
pub fn fit_columns(labels: [Label], width: Int, line: Int) -> Columns {
  claim if succeeds { result.count <= width }

  [first, _, ..] = labels else fail Mistake { line, message: "at least two bearings are needed" }

  // The right bar stands where the first column would come again, so a label may be under it.
  if labels.first_where(label => not (0 <= label.column <= width)) is some(stray) {
    fail Mistake { line, message: "'{stray.text}' doesn't start under the panorama" }
  }

  repeat = labels[1..].first_where(label => label.bearing == first.bearing)
  count = ColumnCount.of(if repeat is some(again) { again.column - first.column } else { width })
    else fail Mistake { line, message: "a panorama has from 1 to {full_circle} columns" }

  // A label names the middle of its column.
  to_left_edge = (2 * first.column + 1) * full_circle / (2 * count)
  columns = Columns { left_edge: bearing_of(first.bearing - to_left_edge), count }
  for label in labels {
    if not is_under_its_bearing(label, columns) {
      shift = columns.at(label.bearing) - label.column % count
      fail Mistake {
        line,
        message: "'{label.text}' is {describe_shift(shift, count)}: the {count} columns have to go "
          + "once around the compass, clockwise and evenly spaced",
      }
    }
  }

  columns
}

// A bearing that falls on the line between two columns may be written under either.
fn is_under_its_bearing(label: Label, columns: Columns) -> Bool {
  [-1, 0, 1].any(
    nudge => columns.at(bearing_of(label.bearing + nudge)) == label.column % columns.count
  )
}

fn describe_shift(shift: Int, count: ColumnCount) -> Text {
  rightward = shift.floor_mod(count)
  if 2 * rightward <= count {
    "{rightward.with_noun("column", "columns")} too far left"
  } else {
    "{(count - rightward).with_noun("column", "columns")} too far right"
  }
}

// What's written beside a row, which is the height of its lower edge.
pub data Height { line: Int, degrees: Int? }

// Returns the floor of each row, given the heights from the bottom row up. The floors go on to the
// zenith at the same spacing, even if the rows don't.
pub fn fit_floors(heights: [Height]) -> List<Altitude> {
  require not heights.is_empty()

  if heights[0].degrees != 0 {
    fail Mistake {
      line: heights[0].line,
      message: "the bottom row stands on the horizon, so its height has to be 0",
    }
  }

  run = heights.find_last_where(height => height.degrees is some(degrees) and degrees > 0)
    else fail Mistake { line: none, message: "a row above the bottom one needs a height above 0" }
  rise = heights[run].degrees else panic("that row was found by its height")
  for row, height in heights {
    if height.degrees is some(degrees) and degrees * run != rise * row {
      fail Mistake {
        line: height.line,
        message: "the rows have to be evenly spaced from 0 up to {rise}, and {degrees} doesn't fit",
      }
    }

    if rise * row > 90 * run {
      fail Mistake { line: height.line, message: "this row is above 90°" }
    }
  }

  row_count = max(heights.size, (90 * run).ceil_div(rise))
  List.filled_by(row_count, row => Altitude(row * rise * degree / run))
}
