// Reads the scales along the bottom of a panorama and up its side.
import ./angles { Altitude, Bearing, bearing_of, compass_points, degree, full_circle, right_angle }
import ./mask { ColumnCount, Columns }
import ./mistake { Mistake }

// A bearing that's written under a column. The first column is 0.
pub data Label { column: Int, text: Text, bearing: Bearing }

// Reads whole degrees, as in 30 or 30°.
pub fn parse_degrees(text: Str, most: Int) -> Int? {
  degrees = try text.trim_suffix("°").parse_digits(10)
  if degrees <= most { degrees } else { none }
}

fn parse_bearing(text: Str) -> Bearing? {
  if compass_points.find(text.upper_ascii()) is some(point) {
    return point * full_circle / compass_points.size
  }

  bearing_of(try parse_degrees(text, 360) * degree)
}

// `indent` is the number of characters that come before the first column.
pub fn read_labels(text: Str, indent: Int, line: Int) -> List<Label> {
  var labels = List<Label>(), column = -indent
  for word in text.split(' ') {
    if not word.is_empty() {
      bearing = parse_bearing(word) else fail Mistake {
        line,
        message: "'{word}' isn't a bearing: write a compass point or whole degrees from 0 to 360",
      }

      labels.push(Label { column, text: word, bearing })
    }

    column += word.char_count() + 1
  }

  labels
}

// Whether the columns point where the labels say, under a picture that's `width` characters wide.
pub spec fn follows_labels(columns: Columns, labels: [Label], width: Int) -> Bool {
  labels.size >= 2
    and columns.count <= width
    and closes_circle(columns.count, labels, width)
    and columns.middle(labels[0].column) == labels[0].bearing
    and every label in labels { names_its_column(label, columns) }
    // If the bearings say exactly how wide a column is, a spare or a missing one never changes
    // that.
    and every count: Int {
      if is_spaced_for(labels, count) { columns.count == count }
    }
}

// Whether the label's bearing is in the column above it, or within an arcsecond of that.
spec fn names_its_column(label: Label, columns: Columns) -> Bool {
  column = label.column % columns.count
  columns.covers(column, (label.bearing - 1).floor_mod(full_circle))
    or columns.covers(column, label.bearing)
    or columns.covers(column, (label.bearing + 1).floor_mod(full_circle))
}

// Whether one turn takes `count` columns: until the first bearing comes again, or else all of them.
spec fn closes_circle(count: Int, labels: [Label], width: Int) -> Bool {
  if every i in 1..labels.size { labels[i].bearing != labels[0].bearing } { return count == width }

  any again in 1..labels.size {
    labels[again].bearing == labels[0].bearing
      and labels[again].column == labels[0].column + count
      and every i in 1..again { labels[i].bearing != labels[0].bearing }
  }
}

// Whether each label would be at the very middle of its column, if a turn took `count` of them.
spec fn is_spaced_for(labels: [Label], count: Int) -> Bool {
  count > 0 and every i in 1..labels.size {
    turn = full_circle - (labels[0].bearing - labels[i].bearing).floor_mod(full_circle)
    (labels[i].column - labels[0].column) * full_circle == turn * count
  }
}

// Finds where the columns point. If the first bearing is written a second time, the circle closes
// there, and the result has fewer columns than the `width` that was drawn.
pub fn fit_columns(labels: [Label], width: Int, line: Int) -> Columns {
  claim if succeeds { follows_labels(result, labels, width) }

  [first, _, ..] = labels else fail Mistake { line, message: "at least two bearings are needed" }

  // The right bar stands where the first column would come again, so a label may be under it.
  if labels.first_where(label => not (0 <= label.column <= width)) is some(stray) {
    fail Mistake { line, message: "'{stray.text}' doesn't start under the panorama" }
  }

  repeat = labels[1..].first_where(label => label.bearing == first.bearing)
  count = ColumnCount.of(if repeat is some(again) { again.column - first.column } else { width })
    else fail Mistake { line, message: "a panorama has from 1 to {full_circle} columns" }

  // A label names the middle of its column.
  to_left_edge = (2 * first.column + 1) * full_circle / (2 * count)
  columns = Columns { left_edge: bearing_of(first.bearing - to_left_edge), count }
  for label in labels {
    if not is_under_its_bearing(label, columns) {
      shift = columns.at(label.bearing) - label.column % count
      fail Mistake {
        line,
        message: "'{label.text}' is {describe_shift(shift, count)}: the {count} columns have to go "
          + "once around the compass, clockwise and evenly spaced",
      }
    }
  }

  // Bearings that stop part of the way round would still be in their columns if a few were doubled
  // or missing, and everything beyond them would be in the wrong place.
  if count_by_spacing(labels) is some(spaced) and spaced != count {
    fail Mistake {
      line,
      message: "by the bearings a turn takes {spaced} columns, but {width} are drawn: mend the "
        + "picture, or write bearings all the way round",
    }
  }

  columns
}

// Returns how many columns to a turn would put each label at the very middle of its own, or none if
// no number would, as when they've been rounded to the nearest column.
fn count_by_spacing(labels: [Label]) -> Int? {
  require labels.size >= 2

  claim every count: Int { is_spaced_for(labels, count) == (result == count) }

  first = labels[0]
  count = (labels[1].column - first.column) * full_circle / turn_between(first, labels[1])
  is_exact = labels[1..].all(
    label => (label.column - first.column) * full_circle == turn_between(first, label) * count
  )

  if count > 0 and is_exact { count } else { none }
}

// Clockwise, and a whole turn if the bearings are the same.
fn turn_between(from: Label, to: Label) -> Int {
  full_circle - bearing_of(from.bearing - to.bearing)
}

// A bearing that falls on the line between two columns may be written under either.
fn is_under_its_bearing(label: Label, columns: Columns) -> Bool {
  claim result == names_its_column(label, columns)

  [-1, 0, 1].any(
    nudge => columns.at(bearing_of(label.bearing + nudge)) == label.column % columns.count
  )
}

fn describe_shift(shift: Int, count: ColumnCount) -> Text {
  rightward = shift.floor_mod(count)
  if 2 * rightward <= count {
    "{rightward.with_noun("column", "columns")} too far left"
  } else {
    "{(count - rightward).with_noun("column", "columns")} too far right"
  }
}

// What's written beside a row, which is the height of its lower edge.
pub data Height { line: Int, degrees: Int? }

// The rows climb `rise` degrees in every `run` of them.
pub data Scale { rise: Int, run: Int }

// Reads the scale from the highest height that's written. `fit_floors` checks the others.
pub fn read_scale(heights: [Height]) -> Scale {
  run = heights.find_last_where(height => height.degrees is some(degrees) and degrees > 0)
    else fail Mistake { line: none, message: "a row above the bottom one needs a height above 0" }
  Scale { rise: heights[run].degrees else panic("that row was found by its height"), run }
}

// A row's floor and ceiling in radians. Unlike a mask's floors, they aren't rounded to arcseconds.
pub fn Scale.edges(self, row: Int) -> (F64, F64) {
  step = F64(@rise) / F64(@run)
  ((F64(row) * step).to_radians(), min(F64(row + 1) * step, 90.0).to_radians())
}

// Whether the rows start on the horizon and climb by `rise` degrees in every `run` rows, as each
// height that's written beside one says. No row is thinner than an arcsecond, or above the zenith.
spec fn is_scale(heights: [Height], rise: Int, run: Int) -> Bool {
  heights.size > 0
    and heights[0].degrees == 0
    and 0 < run <= rise * degree
    and (heights.size - 1) * rise <= 90 * run
    and every row, height in heights {
      if height.degrees is some(degrees) { degrees * run == row * rise }
    }
}

// Whether these are the floors of rows that climb by `rise` degrees in every `run`, with enough of
// them to reach the zenith. The last may be cut short there.
spec fn fills_sky(floors: [Altitude], rise: Int, run: Int) -> Bool {
  run > 0
    and floors.size * rise >= 90 * run
    and every row, floor in floors { floor == row * rise * degree / run }
}

// Whether each row has a floor of its own, and they agree with every height that's written.
pub spec fn follows_heights(floors: [Altitude], heights: [Height]) -> Bool {
  floors.size >= heights.size
    and every row in 1..floors.size { floors[row - 1] < floors[row] }
    and every run in 1..heights.size {
      if heights[run].degrees is some(rise) { fills_sky(floors, rise, run) }
    }
}

// Returns the floor of each row, given the heights from the bottom row up. The floors go on to the
// zenith at the same spacing, even if the rows don't.
pub fn fit_floors(heights: [Height]) -> List<Altitude> {
  require not heights.is_empty()

  claim succeeds == any run, height in heights {
    height.degrees is some(rise) and is_scale(heights, rise, run)
  }

  claim if succeeds { follows_heights(result, heights) }

  if heights[0].degrees != 0 {
    fail Mistake {
      line: heights[0].line,
      message: "the bottom row stands on the horizon, so its height has to be 0",
    }
  }

  Scale { rise, run } = read_scale(heights)
  prove every other in 0..heights.size {
    if heights[other].degrees is some(degrees) and is_scale(heights, degrees, other) {
      is_scale(heights, rise, run)
    }
  } by {
    if heights[other].degrees is some(degrees) { same_scale(heights, degrees, other, rise, run) }
  }

  for row, height in heights {
    if height.degrees is some(degrees) and degrees * run != rise * row {
      fail Mistake {
        line: height.line,
        message: "the rows have to be evenly spaced from 0 up to {rise}, and {degrees} doesn't fit",
      }
    }

    if rise * row > 90 * run {
      fail Mistake { line: height.line, message: "this row is above 90°" }
    }
  }

  if run > rise * degree {
    fail Mistake { line: heights[run].line, message: "a row can't be thinner than an arcsecond" }
  }

  row_count = max(heights.size, (90 * run).ceil_div(rise))
  floors = List.filled_by(row_count, row => Altitude(row * rise * degree / run))
  prove is_scale(heights, rise, run)
  prove every other in 1..heights.size {
    if heights[other].degrees is some(degrees) { fills_sky(floors, degrees, other) }
  } by {
    if heights[other].degrees is some(degrees) { same_floors(floors, rise, run, degrees, other) }
  }

  floors
}

// Any height above the bottom row gives the same scale as another, and so the same floors.
proof fn same_scale(heights: [Height], rise: Int, run: Int, other_rise: Int, other_run: Int) {
  require 0 < other_run < heights.size and heights[other_run].degrees == other_rise
  claim if is_scale(heights, rise, run) { is_scale(heights, other_rise, other_run) }
}

proof fn same_floors(floors: [Altitude], rise: Int, run: Int, other_rise: Int, other_run: Int) {
  require other_run > 0 and other_rise * run == other_run * rise
  require fills_sky(floors, rise, run)
  claim fills_sky(floors, other_rise, other_run)

  prove every row in 0..floors.size { floors[row] == row * other_rise * degree / other_run } by {
    same_quotient(row * rise * degree, run, row * other_rise * degree, other_run)
  }
}

proof fn same_quotient(a: Int, b: Int, c: Int, d: Int) {
  require b > 0 and d > 0 and a * d == c * b
  claim a / b == c / d
}
