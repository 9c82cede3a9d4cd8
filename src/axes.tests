fn columns_for(text: Str, width: Int) -> Columns { fit_columns(read_labels(text, 0, 1), width, 1) }

fn refusal(text: Str, width: Int) -> Text {
  _ = columns_for(text, width) catch e { return e.message }
  "accepted"
}

test "a label names the middle of its column, wherever the panorama starts" {
  expect columns_for("N E S W", 8) == Columns { left_edge: 337 * degree + 1800, count: 8 }
  expect columns_for(" w n e s", 8) == Columns { left_edge: 202 * degree + 1800, count: 8 }
  expect columns_for("90°   270°", 12) == Columns { left_edge: 75 * degree, count: 12 }
  expect columns_for("NNE     SSW", 16) == Columns { left_edge: 11 * degree + 900, count: 16 }
}

test "the first bearing closes the circle where it's written again" {
  expect columns_for("N E S W N", each(8, 9, 11)).count == 8
  expect columns_for("0       360", each(8, 9)).count == 8
}

test "a bearing between two columns may be under either" {
  expect columns_for(each("N E  S W", "N  E S  W"), 10).count == 10
}

test "a turn can have any number of columns, if the bearings go all the way round" {
  for width in 8..=400 {
    var line = ""
    for quarter, point in ["N", "E", "S", "W"] {
      line = line.pad_end((quarter * width + 2) / 4) + point
    }

    expect columns_for(line.pad_end(width) + "N", width).count == width
    expect columns_for("N".pad_end(width / 2) + "S".pad_end(width - width / 2) + "N", width).count
      == width
  }
}

test "a column can be as narrow as an arcsecond, but no narrower" {
  expect columns_for("N{" ".repeat(full_circle - 1)}N", full_circle).count == full_circle
  expect refusal("N{" ".repeat(full_circle)}N", full_circle + 1)
    .starts_with("a panorama has from 1")
}

test "each compass point has its own bearing" {
  points = "N NNE NE ENE E ESE SE SSE S SSW SW WSW W WNW NW NNW"
  expect read_labels(points, 0, 1).map(label => Int(label.bearing))
    == List.filled_by(16, point => point * 45 * degree / 2)
}

test "bearings that leave a gap, double a column or run backward are refused" {
  expect refusal("N E S W", 9).starts_with("'W' is 1 column too far left: the 9 columns")
  expect refusal("N E S W", 7).starts_with("'W' is 1 column too far right: the 7 columns")
  expect refusal("N W S E", 8).starts_with("'W' is 4 columns too far left")
  expect refusal("E   S   W", 9).starts_with("'S' is 2 columns too far right")
  expect refusal("N E S W N", 7) == "'N' doesn't start under the panorama"
  expect refusal("N 151", 6).starts_with("'151' is 1 column too far left")
  expect refusal("N  149", 6).starts_with("'149' is 1 column too far right")
  expect refusal("N", 8) == "at least two bearings are needed"
  expect refusal(each("N 361", "N up", "N -90", "N\tS"), 8).contains("isn't a bearing")
}

fn floors_for(degrees: List<Int?>) -> List<Altitude> {
  fit_floors(List.filled_by(degrees.size, row => Height { line: 9 - row, degrees: degrees[row] }))
}

test "rows without a height are spaced like the others, up to the zenith" {
  expect floors_for([0, none, 45]) == [0, 81_000, 162_000, 243_000]
  expect floors_for([0, 40, none]) == [0, 40 * degree, 80 * degree]
  expect floors_for([0, 45, 90]) == [0, 45 * degree, right_angle]
}

test "the last band is cut short at the zenith, and not dropped" {
  expect floors_for([0, 40]) == [0, 40 * degree, 80 * degree]
  expect floors_for([0, 89]) == [0, 89 * degree]
  expect floors_for([0, 7]).last() == 84 * degree
  expect floors_for([0, 30]) == [0, 30 * degree, 60 * degree]
}

test "a row can be as thin as an arcsecond, but no thinner" {
  expect floors_for([some(0)] + List.filled(3599, none) + [some(1)])[..3] == [0, 1, 2]
  expect floors_for([some(0)] + List.filled(3600, none) + [some(1)]) fails Mistake {
    message: "a row can't be thinner than an arcsecond",
    ..,
  }
}

test "heights that don't make a scale are refused" {
  expect floors_for([10, 20]) fails Mistake { line: some(9), .. }
  expect floors_for([none, 20]) fails Mistake { line: some(9), .. }
  expect floors_for([0, none]) fails Mistake { line: none, .. }
  expect floors_for([0, 10, 30]) fails Mistake { line: some(8), .. }
  expect floors_for([0, 10, 0]) fails Mistake { line: some(7), .. }
  expect floors_for([0, 50, none]) fails Mistake { line: some(7), .. }
}
