// A plain model of a sketch, from README.md, which calls none of the program's code. It writes the
// text of a file, and says what that text means. Angles are in degrees.
import random { Rng }
import ./chance { between }

pub table Ink | glyphs: Str {
  open        | "    ."
  wall        | `#/\|_^=`
  branches    | "%&@"
  lamp        | "*"
  glare       | ":"
}

pub data Drawing {
  count: Int,         // the columns in one turn
  overlap: Int,       // the columns that are drawn again after those
  label_column: Int,  // where the first bearing is written
  label_bearing: Int,
  rise: Int,  // the rows climb this many degrees in every `run` rows
  run: Int,
  glare: Int?,
  drawn: List<List<Ink>>,  // from the bottom row up
}

pub fn Drawing.random(edit rng: Rng) -> Drawing {
  count = between(edit rng, 8, 72)
  overlap = if rng.below(2) == 0 { 0 } else { between(edit rng, 1, 8) }
  run = between(edit rng, 1, 3)
  rise = between(edit rng, 5 * run, if rng.below(2) == 0 { 12 * run } else { 90 })
  percent_blocked = between(edit rng, 0, 60)
  var drawn = List.filled_by(between(edit rng, run + 1, 90 * run / rise + 1), _ => {
    List.filled_by(count, _ => {
      if rng.below(100) >= percent_blocked { Ink.open } else { [Ink.wall, :branches][rng.below(2)] }
    })
  })

  // A wall or branches in a row at 90 can't be over open sky.
  top = drawn.size - 1
  if top * rise == 90 * run {
    for column in 0..count {
      if drawn[top - 1][column] == :open { drawn[top][column] = :open }
    }
  }

  for _ in 0..rng.below(4) {
    (row, column) = (rng.below(drawn.size), rng.below(count))
    drawn[row][column] = :lamp
  }

  Drawing {
    count,
    overlap,
    label_column: between(edit rng, 0, if overlap == 0 { 3 } else { overlap }),
    label_bearing: rng.below(360),
    rise,
    run,
    glare: if rng.below(2) == 0 { none } else { some(rng.below(50)) },
    drawn,
  }
}

pub fn Drawing.text(self, edit rng: Rng) -> Text {
  var text = if @glare is some(radius) { "glare: {radius}\n" } else { "" }
  for row, inks in reverse @drawn {
    has_height = row == 0 or row == @run or (row * @rise % @run == 0 and rng.below(2) == 0)
    text.add(if has_height { "{row * @rise / @run}".pad_start(2) + " |" } else { "   |" })
    for column in 0..@count + @overlap {
      glyphs = inks[column % @count].glyphs
      text.push_char(Char(glyphs[rng.below(glyphs.size)]))
    }

    text.add("|\n")
  }

  var step = between(edit rng, 4, @count - 4)
  while @overlap == 0 and @suggests_another_count(step) { step = between(edit rng, 4, @count - 4) }
  second = (@label_bearing + @degrees_across(step)) % 360
  text.add(" ".repeat(4 + @label_column) + "{@label_bearing}".pad_end(step))
  text.add("{second}".pad_end(@count - step))
  if @overlap > 0 { text.add("{@label_bearing}") }
  text + "\n"
}

// Rounded to a whole degree, as a person would write it.
fn Drawing.degrees_across(self, columns: Int) -> Int { (720 * columns + @count) / (2 * @count) }

// Two bearings alone are refused if the rounding makes them exact for a turn of another length.
fn Drawing.suggests_another_count(self, step: Int) -> Bool {
  degrees = @degrees_across(step)
  step * 360 % degrees == 0 and step * 360 / degrees != @count
}

pub fn Drawing.column_width(self) -> F64 { 360.0 / F64(@count) }

pub fn Drawing.middle_of_column(self, column: Int) -> F64 {
  F64(@label_bearing) + F64(column - @label_column) * @column_width()
}

pub fn Drawing.floor(self, row: Int) -> F64 { min(F64(row * @rise) / F64(@run), 90.0) }

// The drawn rows, and as many more as it takes to reach the zenith.
fn Drawing.rows_in_sky(self) -> Int {
  var rows = @drawn.size
  while rows * @rise < 90 * @run { rows += 1 }
  rows
}

// Returns the row and the column that a direction above the horizon passes through.
pub fn Drawing.cell_at(self, bearing: F64, altitude: F64) -> (Int, Int) {
  row = (altitude * F64(@run) / F64(@rise)).floor().to_int_clamped(0, @rows_in_sky() - 1)
  turned = ((bearing - F64(@label_bearing)) / @column_width()).round().to_int() else panic("finite")
  (row, (@label_column + turned).floor_mod(@count))
}

// Returns what's in each cell, from the horizon up to the zenith.
pub fn Drawing.sky(self) -> List<List<Ink>> {
  var sky = copy @drawn
  above = @drawn[@drawn.size - 1].map(ink => if ink == :lamp { Ink.open } else { ink })
  sky.grow_to(@rows_in_sky(), above)

  for lamp in @lamps() {
    for row in 0..sky.size {
      for column in 0..@count {
        left = @middle_of_column(column) - @column_width() / 2.0
        cell = Patch { left, width: @column_width(), floor: @floor(row), ceiling: @floor(row + 1) }
        if sky[row][column] == :open and cell.is_in_glare(lamp, @radius()) {
          sky[row][column] = :glare
        }
      }
    }
  }

  sky
}

pub fn Drawing.radius(self) -> F64 { F64(@glare else 10) }

// The bearing and the altitude of the middle of each lamp's cell.
pub fn Drawing.lamps(self) -> List<(F64, F64)> {
  var lamps = List<(F64, F64)>()
  for row, inks in @drawn {
    for column, ink in inks {
      if ink == :lamp {
        lamps.push((@middle_of_column(column), (@floor(row) + @floor(row + 1)) / 2.0))
      }
    }
  }

  lamps
}

// The part of the sky that one cell covers.
pub data Patch { left: F64, width: F64, floor: F64, ceiling: F64 }

// Whether any part of it is nearer than `radius` to a lamp that's outside it. The nearest is on a
// side, or else straight above or below the lamp.
pub fn Patch.is_in_glare(self, lamp: (F64, F64), radius: F64) -> Bool {
  var bearings: List<F64> = [@left, @left + @width]
  if (lamp.0 - @left).floor_mod(360.0) < @width { bearings.push(lamp.0) }
  bearings.any(bearing => @degrees_from(lamp, bearing) < radius - 1e-7)
}

// Searches from the floor to the ceiling, at one bearing, for the point that's nearest to the lamp.
fn Patch.degrees_from(self, lamp: (F64, F64), bearing: F64) -> F64 {
  var low = @floor, high = @ceiling
  while high - low > 0.001 {
    third = (high - low) / 3.0
    if degrees_apart(lamp, (bearing, low + third)) < degrees_apart(lamp, (bearing, high - third)) {
      high -= third
    } else {
      low += third
    }
  }

  min(degrees_apart(lamp, (bearing, low)), degrees_apart(lamp, (bearing, high)))
}

// The angle between two directions, each a bearing and an altitude, by the haversine formula.
pub fn degrees_apart(a: (F64, F64), b: (F64, F64)) -> F64 {
  across = ((a.0 - b.0) / 2.0).to_radians().sin()
  up = ((a.1 - b.1) / 2.0).to_radians().sin()
  haversine = up * up + a.1.to_radians().cos() * b.1.to_radians().cos() * across * across
  2.0 * haversine.clamp(0.0, 1.0).sqrt().asin().to_degrees()
}
