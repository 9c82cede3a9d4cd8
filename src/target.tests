import ./sketch

// A wall up to 30° in the north, and open sky everywhere else.
fn yard() -> Sketch {
  sketch.parse("30 |        |\n 0 |#       |\n    N E S W", "yard")
}

// A wall up to 30° all the way around.
fn well() -> Sketch {
  sketch.parse("30 |        |\n 0 |########|\n    N E S W", "well")
}

// A roof from 30° up to the zenith, all the way around.
fn porch() -> Sketch {
  sketch.parse("30 |########|\n 0 |        |\n    N E S W", "porch")
}

fn south(altitudes: List<Int?>) -> List<Direction?> {
  altitudes.map(seen => seen.map(altitude => Direction { bearing: 180 * degree, altitude }))
}

test "a window has enough unbroken minutes that are watched, clear and high enough" {
  (low, high) = (20 * degree, 40 * degree)
  track = south([low - 1, low, high, high, none, high, low - 1, high, high])
  expect of(track, [yard(), well()], 2, 20).windows == [
    [Period { first: 1, last: 3 }, Period { first: 7, last: 8 }],
    [Period { first: 2, last: 3 }, Period { first: 7, last: 8 }],
  ]

  expect of(track, [yard(), well()], 3, 20).windows == [[Period { first: 1, last: 3 }], []]
}

test "a star that's left out gets the first reason that applies" {
  track = south([5 * degree, 15 * degree, 15 * degree, none, 15 * degree])
  expect of(track, [well()], 1, 0).if_left_out == :never_in_view
  expect of(south([-1, none]), [yard()], 1, 0).if_left_out == :never_in_view
  expect of(track, [well(), yard()], 1, 16).if_left_out == :too_low
  expect of(track, [well(), yard()], 3, 15).if_left_out == :too_brief
  expect of(track, [well(), yard()], 2, 15).if_left_out == :no_room
}

test "a set time leaves just its own slot, at each spot that shows the star throughout" {
  (low, high) = (20 * degree, 40 * degree)
  track = south([low - 1, low, high, high, high, none, high, high])
  (at, is_in_yard, is_in_well) = each(
    (0, false, false),
    (1, true, false),
    (2, true, true),
    (3, true, true),
    (4, false, false),
    (5, false, false),
    (6, true, true),
    (7, false, false),
  )

  slot = Period { first: at, last: at + 1 }
  target = of(track, [yard(), well()], 2, 20, at)
  expect target.windows[0] == if is_in_yard { [slot] } else { [] }
  expect target.windows[1] == if is_in_well { [slot] } else { [] }
  expect target.is_possible() == is_in_yard
}

test "a set time doesn't change the first three reasons" {
  track = south([5 * degree, 15 * degree, 15 * degree, none, 15 * degree])
  at = each(0..5)
  expect of(track, [well()], 1, 0, at).if_left_out == :never_in_view
  expect of(track, [well(), yard()], 1, 16, at).if_left_out == :too_low
  expect of(track, [well(), yard()], 3, 15, at).if_left_out == :too_brief
}

test "after those, a star gets the first reason that applies to its slot at its set time" {
  (below, low, high) = (-degree, 5 * degree, 15 * degree)
  track = south([none, below, low, high, high, none, high])
  (at, reason) = each(
    (0, Reason.outside_hours),
    (1, Reason.hidden_at_time),
    (2, Reason.too_low_at_time),
    (3, Reason.no_room),
    (4, Reason.outside_hours),
    (5, Reason.outside_hours),
    (6, Reason.outside_hours),
  )

  expect of(track, [well(), yard()], 2, 15, at).if_left_out == reason
}

test "a hidden slot that ends on the night's last minute is within the hours" {
  track = south([40 * degree, 40 * degree, 20 * degree, 20 * degree])
  expect of(track, [well()], 2, 10, 2).if_left_out == :hidden_at_time
  expect of(track, [well()], 2, 10, 3).if_left_out == :outside_hours
}

test "a set slot is hidden if two spots each show only a part of it" {
  track = south([20 * degree, 40 * degree, 40 * degree])
  expect of(track, [porch(), well()], 2, each(10, 25), 0).if_left_out == :hidden_at_time
}

test "a star that's only high while it's hidden is too low" {
  expect of(south([5 * degree, 40 * degree]), [porch()], 1, 10).if_left_out == :too_low
}

test "the earliest and latest starts are those that a search of each minute finds" (
  is_up: [Bool; 12],
) {
  minutes = each(1, 2, 3)
  track = south(is_up.map(up => if up { some(degree) } else { none }))
  target = of(track, [yard()], minutes, 0)
  starts = List
    .filled_by(13 - minutes, start => start)
    .filter(start => is_up[start..start + minutes].all(up => up))

  expect target.is_possible() == not starts.is_empty()
  for minute in -1..15 {
    expect target.earliest_start(0, minute) == starts.filter(start => start >= minute).min()
    expect target.latest_start(0, minute) == starts.filter(start => start + minutes <= minute).max()
  }
}
