import random
import ./agenda { Slot }
import ./exact
import ./puzzle { Puzzle, moves_in, sketched }

// Treats every star as part of the rest of a long list.
fn order_for(puzzle: Puzzle) -> List<Slot> {
  stops = add_more(puzzle.agenda(), [], List.filled_by(puzzle.wishes.size, star => star))
  puzzle.timed(stops) else panic("some times hold the stops")
}

test "a spot that suits every star is found, even if it's given last" {
  stars = ["1 xxxxxx ...... xxxxxx", "1 ...... xxxxxx xxxxxx"]
  expect sketched(order_for(Puzzle.drawn(1, stars))) == "a2@0 b2@1"
}

// One by one, a takes the first spot, and then there's no time to move both for b and for c.
test "the time that's saved on moves goes to a star that had no room" {
  stars = ["1 ..x.. ..x..", "1 ..... x....", "1 ..... ...x."]
  expect sketched(order_for(Puzzle.drawn(1, stars))) == "b1@0 a1@2 c1@3"
}

// Only after regrouping could way be made for d, and that would leave room for c. So if the last
// pass made way, c would have had its turn already, and be left out though it could be put in.
test "no star is left out that could be put in, even where making way leaves room" {
  puzzle = Puzzle.drawn(1, ["1 .x.x. ..x..", "2 ..... xx.xx", "1 ..... .x...", "1@0 ..... x...."])
  slots = order_for(puzzle)
  for star in 0..puzzle.wishes.size {
    expect slots.any(slot => slot.stop.star == star) or puzzle.insertions(slots, star).is_empty()
  }
}

test "moves are nearly as few as the best order of the same stars has" {
  var rng = random.new(1), moves = 0, fewest = 0
  for _ in 0..100 {
    puzzle = Puzzle.random(edit rng, 10, 40)
    slots = order_for(puzzle)
    best = exact.best_stops(puzzle.agenda(), slots.map(slot => slot.stop.star))
    moves += moves_in(slots)
    fewest += moves_in(puzzle.timed(best) else panic("the best order has times"))
  }

  expect fewest > 20 and moves <= fewest + fewest / 10
}
