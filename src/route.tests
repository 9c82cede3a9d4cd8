import random
import ./puzzle { Puzzle, moves_in, sketched }

// Tries to add each star in turn.
fn filled(move: Int, stars: [Str]) -> Text {
  agenda = Puzzle.drawn(move, stars).agenda()
  var route = Route(agenda, [])
  for star in 0..stars.size { _ = route.add(agenda, star) }
  sketched(route.slots)
}

test "a star can put off every slot after it, even into another window" {
  expect filled(1, ["1 xx..xx", "1 xx..xx", "2 xx...."]) == "c0@0 a0@4 b0@5"
}

test "a star goes in at another spot if there's time to get there and back" {
  stars = ["1 x...... .......", "1 ......x .......", "1 ....... xxxxxxx"]
  expect filled(2, stars) == "a0@0 c1@3 b0@6"
  expect filled(3, stars) == "a0@0 b0@6"
}

test "a star goes where it adds no move, and then into a gap where it holds up nothing" {
  expect filled(1, ["1 ..... ..x..", "1 xxxxx ....x"]) == "a1@2 b1@4"
  expect filled(1, ["1 xxxxxx", "1 ...xxx", "1 xxxxxx"]) == "a0@0 c0@1 b0@3"
}

test "a star is put in whenever it could be, with as few moves as it could" (seed: u64) {
  var rng = random.new(seed)
  puzzle = Puzzle.random(edit rng, 16, 40)
  agenda = puzzle.agenda()
  var route = Route(agenda, [])
  for star in 0..16 {
    (before, orders) = (route.slots, puzzle.insertions(route.slots, star))
    if route.add(agenda, star) {
      expect orders.has(route.slots)
      expect orders.all(order => moves_in(route.slots) <= moves_in(order))
    } else {
      expect orders.is_empty() and route.slots == before
    }
  }
}
