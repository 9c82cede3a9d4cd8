import random
import ./chance { between }
import ./puzzle { Puzzle, sketched }

fn best(move: Int, stars: [Str]) -> Text {
  agenda = Puzzle.drawn(move, stars).agenda()
  stops = best_stops(agenda, List.filled_by(stars.size, star => star))
  sketched(agenda.timed(stops) else panic("the best order has times"))
}

test "a star is kept before any number of those below it, which may still fill the gaps" {
  expect best(1, ["4 xxxxx", "2 xxxxx", "2 xxxxx", "1 xxxxx"]) == "a0@0 d0@4"
}

test "a star gives up its time or its spot to make room for one below it" {
  expect best(1, ["2 xxxx", "2 xx.."]) == "b0@0 a0@2"
  expect best(9, ["2 xxxx ..xx", "2 .... xx.."]) == "b1@0 a1@2"
}

test "fewer moves beat an earlier end, and an earlier end beats an earlier start" {
  expect best(1, ["1 x........ .........", "1 ........x xxxxxxxxx"]) == "a0@0 b0@8"
  expect best(1, ["3 xxxxxxxxx", "1 .x.....x."]) == "b0@1 a0@2"
}

test "a tie goes to the earlier start, then the higher star, then the first spot" {
  expect best(1, ["1 .xxxx", "1 xxxxx", "1 ....x"]) == "b0@0 a0@1 c0@4"
  expect best(1, ["1 xxx xxx", "1 xxx xxx"]) == "a0@0 b0@1"
  expect best(1, ["1 ..x x..", "1 x.. ..x"]) == "a1@0 b1@2"
}

test "a star with a set time takes the spot that saves a move, or waits after one" {
  expect best(1, ["1@3 xxxxxx xxxxxx", "1 ...... xxxxxx"]) == "b1@0 a1@3"
  expect best(2, ["1@5 xxxxxx ......", "1 ...... xxxxxx"]) == "b1@0 a0@5"
}

test "of two set times that leave no time for a move, the higher star's is kept" {
  stars = ["1@3 xxxx ....", "1@0 .... xxxx"]
  expect best(2, stars) == "b1@0 a0@3"
  expect best(3, stars) == "a0@3"
}

test "twelve stars can need a move between each, back to a spot that was left" {
  strips = List.filled_by(12, star => {
    once = ".".repeat(22 - 2 * star) + "x" + ".".repeat(2 * star)
    if star % 2 == 0 { "1 {once} ." } else { "1 . {once}" }
  })

  expect best(1, strips.map(strip => strip[..]))
    == "l1@0 k0@2 j1@4 i0@6 h1@8 g0@10 f1@12 e0@14 d1@16 c0@18 b1@20 a0@22"
}

test "no stars, or none that can be used, give an empty order" {
  expect best(1, ["2 x.x"]) == ""
  expect best_stops(Puzzle.drawn(1, ["1 x"]).agenda(), []) == []
}

test "the order is the one that trying every order finds" (seed: u64) {
  var rng = random.new(seed)
  has_times = each(false, true)
  for _ in 0..5 {
    stars: List<Size> = List.filled_by(between(edit rng, 1, 6), star => star)
    var puzzle = Puzzle.random(edit rng, stars.size, between(edit rng, 5, 24))
    if has_times { puzzle.set_times(edit rng) }
    agenda = puzzle.agenda()
    expect agenda.timed(best_stops(agenda, stars)) == puzzle.best_order(stars)
  }
}
