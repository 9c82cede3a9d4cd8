import random
import ./puzzle { Puzzle, sketched }

test "a slot waits for the one before, for any move and for its star" {
  agenda = Puzzle.drawn(3, ["2 .xxxxxxxxx xxxxxxxxxx", "1 xxx..xxxxx xxxxxxxxxx"]).agenda()
  (a0, a1) = (Stop { star: 0, spot: 0 }, Stop { star: 0, spot: 1 })
  (b0, b1) = (Stop { star: 1, spot: 0 }, Stop { star: 1, spot: 1 })
  expect agenda.timed([a1, b1]).map(sketched) == "a1@0 b1@2"
  expect agenda.timed([a0, b0]).map(sketched) == "a0@1 b0@5"
  expect agenda.timed([a0, b1]).map(sketched) == "a0@1 b1@6"
}

test "a sequence has no times if a move would make its last star too late" {
  puzzle = Puzzle.drawn(2, ["2 xx... .....", "1 ..... xxxxx"])
  stops = [Stop { star: 0, spot: 0 }, Stop { star: 1, spot: 1 }]
  expect puzzle.agenda().timed(stops).map(sketched) == "a0@0 b1@4"
  expect Puzzle { ..puzzle, move: 3 }.agenda().timed(stops) is none
}

test "any sequence gets the model's times" (seed: u64) {
  var rng = random.new(seed)
  puzzle = Puzzle.random(edit rng, 4, 40)
  stops = List.filled_by(4, star => Stop { star, spot: rng.below(puzzle.spot_count) })
  expect puzzle.agenda().timed(stops) == puzzle.timed(stops)
}
