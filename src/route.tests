import random
import ./puzzle { Puzzle, moves_in, sketched }

// Tries to add each star in turn.
fn filled(move: Int, stars: [Str]) -> Text {
  agenda = Puzzle.drawn(move, stars).agenda()
  var route = Route(agenda, [])
  for star in 0..stars.size { _ = route.add(agenda, star) }
  sketched(route.slots)
}

test "a star can put off every slot after it, even into another window" {
  expect filled(1, ["1 xx..xx", "1 xx..xx", "2 xx...."]) == "c0@0 a0@4 b0@5"
}

test "a star goes in at another spot if there's time to get there and back" {
  stars = ["1 x...... .......", "1 ......x .......", "1 ....... xxxxxxx"]
  expect filled(2, stars) == "a0@0 c1@3 b0@6"
  expect filled(3, stars) == "a0@0 b0@6"
}

test "a star goes where it adds no move, and then into a gap where it holds up nothing" {
  expect filled(1, ["1 ..... ..x..", "1 xxxxx ....x"]) == "a1@2 b1@4"
  expect filled(1, ["1 xxxxxx", "1 ...xxx", "1 xxxxxx"]) == "a0@0 c0@1 b0@3"
}

test "a star is put in whenever it could be, with as few moves as it could" (seed: u64) {
  var rng = random.new(seed)
  puzzle = Puzzle.random(edit rng, 16, 40)
  agenda = puzzle.agenda()
  var route = Route(agenda, [])
  for star in 0..16 {
    (before, orders) = (route.slots, puzzle.insertions(route.slots, star))
    if route.add(agenda, star) {
      expect orders.has(route.slots)
      expect orders.all(order => moves_in(route.slots) <= moves_in(order))
    } else {
      expect orders.is_empty() and route.slots == before
    }
  }
}

// The last star has a set time, and the others are in the order before it.
fn with_way_made(move: Int, stars: [Str]) -> Text {
  agenda = Puzzle.drawn(move, stars).agenda()
  var route = Route(agenda, [])
  for star in 0..stars.size - 1 { expect route.add(agenda, star) }
  expect not route.add(agenda, stars.size - 1)
  _ = route.make_way_for(agenda, stars.size - 1)
  sketched(route.slots)
}

test "a star that's between two set times makes way for a third, if it has somewhere to go" {
  expect with_way_made(1, ["1@0 xxxxx", "1@3 xxxxx", "2 xxx..", "1@1 xxxxx"]) == "a0@0 c0@1 b0@3"
  expect with_way_made(1, ["1@0 xxxxxx", "1@3 xxxxxx", "2 xxxxxx", "1@1 xxxxxx"])
    == "a0@0 d0@1 b0@3 c0@4"
}

test "a star with a set time can make way by changing its spot, but never its time" {
  expect with_way_made(1, ["1@0 xx xx", "1@1 .. xx"]) == "a1@0 b1@1"
  expect with_way_made(1, ["1@0 xxxx", "2@0 xxxx"]) == "a0@0"
}

test "way is made at the spot that needs the fewest moves" {
  (anywhere, second) = ("xxxxxxxxxxxx xxxxxxxxxxxx", "............ xxxxxxxxxxxx")
  expect with_way_made(1, ["1@0 {second}", "1@6 {second}", "5 {second}", "1@3 {anywhere}"])
    == "a1@0 d1@3 b1@6 c1@7"
}

test "making way reports its work, even if the star doesn't get in" {
  agenda = Puzzle.drawn(1, ["1@0 xxxx", "1@3 xxxx", "2@0 xxxx"]).agenda()
  var route = Route(agenda, [Stop { star: 0, spot: 0 }, Stop { star: 1, spot: 0 }])
  expect route.make_way_for(agenda, 2) == 2
  expect route.stars() == [0, 1]
}

test "making way drops no star, and changes nothing unless the star gets in" (seed: u64) {
  var rng = random.new(seed)
  var puzzle = Puzzle.random(edit rng, 16, 40)
  puzzle.set_times(edit rng)
  agenda = puzzle.agenda()
  var route = Route(agenda, [])
  for star in 0..16 {
    before = route
    if route.add(agenda, star) or puzzle.wishes[star].at is none { continue }

    _ = route.make_way_for(agenda, star)
    expect puzzle.timed(route.stops()) == route.slots
    expect route == before or route.stars().sorted() == before.stars().sorted() + [star]
  }
}
