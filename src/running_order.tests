import random
import ./chance { between }
import ./puzzle { Puzzle, sketched }

fn stars_in(slots: [Slot]) -> List<Size> { slots.map(slot => slot.stop.star).sorted() }

test "only stars that could have a slot on their own count toward the limit" {
  agenda = Puzzle.drawn(1, ["2 x.x.", "2 xxxx", "1 ....", "2 xx.."]).agenda()
  order = arrange(agenda, 2)
  expect sketched(order.slots) == "d0@0 b0@2" and order.is_best
  expect order.left_out.map(each => each.star) == [0, 2]
  expect not arrange(agenda, 1).is_best
}

test "a long list keeps its first stars as a short one would, and leaves out none that fits" (
  seed: u64,
) {
  var rng = random.new(seed)
  (limit, count) = (between(edit rng, 1, 4), between(edit rng, 1, 24))
  var puzzle = Puzzle.random(edit rng, count, between(edit rng, 5, 60))
  if each(false, true) { puzzle.set_times(edit rng) }
  order = arrange(puzzle.agenda(), limit)
  expect puzzle.timed(order.slots.map(slot => slot.stop)) == order.slots

  all_stars: List<Size> = List.filled_by(count, star => star)
  left_out = order.left_out.map(each => each.star)
  expect left_out.is_sorted() and (stars_in(order.slots) + left_out).sorted() == all_stars
  expect left_out.all(star => puzzle.insertions(order.slots, star).is_empty())

  possible = all_stars.filter(star => not puzzle.insertions([], star).is_empty())
  first = possible.first_items(limit)
  best = puzzle.best_order(first)
  expect stars_in(order.slots).filter(star => first.has(star)) == stars_in(best)
  expect order.is_best == (possible.size <= limit)
  if order.is_best { expect order.slots == best }
}
