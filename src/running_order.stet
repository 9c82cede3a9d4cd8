// Chooses what to look at when, and from where, with one telescope.
import ./agenda { Agenda, Slot }
import ./exact
import ./long_list
import ./night { Night }
import ./sketch { Sketch }
import ./stars { Minutes, Star }
import ./target { Lowest, Reason }

// The order is the very best if at most this many stars could have a slot on their own.
const exact_limit = 12

// `each` is the length of a slot for a star that has none of its own.
pub data Rules { each: Minutes, move: Minutes, lowest: Lowest }

pub data LeftOut { star: Size, reason: Reason }
pub data RunningOrder { slots: List<Slot>, left_out: List<LeftOut>, is_best: Bool }

pub fn plan(night: Night, stars: [Star], spots: [Sketch], rules: Rules) -> RunningOrder {
  targets = stars.map(star => {
    target.of(night.track(star.position), spots, star.minutes else rules.each, rules.lowest)
  })

  arrange(Agenda { targets, spot_count: spots.size, move: rules.move }, exact_limit)
}

fn arrange(agenda: Agenda, limit: Size) -> RunningOrder {
  all_stars: List<Size> = List.filled_by(agenda.targets.size, star => star)
  possible = all_stars.filter(star => agenda.targets[star].is_possible())
  first = possible.first_items(limit)
  stops = long_list.add_more(agenda, exact.best_stops(agenda, first), possible[first.size..])
  slots = agenda.timed(stops) else panic("some times hold the chosen stops")
  RunningOrder { slots, left_out: left_out(agenda, slots), is_best: possible.size <= limit }
}

fn left_out(agenda: Agenda, slots: [Slot]) -> List<LeftOut> {
  var others = List<LeftOut>()
  for star, each in agenda.targets {
    if not slots.any(slot => slot.stop.star == star) {
      others.push(LeftOut { star, reason: each.if_left_out })
    }
  }

  others
}
