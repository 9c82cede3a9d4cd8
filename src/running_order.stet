// Chooses what to look at when, and from where, with one telescope.
import ./agenda { Agenda, Slot, leaves_time }
import ./exact
import ./long_list
import ./night { Night }
import ./period { Minutes }
import ./sketch { Sketch }
import ./stars { Star }
import ./target { Lowest, Reason, fits_alone, is_usable }

// The order is the very best if at most this many stars could have a slot on their own.
const exact_limit = 12

// `each` is the length of a slot for a star that has none of its own.
pub data Rules { each: Minutes, move: Minutes, lowest: Lowest }

pub data LeftOut { star: Size, reason: Reason }
pub data RunningOrder { slots: List<Slot>, left_out: List<LeftOut>, is_best: Bool }

// How many times the star is in the order or among those left out.
spec fn RunningOrder.mentions(self, star: Int) -> Int {
  @slots.count(slot => slot.stop.star == star) + @left_out.count(each => each.star == star)
}

pub fn plan(night: Night, stars: [Star], spots: [Sketch], rules: Rules) -> RunningOrder {
  // Each slot has its star's length, and the star can be used at that spot for the whole of it.
  claim every slot in result.slots {
    slot.stop.star < stars.size
      and slot.stop.spot < spots.size
      and slot.period.last - slot.period.first + 1
        == (stars[slot.stop.star].minutes else rules.each)
  }

  claim every slot in result.slots {
    track = night.track(stars[slot.stop.star].position)
    slot.period.last < track.size and every minute in slot.period.first..=slot.period.last {
      is_usable(spots[slot.stop.spot].mask, track[minute], rules.lowest)
    }
  }

  // A star with a set time starts at no other.
  claim every slot in result.slots {
    if stars[slot.stop.star].at is some(minute) { slot.period.first == minute }
  }

  // Nothing overlaps, and every move has its time.
  claim every at in 1..result.slots.size {
    leaves_time(result.slots[at - 1], result.slots[at], rules.move)
  }

  claim every star in 0..stars.size { result.mentions(star) == 1 }

  // A clash is only blamed if the star could have had its slot on its own.
  claim every each in result.left_out {
    each.star < stars.size
      and if each.reason == :no_room {
        star = stars[each.star]
        minutes = star.minutes else rules.each
        fits_alone(night.track(star.position), spots, minutes, rules.lowest, star.at)
      }
  }

  targets = stars.map(star => {
    target.of(
      night.track(star.position),
      spots,
      star.minutes else rules.each,
      rules.lowest,
      star.at,
    )
  })

  arrange(Agenda { targets, spot_count: spots.size, move: rules.move }, exact_limit)
}

fn arrange(agenda: Agenda, limit: Size) -> RunningOrder {
  claim every slot in result.slots { agenda.allows(slot) }
  claim every at in 1..result.slots.size {
    leaves_time(result.slots[at - 1], result.slots[at], agenda.move)
  }

  claim every star in 0..agenda.targets.size { result.mentions(star) == 1 }
  claim every each in result.left_out { has_own_reason(agenda, each) }

  all_stars: List<Size> = List.filled_by(agenda.targets.size, star => star)
  possible = all_stars.filter(star => agenda.targets[star].is_possible())
  first = possible.first_items(limit)
  stops = long_list.add_more(agenda, exact.best_stops(agenda, first), possible[first.size..])
  slots = agenda.timed(stops) else panic("some times hold the chosen stops")
  RunningOrder { slots, left_out: left_out(agenda, slots), is_best: possible.size <= limit }
}

spec fn has_own_reason(agenda: Agenda, each: LeftOut) -> Bool {
  each.star < agenda.targets.size and each.reason == agenda.targets[each.star].if_left_out
}

fn left_out(agenda: Agenda, slots: [Slot]) -> List<LeftOut> {
  claim every star in 0..agenda.targets.size {
    slots.count(slot => slot.stop.star == star) + result.count(each => each.star == star) == 1
  }

  claim every each in result { has_own_reason(agenda, each) }

  var others = List<LeftOut>()
  for star, each in agenda.targets {
    invariant every other in others { other.star < star }
    invariant every done in 0..star {
      slots.count(slot => slot.stop.star == done) + others.count(other => other.star == done) == 1
    }

    match slots.count(slot => slot.stop.star == star) {
      0 => others.push(LeftOut { star, reason: each.if_left_out })
      1 => {}
      else => panic("no star is chosen twice")
    }
  }

  others
}
