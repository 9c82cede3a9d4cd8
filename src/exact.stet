// Finds the very best order for a few stars. The work doubles with each star that's added.
import ./agenda { Agenda, Slot, Stop, moves_between }

// Returns the best order for the most wanted of `stars`, which are in order of preference.
pub fn best_stops(agenda: Agenda, stars: [Size]) -> List<Stop> {
  kept = stars_to_keep(agenda, stars)
  if kept.is_empty() { return [] }

  dawn = end_of_windows(agenda, kept)
  moves = Deadlines(agenda, kept, kept.size - 1, dawn).fewest_moves(all_of(kept))
    else panic("some order holds the kept stars")

  ends = List.filled_by(dawn + 1, minute => minute)
  end = ends.partition_point(minute => {
    Deadlines(agenda, kept, moves, minute).fewest_moves(all_of(kept)) is none
  })

  first_of_equals(agenda, kept, moves, end)
}

// Going down the list, a star is kept if some order holds it with all those kept above it.
fn stars_to_keep(agenda: Agenda, stars: [Size]) -> List<Size> {
  deadlines = Deadlines(agenda, stars, stars.size - 1, end_of_windows(agenda, stars))
  var kept = List<Size>(), set = 0
  for index, star in stars {
    if deadlines.fewest_moves(set | (1 << index)) is not none {
      set |= 1 << index
      kept.push(star)
    }
  }

  kept
}

// Of the orders that hold all these stars within `moves` and before `end`, this is the one that
// wins at the first slot that differs. So each slot is the best that still leaves a way to finish.
fn first_of_equals(agenda: Agenda, stars: [Size], moves: Int, end: Int) -> List<Stop> {
  deadlines = Deadlines(agenda, stars, moves, end)
  var slots = List<Slot>(), set = all_of(stars), moves_left = moves
  while set != 0 {
    var choices = List<(Slot, Int, Int)>()
    for index, star in stars {
      if not has(set, index) { continue }

      for spot in 0..agenda.spot_count {
        slot = agenda.slot_after(slots.last(), Stop { star, spot }) else continue
        rest = set ^ (1 << index)
        moves_after = moves_left - moves_between(slots.last(), slot.stop)
        if moves_after >= 0 and slot.period.last < deadlines.at(moves_after, rest, spot) {
          choices.push((slot, rest, moves_after))
        }
      }
    }

    best = choices.min_by(((slot, _, _)) => (slot.period.first, slot.stop.star, slot.stop.spot))
      else panic("the last slot left a way to finish")
    slots.push(best.0)
    (set, moves_left) = (best.1, best.2)
  }

  slots.map(slot => slot.stop)
}

// A set of stars is a number with a bit for each position in a list of them.
fn all_of(stars: [Size]) -> Int { (1 << stars.size) - 1 }
fn has(set: Int, index: Int) -> Bool { (set & (1 << index)) != 0 }

// The minute after the last at which any of these stars can be used.
fn end_of_windows(agenda: Agenda, stars: [Size]) -> Int {
  windows = stars.flat_map(star => agenda.targets[star].windows.join([]))
  windows.map(window => window.last + 1).max() else 0
}

// For each number of moves, set of stars and spot, the last minute at which the telescope can be
// ready at that spot and still take in the set. It's negative if no minute is early enough.
type Deadlines { spot_count: Size, by_moves: List<List<Int>> }

// Works backward from `end`, the minute by which the last slot has to be over.
fn Deadlines.new(agenda: Agenda, stars: [Size], most_moves: Int, end: Int) -> Deadlines {
  var deadlines = Deadlines { spot_count: agenda.spot_count, by_moves: [] }
  for moves in 0..=most_moves {
    deadlines.by_moves.push(List.filled(agenda.spot_count, end))  // The empty set takes no time.
    for set in 1..=all_of(stars) {
      to_move = if moves == 0 { -1 } else { deadlines.at_best_spot(moves - 1, set) - agenda.move }
      for spot in 0..agenda.spot_count {
        var latest = to_move
        for index, star in stars {
          if not has(set, index) { continue }

          for_rest = deadlines.at(moves, set ^ (1 << index), spot)
          if agenda.targets[star].latest_start(spot, for_rest) is some(start) {
            latest = max(latest, start)
          }
        }

        deadlines.by_moves[moves].push(latest)
      }
    }
  }

  deadlines
}

fn Deadlines.at(self, moves: Int, set: Int, spot: Int) -> Int {
  @by_moves[moves][set * @spot_count + spot]
}

fn Deadlines.at_best_spot(self, moves: Int, set: Int) -> Int {
  @by_moves[moves][set * @spot_count..][..@spot_count].max() else panic("there's a spot")
}

// Returns none if no order holds the set. The first spot needs no move.
fn Deadlines.fewest_moves(self, set: Int) -> Int? {
  for moves in 0..@by_moves.size {
    if @at_best_spot(moves, set) >= 0 { return moves }
  }

  none
}
