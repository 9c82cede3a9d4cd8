// Adds the rest of a long list to an order, where there's no time to search for the very best.
import ./agenda { Agenda, Stop }
import ./route { Route }

// How many slots may be looked at to make way for set times, which is about a second's work.
// Without a budget, thousands of long slots with set times would take minutes.
const making_way_budget = 20_000_000

// Puts in each of these stars that fits, going down the list. No star in `stops` is dropped.
pub fn add_more(agenda: Agenda, stops: [Stop], stars: [Size]) -> List<Stop> {
  var route = Route(agenda, stops), count = 0, work = 0

  // Moves pile up as stars go in one by one, and take time that the next stars could have had.
  // Regrouping is slow, so it's done between batches that grow by half.
  while count < stars.size {
    count = min(count + max(count / 2, 4), stars.size)
    size_before = route.slots.size
    for star in missing(route, stars[..count]) {
      if route.add(agenda, star) { continue }

      // A star with a set time can't wait for a gap, so others make way for it.
      if agenda.targets[star].has_set_time and work < making_way_budget {
        work += route.make_way_for(agenda, star)
      }
    }

    if route.slots.size > size_before { regroup(agenda, edit route) }
  }

  // Regrouping or making way can leave room for a star that had none, but just adding others can't.
  // So a last pass that only adds leaves out no star that could be put in.
  for star in missing(route, stars) { _ = route.add(agenda, star) }
  route.stops()
}

fn missing(route: Route, stars: [Size]) -> List<Size> {
  kept = Set.of(route.stars())
  stars.filter(star => not kept.has(star))
}

// A try's work grows with the square of the slots, and a polar night can have 1,440. With 100
// stars, 64 tries saved less than one more move than 16 did.
fn tries(slot_count: Size) -> Int {
  if slot_count <= 500 { 16 } else { 4 }
}

// Looks for an order of the same stars with fewer moves, by putting them in afresh. Those with the
// least choice go first, so that the others fit around them. A star that then costs a move, or
// doesn't fit, goes to the front for the next try.
fn regroup(agenda: Agenda, edit route: Route) {
  var queue = route.stars().sorted_by(star => minutes_of_choice(agenda, star))
  starts = starting_stops(agenda, queue)
  for attempt in 0..tries(queue.size) {
    if route.moves() == 0 { return }

    start = starts.get(attempt)
    var trial = Route(agenda, if start is some(stop) { [stop] } else { [] })
    var awkward = List<Size>(), easy = List<Size>()
    for star in queue {
      moves = trial.moves()
      is_easy = start?.star == star or (trial.add(agenda, star) and trial.moves() == moves)
      if is_easy { easy.push(star) } else { awkward.push(star) }
    }

    if trial.slots.size == queue.size and trial.moves() < route.moves() { route = trial }
    queue = awkward + easy
  }
}

fn minutes_of_choice(agenda: Agenda, star: Size) -> Int {
  agenda.targets[star].windows.join([]).sum(window => window.minutes())
}

// The first of these stars that each spot shows, beginning with the spot that shows the most.
// Without a turn for each, a spot that suits every star could lose each tie to one that doesn't.
fn starting_stops(agenda: Agenda, stars: [Size]) -> List<Stop> {
  var starts = List<(Int, Stop)>()
  for spot in 0..agenda.spot_count {
    shown = stars.filter(star => not agenda.targets[star].windows[spot].is_empty())
    if shown.first() is some(star) { starts.push((shown.size, Stop { star, spot })) }
  }

  starts.sorted_by(((count, _)) => -count).map(((_, stop)) => stop)
}
