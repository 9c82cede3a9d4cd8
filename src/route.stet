// An order that more stars can be put into, without dropping any that it has.
import ./agenda { Agenda, Slot, Stop, is_move, moves_between }

// Each slot is as early as it can be. It could be put off until its entry in `latest_starts`, and
// those after it would still fit.
pub type Route { pub readonly slots: List<Slot>, latest_starts: List<Int> }

// Some times have to hold the stops in this sequence.
pub fn Route.new(agenda: Agenda, stops: [Stop]) -> Route {
  slots = agenda.timed(stops) else panic("some times hold these stops")
  var latest_starts = List.filled(stops.size, 0), end = Int.max_value()
  for at, stop in reverse stops {
    if stops.get(at + 1) is some(next) { end = latest_starts[at + 1] - agenda.travel(stop, next) }

    latest_starts[at] = agenda.targets[stop.star].latest_start(stop.spot, end)
      else panic("its earliest start is early enough")
  }

  Route { slots, latest_starts }
}

pub fn Route.stops(self) -> List<Stop> { @slots.map(slot => slot.stop) }
pub fn Route.stars(self) -> List<Size> { @slots.map(slot => slot.stop.star) }

pub fn Route.moves(self) -> Int {
  var moves = 0
  for at in 1..@slots.size {
    if is_move(@slots[at - 1].stop, @slots[at].stop) { moves += 1 }
  }

  moves
}

// Puts the star in where it costs least, by changing only the other slots' times. Returns false if
// it fits nowhere, at any spot.
pub fn Route.add(edit self, agenda: Agenda, star: Size) -> Bool {
  opening = @best_opening(agenda, star) else return false
  var stops = @stops()
  stops.insert(opening.at, opening.stop)
  self = Route(agenda, stops)
  true
}

// Puts in a star that has a set time, by giving the stars that are in its way other places in the
// order. Changes nothing if one of them would be left without a place. Either way, it returns the
// work that this took, as a count of the slots that it looked at.
pub fn Route.make_way_for(edit self, agenda: Agenda, star: Size) -> Int {
  var work = 0
  spots: List<Size> = List.filled_by(agenda.spot_count, spot => spot)
  routes = spots.filter_map(spot => @arranged_around(agenda, Stop { star, spot }, edit work))
  if routes.min_by(route => route.moves()) is some(best) { self = best }
  work
}

fn Route.arranged_around(self, agenda: Agenda, stop: Stop, edit work: Int) -> Route? {
  slot = try agenda.slot_after(none, stop)
  first = @slots.partition_point(other => can_follow(agenda, other, slot))
  end = @slots.partition_point(other => not can_follow(agenda, slot, other))
  stops = @stops()
  var route = Route(agenda, stops[..first] + [stop] + stops[end..])
  for displaced in stops[first..end] {
    work += stops.size
    if not route.add(agenda, displaced.star) { return none }
  }

  route
}

fn can_follow(agenda: Agenda, before: Slot, next: Slot) -> Bool {
  agenda.ready_after(before, next.stop) <= next.period.first
}

// A stop that could go in before the slot `at`. Its cost is the moves that it adds, and then how
// long it holds up the next slot or the end of the evening.
data Opening { at: Size, stop: Stop, cost: (Int, Int) }

// A tie goes to the later place, so that the stars that were added first are seen first.
fn Route.best_opening(self, agenda: Agenda, star: Size) -> Opening? {
  var best: Opening? = none
  for at in reverse 0..=@slots.size {
    // In a full night, this saves looking at most stars' windows.
    if at < @slots.size and @latest_starts[at] - @free_before(at) < agenda.targets[star].minutes {
      continue
    }

    for spot in 0..agenda.spot_count {
      opening = @opening(agenda, at, Stop { star, spot }) else continue
      if best is some(other) and other.cost <= opening.cost { continue }
      best = opening
    }
  }

  best
}

// The minute after the slot that's before this one.
fn Route.free_before(self, at: Size) -> Int {
  if at == 0 { 0 } else { @slots[at - 1].period.last + 1 }
}

fn Route.opening(self, agenda: Agenda, at: Size, stop: Stop) -> Opening? {
  before = @slots[..at].last()
  slot = try agenda.slot_after(before, stop)
  moves_to = moves_between(before, stop)
  next = @slots.get(at)
    else return Opening { at, stop, cost: (moves_to, slot.period.last + 1 - @free_before(at)) }

  ready = agenda.ready_after(slot, next.stop)
  if ready > @latest_starts[at] { return none }

  moves = moves_to + moves_between(slot, next.stop) - moves_between(before, next.stop)
  Opening { at, stop, cost: (moves, max(ready - next.period.first, 0)) }
}
