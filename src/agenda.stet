// What a running order is made from, and the times that follow from a sequence of stars and spots.
import ./period { Minutes, Period }
import ./target { Target }

// There's a target for each star, in order of preference. `move` is how long changing spots takes.
pub data Agenda { targets: List<Target>, spot_count: Size, move: Minutes }

// A star and the spot to see it from, as positions in their lists.
pub data Stop { star: Size, spot: Size }

pub data Slot { stop: Stop, period: Period }

// Whether the telescope has to change spots between these stops.
pub fn is_move(from: Stop, to: Stop) -> Bool { from.spot != to.spot }

// Counts the move, if any, that a stop needs after the slot before it. The first stop needs no
// move.
pub fn moves_between(before: Slot?, next: Stop) -> Int {
  if before is some(slot) and is_move(slot.stop, next) { 1 } else { 0 }
}

// The minutes that have to pass between the slots of these stops.
pub fn Agenda.travel(self, from: Stop, to: Stop) -> Int {
  if is_move(from, to) { @move } else { 0 }
}

// The first minute when the telescope is ready for a stop, once `before` and any move are over.
pub fn Agenda.ready_after(self, before: Slot, next: Stop) -> Int {
  before.period.last + 1 + @travel(before.stop, next)
}

// Whether the slot is as long as its star asks, and lies in one of the star's windows at its spot.
pub spec fn Agenda.allows(self, slot: Slot) -> Bool {
  slot.stop.star < @targets.size
    and slot.period.last - slot.period.first + 1 == @targets[slot.stop.star].minutes
    and @targets[slot.stop.star].allows(slot.stop.spot, slot.period.first, slot.period.last)
}

// Whether one slot is over, and so is any move after it, before the next starts.
pub spec fn leaves_time(before: Slot, next: Slot, move: Int) -> Bool {
  before.period.last < next.period.first
    and (before.stop.spot == next.stop.spot or before.period.last + move < next.period.first)
}

// The earliest slot for a stop that follows `before`, which is none at the start of the night.
pub fn Agenda.slot_after(self, before: Slot?, stop: Stop) -> Slot? {
  claim if result is some(slot) {
    slot.stop == stop
      and @allows(slot)
      and if before is some(last) { leaves_time(last, slot, @move) }
  }

  ready = before.map(slot => @ready_after(slot, stop)) else 0
  first = try @targets[stop.star].earliest_start(stop.spot, ready)
  Slot { stop, period: Period { first, last: first + @targets[stop.star].minutes - 1 } }
}

// Gives each stop its earliest slot, or returns none if no times would hold them in this sequence.
// Starting later never helps, since waiting is allowed.
pub fn Agenda.timed(self, stops: [Stop]) -> List<Slot>? {
  claim if result is some(slots) {
    every slot in slots { @allows(slot) }
      and every at in 1..slots.size { leaves_time(slots[at - 1], slots[at], @move) }
  }

  var slots = List<Slot>()
  for stop in stops { slots.push(try @slot_after(slots.last(), stop)) }
  slots
}
