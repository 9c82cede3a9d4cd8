// A plain model of the rules for a running order, which calls none of the code that finds one. It
// makes up a short night, and says minute by minute where each star can be used.
import random { Rng }
import ./agenda { Agenda, Slot, Stop }
import ./chance { between }
import ./period { Period, runs }
import ./target { Target }

// `is_usable` is by spot, and then by minute. `at` is a set time.
pub data Wish { minutes: Int, is_usable: List<List<Bool>>, at: Int? = none }
pub data Puzzle { wishes: List<Wish>, spot_count: Int, move: Int }

// Stars come and go at a pace of their own, so some have one long window and some have many.
pub fn Puzzle.random(edit rng: Rng, star_count: Int, night: Int) -> Puzzle {
  spot_count = between(edit rng, 1, 3)
  wishes = List.filled_by(star_count, _ => Wish {
    minutes: between(edit rng, 1, 5),
    is_usable: List.filled_by(spot_count, _ => {
      pace = between(edit rng, 3, night)
      var is_usable = rng.below(2) == 0
      List.filled_by(night, _ => {
        if rng.below(pace) == 0 { is_usable = not is_usable }
        is_usable
      })
    }),
  })

  Puzzle { wishes, spot_count, move: between(edit rng, 1, 6) }
}

// Gives about a third of the stars a time, whether or not they can be used then.
pub fn Puzzle.set_times(edit self, edit rng: Rng) {
  for edit wish in @wishes {
    if rng.below(3) == 0 { wish.at = rng.below(wish.is_usable[0].size) }
  }
}

// Each star is written as its minutes and a strip for each spot, with an x where it can be used.
// A set time follows the minutes, as in 2@5.
pub fn Puzzle.drawn(move: Int, stars: [Str]) -> Puzzle {
  wishes = stars.map(line => {
    words = line.words().list()
    (minutes, at) = words[0].cut('@')
    Wish {
      minutes: minutes.to_int() else panic("a star starts with its minutes"),
      at: at.map(digits => digits.to_int() else panic("a time is a number")),
      is_usable: words[1..].map(strip => strip.bytes.map(mark => mark == 'x')),
    }
  })

  Puzzle { spot_count: wishes[0].is_usable.size, wishes, move }
}

pub fn Puzzle.agenda(self) -> Agenda {
  targets = @wishes.map(wish => Target {
    minutes: wish.minutes,
    windows: wish.is_usable.map(strip => {
      is_allowed = List.filled_by(strip.size, minute => {
        strip[minute]
          and (if wish.at is some(at) { at <= minute < at + wish.minutes } else { true })
      })

      runs(is_allowed).filter(period => period.minutes() >= wish.minutes)
    }),
    if_left_out: :no_room,
    has_set_time: wish.at is not none,
  })

  Agenda { targets, spot_count: @spot_count, move: @move }
}

// Tries each minute in turn for a stop that follows these slots.
fn Puzzle.next_slot(self, slots: [Slot], stop: Stop) -> Slot? {
  var ready = 0
  if slots.last() is some(before) {
    ready = before.period.last + 1
    if before.stop.spot != stop.spot { ready += @move }
  }

  minutes = @wishes[stop.star].minutes
  strip = @wishes[stop.star].is_usable[stop.spot]
  for first in ready..=strip.size - minutes {
    if @wishes[stop.star].at is some(at) and at != first { continue }
    if strip[first..first + minutes].all(is_usable => is_usable) {
      return Slot { stop, period: Period { first, last: first + minutes - 1 } }
    }
  }

  none
}

pub fn Puzzle.timed(self, stops: [Stop]) -> List<Slot>? {
  var slots = List<Slot>()
  for stop in stops { slots.push(try @next_slot(slots, stop)) }
  slots
}

pub fn moves_in(slots: [Slot]) -> Int {
  var moves = 0
  for at in 1..slots.size {
    if slots[at].stop.spot != slots[at - 1].stop.spot { moves += 1 }
  }

  moves
}

// Every order that starts with these slots and goes on to hold all these stars.
fn Puzzle.orders(self, slots: List<Slot>, stars: [Size]) -> List<List<Slot>> {
  if stars.is_empty() { return [slots] }

  var orders = List<List<Slot>>()
  for star in stars {
    for spot in 0..@spot_count {
      if @next_slot(slots, Stop { star, spot }) is some(slot) {
        orders.append(@orders(slots + [slot], stars.filter(other => other != star)))
      }
    }
  }

  orders
}

// Chooses the stars and their order as the rules say, by trying every order.
pub fn Puzzle.best_order(self, stars: [Size]) -> List<Slot> {
  var kept = List<Size>()
  for star in stars {
    if not @orders([], kept + [star]).is_empty() { kept.push(star) }
  }

  @orders([], kept).min_by(slots => {
    ties = slots.map(slot => (slot.period.first, slot.stop.star, slot.stop.spot))
    (moves_in(slots), slots.last()?.period.last else 0, ties)
  }) else panic("some order holds the kept stars")
}

// Every order that putting this star in, at any place and spot, would make of these slots.
pub fn Puzzle.insertions(self, slots: [Slot], star: Size) -> List<List<Slot>> {
  var orders = List<List<Slot>>()
  for at in 0..=slots.size {
    for spot in 0..@spot_count {
      var stops = slots.map(slot => slot.stop)
      stops.insert(at, Stop { star, spot })
      if @timed(stops) is some(order) { orders.push(order) }
    }
  }

  orders
}

// Writes each slot as its star's letter, its spot and its first minute, as in "a0@5 b1@9".
pub fn sketched(slots: [Slot]) -> Text {
  slots
    .map(slot => "{Char(u8('a' + slot.stop.star))}{slot.stop.spot}@{slot.period.first}")
    .join(" ")
}
