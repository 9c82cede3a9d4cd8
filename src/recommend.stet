// Chooses the spot to watch a star from.
import ./night { Track }
import ./period { Period }
import ./sketch { Sketch }
import ./viewing { clear_minutes, clear_periods }

// Where to go for a star. `spot` is a position in the list of spots.
pub data Choice { spot: Size, minutes: Int, longest: Period }

pub fn choose(spots: [Sketch], track: Track) -> Choice? {
  // The chosen spot shows the star, for as long as it says, and no other shows it for longer.
  claim if result is some(choice) {
    choice.spot < spots.size
      and choice.minutes == clear_minutes(spots[choice.spot].mask, track)
      and choice.minutes > 0
  }

  claim every spot in spots { clear_minutes(spot.mask, track) <= (result?.minutes else 0) }

  claim if result is some(choice) and clear_periods(spots[choice.spot].mask, track) returns listed {
    listed.has(choice.longest)
      and every period in listed { period.minutes() <= choice.longest.minutes() }
  }

  periods = spots.map(spot => clear_periods(spot.mask, track))
  scores = periods.map(at_spot => score(at_spot))
  best = try best_spot(scores)
  longest =
    periods[best].max_by(period => period.minutes()) else panic("the best spot has a period")
  Choice { spot: best, minutes: scores[best].total, longest }
}

// What one spot offers for one star, in minutes.
data Score { total: Int, longest: Int }

fn score(periods: [Period]) -> Score {
  claim result.total == periods.sum(period => period.last - period.first + 1)
  claim (result.total > 0) == (periods.size > 0)
  claim every period in periods { period.last - period.first + 1 <= result.longest }
  claim periods.is_empty()
    or any period in periods { period.last - period.first + 1 == result.longest }

  lengths = periods.map(period => period.minutes())
  Score { total: lengths.sum(), longest: lengths.max() else 0 }
}

// Returns the position of the spot with the most clear minutes. A tie goes to the longest unbroken
// period, and then to the spot that was given first.
fn best_spot(scores: [Score]) -> Int? {
  // Nobody is sent to a spot where the star never shows, or kept home when it shows somewhere.
  claim (result is not none) == scores.any(each => each.total > 0)
  claim if result is some(best) { 0 <= best < scores.size and scores[best].total > 0 }

  claim if result is some(best) {
    every other in 0..scores.size {
      scores[other].total <= scores[best].total
        and if scores[other].total == scores[best].total {
          scores[other].longest <= scores[best].longest
        }
        and if scores[other] == scores[best] { best <= other }
    }
  }

  best = try scores.find_max_by(each => (each.total, each.longest))
  if scores[best].total > 0 { best } else { none }
}

test "more minutes win, then the longer period, then the earlier spot" {
  whole = score([Period { first: 0, last: 9 }])
  broken = score([Period { first: 0, last: 4 }, Period { first: 6, last: 10 }])
  more = score([Period { first: 0, last: 5 }, Period { first: 7, last: 11 }])
  expect best_spot([whole, more]) == 1
  expect best_spot([broken, whole]) == 1
  expect best_spot([score([]), whole, whole]) == 1
  expect best_spot([score([]), score([])]) is none
}
