// Lengths and stretches of time, in whole minutes.

// How long a slot or a move takes.
pub type Minutes = Int where 1 <= it <= 240, "has to be from 1 to 240"

// An unbroken stretch of the night, such as the dark, a clear view, a slot or a move. Its first and
// last minutes are both included, and are counted from the start of the night.
pub data Period { first: Size, last: Size } where first <= last

pub fn Period.minutes(self) -> Int { @last - @first + 1 }

pub spec fn is_listed(periods: [Period], minute: Int) -> Bool {
  any period in periods { period.first <= minute <= period.last }
}

pub spec fn total_minutes(periods: [Period]) -> Int {
  periods.sum(period => period.last - period.first + 1)
}

// Gathers the included minutes into periods.
pub fn runs(is_included: [Bool]) -> List<Period> {
  claim every period in result { period.last < is_included.size }
  claim every minute in 0..is_included.size { is_listed(result, minute) == is_included[minute] }
  claim every i in 1..result.size { result[i - 1].last + 1 < result[i].first }
  claim total_minutes(result) == is_included.count(each => each)

  var periods = List<Period>()
  for minute in 0..is_included.size {
    // Each included minute so far has added one minute to the periods.
    invariant total_minutes(periods) == is_included[..minute].count(each => each)

    if not is_included[minute] { continue }

    if periods.last() is some(latest) and latest.last + 1 == minute {
      periods[periods.size - 1] = Period { first: latest.first, last: minute }
    } else {
      periods.push(Period { first: minute, last: minute })
    }
  }

  periods
}
