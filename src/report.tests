import tzdata
import ./night { Night }
import ./sky { Place }

test "a time that the clocks repeat is never printed alike, in any zone" {
  start_of_2000 = time.Date { year: 2000, month: 1, day: 1 }
  for name in tzdata.names() {
    clocks = tzdata.load(name) else panic("that's a zone")
    var moment = start_of_2000.start_of_day()
    while clocks.next_change(moment) is some(change) and time.date(change).year < 2030 {
      outing = Outing {
        date: time.date(change),
        night: Night {
          place: Place { latitude: 0.0, longitude: 0.0 },
          start: change - 12h,
          is_watched: List.filled(1440, true),
        },
        clocks,
        spots: [],
        stars: [],
      }

      // These are the minutes at which the clocks could show the same as just before the change.
      expect [30, 60, 120, 180].all(later => outing.clock(719) != outing.clock(719 + later))
      moment = change
    }
  }
}
