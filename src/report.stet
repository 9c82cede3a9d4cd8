// Words the plan for a night.
import printf
import time
import unicode
import zone { Zone }
import ./agenda { Slot, is_move }
import ./angles { Direction, degree, nearest_compass_point }
import ./mask { Mask, Obstacle }
import ./night { Night, Track }
import ./period { Period, runs }
import ./picture { Album }
import ./recommend
import ./running_order { LeftOut, Rules }
import ./sketch { Sketch }
import ./stars { Star }
import ./viewing

pub data Outing {
  date: time.Date,
  night: Night,
  clocks: Zone,
  spots: List<Sketch>,
  stars: List<Star>,
  rules: Rules? = none,  // for a running order, if one was asked for
}

pub fn write(outing: Outing) -> Text {
  watched = runs(outing.night.is_watched)
  heading = "Night of {outing.date} at {describe_place(outing)}, "
    + "with times in {outing.clocks.name() else "UTC"}\n"
  if watched.is_empty() {
    return heading + "The sky isn't dark enough at any of the hours asked for, {outing.extent()}.\n"
  }

  hours = watched.map(period => outing.span(period)).join(" and ")
  sections = if outing.rules is some(rules) {
    order_sections(outing, rules)
  } else {
    viewing_sections(outing)
  }

  heading + "Watching in the dark: {hours}\n\n" + sections.join("\n")
}

fn viewing_sections(outing: Outing) -> List<Text> {
  sections = [
    "CLEAR VIEWING PERIODS\n" + period_table(outing),
    "RECOMMENDED SPOTS\n" + recommendation_table(outing),
    "TRACKS\nCapitals are in clear view, small letters are hidden, and : is a lamp's glare.\n",
  ]

  sections + outing.spots.flat_map(spot => panoramas(outing, spot))
}

fn order_sections(outing: Outing, rules: Rules) -> List<Text> {
  order = running_order.plan(outing.night, outing.stars, outing.spots, rules)
  var sections = List<Text>()
  if not order.slots.is_empty() {
    sections.push("RUNNING ORDER\n" + order_table(outing, order.slots, rules.move))
  }

  if not order.left_out.is_empty() {
    sections.push("LEFT OUT\n" + left_out_table(outing, order.left_out))
  }

  if not order.is_best { sections.push("This may not be the best order.\n") }
  sections
}

fn order_table(outing: Outing, slots: [Slot], move: Int) -> Text {
  var rows: List<List<Text>> = [["When", "Star", "Spot", "Look", "Height"]]
  for at, slot in slots {
    (star, spot) = (outing.stars[slot.stop.star], outing.spots[slot.stop.spot])
    if slots.get(at - 1) is some(before) and is_move(before.stop, slot.stop) {
      moving = Period { first: before.period.last + 1, last: before.period.last + move }
      rows.push([outing.span(moving), "(move)", spot.name])
    }

    direction = outing.night.track(star.position)[slot.period.first]
      else panic("a slot's minutes are watched")
    rows.push([
      outing.span(slot.period),
      star.name,
      spot.name,
      nearest_compass_point(direction.bearing),
      "{nearest_degree(direction.altitude)}°",
    ])
  }

  unicode.format_table(rows, [:left, :left, :left, :left, :right])
}

fn left_out_table(outing: Outing, left_out: [LeftOut]) -> Text {
  var rows: List<List<Text>> = [["Star", "Why"]]
  for each in left_out { rows.push([outing.stars[each.star].name, each.reason.words]) }
  unicode.format_table(rows, [])
}

fn describe_place(outing: Outing) -> Text {
  place = outing.night.place
  north_south = if place.latitude < 0.0 { "S" } else { "N" }
  east_west = if place.longitude < 0.0 { "W" } else { "E" }
  "{place.latitude.abs().to_fixed(2)}°{north_south} {place.longitude.abs().to_fixed(2)}°{east_west}"
}

fn period_table(outing: Outing) -> Text {
  var rows: List<List<Text>> = [["Star", "Spot", "When", "Length", "Highest", "Ended by"]]
  for star in outing.stars {
    track = outing.night.track(star.position)
    for spot in outing.spots {
      periods = viewing.clear_periods(spot.mask, track)
      if periods.is_empty() { rows.push([star.name, spot.name, "never"]) }

      for period in periods {
        rows.push([
          star.name,
          spot.name,
          outing.span(period),
          length(period.minutes()),
          "{highest_degrees(track, period)}°",
          ending(spot.mask, track, period),
        ])
      }
    }
  }

  unicode.format_table(rows, [:left, :left, :left, :right, :right])
}

fn recommendation_table(outing: Outing) -> Text {
  var rows: List<List<Text>> = [["Star", "Spot", "In view", "Longest period"]]
  for star in outing.stars { rows.push(recommendation(outing, star)) }
  unicode.format_table(rows, [:left, :left, :right])
}

fn recommendation(outing: Outing, star: Star) -> List<Text> {
  track = outing.night.track(star.position)
  choice = recommend.choose(outing.spots, track) else {
    reason = if track.any(is_up) { "hidden at every spot" } else { "below the horizon throughout" }
    return [star.name, "none", "-", reason]
  }

  [star.name, outing.spots[choice.spot].name, length(choice.minutes), outing.span(choice.longest)]
}

fn panoramas(outing: Outing, spot: Sketch) -> List<Text> {
  var album = Album(), courses = List<Text>()
  for index, star in outing.stars {
    track = outing.night.track(star.position)
    album.add(spot.mask, index, star.name, track)
    courses.push(course(outing, track))
  }

  name = printf.replace_control_chars(spot.name)
  count = album.pictures.size
  var texts = List<Text>()
  for index, drawn in album.pictures {
    title = if count == 1 { "{name}" } else { "{name} ({index + 1} of {count})" }
    legend: List<List<Text>> = drawn.legend.map(((letter, star)) => {
      ["    {Char(letter)}", outing.stars[star].name, courses[star]]
    })

    texts.push("{title}\n" + drawn.draw(spot) + unicode.format_table(legend, []))
  }

  texts
}

// Says where a drawn track starts and ends, which shows the way that the star moves along it.
fn course(outing: Outing, track: Track) -> Text {
  runs(track.map(is_up))
    .map(up => "{waypoint(outing, track, up.first)} to {waypoint(outing, track, up.last)}")
    .join(", then ")
}

fn waypoint(outing: Outing, track: Track, minute: Int) -> Text {
  direction = track[minute] else panic("a star is only up at a watched minute")
  "{nearest_compass_point(direction.bearing)} at {outing.clock(minute)}"
}

fn is_up(seen: Direction?) -> Bool { seen is some(direction) and direction.altitude >= 0 }

fn highest_degrees(track: Track, period: Period) -> Int {
  altitudes = track[period.first..=period.last].filter_map(seen => seen?.altitude)
  highest = altitudes.max() else panic("a period's minutes are watched")
  nearest_degree(highest)
}

// For an altitude that isn't below the horizon.
fn nearest_degree(altitude: Int) -> Int { (altitude + degree / 2) / degree }

// What takes the star out of view in the minute after a period.
fn ending(mask: Mask, track: Track, period: Period) -> Text {
  some(some(next)) = track.get(period.last + 1) else return "end of night"
  match mask.view(next) {
    :behind(obstacle) => obstacle.name
    :below_horizon => "horizon"
    :clear => panic("a period takes in every clear minute")
  }
}

fn length(minutes: Int) -> Text { "{minutes / 60}h{(minutes % 60).zero_pad(2)}m" }

// The Sun's noon can be hours from the clocks', so this shows how --from and --until were read.
pub fn Outing.extent(self) -> Text {
  "in a night that runs from {@clock(0)} to {@clock(@night.is_watched.size - 1)}"
}

fn Outing.span(self, period: Period) -> Text { "{@clock(period.first)}-{@clock(period.last)}" }

// On a night when the clocks change, a time alone could mean either of two moments.
fn Outing.clock(self, minute: Int) -> Text {
  at_start = @clocks.offset_at(@night.start)
  at_end = @clocks.offset_at(@night.moment(@night.is_watched.size))
  pattern = if at_start.seconds == at_end.seconds {
    "%H:%M"
  } else if at_start.name == at_end.name {
    "%H:%M %z"
  } else {
    "%H:%M %Z"
  }

  @clocks.format(pattern, @night.moment(minute))
}
