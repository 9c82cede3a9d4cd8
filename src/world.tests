// A plain model of the whole command, which calls none of its code. It makes up a club's files and
// options, and judges the plan that's printed for them. A minute when the star or the Sun is within
// the almanac's slack of an edge can go either way, and any other has one right answer.
import random { Rng }
import time
import tzdata
import zone { Zone }
import ./agenda { Slot, Stop }
import ./almanac { Observer, star_slack, sun_slack }
import ./chance { between }
import ./drawing { Drawing, Ink, degrees_apart }
import ./period { Period }
import ./puzzle { Puzzle, Wish }

data Spot { name: Text, drawing: Drawing, text: Text, sky: List<List<Ink>> }
data Star { name: Text, ra: F64, dec: F64, minutes: Int?, at: Text? = none }

// The first and the last of some minutes, counted from the start of the night.
type Span = (Int, Int)

pub type World {
  observer: Observer,
  date: time.Date,
  zone_name: Text,
  twilight: (Text, F64),
  start: Moment,
  clock: List<Text>,  // how each minute is printed
  hours: Span?,       // minutes whose times are given as --from and --until
  spots: List<Spot>,
  stars: List<Star>,
  each: Int,
  move: Int?,
  lowest: Int?,
}

const zone_names: List<Text> = [
  "UTC", "Europe/London", "America/Santiago", "Australia/Sydney", "Asia/Kathmandu",
  "Pacific/Kiritimati",
]

// These share letters, so that they compete for them in a legend.
const star_names: List<Text> = ["Mira", "Mizar", "Alpha Ari", "61"]

// In thousandths of a degree, and often at an end of the range or in its middle.
fn random_angle(edit rng: Rng, limit: Int) -> F64 {
  if rng.below(6) == 0 { return F64(limit * between(edit rng, -1, 1)) }
  F64(between(edit rng, -limit * 1000, limit * 1000)) / 1000.0
}

fn perhaps(edit rng: Rng, low: Int, high: Int) -> Int? {
  if rng.below(2) == 0 { none } else { between(edit rng, low, high) }
}

// Often the evening before the clocks change.
fn random_date(edit rng: Rng, clocks: Zone) -> time.Date {
  any_day = time.Date { year: 1800, month: 1, day: 1 }.start_of_day() + 24h * rng.below(145_000)
  if rng.below(3) == 0 and clocks.next_change(any_day) is some(change) {
    return time.date(change - 12h)
  }

  time.date(any_day)
}

// The Sun's mean noon that's nearest to noon on the clocks.
fn start_of_night(date: time.Date, longitude: F64, clocks: Zone) -> Moment {
  greenwich_noon = date.start_of_day() + 12h
  clock_noon = greenwich_noon - 1m * (clocks.offset_at(greenwich_noon).seconds / 60)
  mean_noon = greenwich_noon - 1m * (longitude * 4.0).round().to_int_clamped(-720, 720)
  [mean_noon, mean_noon - 24h, mean_noon + 24h].min_by(noon => (noon - clock_noon).seconds().abs())
    else panic("there are three")
}

pub fn World.random(edit rng: Rng) -> World {
  observer = Observer {
    latitude: random_angle(edit rng, 90),
    longitude: random_angle(edit rng, 180),
  }

  zone_name = zone_names[rng.below(zone_names.size)]
  clocks = tzdata.load(zone_name) else panic("that's a zone")
  date = random_date(edit rng, clocks)
  start = start_of_night(date, observer.longitude, clocks)
  changes = clocks.offset_at(start).seconds != clocks.offset_at(start + 24h).seconds
  pattern = if changes { "%H:%M %Z" } else { "%H:%M" }
  twilights: List<(Text, F64)> = [("civil", 6.0), ("nautical", 12.0), ("astronomical", 18.0)]
  (a, b) = (rng.below(1440), rng.below(1440))
  World {
    observer,
    date,
    zone_name,
    twilight: twilights[rng.below(3)],
    start,
    clock: List.filled_by(1440, minute => clocks.format(pattern, start + 1m * minute)),
    hours: if rng.below(3) == 0 { some((min(a, b), max(a, b))) } else { none },
    spots: List.filled_by(between(edit rng, 1, 3), index => {
      drawing = Drawing.random(edit rng)
      Spot { name: "spot{index}", text: drawing.text(edit rng), sky: drawing.sky(), drawing }
    }),
    stars: List.filled_by(between(edit rng, 1, star_names.size), index => Star {
      name: star_names[index],
      ra: F64(rng.below(360_000)) / 1000.0,
      dec: random_angle(edit rng, 90),
      minutes: perhaps(edit rng, 1, 240),
    }),
    each: between(edit rng, 1, 120),
    move: perhaps(edit rng, 1, 60),
    lowest: perhaps(edit rng, 0, 45),
  }
}

// Gives about half of the stars a time that the clocks show. The times are near enough to clash,
// and usually near enough to midnight to be in the dark.
pub fn World.set_times(edit self, edit rng: Rng) {
  around = if rng.below(4) == 0 { rng.below(1440) } else { between(edit rng, 480, 840) }
  for edit star in @stars {
    if rng.below(2) == 0 { star.at = @clock[(around + rng.below(120)) % 1440][..5] }
  }
}

pub fn World.files(self) -> List<(Text, Text)> {
  rows = @stars.map(star => {
    minutes = star.minutes.map(own => "{own}") else ""
    "{star.name},{star.ra}d,{star.dec},{minutes},{star.at else ""}\n"
  })

  @spots.map(spot => (spot.name, spot.text))
    + [("stars", "name,ra,dec,minutes,at\n" + rows.join(""))]
}

pub fn World.arguments(self) -> Text {
  var words = "--stars stars --lat {@observer.latitude} --lon {@observer.longitude} "
    + "--date {@date} --zone {@zone_name} --twilight {@twilight.0} "
  if @hours is some((from, until)) {
    words.add("--from {@clock[from][..5]} --until {@clock[until][..5]} ")
  }

  words + @spots.map(spot => spot.name).join(" ")
}

pub fn World.order_arguments(self) -> Text {
  var words = "{@arguments()} --each {@each}"
  if @move is some(minutes) { words.add(" --move {minutes}") }
  if @lowest is some(degrees) { words.add(" --lowest {degrees}") }
  words
}

// What's on standard error with any plan or order. A drawing's bearings are on its last line.
pub fn World.warnings(self) -> Text {
  var text = ""
  for spot in @spots {
    (count, overlap) = (spot.drawing.count, spot.drawing.overlap)
    if overlap > 0 {
      text.add("horizon: {spot.name}:{spot.text.lines().size}: a turn takes {count} of the ")
      text.add("{count + overlap} columns, and the rest are an overlap\n")
    }
  }

  text
}

// Where the star is at each minute of the night, as a bearing and an altitude.
fn World.path(self, star: Star) -> List<(F64, F64)> {
  List.filled_by(1440, minute => @observer.star(star.ra, star.dec, @start + 1m * minute))
}

// The cells that a star may be in, given the almanac's slack. None stands for below the horizon.
fn Spot.cells_near(self, seen: (F64, F64)) -> List<(Int, Int)?> {
  (bearing, altitude) = seen

  // All the columns meet at the zenith, so a star that's there is on the edge of each.
  bearings = if altitude > 89.9 {
    List.filled_by(@drawing.count, column => @drawing.middle_of_column(column))
  } else {
    across = star_slack / altitude.to_radians().cos()
    [bearing - across, bearing + across]
  }

  var cells = List<(Int, Int)?>()
  for height in [altitude - star_slack, altitude + star_slack] {
    for turn in bearings {
      cells.push_unique(if height < 0.0 { none } else { some(@drawing.cell_at(turn, height)) })
    }
  }

  cells
}

// What a star may be behind, in the words of the list, or "open".
fn Spot.views_near(self, seen: (F64, F64)) -> List<Text> {
  @cells_near(seen).map(cell => {
    if cell is some((row, column)) { Text(@sky[row][column].name) } else { "horizon" }
  })
}

// Splits a line of a table, whose columns are at least two spaces apart.
fn cells_of(line: Str) -> List<Text> {
  line.split_text("  ").filter(cell => not cell.is_blank()).map(cell => Text(cell.trim()))
}

// The rows that are under a title and a line of headings.
fn table_under(title: Str, output: Str) -> List<List<Text>> {
  rest = output.cut_text("\n{title}\n").1 else panic("the plan has no {title}")
  rest.cut_text("\n\n").0.lines()[1..].map(line => cells_of(line))
}

// A zone's abbreviation can have a dash too, so this doesn't split the text at one.
fn World.read_span(self, text: Str) -> Span {
  first = @clock.find_where(
    shown => text.starts_with(shown) and text[shown.size..].starts_with("-")
  ) else panic("{text} doesn't start in the night")
  last = @clock.find(text[@clock[first].size + 1..]) else panic("{text} doesn't end in the night")
  (first, last)
}

fn includes(spans: [Span], minute: Int) -> Bool { spans.any(span => span.0 <= minute <= span.1) }

fn length(minutes: Int) -> Text { "{minutes / 60}h{minutes % 60 / 10}{minutes % 10}m" }

pub fn World.check(self, output: Str) {
  watched = @check_hours(output.lines()[1])
  if watched.is_empty() {
    expect output.lines().size == 2
    return
  }

  rows = table_under("CLEAR VIEWING PERIODS", output)
  var pairs = rows.map(row => (row[0], row[1]))
  pairs.dedup()
  expect pairs == @stars.flat_map(star => @spots.map(spot => (star.name, spot.name)))

  advice = table_under("RECOMMENDED SPOTS", output)
  expect advice.map(row => row[0]) == @stars.map(star => star.name)
  albums = @spots.map(spot => spot.read_pictures(output))

  for index, star in @stars {
    path = @path(star)
    listed = @spots.map(spot => {
      own_rows = rows.filter(row => row[0] == star.name and row[1] == spot.name)
      @check_periods(own_rows, spot, path, watched)
    })

    is_drawn = albums[0].has(star.name)
    @check_advice(advice[index][1..], listed, is_drawn)
    for at, spot in @spots {
      expect albums[at].has(star.name) == is_drawn
      drawn = albums[at].get(star.name) else DrawnTrack { cells: Set(), course: "" }
      up = @check_course(drawn.course, path, watched)
      spot.check_track(drawn.cells, path, up, listed[at])
    }
  }
}

// Returns the watched minutes, as the plan has them.
fn World.check_hours(self, line: Str) -> List<Span> {
  var watched = List<Span>()
  if line.strip_prefix("Watching in the dark: ") is some(spans) {
    watched = spans.split_text(" and ").map(span => @read_span(span))
  } else {
    expect line
      == "The sky isn't dark enough at any of the hours asked for, "
        + "in a night that runs from {@clock[0]} to {@clock[1439]}."
  }

  var club = (0, 1439)
  if @hours is some((from, until)) {
    club.0 = @clock.find_where(shown => shown[..5] == @clock[from][..5]) else from
    club.1 = @clock.find_last_where(shown => shown[..5] == @clock[until][..5]) else until
  }

  for minute in 0..1440 {
    depth = -@observer.sun_altitude(@start + 1m * minute)
    if includes(watched, minute) {
      expect club.0 <= minute <= club.1 and depth > @twilight.1 - sun_slack
    } else if club.0 <= minute <= club.1 {
      expect depth < @twilight.1 + sun_slack
    }
  }

  watched
}

// Checks the rows for one star at one spot, and returns their periods.
fn World.check_periods(
  self,
  rows: [List<Text>],
  spot: Spot,
  path: [(F64, F64)],
  watched: [Span],
) -> List<Span> {
  var periods = List<Span>()
  if rows.size > 1 or rows[0][2] != "never" {
    for row in rows {
      (first, last) = @read_span(row[2])
      expect first <= last and periods.all(earlier => earlier.1 + 1 < first)
      periods.push((first, last))

      expect row[3] == length(last - first + 1)
      highest = path[first..=last].map(seen => seen.1).max() else panic("it has a minute")
      expect row[4].trim_suffix("°").to_float() is some(degrees)
        and degrees.is_near(highest, 0.5 + star_slack)
      if includes(watched, last + 1) {
        expect row[5] != "open" and spot.views_near(path[last + 1]).has(row[5])
      } else {
        expect row[5] == "end of night"
      }
    }
  }

  lamps = spot.drawing.lamps()
  for minute, seen in path {
    if includes(periods, minute) {
      expect includes(watched, minute) and spot.views_near(seen).has("open")

      // Whatever the cells are, a star that's in view is never in a lamp's glare.
      expect lamps.all(lamp => degrees_apart(lamp, seen) > spot.drawing.radius() - star_slack)
    } else if includes(watched, minute) {
      expect spot.views_near(seen).any(view => view != "open")
    }
  }

  periods
}

// The recommendation has to follow exactly from the periods that were listed for each spot.
fn World.check_advice(self, advice: [Text], listed: [List<Span>], is_drawn: Bool) {
  var best: List<Text> = [
    "none",
    "-",
    if is_drawn { "hidden at every spot" } else { "below the horizon throughout" },
  ]

  var best_score = (0, 0)
  for at, periods in listed {
    total = periods.sum(span => span.1 - span.0 + 1)
    for (first, last) in periods {
      if (total, last - first + 1) > best_score {
        best_score = (total, last - first + 1)
        best = [@spots[at].name, length(total), "{@clock[first]}-{@clock[last]}"]
      }
    }
  }

  expect advice == best
}

// What a picture and its legend show of one star. Each cell is a row and a column.
data DrawnTrack { cells: Set<(Int, Int)>, course: Text }

// Checks that each of this spot's pictures shows its sky, and returns their tracks by star.
fn Spot.read_pictures(self, output: Str) -> Map<Text, DrawnTrack> {
  pictures = output.split_text("\n\n").filter(block => block.starts_with(@name))
  expect not pictures.is_empty()

  var tracks = Map<Text, DrawnTrack>()
  for picture in pictures {
    lines = picture.lines()
    expect lines[@sky.size + 2][4 + @drawing.label_column..].starts_with("{@drawing.label_bearing}")

    var legend = Map<u8, Text>()
    for line in lines[@sky.size + 3..] {
      [letter, name, course] = cells_of(line) else panic("a legend has three columns")
      expect not legend.has(letter[0]) and not tracks.has(name)
      legend[letter[0]] = name
      tracks[name] = DrawnTrack { cells: Set(), course }
    }

    for row, inks in @sky {
      line = lines[@sky.size - row]
      floor = @drawing.floor(row)
      expect line[..2].trim().to_float() == if floor == floor.round() { some(floor) } else { none }
      expect line.size == inks.size + 5
      for column, ink in inks {
        glyph = line[4 + column]
        if legend.get(glyph.upper_ascii()) is some(name) {
          expect (glyph is 'A'..='Z') == (ink == :open)
          tracks[name].cells.add((row, column))
        } else {
          expect ink.glyphs.bytes.has(glyph)
        }
      }
    }
  }

  tracks
}

// Checks a legend's "ESE at 19:03 to WSW at 04:03", and returns the minutes when the star is up.
fn World.check_course(self, course: Str, path: [(F64, F64)], watched: [Span]) -> List<Span> {
  up = course.split_text(", then ").filter(leg => not leg.is_empty()).map(leg => {
    (from, some(to)) = leg.cut_text(" to ") else panic("a leg has two ends")
    (@check_waypoint(from, path), @check_waypoint(to, path))
  })

  for minute, seen in path {
    if includes(up, minute) {
      expect includes(watched, minute) and seen.1 > -star_slack
    } else if includes(watched, minute) {
      expect seen.1 < star_slack
    }
  }

  up
}

fn World.check_waypoint(self, waypoint: Str, path: [(F64, F64)]) -> Int {
  (point, some(shown)) = waypoint.cut_text(" at ") else panic("a waypoint has a time")
  minute = @clock.find(shown) else panic("{shown} isn't in the night")
  check_compass_point(point, path[minute])
  minute
}

fn check_compass_point(point: Str, seen: (F64, F64)) {
  sixteenths = "N NNE NE ENE E ESE SE SSE S SSW SW WSW W WNW NW NNW".words().list().find(point)
    else panic("{point} isn't a compass point")
  (bearing, altitude) = seen
  expect altitude > 89.9
    or degrees_apart((bearing, 0.0), (22.5 * F64(sixteenths), 0.0))
      < 11.25 + star_slack / altitude.to_radians().cos()
}

// The track has a cell for each minute that the star is up and no others, and a cell is in capitals
// just if the list has the star in view while it's there.
fn Spot.check_track(self, cells: Set<(Int, Int)>, path: [(F64, F64)], up: [Span], listed: [Span]) {
  var explained = Set<(Int, Int)>()
  for minute, seen in path {
    is_listed = includes(listed, minute)
    if not includes(up, minute) {
      expect not is_listed
      continue
    }

    marks = @cells_near(seen).filter_map(cell => cell).filter(cell => {
      cells.has(cell) and (@sky[cell.0][cell.1] == :open) == is_listed
    })

    expect not marks.is_empty()
    explained.extend(marks)
  }

  expect explained == cells
}

// Judges the running order by the periods in `plan`, the output without --each, which `check` has
// judged already.
pub fn World.check_order(self, output: Str, plan: Str) {
  expect output.lines()[..2] == plan.lines()[..2]
  if plan.lines().size == 2 {
    expect output == plan
    return
  }

  (rows, left_out) = (rows_under("RUNNING ORDER", output), rows_under("LEFT OUT", output))
  expect output.lines().size
    == 2 + [rows.size, left_out.size].sum(size => if size == 0 { 0 } else { size + 3 })

  lowest = F64(@lowest else 10)
  puzzle = @puzzle(plan, lowest - star_slack)
  slots = @check_slots(rows, puzzle)
  all_stars: List<Size> = List.filled_by(@stars.size, star => star)
  others = all_stars.filter(star => not slots.any(slot => slot.stop.star == star))
  expect slots.size + others.size == @stars.size
  expect left_out.map(row => row[0]) == others.map(star => @stars[star].name)

  // The rest has one right answer, unless a minute is within the almanac's slack of --lowest.
  if puzzle != @puzzle(plan, lowest + star_slack) { return }
  expect slots == puzzle.best_order(all_stars)

  at_any_height = @puzzle(plan, -90.0)
  at_any_time = Puzzle { ..puzzle, wishes: puzzle.wishes.map(wish => Wish { ..wish, at: none }) }
  watched = @check_hours(plan.lines()[1])
  for at, star in others {
    expect left_out[at][1]
      == if not has_a_minute(at_any_height.wishes[star]) {
        "never in view"
      } else if not has_a_minute(puzzle.wishes[star]) {
        "too low"
      } else if at_any_time.insertions([], star).is_empty() {
        "too brief"
      } else if has_unwatched_time(puzzle.wishes[star], watched) {
        "its time is outside the hours"
      } else if at_any_height.insertions([], star).is_empty() {
        "hidden at its time"
      } else if puzzle.insertions([], star).is_empty() {
        "too low at its time"
      } else {
        "no room"
      }
  }
}

// A section with no rows mustn't be printed.
fn rows_under(title: Str, output: Str) -> List<List<Text>> {
  if not output.contains(title) { return [] }
  rows = table_under(title, output)
  expect not rows.is_empty()
  rows
}

fn has_a_minute(wish: Wish) -> Bool { wish.is_usable.any(strip => strip.has(true)) }

fn has_unwatched_time(wish: Wish, watched: [Span]) -> Bool {
  first = wish.at else return false
  List.filled_by(wish.minutes, gone => includes(watched, first + gone)).has(false)
}

// A star can be used in the minutes that the plan lists, while it's at least this high.
fn World.puzzle(self, plan: Str, lowest: F64) -> Puzzle {
  rows = table_under("CLEAR VIEWING PERIODS", plan).filter(row => row[2] != "never")
  wishes = @stars.map(star => {
    path = @path(star)
    is_usable = @spots.map(spot => {
      listed = rows
        .filter(row => row[0] == star.name and row[1] == spot.name)
        .map(row => @read_span(row[2]))
      List.filled_by(1440, minute => includes(listed, minute) and path[minute].1 >= lowest)
    })

    at = star.at.map(set => @clock.find_where(shown => shown[..5] == set) else panic("it's shown"))
    Wish { minutes: star.minutes else @each, is_usable, at }
  })

  Puzzle { wishes, spot_count: @spots.size, move: @move else 10 }
}

// Carries the order out as it's printed, and returns its slots.
fn World.check_slots(self, rows: [List<Text>], puzzle: Puzzle) -> List<Slot> {
  var slots = List<Slot>(), free = 0, standing_at = rows.first().map(row => row[2])
  for at, row in rows {
    (first, last) = @read_span(row[0])
    if row[1] == "(move)" {
      expect row.size == 3 and standing_at != row[2]
      expect first == free and last - first + 1 == puzzle.move
      expect rows.get(at + 1) is some(next) and next[1] != "(move)"
      standing_at = row[2]
    } else {
      star = @stars.find_where(each => each.name == row[1]) else panic("{row[1]} isn't a star")
      spot = @spots.find_where(each => each.name == row[2]) else panic("{row[2]} isn't a spot")
      expect standing_at == row[2] and first >= free
      expect last - first + 1 == puzzle.wishes[star].minutes
      if @stars[star].at is some(set) { expect row[0].starts_with(set) }
      expect not puzzle.wishes[star].is_usable[spot][first..=last].has(false)

      seen = @path(@stars[star])[first]
      check_compass_point(row[3], seen)
      expect row[4].trim_suffix("°").to_float() is some(degrees)
        and degrees.is_near(seen.1, 0.5 + star_slack)
      slots.push(Slot { stop: Stop { star, spot }, period: Period { first, last } })
    }

    free = last + 1
  }

  slots
}
