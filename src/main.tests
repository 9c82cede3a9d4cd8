// These tests run the real main on a simulated machine.
import server/scenarios { CommandResult, run_command, start_command, write_file }

const open_field = "spot: Field\n45 |        |\n 0 |        |\n    N E S W\n"

// A wall from 157.5° to 202.5° that's 30° high, under branches that begin at 60°.
const yard = "spot: Yard\n60 |%%%%%%%%|\n30 |        |\n 0 |    #   |\n    N E S W\n"

const winter_stars = """
  name,ra,dec
  Sirius,06:45:08.9,-16:42:58
  Pleiades,03:47:24,+24:07:00
  Canopus,06:23:57.1,-52:41:44
  """

const greenwich = "--stars stars --lat 51.48 --lon 0 --zone Europe/London"

fn with_tool(scene: fn()) {
  files = [("field", open_field), ("yard", yard), ("stars", winter_stars)]
  scenarios.run(main, autostart: false, files: files.map(x => (x.0, x.1.bytes)), scene)
}

fn refusal(arguments: Str) -> Text {
  result = run_command(arguments)
  expect result.exit_code == 2 and result.stdout == ""
  result.stderr
}

// By hand: Sirius is due south at 23:33 and 22° high, and is up for 4h30m on each side of that.
test "each star's periods are listed for each spot" with scenarios {
  with_tool(() => {
    expect run_command("{greenwich} --date 2027-01-08 yard field").stdout.starts_with("""
      Night of 2027-01-08 at 51.48°N 0.00°E, with times in Europe/London
      Watching in the dark: 17:32-06:41

      CLEAR VIEWING PERIODS
      Star      Spot   When         Length  Highest  Ended by
      Sirius    Yard   19:03-22:04   3h02m      19°  wall
      Sirius    Yard   01:02-04:03   3h02m      19°  horizon
      Sirius    Field  19:03-04:03   9h01m      22°  horizon
      Pleiades  Yard   17:32-19:31   2h00m      60°  branches
      Pleiades  Yard   21:42-04:52   7h11m      60°  horizon
      Pleiades  Field  17:32-04:52  11h21m      63°  horizon
      Canopus   Yard   never
      Canopus   Field  never
      """)
  })
}

test "each star gets a spot, or the reason that there's none" with scenarios {
  with_tool(() => {
    expect run_command("{greenwich} --date 2027-01-08 yard field").stdout.contains("""
      RECOMMENDED SPOTS
      Star      Spot   In view  Longest period
      Sirius    Field    9h01m  19:03-04:03
      Pleiades  Field   11h21m  17:32-04:52
      Canopus   none         -  below the horizon throughout
      """)

    write_file("well", "30 |        |\n 0 |########|\n    N E S W")
    expect run_command("{greenwich} --date 2027-01-08 well").stdout.contains("""
      Sirius    none        -  hidden at every spot
      Pleiades  well    7h50m  17:32-01:21
      """)
  })
}

test "the tracks are drawn on each spot's panorama" with scenarios {
  with_tool(() => {
    expect run_command("{greenwich} --date 2027-01-08 yard").stdout.ends_with("""
      Yard
      60 |%%%ppp%%|
      30 |  PP PP |
       0 |   SsSPP|
         +--------+
          N E S W
          S  Sirius    ESE at 19:03 to WSW at 04:03
          P  Pleiades  ESE at 17:32 to NW at 04:52

      """)
  })
}

test "times say which clock they're on when the clocks change" with scenarios {
  with_tool(() => {
    expect run_command("{greenwich} --date 2027-10-30 field").stdout.lines()[1]
      == "Watching in the dark: 18:52 BST-05:36 GMT"
  })
}

test "the club's hours narrow the night, but never reach into daylight" with scenarios {
  (options, hours) = each(
    ("--date 2027-01-08 --from 22:00 --until 01:30", "22:00-01:30"),
    ("--date 2027-01-08 --from 02:00", "02:00-06:41"),
    ("--date 2027-01-08 --from 15:00 --until 11:00", "17:32-06:41"),
    ("--date 2027-10-30 --from 01:15 --until 01:30", "01:15 BST-01:30 GMT"),
    ("--date 2027-10-30 --from 01:45 --until 01:15", "01:45 BST-01:15 GMT"),
    ("--date 2027-03-27 --from 22:00 --until 12:30", "22:00 GMT-05:31 BST"),
    ("--date 1800-01-08 --from 21:00 --until 23:00", "21:00-23:00"),
    ("--date 2027-03-27 --from 23:00 --until 01:30", "23:00 GMT-00:59 GMT"),
    ("--date 2027-03-27 --from 01:30 --until 03:00", "02:00 BST-03:00 BST"),
  )

  with_tool(() => {
    expect run_command("{greenwich} {options} field").stdout.lines()[1]
      == "Watching in the dark: {hours}"
  })
}

test "the club's hours can change the recommended spot" with scenarios {
  with_tool(() => {
    write_file("alley", "60 |#### ###|\n 0 |#### ###|\n    N E S W")
    tonight = "{greenwich} --date 2027-01-08 yard alley"
    expect run_command(tonight).stdout.contains("Sirius    Yard    6h04m  19:03-22:04")
    expect run_command("{tonight} --from 22:00 --until 00:00").stdout
      .contains("Sirius    alley    1h56m  22:05-00:00")
  })
}

test "a night that never gets dark says so" with scenarios {
  with_tool(() => {
    expect run_command("{greenwich} --date 2027-06-21 --twilight astronomical field")
      == CommandResult {
        stdout: "Night of 2027-06-21 at 51.48°N 0.00°E, with times in Europe/London\n"
          + "The sky isn't dark enough at any of the hours asked for.\n",
      }
  })
}

test "a bad option or file is refused, and no plan is printed" with scenarios {
  with_tool(() => {
    tonight = "{greenwich} --date 2027-01-08"
    write_file("torn", yard.replace("30 |        |", "30 |   "))
    expect refusal("{tonight} field torn") == "horizon: torn:3: a row has to end with a |\n"
    expect refusal("{tonight} missing") == "horizon: missing: no such file or folder\n"
    expect refusal("{tonight} yard yard") == "horizon: yard: there's already a spot called 'Yard'\n"
    expect refusal("{tonight} --stars yard yard").starts_with("horizon: yard:1: the first line")
    expect refusal("{tonight} --zone Mars yard").contains("'Mars' isn't a time zone")
    expect refusal("{tonight} --lat 90.1 yard").contains("--lat: has to be from -90 to 90")
    expect refusal("{tonight} --lon -181 yard").contains("--lon: has to be from -180 to 180")
    expect refusal("{tonight} --lon nan yard").contains("--lon")
    expect refusal("{tonight} --date 2027-02-29 yard").contains("--date")
    expect refusal("{tonight} --from 01:00 --until 23:00 yard").contains("--from is after --until")
    expect refusal("{tonight} --date 9999-12-31 yard").contains("--date: has to be in the years")
    expect refusal(tonight).contains("SKETCH")
  })
}

test "a file that isn't UTF-8 is refused with its line" with scenarios {
  with_tool(() => {
    tonight = "{greenwich} --date 2027-01-08"
    latin1_degree: [u8] = [0xb0]
    write_file("old", concat(["45 |    |\n 0 |    |\n    0", latin1_degree, " S\n"]))
    expect refusal("{tonight} old") == "horizon: old:3: it isn't UTF-8 text\n"
    write_file("stars", concat(["name,ra,dec\nVega,18:37,38", latin1_degree, "\nMira,2h,-3"]))
    expect refusal("{tonight} field") == "horizon: stars:2: it isn't UTF-8 text\n"
  })
}

test "a reader that goes away ends the tool quietly" with scenarios {
  with_tool(() => {
    process = start_command("{greenwich} --date 2027-01-08 field")
    process.close_output()
    expect process.wait_for_exit(1m) == 141
  })
}

test "names can't send control codes to the terminal" with scenarios {
  with_tool(() => {
    write_file("field", open_field.replace("Field", "Fi\u{1b}[2Jeld"))
    write_file("stars", winter_stars.replace("Sirius", "Si\u{1b}[2Jrius"))
    result = run_command("{greenwich} --date 2027-01-08 field")
    expect result.exit_code == 0 and not result.stdout.contains("\u{1b}")
  })
}

// What follows is a plain model of the whole command, which calls none of its code. It has other
// formulas, and keeps to the year 2000 so that it needs no precession.
type Degrees90 = Int where -90 <= it <= 90
type Degrees180 = Int where -180 <= it <= 180
type Hour = Int where 0 <= it < 24
type DayOfYear = Int where 0 <= it < 365
type Octant = Int where 0 <= it < 8

// The two sets of formulas differ by up to this many degrees, so a minute when the star or the Sun
// is that near an edge can go either way. Any other minute has one right answer.
const slack = 0.02

table Paint | glyph: Str | is_open: Bool {
  blank     | " "        | true
  dotted    | "."        | true
  wall      | "#"        | false
  branches  | "%"        | false
}

// `paint[row][octant]` is 30° high and 45° wide, from the horizon and from north.
data World {
  paint: [[Paint; 8]; 3],
  latitude: Degrees90,
  longitude: Degrees180,
  day: DayOfYear,
  ra_hours: Hour,
  dec: Degrees90,
}

fn World.sketch_text(self, leftmost: Octant, repeats_edge: Bool) -> Text {
  width = if repeats_edge { 9 } else { 8 }
  var text = ""
  for row in reverse 0..3 {
    text.add("{(row * 30).zero_pad(2)} |")
    for column in 0..width { text.add(@paint[row][(leftmost + column) % 8].glyph) }
    text.add("|\n")
  }

  text
    + "    {leftmost * 45}".pad_end(8)
    + "{(leftmost + 4) % 8 * 45}".pad_end(4)
    + "{leftmost * 45}"
}

// Returns the bearing and the altitude in degrees. The other angles are in radians.
fn World.seen_at(self, days: F64, ra: F64, dec: F64) -> (F64, F64) {
  rotation = (0.779_057_273_264 + 1.002_737_811_911_354_5 * days).floor_mod(1.0) * 360.0
  hour_angle = (rotation + F64(@longitude)).to_radians() - ra
  latitude = F64(@latitude).to_radians()
  sine = latitude.sin() * dec.sin() + latitude.cos() * dec.cos() * hour_angle.cos()
  from_south =
    hour_angle.sin().atan2(hour_angle.cos() * latitude.sin() - dec.tan() * latitude.cos())
  (from_south.to_degrees() + 180.0, sine.clamp(-1.0, 1.0).asin().to_degrees())
}

// Whether `is_listed` is right for this minute, if the star is moved by some degrees across and up.
fn World.allows(self, is_listed: Bool, days: F64, across: F64, up: F64) -> Bool {
  anomaly = (357.528 + 0.985_600_3 * days).to_radians()
  center = 1.915 * anomaly.sin() + 0.02 * (2.0 * anomaly).sin()
  along = (280.46 + 0.985_647_4 * days + center).to_radians()
  sun_ra = (0.917_48 * along.sin()).atan2(along.cos())
  sun_dec = (0.397_78 * along.sin()).asin()
  sun_altitude = @seen_at(days, sun_ra, sun_dec).1
  if sun_altitude >= -12.0 + slack { return not is_listed }
  if sun_altitude >= -12.0 - slack and not is_listed { return true }

  (bearing, altitude) = @seen_at(days, F64(@ra_hours * 15).to_radians(), F64(@dec).to_radians())
  if altitude + up < 0.0 { return not is_listed }

  // All the columns meet at the zenith, so a star that's there is on the edge of each.
  if altitude > 90.0 - slack { return @paint[2].any(paint => paint.is_open == is_listed) }

  turned = (bearing + across / altitude.to_radians().cos() + 22.5).floor_mod(360.0)
  octant = (turned / 45.0).floor().to_int_clamped(0, 7)
  row = ((altitude + up) / 30.0).floor().to_int_clamped(0, 2)
  @paint[row][octant].is_open == is_listed
}

// Reads the periods back from the output, as minutes after the Sun's noon.
fn listed_minutes(output: Str, noon_minute: Int) -> Set<Int> {
  var minutes = Set<Int>()
  for line in output.cut_text("RECOMMENDED").0.lines() {
    if line.words().list() is ["Target", _, when, _, _, ..] {
      ends = when.split('-').map(text => {
        clock = time.TimeOfDay.parse(text) else panic("that's a time")
        (clock.hour * 60 + clock.minute - noon_minute).floor_mod(1440)
      })

      for minute in ends[0]..=ends[1] { minutes.add(minute) }
    }
  }

  minutes
}

test "the listed minutes are the model's, wherever the panorama is cut" (
  world: World,
  leftmost: Octant,
  repeats_edge: Bool,
) with scenarios {
  set_time_limit(120s)
  with_tool(() => {
    write_file("spot", world.sketch_text(leftmost, repeats_edge))
    write_file("stars", "name,ra,dec\nTarget,{world.ra_hours}h,{world.dec}")
    date =
      time.Date { year: 2000, month: 1, day: 1 }.plus_days(world.day) else panic("it's in 2000")
    result =
      run_command("--stars stars --lat {world.latitude} --lon {world.longitude} --date {date} spot")
    expect result.exit_code == 0

    listed = listed_minutes(result.stdout, 720 - 4 * world.longitude)
    for minute in 0..1440 {
      days = F64(world.day) + F64(minute - 4 * world.longitude) / 1440.0
      nudges = [(0.0, 0.0), (slack, slack), (slack, -slack), (-slack, slack), (-slack, -slack)]
      expect nudges.any(((across, up)) => world.allows(listed.has(minute), days, across, up))
    }
  })
}
