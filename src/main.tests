// These tests run the real main on a simulated machine.
import random
import server/scenarios { CommandResult, run_command, start_command, write_file }
import ./world { World }

// Two places a tenth of a degree apart. Each also names the star list and the time zone.
const greenwich = "--stars stars --lat 51.48 --lon 0 --zone Europe/London"
const london = "--stars stars --lat 51.48 --lon -0.1 --zone Europe/London"

// The usual night, and one that never gets dark enough at those places.
const tonight = "--date 2027-01-08"
const light_night = "--date 2027-06-21 --twilight astronomical"

const open_field = "spot: Field\n45 |        |\n 0 |        |\n    N E S W\n"

// A wall from 157.5° to 202.5° that's 30° high, under branches that begin at 60°.
const yard = "spot: Yard\n60 |%%%%%%%%|\n30 |        |\n 0 |    #   |\n    N E S W\n"

// A wall up to 30° all the way around. It has no name but its file's.
const well = "30 |        |\n 0 |########|\n    N E S W"

const garden: Str = embed "../examples/garden.txt"
const car_park: Str = embed "../examples/car-park.txt"

const winter_stars = """
  name,ra,dec
  Sirius,06:45:08.9,-16:42:58
  Pleiades,03:47:24,+24:07:00
  Canopus,06:23:57.1,-52:41:44
  """

const just_capella = "name,ra,dec\nCapella,05:16:41.4,+45:59:53\n"
const just_sirius = "name,ra,dec\nSirius,06:45:08.9,-16:42:58\n"
const just_vega = "name,ra,dec\nVega,18:36:56.3,+38:47:01\n"

// The garden without its comment, and with one space lost from its bearings.
fn slipped_garden() -> Text { garden.lines()[1..].join("\n").replace("SE ", "SE") }

// Plays a scene on a machine that has the command and these files.
fn with_tool(scene: fn()) {
  files = [
    ("field", open_field),
    ("yard", yard),
    ("well", well),
    ("garden", garden),
    ("car-park", car_park),
    ("stars", winter_stars),
  ]

  scenarios.run(main, autostart: false, files: files.map(x => (x.0, x.1.bytes)), scene)
}

// The plan or the running order for these stars in London, which has to come with no warning.
fn output_for_stars(star_list: Str, options: Str) -> Text {
  write_file("stars", star_list)
  result = run_command("{london} {options}")
  expect result.exit_code == 0 and result.stderr == ""
  result.stdout
}

// The message for a whole command line, which has to be refused.
fn refusal_for_arguments(arguments: Str) -> Text {
  result = run_command(arguments)
  expect result.exit_code == 2 and result.stdout == ""
  result.stderr
}

// The same, for a good command line in which one option is given another value.
fn refusal_for_option(option: Str, value: Str) -> Text {
  (before, some(rest)) = "{greenwich} {tonight} yard".cut_text("{option} ")
    else panic("the command line has that option")
  refusal_for_arguments("{before}{option} {value}{rest[rest.find_or_end(' ')..]}")
}

// The same, for a good command line with these stars in its list.
fn refusal_for_stars(star_list: Str) -> Text {
  write_file("stars", star_list)
  refusal_for_arguments("{london} {tonight} garden")
}

// By hand: Sirius is due south at 23:33 and 22° high, and is up for 4h30m on each side of that.
test "each star's periods are listed for each spot" with scenarios {
  with_tool(() => {
    expect run_command("{greenwich} {tonight} yard field").stdout.starts_with("""
      Night of 2027-01-08 at 51.48°N 0.00°E, with times in Europe/London
      Watching in the dark: 17:32-06:41

      CLEAR VIEWING PERIODS
      Star      Spot   When         Length  Highest  Ended by
      Sirius    Yard   19:03-22:04   3h02m      19°  wall
      Sirius    Yard   01:02-04:03   3h02m      19°  horizon
      Sirius    Field  19:03-04:03   9h01m      22°  horizon
      Pleiades  Yard   17:32-19:31   2h00m      60°  branches
      Pleiades  Yard   21:42-04:52   7h11m      60°  horizon
      Pleiades  Field  17:32-04:52  11h21m      63°  horizon
      Canopus   Yard   never
      Canopus   Field  never
      """)
  })
}

test "each star gets a spot, or the reason that there's none" with scenarios {
  with_tool(() => {
    expect run_command("{greenwich} {tonight} yard field").stdout.contains("""
      RECOMMENDED SPOTS
      Star      Spot   In view  Longest period
      Sirius    Field    9h01m  19:03-04:03
      Pleiades  Field   11h21m  17:32-04:52
      Canopus   none         -  below the horizon throughout
      """)

    expect run_command("{greenwich} {tonight} well").stdout.contains("""
      Sirius    none        -  hidden at every spot
      Pleiades  well    7h50m  17:32-01:21
      """)
  })
}

test "the tracks are drawn on each spot's panorama" with scenarios {
  with_tool(() => {
    expect run_command("{greenwich} {tonight} yard").stdout.ends_with("""
      Yard
      60 |%%%ppp%%|
      30 |  PP PP |
       0 |   SsSPP|
         +--------+
          N E S W
          S  Sirius    ESE at 19:03 to WSW at 04:03
          P  Pleiades  ESE at 17:32 to NW at 04:52

      """)
  })
}

test "the best spot can be anywhere in the list" with scenarios {
  spots = each("field yard well", "yard field well", "well yard field")
  with_tool(() => {
    expect run_command("{greenwich} {tonight} {spots}").stdout.contains("""
      Sirius    Field    9h01m  19:03-04:03
      Pleiades  Field   11h21m  17:32-04:52
      """)
  })
}

test "tracks that share a cell are on numbered pictures" with scenarios {
  with_tool(() => {
    write_file("stars", "name,ra,dec\nMizar,13:23:56,+54:55:31\nAlcor,13:25:14,+54:59:17")
    titles = run_command("{greenwich} {tonight} field").stdout
      .lines()
      .filter(line => line.starts_with("Field"))
    expect titles.join(", ") == "Field (1 of 2), Field (2 of 2)"
  })
}

test "the heading says where the plan is for, and times are in UTC by default" with scenarios {
  with_tool(() => {
    output = run_command("--stars stars --lat -33.45 --lon -70.67 {tonight} field").stdout
    expect output.lines()[0] == "Night of 2027-01-08 at 33.45°S 70.67°W, with times in UTC"
  })
}

test "times say which clock they're on when the clocks change" with scenarios {
  with_tool(() => {
    expect run_command("{greenwich} --date 2027-10-30 field").stdout.lines()[1]
      == "Watching in the dark: 18:52 BST-05:36 GMT"
  })
}

test "times give their offset if both clocks have the same name" with scenarios {
  with_tool(() => {
    moscow = "--stars stars --lat 55.75 --lon 37.6 --zone Europe/Moscow --date 2014-10-25"
    expect run_command("{moscow} --from 01:45 --until 01:15 field").stdout.lines()[1]
      == "Watching in the dark: 01:45 +0400-01:15 +0300"
  })
}

test "the club's hours narrow the night, but never reach into daylight" with scenarios {
  (options, hours) = each(
    ("{tonight} --from 22:00 --until 01:30", "22:00-01:30"),
    ("{tonight} --from 02:00", "02:00-06:41"),
    ("{tonight} --from 15:00 --until 11:00", "17:32-06:41"),
    ("--date 2027-10-30 --from 01:15 --until 01:30", "01:15 BST-01:30 GMT"),
    ("--date 2027-10-30 --from 01:45 --until 01:15", "01:45 BST-01:15 GMT"),
    ("--date 2027-03-27 --from 22:00 --until 12:30", "22:00 GMT-05:31 BST"),
    ("--date 2027-10-30 --from 12:30 --until 21:00", "18:52 BST-21:00 BST"),
    ("--date 2027-10-30 --from 21:00 --until 12:30", "21:00 BST-05:36 GMT"),
    ("{tonight} --from 21:00:01 --until 22:00:59", "21:01-22:00"),
    ("--date 1800-01-08 --from 21:00 --until 23:00", "21:00-23:00"),
    ("--date 2027-03-27 --from 23:00 --until 01:30", "23:00 GMT-00:59 GMT"),
    ("--date 2027-03-27 --from 01:30 --until 03:00", "02:00 BST-03:00 BST"),
  )

  with_tool(() => {
    expect run_command("{greenwich} {options} field").stdout.lines()[1]
      == "Watching in the dark: {hours}"
  })
}

// A pole has no longitude or zone of its own. These put the Sun's noon within an hour of a change.
test "the club's hours hold when the clocks change as a polar night starts or ends" with scenarios {
  (north, south) = ("--lat 90 --zone Europe/London", "--lat -90 --zone Africa/Casablanca")
  (options, hours) = each(
    ("{north} --lon 170 --date 2027-10-31 --from 01:10 --until 09:00", "01:10 GMT-09:00 GMT"),
    ("{south} --lon 155 --date 2018-06-17 --from 02:10", "02:10 +01-02:39 +01"),
    ("{south} --lon 145 --date 2018-06-16 --until 02:30", "02:20 +00-02:30 +00"),
  )

  with_tool(() => {
    expect run_command("--stars stars {options} field").stdout
      .contains("Watching in the dark: {hours}\n")
  })
}

test "the club's hours can change the recommended spot" with scenarios {
  with_tool(() => {
    write_file("alley", "60 |#### ###|\n 0 |#### ###|\n    N E S W")
    arguments = "{greenwich} {tonight} yard alley"
    expect run_command(arguments).stdout.contains("Sirius    Yard    6h04m  19:03-22:04")
    expect run_command("{arguments} --from 22:00 --until 00:00").stdout
      .contains("Sirius    alley    1h56m  22:05-00:00")
  })
}

test "a night that never gets dark says so" with scenarios {
  with_tool(() => {
    expect run_command("{greenwich} {light_night} field") == CommandResult {
      stdout: "Night of 2027-06-21 at 51.48°N 0.00°E, with times in Europe/London\n"
        + "The sky isn't dark enough at any of the hours asked for, "
        + "in a night that runs from 13:00 to 12:59.\n",
    }
  })
}

// In summer time, the Sun's noon is at 13:00, so 12:00 is in the night's last hour.
test "a plan with no time in it says when the night starts and ends" with scenarios {
  with_tool(() => {
    arguments = "{greenwich} --date 2027-04-10 --from 12:00"
    night = "in a night that runs from 13:00 to 12:59"
    expect run_command("{arguments} field").stdout.lines()[1]
      == "The sky isn't dark enough at any of the hours asked for, {night}."
    expect refusal_for_arguments("{arguments} --until 23:00 field")
      == "horizon: --from and --until leave no time, {night}\n"
  })
}

test "a bad option or file is refused, and no plan is printed" with scenarios {
  with_tool(() => {
    write_file("torn", yard.replace("30 |        |", "30 |   "))
    expect refusal_for_arguments("{greenwich} {tonight} field torn")
      == "horizon: torn:3: a row has to end with a |\n"
    expect refusal_for_arguments("{greenwich} {tonight} missing")
      == "horizon: missing: no such file or folder\n"
    expect refusal_for_arguments("{greenwich} {tonight} yard yard")
      == "horizon: yard: there's already a spot called 'Yard'\n"
    expect refusal_for_option("--stars", "yard").starts_with("horizon: yard:1: the first line")
    expect refusal_for_option("--zone", "Mars").contains("'Mars' isn't a time zone")
    expect refusal_for_option("--lat", "90.1").contains("--lat: has to be from -90 to 90")
    expect refusal_for_option("--lon", "-181").contains("--lon: has to be from -180 to 180")
    expect refusal_for_option("--lon", "nan").contains("--lon")
    expect refusal_for_option("--date", "2027-02-29").contains("--date must be a date")
    expect refusal_for_arguments("{greenwich} {tonight} --from 01:00 --until 23:00 yard")
      .contains("leave no time")
    skipped_hour = "--date 2027-03-27 --from 01:15 --until 01:45"
    expect refusal_for_arguments("{greenwich} {skipped_hour} yard").contains("leave no time")
    expect refusal_for_arguments("{greenwich} {tonight}").contains("SKETCH")
  })
}

test "a date is accepted from 1800 to 2200, and any other is refused with those years"
    with scenarios {
  with_tool(() => {
    for date in ["1800-01-01", "2200-12-31"] {
      expect run_command("{greenwich} --date {date} yard").stdout.starts_with("Night of {date} ")
    }

    for date in ["2201-01-01", "1799-12-31", "9998-01-08", "9999-12-31", "0000-12-31"] {
      expect refusal_for_option("--date", date)
        .contains("--date: has to be in the years 1800 to 2200")
    }
  })
}

test "a lamp dazzles the cells beside it, even if they're wider than its glare" with scenarios {
  with_tool(() => {
    write_file("stars", just_sirius)
    write_file(
      "yard.txt",
      """
          spot: Yard
          30 |                        |
          15 |            *           |
           0 |            |           |
             +------------------------+
              N     E     S     W     N
          """,
    )

    expect run_command("{london} {tonight} --from 20:00 --until 03:00 yard.txt") == CommandResult {
      stdout: """
        Night of 2027-01-08 at 51.48°N 0.10°W, with times in Europe/London
        Watching in the dark: 20:00-03:00

        CLEAR VIEWING PERIODS
        Star    Spot  When         Length  Highest  Ended by
        Sirius  Yard  20:00-22:05   2h06m      19°  glare
        Sirius  Yard  01:03-03:00   1h58m      19°  end of night

        RECOMMENDED SPOTS
        Star    Spot  In view  Longest period
        Sirius  Yard    4h04m  20:00-22:05

        TRACKS
        Capitals are in clear view, small letters are hidden, and : is a lamp's glare.

        Yard
        75 |                        |
        60 |                        |
        45 |                        |
        30 |            :           |
        15 |          SsssS         |
         0 |         SS | SS        |
           +------------------------+
            N     E     S     W     N
            S  Sirius  SE at 20:00 to SW at 03:00

        """,
    }
  })
}

test "glare crosses the edges, and leaves open a cell that's exactly the radius away"
    with scenarios {
  with_tool(() => {
    write_file("stars", just_vega)
    write_file(
      "lane.txt",
      """
          spot: Lane
          glare: 15
          40 |                                    |
          30 |                                    |
          20 |*                                   |
          10 ||                                   |
           0 ||%                                  |
             +------------------------------------+
              N        E        S        W        N
          """,
    )

    expect run_command("{london} {tonight} --from 18:00 --until 05:00 lane.txt") == CommandResult {
      stdout: """
        Night of 2027-01-08 at 51.48°N 0.10°W, with times in Europe/London
        Watching in the dark: 18:00-05:00

        CLEAR VIEWING PERIODS
        Star  Spot  When         Length  Highest  Ended by
        Vega  Lane  18:00-22:59   5h00m      25°  wall
        Vega  Lane  00:43-05:00   4h18m      26°  end of night

        RECOMMENDED SPOTS
        Star  Spot  In view  Longest period
        Vega  Lane    9h18m  18:00-22:59

        TRACKS
        Capitals are in clear view, small letters are hidden, and : is a lamp's glare.

        Lane
        80 |                                    |
        70 |                                    |
        60 |                                    |
        50 |                                    |
        40 |                                    |
        30 |:::                               ::|
        20 |*::  VV                       VV  ::|
        10 ||:: VV                         VV ::|
         0 |vvVVV                           VVVV|
           +------------------------------------+
            N        E        S        W        N
            V  Vega  WNW at 18:00 to ENE at 05:00

        """,
    }
  })
}

test "a roof that's only in the row at 90 is refused with its line" with scenarios {
  with_tool(() => {
    write_file("stars", just_capella)
    write_file(
      "gazebo.txt",
      """
        spot: Gazebo
        90 |########################|
        60 |   |     |     |     |  |
        30 |   |     |     |     |  |
         0 |   |     |     |     |  |
            N     E     S     W     N
        """,
    )

    expect refusal_for_arguments("{london} {tonight} gazebo.txt")
      == "horizon: gazebo.txt:2: this row is at 90, and a height is a row's lower edge, "
        + "so the roof in column 1 belongs in the row below\n"
  })
}

test "a wall may go up into the row at 90" with scenarios {
  with_tool(() => {
    write_file("stars", just_capella)
    write_file(
      "tower.txt",
      """
        spot: Tower
        90 |#####                   |
        60 |#####                   |
        30 |#####                   |
         0 |#####                   |
           +------------------------+
            N     E     S     W     N
        """,
    )

    london_in_utc = "--stars stars --lat 51.48 --lon -0.1"
    expect run_command("{london_in_utc} --date 2200-12-31 --from 20:00 --until 02:00 tower.txt")
      == CommandResult {
        stdout: """
          Night of 2200-12-31 at 51.48°N 0.10°W, with times in UTC
          Watching in the dark: 20:00-02:00

          CLEAR VIEWING PERIODS
          Star     Spot   When         Length  Highest  Ended by
          Capella  Tower  20:00-02:00   6h01m      85°  end of night

          RECOMMENDED SPOTS
          Star     Spot   In view  Longest period
          Capella  Tower    6h01m  20:00-02:00

          TRACKS
          Capitals are in clear view, small letters are hidden, and : is a lamp's glare.

          Tower
          90 |#####                   |
          60 |##### CCCCCCCCCCCCCC    |
          30 |#####              C    |
           0 |#####                   |
             +------------------------+
              N     E     S     W     N
              C  Capella  E at 20:00 to W at 02:00

          """,
      }
  })
}

test "a second star list is refused, and doesn't replace the first" with scenarios {
  with_tool(() => {
    write_file("summer", just_vega)
    expect refusal_for_arguments("{greenwich} --stars summer {tonight} yard")
      .contains("--stars was given twice")
  })
}

// The options come from the help, so one that's added later has to be tried here too.
test "any option that's given twice is refused by name, even with the same value" with scenarios {
  options: List<(Text, Text)> = [
    ("--stars", "stars"),
    ("--lat", "51.48"),
    ("--lon", "-0.1"),
    ("--date", "2027-01-08"),
    ("--zone", "UTC"),
    ("--twilight", "nautical"),
    ("--from", "20:00"),
    ("--until", "03:00"),
    ("--each", "15"),
    ("--move", "10"),
    ("--lowest", "10"),
  ]

  with_tool(() => {
    help = run_command("--help").stdout.lines().filter(line => line.starts_with("  --"))
    expect help.map(line => Text(line.trim().cut(' ').0)) == options.map(option => option.0)

    once = options.map(((name, value)) => "{name} {value}").join(" ") + " yard"
    expect run_command(once).exit_code == 0
    for (name, value) in options {
      expect refusal_for_arguments("{name} {value} {once}").contains("{name} was given twice")
      expect refusal_for_arguments("{once} {name}={value}").contains("{name} was given twice")
    }
  })
}

test "two names that are printed alike are the same name" with scenarios {
  first = each("Caf\u{e9}", "Caf\u{e9}\u{a0}", "Cafe\u{301}")
  second = each("Caf\u{e9}", "Caf\u{e9}\u{a0}", "Cafe\u{301}")
  with_tool(() => {
    write_file("field", open_field.replace("Field", first))
    write_file("yard", yard.replace("Yard", second))
    expect refusal_for_arguments("{greenwich} {tonight} field yard")
      .starts_with("horizon: yard: there's already a spot")
    write_file("field", open_field.replace("Field", "\u{a0}"))
    expect refusal_for_arguments("{greenwich} {tonight} field")
      == "horizon: field:1: the spot's name is missing\n"

    write_file("stars", "name,ra,dec\n{first},1h,1\n{second},2h,2")
    expect refusal_for_arguments("{greenwich} {tonight} yard").ends_with("is listed twice\n")
    write_file("stars", "name,ra,dec\n\u{a0},1h,1")
    expect refusal_for_arguments("{greenwich} {tonight} yard")
      == "horizon: stars:2: the star's name is missing\n"

    // Bayer's small letters and capitals are different stars.
    write_file("stars", "name,ra,dec\ne Car,1h,1\nE Car,2h,2")
    expect run_command("{greenwich} {tonight} yard").exit_code == 0
  })
}

test "a file that isn't UTF-8 is refused with its line" with scenarios {
  with_tool(() => {
    latin1_degree: [u8] = [0xb0]
    write_file("old", concat(["45 |    |\n 0 |    |\n    0", latin1_degree, " S\n"]))
    expect refusal_for_arguments("{greenwich} {tonight} old")
      == "horizon: old:3: it isn't UTF-8 text\n"
    write_file("stars", concat(["name,ra,dec\nVega,18:37,38", latin1_degree, "\nMira,2h,-3"]))
    expect refusal_for_arguments("{greenwich} {tonight} field")
      == "horizon: stars:2: it isn't UTF-8 text\n"
  })
}

test "a reader that goes away ends the tool quietly" with scenarios {
  with_tool(() => {
    process = start_command("{greenwich} {tonight} field")
    process.close_output()
    expect process.wait_for_exit(1m) == 141
  })
}

test "names can't send control codes to the terminal" with scenarios {
  with_tool(() => {
    write_file("field", open_field.replace("Field", "Fi\u{1b}[2Jeld"))
    write_file("stars", winter_stars.replace("Sirius", "Si\u{1b}[2Jrius"))
    for options in ["", "--each 10 ", "--each 10 --lowest 89 "] {
      result = run_command("{greenwich} {tonight} {options}field")
      expect result.exit_code == 0 and not result.stdout.contains("\u{1b}")
    }
  })
}

test "a position that could be misread is refused with its line" with scenarios {
  (rows, start) = each(
    ("Sirius,6h.7525,-16.716", "2: '6h.7525' isn't a right ascension"),
    ("Sirius,6.7525h,-16°.716", "2: '-16°.716' isn't a declination"),
    ("Betelgeuse,5h55m10s,7d24m25s\nSirius,06:45:09,16:42:58s", "3: '16:42:58s' isn't a"),
    ("Pleiades,56.85d,+24.117\nSirius,101.29d,-16.716\nM2,21:33:27,-0049", "4: '-0049' isn't a"),
  )

  with_tool(() => {
    expect refusal_for_stars("name,ra,dec\n{rows}\n").starts_with("horizon: stars:{start}")
  })
}

test "ditto marks are refused at the first of them, and swallow no star" with scenarios {
  star_list = """
    name,type,ra,dec
    Betelgeuse,"star, red",05:55:10.3,+07:24:25
    Vega,",18:36:56.3,+38:47:01
    Sirius,",06:45:08.9,-16:42:58
    """
  with_tool(() => {
    expect refusal_for_stars(star_list).starts_with("horizon: stars:3: a quote isn't closed")
  })
}

test "a slip that passes for an overlap is pointed out, and the plan is kept" with scenarios {
  with_tool(() => {
    write_file("stars", just_sirius)
    write_file("garden.txt", slipped_garden())
    expect run_command("{london} {tonight} --from 22:00 --until 23:00 --each 10 garden.txt")
      == CommandResult {
        stdout: """
          Night of 2027-01-08 at 51.48°N 0.10°W, with times in Europe/London
          Watching in the dark: 22:00-23:00

          RUNNING ORDER
          When         Star    Spot    Look  Height
          22:00-22:09  Sirius  Garden  SSE      19°

          """,
        stderr: "horizon: garden.txt:19: a turn takes 71 of the 72 columns, "
          + "and the rest are an overlap\n",
      }
  })
}

test "an overlap is pointed out on a night with no dark, but not with a refusal" with scenarios {
  with_tool(() => {
    write_file("garden", slipped_garden())
    result = run_command("{greenwich} {light_night} field garden")
    expect result.exit_code == 0 and result.stderr.starts_with("horizon: garden:19: a turn takes")

    expect refusal_for_arguments("{greenwich} {tonight} garden missing")
      == "horizon: missing: no such file or folder\n"
    no_time = refusal_for_arguments("{greenwich} {tonight} --from 01:00 --until 23:00 garden")
    expect no_time.lines().size == 1
  })
}

test "a slip in the bearings or the rows is never silent, if the first bearing is repeated"
    with scenarios {
  (is_in_bearings, copies) = (each(true, false), each(0, 2))
  with_tool(() => {
    arguments = "{london} {tonight} garden"
    intended = run_command(arguments)
    expect intended.exit_code == 0 and intended.stderr == ""

    for at in 4..76 {
      // Losing the first N leaves a good sketch that starts at NE, and repeats no bearing.
      if is_in_bearings and copies == 0 and at == 4 { continue }

      lines = garden.lines().map(line => {
        is_slipped = if is_in_bearings { line.contains("NE") } else { line.has('|') }
        if is_slipped { line[..at] + line[at..=at].repeat(copies) + line[at + 1..] } else { line }
      })

      write_file("garden", lines.join("\n"))
      result = run_command(arguments)
      expect result == intended or result.stderr.starts_with("horizon: garden:")
    }
  })
}

test "a running order has each slot and move, and says why the other stars are left out"
    with scenarios {
  star_list = """
    name,ra,dec
    Orion Nebula,05:35:17,-05:23:28
    Pleiades,03:47:24,+24:07:00
    Mizar,13:23:56,+54:55:31
    Andromeda,00:42:44,+41:16:09
    Canopus,06:23:57,-52:41:44
    M41,06:46:00,-20:46:00
    Vega,18:36:56,+38:47:01
    Albireo,19:30:43,+27:57:35
    M15,21:29:58,+12:10:01
    Leo Triplet,11:18:56,+13:05:32
    """
  options = "{tonight} --from 20:00 --until 23:00 --each 15 garden car-park"
  with_tool(() => {
    expect output_for_stars(star_list, options) == """
      Night of 2027-01-08 at 51.48°N 0.10°W, with times in Europe/London
      Watching in the dark: 20:00-23:00

      RUNNING ORDER
      When         Star          Spot      Look  Height
      20:00-20:14  M15           Garden    W        13°
      20:15-20:29  Orion Nebula  Garden    SE       27°
      20:30-20:44  Pleiades      Garden    S        63°
      20:59-21:13  M41           Garden    SE       10°
      21:15-21:29  Andromeda     Garden    W        51°
      22:08-22:22  Leo Triplet   Garden    E        10°
      22:23-22:32  (move)        Car park
      22:33-22:47  Mizar         Car park  NE       29°

      LEFT OUT
      Star     Why
      Canopus  never in view
      Vega     too brief
      Albireo  too low

      """
  })
}

test "a star has its own minutes, and isn't left out for two that are lower in the list"
    with scenarios {
  star_list = """
    name,ra,dec,minutes
    Orion Nebula,05:35:17,-05:23:28,40
    Sirius,06:45:09,-16:42:58,15
    Pleiades,03:47:24,+24:07:00,
    Castor,07:34:36,+31:53:18,5
    M35,06:08:54,+24:20:00,5
    """
  options = "{tonight} --from 20:00 --until 20:49 --each 10 garden"
  with_tool(() => {
    expect output_for_stars(star_list, options) == """
      Night of 2027-01-08 at 51.48°N 0.10°W, with times in Europe/London
      Watching in the dark: 20:00-20:49

      RUNNING ORDER
      When         Star          Spot    Look  Height
      20:00-20:39  Orion Nebula  Garden  SE       25°
      20:40-20:49  Pleiades      Garden  S        63°

      LEFT OUT
      Star    Why
      Sirius  no room
      Castor  no room
      M35     no room

      """
  })
}

test "a move takes the minutes that are asked for, and no section lists nothing" with scenarios {
  star_list = """
    name,ra,dec,minutes
    Polaris,02:31:49,+89:15:51,
    M15,21:29:58,+12:10:01,5
    Vega,18:36:56,+38:47:01,9
    """
  options = "{tonight} --from 20:00 --until 21:00 --each 20 --move 3 garden car-park"
  with_tool(() => {
    expect output_for_stars(star_list, options) == """
      Night of 2027-01-08 at 51.48°N 0.10°W, with times in Europe/London
      Watching in the dark: 20:00-21:00

      RUNNING ORDER
      When         Star     Spot      Look  Height
      20:00-20:08  Vega     Car park  NW       11°
      20:09-20:11  (move)   Garden
      20:12-20:16  M15      Garden    W        11°
      20:17-20:36  Polaris  Garden    N        52°

      """
  })
}

test "a slot is in real minutes when the clocks go back" with scenarios {
  star_list = """
    name,ra,dec
    Castor,07:34:36,+31:53:18
    Sirius,06:45:09,-16:42:58
    Double Cluster,02:20:00,+57:08:00
    Betelgeuse,05:55:10,+07:24:25
    """
  options = "--date 2027-10-30 --from 01:20 --until 02:00 --each 25 --lowest 30 car-park garden"
  with_tool(() => {
    expect output_for_stars(star_list, options) == """
      Night of 2027-10-30 at 51.48°N 0.10°W, with times in Europe/London
      Watching in the dark: 01:20 BST-02:00 GMT

      RUNNING ORDER
      When                 Star            Spot      Look  Height
      01:20 BST-01:44 BST  Castor          Car park  E        36°
      01:45 BST-01:09 GMT  Double Cluster  Car park  NW       80°
      01:10 GMT-01:34 GMT  Betelgeuse      Car park  SE       38°

      LEFT OUT
      Star    Why
      Sirius  too low

      """
  })
}

test "an order for more than 12 possible stars says that it may not be the best" with scenarios {
  star_list = """
    name,ra,dec,minutes
    Sirius,06:45:09,-16:42:58,17
    Pleiades,03:47:24,+24:07:00,23
    Orion Nebula,05:35:17,-05:23:28,
    Andromeda,00:42:44,+41:16:09,
    Double Cluster,02:20:00,+57:08:00,
    Rigel,05:14:32,-08:12:06,
    Betelgeuse,05:55:10,+07:24:25,
    Castor,07:34:36,+31:53:18,
    Beehive,08:40:24,+19:59:00,
    M35,06:08:54,+24:20:00,
    M37,05:52:18,+32:33:02,
    M81,09:55:33,+69:03:55,
    Canopus,06:23:57,-52:41:44,
    Almach,02:03:54,+42:19:47,
    """
  options = "{tonight} --from 20:00 --until 20:39 --each 10 --lowest 10 garden"
  with_tool(() => {
    expect output_for_stars(star_list, options) == """
      Night of 2027-01-08 at 51.48°N 0.10°W, with times in Europe/London
      Watching in the dark: 20:00-20:39

      RUNNING ORDER
      When         Star      Spot    Look  Height
      20:00-20:22  Pleiades  Garden  SSE      62°
      20:23-20:39  Sirius    Garden  SE       10°

      LEFT OUT
      Star            Why
      Orion Nebula    no room
      Andromeda       no room
      Double Cluster  no room
      Rigel           no room
      Betelgeuse      no room
      Castor          no room
      Beehive         no room
      M35             no room
      M37             no room
      M81             no room
      Canopus         never in view
      Almach          no room

      This may not be the best order.

      """
  })
}

test "the limit is 12 stars, and one that couldn't have a slot doesn't count" with scenarios {
  with_tool(() => {
    stars = List.filled_by(13, index => "Star {index},{index}h,80\n")
    (header, options) = ("name,ra,dec\nCanopus,6.4h,-52.7\n", "{tonight} --each 10 field")
    expect output_for_stars(header + stars[..12].join(""), options).ends_with("never in view\n")
    expect output_for_stars(header + stars.join(""), options)
      .ends_with("never in view\n\nThis may not be the best order.\n")
  })
}

test "there's no running order if no star can have a slot" with scenarios {
  star_list = """
    name,ra,dec
    Canopus,06:23:57,-52:41:44
    Vega,18:36:56,+38:47:01
    """
  options = "{tonight} --from 20:00 --until 23:00 --each 10 --lowest 0 garden"
  with_tool(() => {
    expect output_for_stars(star_list, options) == """
      Night of 2027-01-08 at 51.48°N 0.10°W, with times in Europe/London
      Watching in the dark: 20:00-23:00

      LEFT OUT
      Star     Why
      Canopus  never in view
      Vega     never in view

      """
  })
}

test "the other stars are arranged around one that has a set time" with scenarios {
  star_list = """
    name,ra,dec,at
    Sirius,06:45:08.9,-16:42:58,
    Betelgeuse,05:55:10.3,+07:24:25,
    Pleiades,03:47:24,+24:07:00,20:15
    Polaris,02:31:49.1,+89:15:51,
    Canopus,06:23:57.1,-52:41:44,
    """
  options = "{tonight} --from 20:00 --until 21:00 --each 10 garden car-park"
  with_tool(() => {
    expect output_for_stars(star_list, options) == """
      Night of 2027-01-08 at 51.48°N 0.10°W, with times in Europe/London
      Watching in the dark: 20:00-21:00

      RUNNING ORDER
      When         Star        Spot    Look  Height
      20:00-20:09  Betelgeuse  Garden  SE       34°
      20:15-20:24  Pleiades    Garden  S        62°
      20:25-20:34  Sirius      Garden  SE       10°
      20:35-20:44  Polaris     Garden  N        52°

      LEFT OUT
      Star     Why
      Canopus  never in view

      """
  })
}

test "a set time can be after midnight, with its own minutes and at any spot" with scenarios {
  star_list = """
    name,ra,dec,minutes,at
    Orion Nebula,05:35:17,-05:23:28,25,23:40
    Castor,07:34:36,+31:53:18,,
    Beehive,08:40:24,+19:59:00,,0:15
    M35,06:08:54,+24:20:00,5,
    Algieba,10:19:58,+19:50:29,,
    Mizar,13:23:56,+54:55:31,20,
    """
  options = "{tonight} --from 23:20 --until 01:00 --each 10 garden car-park"
  with_tool(() => {
    expect output_for_stars(star_list, options) == """
      Night of 2027-01-08 at 51.48°N 0.10°W, with times in Europe/London
      Watching in the dark: 23:20-01:00

      RUNNING ORDER
      When         Star          Spot      Look  Height
      23:20-23:29  Castor        Garden    SE       67°
      23:30-23:39  Algieba       Garden    ESE      37°
      23:40-00:04  Orion Nebula  Garden    SSW      31°
      00:05-00:14  (move)        Car park
      00:15-00:24  Beehive       Car park  SSE      55°
      00:25-00:29  M35           Car park  SW       58°
      00:30-00:49  Mizar         Car park  NE       42°

      """
  })
}

test "an invisible space beside a heading loses no set time or minutes" with scenarios {
  dec = each("dec", "dec\u{a0}")
  star_list = """
    name,ra,{dec},\u{200b}minutes,at\u{a0}
    Orion Nebula,05h35m17s,-05d23m28s,30,21:30
    Polaris,02 31 49.1,+89 15 51,,
    """
  options = "{tonight} --from 21:00 --until 22:30 --each 10 garden"
  with_tool(() => {
    expect output_for_stars(star_list, options) == """
      Night of 2027-01-08 at 51.48°N 0.10°W, with times in Europe/London
      Watching in the dark: 21:00-22:30

      RUNNING ORDER
      When         Star          Spot    Look  Height
      21:00-21:09  Polaris       Garden  N        52°
      21:30-21:59  Orion Nebula  Garden  SSE      32°

      """
  })
}

test "set times are kept in a long list" with scenarios {
  star_list = """
    name,ra,dec,at
    Orion Nebula,05:35:17,-05:23:28,21:30
    Pleiades,03:47:24,+24:07:00,
    Sirius,06:45:08.9,-16:42:58,21:15
    Castor,07:34:36,+31:53:18,
    Andromeda,00:42:44,+41:16:09,
    Rigel,05:14:32,-08:12:06,
    Betelgeuse,05:55:10.3,+07:24:25,
    Beehive,08:40:24,+19:59:00,
    M35,06:08:54,+24:20:00,
    M37,05:52:18,+32:33:02,
    M81,09:55:33,+69:03:55,
    Almach,02:03:54,+42:19:47,
    Polaris,02:31:49.1,+89:15:51,
    Crab,05:34:32,+22:00:52,
    """
  options = "{tonight} --from 21:00 --until 22:09 --each 15 --move 5 garden car-park"
  with_tool(() => {
    expect output_for_stars(star_list, options) == """
      Night of 2027-01-08 at 51.48°N 0.10°W, with times in Europe/London
      Watching in the dark: 21:00-22:09

      RUNNING ORDER
      When         Star          Spot      Look  Height
      21:00-21:14  Castor        Garden    E        48°
      21:15-21:29  Sirius        Garden    SE       15°
      21:30-21:44  Orion Nebula  Garden    SSE      32°
      21:45-21:49  (move)        Car park
      21:50-22:04  Pleiades      Car park  SW       59°

      LEFT OUT
      Star        Why
      Andromeda   no room
      Rigel       no room
      Betelgeuse  no room
      Beehive     no room
      M35         no room
      M37         no room
      M81         no room
      Almach      no room
      Polaris     no room
      Crab        no room

      This may not be the best order.

      """
  })
}

test "a star is left out if it doesn't fit in the minutes before a set time" with scenarios {
  star_list = """
    name,ra,dec,at
    Orion Nebula,05:35:17,-05:23:28,21:05
    Betelgeuse,05:55:10.3,+07:24:25,
    Castor,07:34:36,+31:53:18,
    M35,06:08:54,+24:20:00,
    """
  options = "{tonight} --from 21:00 --until 21:39 --each 10 garden"
  with_tool(() => {
    expect output_for_stars(star_list, options) == """
      Night of 2027-01-08 at 51.48°N 0.10°W, with times in Europe/London
      Watching in the dark: 21:00-21:39

      RUNNING ORDER
      When         Star          Spot    Look  Height
      21:05-21:14  Orion Nebula  Garden  SSE      31°
      21:15-21:24  Betelgeuse    Garden  SSE      42°
      21:25-21:34  Castor        Garden  ESE      52°

      LEFT OUT
      Star  Why
      M35   no room

      """
  })
}

test "a set time that's shown twice means the first" with scenarios {
  star_list = """
    name,ra,dec,at
    Betelgeuse,05:55:10.3,+07:24:25,
    Castor,07:34:36,+31:53:18,01:55
    M35,06:08:54,+24:20:00,
    """
  options = "--date 2027-10-30 --from 01:40 --until 02:30 --each 10 garden"
  with_tool(() => {
    expect output_for_stars(star_list, options) == """
      Night of 2027-10-30 at 51.48°N 0.10°W, with times in Europe/London
      Watching in the dark: 01:40 BST-02:30 GMT

      RUNNING ORDER
      When                 Star        Spot    Look  Height
      01:40 BST-01:49 BST  Betelgeuse  Garden  SE       35°
      01:55 BST-01:04 GMT  Castor      Garden  E        42°
      01:05 GMT-01:14 GMT  M35         Garden  ESE      51°

      """
  })
}

test "a set time doesn't put a star ahead of one that's higher in the list" with scenarios {
  (higher_at, lower_at) = each(("", "21:05"), ("21:00", "21:00"), ("21:00", "21:09"))
  star_list = "name,ra,dec,at\nCastor,07:34:36,+31:53:18,{higher_at}\n"
    + "M35,06:08:54,+24:20:00,{lower_at}\n"
  with_tool(() => {
    output = output_for_stars(star_list, "{tonight} --from 21:00 --until 21:18 --each 10 field")
    expect output.contains("21:00-21:09  Castor") and output.ends_with("M35   no room\n")
  })
}

test "a set time that's too low or outside the hours isn't blamed on a clash" with scenarios {
  star_list = """
    name,ra,dec,at
    Orion Nebula,05:35:17,-05:23:28,21:30
    Sirius,06:45:08.9,-16:42:58,20:00
    Betelgeuse,05:55:10.3,+07:24:25,9:30
    Polaris,02:31:49.1,+89:15:51,22:51
    Pleiades,03:47:24,+24:07:00,21:35
    Capella,05:16:41.4,+45:59:53,22:50
    Canopus,06:23:57.1,-52:41:44,9:30
    """
  options = "{tonight} --from 20:00 --until 23:00 --each 10 garden car-park"
  with_tool(() => {
    expect output_for_stars(star_list, options) == """
      Night of 2027-01-08 at 51.48°N 0.10°W, with times in Europe/London
      Watching in the dark: 20:00-23:00

      RUNNING ORDER
      When         Star          Spot    Look  Height
      21:30-21:39  Orion Nebula  Garden  SSE      32°
      22:51-23:00  Polaris       Garden  N        52°

      LEFT OUT
      Star        Why
      Sirius      too low at its time
      Betelgeuse  its time is outside the hours
      Pleiades    no room
      Capella     no room
      Canopus     never in view

      """
  })
}

test "a set slot that's hidden or unwatched, even in part, isn't blamed on a clash" with scenarios {
  star_list = """
    name,ra,dec,at
    Sirius,06:45:08.9,-16:42:58,19:00
    Betelgeuse,05:55:10.3,+07:24:25,22:14
    Orion Nebula,05:35:17,-05:23:28,
    Polaris,02:31:49.1,+89:15:51,22:52
    """
  options = "{tonight} --from 19:00 --until 23:00 --each 10 garden"
  with_tool(() => {
    expect output_for_stars(star_list, options) == """
      Night of 2027-01-08 at 51.48°N 0.10°W, with times in Europe/London
      Watching in the dark: 19:00-23:00

      RUNNING ORDER
      When         Star          Spot    Look  Height
      19:11-19:20  Orion Nebula  Garden  SE       20°

      LEFT OUT
      Star        Why
      Sirius      hidden at its time
      Betelgeuse  hidden at its time
      Polaris     its time is outside the hours

      """
  })
}

// Sirius is too low at 20:00, and behind the yard's wall from 22:05 to 01:01.
test "a star that can't be seen throughout its set slot is left out, and isn't moved"
    with scenarios {
  (at, reason) = each(
    ("21:57", "hidden at its time"),
    ("23:30", "hidden at its time"),
    ("20:00", "too low at its time"),
    ("01:55", "its time is outside the hours"),
    ("02:10", "its time is outside the hours"),
    ("15:00", "its time is outside the hours"),
  )

  with_tool(() => {
    star_list = "name,ra,dec,at\nSirius,06:45:08.9,-16:42:58,{at}\n"
    expect output_for_stars(star_list, "{tonight} --until 02:00 --each 10 yard")
      .ends_with("17:33-02:00\n\nLEFT OUT\nStar    Why\nSirius  {reason}\n")
  })
}

test "a set time means its first showing, even if only the second is watched" with scenarios {
  with_tool(() => {
    star_list = "name,ra,dec,at\nCastor,07:34:36,+31:53:18,01:30\n"
    expect output_for_stars(star_list, "--date 2027-10-30 --from 01:45 --each 10 field")
      .ends_with("Castor  its time is outside the hours\n")
  })
}

// The best order for the first 12 fills the hour between the first two.
test "in a long list, the evening is rearranged around a set time that's low in the list"
    with scenarios {
  star_list = "name,ra,dec,at\nFirst,0h,80,21:00\nSecond,0h,80,22:00\n"
    + List.filled_by(12, index => "Star {index},{index}h,80,\n").join("")
    + "Last,0h,80,21:30"
  with_tool(() => {
    output = output_for_stars(star_list, "{tonight} --from 21:00 --each 10 field")
    expect ["21:00-21:09  First", "21:30-21:39  Last", "22:00-22:09  Second"].all(
      row => output.contains(row)
    )
    expect not output.contains("LEFT OUT")
  })
}

test "a column of blank times changes nothing, in a short list or a long one" with scenarios {
  rows = List.filled_by(each(8, 40), index => "Star {index},{index * 7 % 24}h,{index * 13 % 70}")
  options = "{tonight} --from 20:00 --until 23:00 --each 10 garden car-park"
  with_tool(() => {
    expect output_for_stars("name,ra,dec,at\n" + rows.join(",\n") + ",", options)
      == output_for_stars("name,ra,dec\n" + rows.join("\n"), options)
  })
}

test "a star that can't keep its set time doesn't count toward the limit" with scenarios {
  with_tool(() => {
    twelve =
      "name,ra,dec,at\n" + List.filled_by(12, index => "Star {index},{index}h,80,\n").join("")
    options = "{tonight} --each 10 field"
    expect output_for_stars(twelve + "Last,0h,80,15:00", options)
      .ends_with("Last  its time is outside the hours\n")
    output = output_for_stars(twelve + "Last,0h,80,22:00", options)
    expect output.contains("22:00-22:09  Last") and output.ends_with("the best order.\n")
  })
}

test "bad minutes are refused with their line, but ignored without --each" with scenarios {
  with_tool(() => {
    header = "name,ra,dec,minutes\n"
    star_list = header + "Sirius,06:45:09,-16:42:58,20\nPleiades,03:47:24,+24:07:00,0\n"
    without = "name,ra,dec\nSirius,06:45:09,-16:42:58\nPleiades,03:47:24,+24:07:00\n"
    options = "{tonight} garden"
    expect output_for_stars(without, options) == output_for_stars(star_list, options)

    for night in [tonight, light_night] {
      expect refusal_for_arguments("{london} {night} --each 10 garden")
        == "horizon: stars:3: '0' isn't a whole number of minutes from 1 to 240\n"
    }
  })
}

test "a bad time is refused with its line, even with no dark, but ignored without --each"
    with scenarios {
  with_tool(() => {
    options = "{tonight} --from 21:00 --until 22:00 garden"
    expect output_for_stars("name,ra,dec,at\nSirius,06:45:08.9,-16:42:58,9pm\n", options)
      == output_for_stars(just_sirius, options)

    write_file(
      "stars",
      """
        name,ra,dec,at
        Castor,07:34:36,+31:53:18,21:00
        Sirius,06:45:08.9,-16:42:58,
        Pleiades,03:47:24,+24:07:00,9pm
        """,
    )

    for night in [tonight, light_night] {
      expect refusal_for_arguments("{london} {night} --each 10 garden")
        == "horizon: stars:4: '9pm' isn't a time on the 24-hour clock, such as 21:30\n"
    }
  })
}

test "a time that the clocks skip is refused with its line, even with no dark" with scenarios {
  with_tool(() => {
    star_list = "name,ra,dec,at\nCastor,07:34:36,+31:53:18,\nMizar,13:23:56,+54:55:31,01:30\n"
    expect output_for_stars(star_list, "--date 2027-03-27 garden").contains("CLEAR VIEWING PERIODS")

    for place in [london, "--stars stars --lat 89 --lon 0 --zone Europe/London"] {
      expect refusal_for_arguments("{place} --date 2027-03-27 --each 10 garden")
        == "horizon: stars:3: the clocks never show 01:30 that night\n"
    }
  })
}

test "the options for a running order are refused by name if they're bad or alone" with scenarios {
  with_tool(() => {
    arguments = "{greenwich} {tonight} yard field"
    expect refusal_for_arguments("{arguments} --move 5").contains("--move needs --each")
    expect refusal_for_arguments("{arguments} --move 10").contains("--move needs --each")
    expect refusal_for_arguments("{arguments} --lowest 10").contains("--lowest needs --each")
    for minutes in ["0", "241", "-1", "7.5", "10m"] {
      expect refusal_for_arguments("{arguments} --each {minutes}").starts_with("horizon: --each")
      expect refusal_for_arguments("{arguments} --each 10 --move {minutes}")
        .starts_with("horizon: --move")
    }

    for degrees in ["-1", "90", "7.5"] {
      expect refusal_for_arguments("{arguments} --each 10 --lowest {degrees}")
        .starts_with("horizon: --lowest")
    }

    for ends in ["--each 1 --move 240 --lowest 0", "--each 240 --move 1 --lowest 89"] {
      expect run_command("{arguments} {ends}").exit_code == 0
    }
  })
}

test "a night with no dark gets the same answer with --each" with scenarios {
  with_tool(() => {
    arguments = "{greenwich} {light_night} field"
    expect run_command("{arguments} --each 10") == run_command(arguments)
  })
}

test "the plan and the order are the model's, for any sketches, stars, place and night" (seed: u64)
    with scenarios {
  set_time_limit(120s)
  var rng = random.new(seed)
  world = World.random(edit rng)
  var with_times = copy world
  with_times.set_times(edit rng)
  with_tool(() => {
    for (name, text) in world.files() { write_file(name, text) }
    result = run_command(world.arguments())
    expect result.exit_code == 0 and result.stderr == world.warnings()
    world.check(result.stdout)

    order = run_command(world.order_arguments())
    expect order.exit_code == 0 and order.stderr == world.warnings()
    world.check_order(order.stdout, result.stdout)

    for (name, text) in with_times.files() { write_file(name, text) }
    expect run_command(world.arguments()) == result
    timed_order = run_command(world.order_arguments())
    expect timed_order.exit_code == 0 and timed_order.stderr == world.warnings()
    with_times.check_order(timed_order.stdout, result.stdout)
  })
}
