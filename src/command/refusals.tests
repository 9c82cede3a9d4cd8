// What's refused, and in what words: first options, then files, then a star list's cells.
import server/scenarios { run_command, write_file }
import ../main {
  greenwich, just_capella, just_sirius, just_vega, light_night, london, open_field,
  output_for_stars, paddock, refusal_for_arguments, refusal_for_option, refusal_for_stars, tonight,
  with_tool, yard,
}

test "a bad option or file is refused, and no plan is printed" with scenarios {
  with_tool(() => {
    write_file("torn", yard.replace("30 |        |", "30 |   "))
    expect refusal_for_arguments("{greenwich} {tonight} field torn")
      == "horizon: torn:3: a row has to end with a |\n"
    expect refusal_for_arguments("{greenwich} {tonight} missing")
      == "horizon: missing: no such file or folder\n"
    expect refusal_for_arguments("{greenwich} {tonight} yard yard")
      == "horizon: yard: there's already a spot called 'Yard'\n"
    expect refusal_for_option("--stars", "yard").starts_with("horizon: yard:1: the first line")
    expect refusal_for_option("--zone", "Mars").contains("'Mars' isn't a time zone")
    expect refusal_for_option("--lat", "90.1").contains("--lat: has to be from -90 to 90")
    expect refusal_for_option("--lon", "-181").contains("--lon: has to be from -180 to 180")
    expect refusal_for_option("--lon", "nan").contains("--lon")
    expect refusal_for_option("--date", "2027-02-29").contains("--date must be a date")
    expect refusal_for_arguments("{greenwich} {tonight} --from 01:00 --until 23:00 yard")
      .contains("leave no time")
    skipped_hour = "--date 2027-03-27 --from 01:15 --until 01:45"
    expect refusal_for_arguments("{greenwich} {skipped_hour} yard").contains("leave no time")
    expect refusal_for_arguments("{greenwich} {tonight}").contains("SKETCH")
  })
}

test "a date is accepted from 1800 to 2200, and any other is refused with those years"
    with scenarios {
  with_tool(() => {
    for date in ["1800-01-01", "2200-12-31"] {
      expect run_command("{greenwich} --date {date} yard").stdout.starts_with("Night of {date} ")
    }

    for date in ["2201-01-01", "1799-12-31", "9998-01-08", "9999-12-31", "0000-12-31"] {
      expect refusal_for_option("--date", date)
        .contains("--date: has to be in the years 1800 to 2200")
    }
  })
}

test "hours that end before they start are refused, with the night's own" with scenarios {
  with_tool(() => {
    write_file("stars", just_vega)
    expect refusal_for_arguments("{london} {tonight} --from 01:00 --until 23:00 paddock")
      == "horizon: --from and --until leave no time, in a night that runs from 12:00 to 11:59\n"
  })
}

test "a second star list is refused, and doesn't replace the first" with scenarios {
  with_tool(() => {
    write_file("summer", just_vega)
    expect refusal_for_arguments("{greenwich} --stars summer {tonight} yard")
      .contains("--stars was given twice")
  })
}

// The options come from the help, so one that's added later has to be tried here too.
test "any option that's given twice is refused by name, even with the same value" with scenarios {
  options: List<(Text, Text)> = [
    ("--stars", "stars"),
    ("--lat", "51.48"),
    ("--lon", "-0.1"),
    ("--date", "2027-01-08"),
    ("--zone", "UTC"),
    ("--twilight", "nautical"),
    ("--from", "20:00"),
    ("--until", "03:00"),
    ("--each", "15"),
    ("--move", "10"),
    ("--lowest", "10"),
  ]

  with_tool(() => {
    help = run_command("--help").stdout.lines().filter(line => line.starts_with("  --"))
    expect help.map(line => Text(line.trim().cut(' ').0)) == options.map(option => option.0)

    once = options.map(((name, value)) => "{name} {value}").join(" ") + " yard"
    expect run_command(once).exit_code == 0
    for (name, value) in options {
      expect refusal_for_arguments("{name} {value} {once}").contains("{name} was given twice")
      expect refusal_for_arguments("{once} {name}={value}").contains("{name} was given twice")
    }
  })
}

test "the options for a running order are refused by name if they're bad or alone" with scenarios {
  with_tool(() => {
    arguments = "{greenwich} {tonight} yard field"
    expect refusal_for_arguments("{arguments} --move 5").contains("--move needs --each")
    expect refusal_for_arguments("{arguments} --move 10").contains("--move needs --each")
    expect refusal_for_arguments("{arguments} --lowest 10").contains("--lowest needs --each")
    for minutes in ["0", "241", "-1", "7.5", "10m"] {
      expect refusal_for_arguments("{arguments} --each {minutes}").starts_with("horizon: --each")
      expect refusal_for_arguments("{arguments} --each 10 --move {minutes}")
        .starts_with("horizon: --move")
    }

    for degrees in ["-1", "90", "7.5"] {
      expect refusal_for_arguments("{arguments} --each 10 --lowest {degrees}")
        .starts_with("horizon: --lowest")
    }

    for ends in ["--each 1 --move 240 --lowest 0", "--each 240 --move 1 --lowest 89"] {
      expect run_command("{arguments} {ends}").exit_code == 0
    }
  })
}

test "a file that isn't UTF-8 is refused with its line" with scenarios {
  with_tool(() => {
    latin1_degree: [u8] = [0xb0]
    write_file("old", concat(["45 |    |\n 0 |    |\n    0", latin1_degree, " S\n"]))
    expect refusal_for_arguments("{greenwich} {tonight} old")
      == "horizon: old:3: it isn't UTF-8 text\n"
    write_file("stars", concat(["name,ra,dec\nVega,18:37,38", latin1_degree, "\nMira,2h,-3"]))
    expect refusal_for_arguments("{greenwich} {tonight} field")
      == "horizon: stars:2: it isn't UTF-8 text\n"
  })
}

test "two names that are printed alike are the same name" with scenarios {
  first = each("Caf\u{e9}", "Caf\u{e9}\u{a0}", "Cafe\u{301}")
  second = each("Caf\u{e9}", "Caf\u{e9}\u{a0}", "Cafe\u{301}")
  with_tool(() => {
    write_file("field", open_field.replace("Field", first))
    write_file("yard", yard.replace("Yard", second))
    expect refusal_for_arguments("{greenwich} {tonight} field yard")
      .starts_with("horizon: yard: there's already a spot")
    write_file("field", open_field.replace("Field", "\u{a0}"))
    expect refusal_for_arguments("{greenwich} {tonight} field")
      == "horizon: field:1: the spot's name is missing\n"

    write_file("stars", "name,ra,dec\n{first},1h,1\n{second},2h,2")
    expect refusal_for_arguments("{greenwich} {tonight} yard").ends_with("is listed twice\n")
    write_file("stars", "name,ra,dec\n\u{a0},1h,1")
    expect refusal_for_arguments("{greenwich} {tonight} yard")
      == "horizon: stars:2: the star's name is missing\n"

    // Bayer's small letters and capitals are different stars.
    write_file("stars", "name,ra,dec\ne Car,1h,1\nE Car,2h,2")
    expect run_command("{greenwich} {tonight} yard").exit_code == 0
  })
}

test "a row that's a column short is refused with its line" with scenarios {
  with_tool(() => {
    write_file("stars", just_vega)
    write_file("paddock", paddock.replace("30 | ", "30 |"))
    expect refusal_for_arguments("{london} {tonight} paddock")
      == "horizon: paddock:3: this row's bars don't line up with those on line 2\n"
  })
}

test "a roof that's only in the row at 90 is refused with its line" with scenarios {
  with_tool(() => {
    write_file("stars", just_capella)
    write_file(
      "gazebo.txt",
      """
        spot: Gazebo
        90 |########################|
        60 |   |     |     |     |  |
        30 |   |     |     |     |  |
         0 |   |     |     |     |  |
            N     E     S     W     N
        """,
    )

    expect refusal_for_arguments("{london} {tonight} gazebo.txt")
      == "horizon: gazebo.txt:2: this row is at 90, and a height is a row's lower edge, "
        + "so the roof in column 1 belongs in the row below\n"
  })
}

test "ditto marks are refused at the first of them, and swallow no star" with scenarios {
  star_list = """
    name,type,ra,dec
    Betelgeuse,"star, red",05:55:10.3,+07:24:25
    Vega,",18:36:56.3,+38:47:01
    Sirius,",06:45:08.9,-16:42:58
    """
  with_tool(() => {
    expect refusal_for_stars(star_list).starts_with("horizon: stars:3: a quote isn't closed")
  })
}

test "a position that could be misread is refused with its line" with scenarios {
  (rows, start) = each(
    ("Sirius,6h.7525,-16.716", "2: '6h.7525' isn't a right ascension"),
    ("Sirius,6.7525h,-16°.716", "2: '-16°.716' isn't a declination"),
    ("Betelgeuse,5h55m10s,7d24m25s\nSirius,06:45:09,16:42:58s", "3: '16:42:58s' isn't a"),
    ("Pleiades,56.85d,+24.117\nSirius,101.29d,-16.716\nM2,21:33:27,-0049", "4: '-0049' isn't a"),
  )

  with_tool(() => {
    expect refusal_for_stars("name,ra,dec\n{rows}\n").starts_with("horizon: stars:{start}")
  })
}

test "bad minutes are refused with their line, but ignored without --each" with scenarios {
  with_tool(() => {
    header = "name,ra,dec,minutes\n"
    star_list = header + "Sirius,06:45:09,-16:42:58,20\nPleiades,03:47:24,+24:07:00,0\n"
    without = "name,ra,dec\nSirius,06:45:09,-16:42:58\nPleiades,03:47:24,+24:07:00\n"
    options = "{tonight} garden"
    expect output_for_stars(without, options) == output_for_stars(star_list, options)

    for night in [tonight, light_night] {
      expect refusal_for_arguments("{london} {night} --each 10 garden")
        == "horizon: stars:3: '0' isn't a whole number of minutes from 1 to 240\n"
    }
  })
}

test "a bad time is refused with its line, even with no dark, but ignored without --each"
    with scenarios {
  with_tool(() => {
    options = "{tonight} --from 21:00 --until 22:00 garden"
    expect output_for_stars("name,ra,dec,at\nSirius,06:45:08.9,-16:42:58,9pm\n", options)
      == output_for_stars(just_sirius, options)

    write_file(
      "stars",
      """
        name,ra,dec,at
        Castor,07:34:36,+31:53:18,21:00
        Sirius,06:45:08.9,-16:42:58,
        Pleiades,03:47:24,+24:07:00,9pm
        """,
    )

    for night in [tonight, light_night] {
      expect refusal_for_arguments("{london} {night} --each 10 garden")
        == "horizon: stars:4: '9pm' isn't a time on the 24-hour clock, such as 21:30\n"
    }
  })
}

test "a time that the clocks skip is refused with its line, even with no dark" with scenarios {
  with_tool(() => {
    star_list = "name,ra,dec,at\nCastor,07:34:36,+31:53:18,\nMizar,13:23:56,+54:55:31,01:30\n"
    expect output_for_stars(star_list, "--date 2027-03-27 garden").contains("CLEAR VIEWING PERIODS")

    for place in [london, "--stars stars --lat 89 --lon 0 --zone Europe/London"] {
      expect refusal_for_arguments("{place} --date 2027-03-27 --each 10 garden")
        == "horizon: stars:3: the clocks never show 01:30 that night\n"
    }
  })
}
