// Which minutes are watched, and how their times are printed.
import server/scenarios { CommandResult, run_command, write_file }
import ../main {
  greenwich, just_vega, light_night, output_for_stars, refusal_for_arguments, tonight, with_tool,
}

test "the club's hours narrow the night, but never reach into daylight" with scenarios {
  (options, hours) = each(
    ("{tonight} --from 22:00 --until 01:30", "22:00-01:30"),
    ("{tonight} --from 02:00", "02:00-06:41"),
    ("{tonight} --from 15:00 --until 11:00", "17:32-06:41"),
    ("--date 2027-10-30 --from 01:15 --until 01:30", "01:15 BST-01:30 GMT"),
    ("--date 2027-10-30 --from 01:45 --until 01:15", "01:45 BST-01:15 GMT"),
    ("--date 2027-03-27 --from 22:00 --until 12:30", "22:00 GMT-05:31 BST"),
    ("--date 2027-10-30 --from 12:30 --until 21:00", "18:52 BST-21:00 BST"),
    ("--date 2027-10-30 --from 21:00 --until 12:30", "21:00 BST-05:36 GMT"),
    ("{tonight} --from 21:00:01 --until 22:00:59", "21:01-22:00"),
    ("--date 1800-01-08 --from 21:00 --until 23:00", "21:00-23:00"),
    ("--date 2027-03-27 --from 23:00 --until 01:30", "23:00 GMT-00:59 GMT"),
    ("--date 2027-03-27 --from 01:30 --until 03:00", "02:00 BST-03:00 BST"),
  )

  with_tool(() => {
    expect run_command("{greenwich} {options} field").stdout.lines()[1]
      == "Watching in the dark: {hours}"
  })
}

// A pole has no longitude or zone of its own. These put the Sun's noon within an hour of a change.
test "the club's hours hold when the clocks change as a polar night starts or ends" with scenarios {
  (north, south) = ("--lat 90 --zone Europe/London", "--lat -90 --zone Africa/Casablanca")
  (options, hours) = each(
    ("{north} --lon 170 --date 2027-10-31 --from 01:10 --until 09:00", "01:10 GMT-09:00 GMT"),
    ("{south} --lon 155 --date 2018-06-17 --from 02:10", "02:10 +01-02:39 +01"),
    ("{south} --lon 145 --date 2018-06-16 --until 02:30", "02:20 +00-02:30 +00"),
  )

  with_tool(() => {
    expect run_command("--stars stars {options} field").stdout
      .contains("Watching in the dark: {hours}\n")
  })
}

test "the club's hours can change the recommended spot" with scenarios {
  with_tool(() => {
    write_file("alley", "60 |#### ###|\n 0 |#### ###|\n    N E S W")
    arguments = "{greenwich} {tonight} yard alley"
    expect run_command(arguments).stdout.contains("Sirius    Yard    6h04m  19:03-22:04")
    expect run_command("{arguments} --from 22:00 --until 00:00").stdout
      .contains("Sirius    alley    1h56m  22:05-00:00")
  })
}

test "a night that never gets dark says so" with scenarios {
  with_tool(() => {
    expect run_command("{greenwich} {light_night} field") == CommandResult {
      stdout: "Night of 2027-06-21 at 51.48°N 0.00°E, with times in Europe/London\n"
        + "The sky isn't dark enough at any of the hours asked for, "
        + "in a night that runs from 13:00 to 12:59.\n",
    }
  })
}

test "a night that never gets dark says so, west of Greenwich too" with scenarios {
  with_tool(() => {
    expect output_for_stars(just_vega, "{light_night} paddock")
      == "Night of 2027-06-21 at 51.48°N 0.10°W, with times in Europe/London\n"
        + "The sky isn't dark enough at any of the hours asked for, "
        + "in a night that runs from 13:00 to 12:59.\n"
  })
}

test "a night with no dark gets the same answer with --each" with scenarios {
  with_tool(() => {
    arguments = "{greenwich} {light_night} field"
    expect run_command("{arguments} --each 10") == run_command(arguments)
  })
}

// In summer time, the Sun's noon is at 13:00, so 12:00 is in the night's last hour.
test "a plan with no time in it says when the night starts and ends" with scenarios {
  with_tool(() => {
    arguments = "{greenwich} --date 2027-04-10 --from 12:00"
    night = "in a night that runs from 13:00 to 12:59"
    expect run_command("{arguments} field").stdout.lines()[1]
      == "The sky isn't dark enough at any of the hours asked for, {night}."
    expect refusal_for_arguments("{arguments} --until 23:00 field")
      == "horizon: --from and --until leave no time, {night}\n"
  })
}

test "times say which clock they're on when the clocks change" with scenarios {
  with_tool(() => {
    expect run_command("{greenwich} --date 2027-10-30 field").stdout.lines()[1]
      == "Watching in the dark: 18:52 BST-05:36 GMT"
  })
}

test "times give their offset if both clocks have the same name" with scenarios {
  with_tool(() => {
    moscow = "--stars stars --lat 55.75 --lon 37.6 --zone Europe/Moscow --date 2014-10-25"
    expect run_command("{moscow} --from 01:45 --until 01:15 field").stdout.lines()[1]
      == "Watching in the dark: 01:45 +0400-01:15 +0300"
  })
}
