// The periods, recommendations and tracks of an ordinary plan.
import server/scenarios { CommandResult, run_command, write_file }
import ../main { greenwich, tonight, with_tool }

// By hand: Sirius is due south at 23:33 and 22° high, and is up for 4h30m on each side of that.
test "each star's periods are listed for each spot" with scenarios {
  with_tool(() => {
    expect run_command("{greenwich} {tonight} yard field").stdout.starts_with("""
      Night of 2027-01-08 at 51.48°N 0.00°E, with times in Europe/London
      Watching in the dark: 17:32-06:41

      CLEAR VIEWING PERIODS
      Star      Spot   When         Length  Highest  Ended by
      Sirius    Yard   19:03-22:04   3h02m      19°  wall
      Sirius    Yard   01:02-04:03   3h02m      19°  horizon
      Sirius    Field  19:03-04:03   9h01m      22°  horizon
      Pleiades  Yard   17:32-19:31   2h00m      60°  branches
      Pleiades  Yard   21:42-04:52   7h11m      60°  horizon
      Pleiades  Field  17:32-04:52  11h21m      63°  horizon
      Canopus   Yard   never
      Canopus   Field  never
      """)
  })
}

test "each star gets a spot, or the reason that there's none" with scenarios {
  with_tool(() => {
    expect run_command("{greenwich} {tonight} yard field").stdout.contains("""
      RECOMMENDED SPOTS
      Star      Spot   In view  Longest period
      Sirius    Field    9h01m  19:03-04:03
      Pleiades  Field   11h21m  17:32-04:52
      Canopus   none         -  below the horizon throughout
      """)

    expect run_command("{greenwich} {tonight} well").stdout.contains("""
      Sirius    none        -  hidden at every spot
      Pleiades  well    7h50m  17:32-01:21
      """)
  })
}

test "the best spot can be anywhere in the list" with scenarios {
  spots = each("field yard well", "yard field well", "well yard field")
  with_tool(() => {
    expect run_command("{greenwich} {tonight} {spots}").stdout.contains("""
      Sirius    Field    9h01m  19:03-04:03
      Pleiades  Field   11h21m  17:32-04:52
      """)
  })
}

test "the tracks are drawn on each spot's panorama" with scenarios {
  with_tool(() => {
    expect run_command("{greenwich} {tonight} yard").stdout.ends_with("""
      Yard
      60 |%%%ppp%%|
      30 |  PP PP |
       0 |   SsSPP|
         +--------+
          N E S W
          S  Sirius    ESE at 19:03 to WSW at 04:03
          P  Pleiades  ESE at 17:32 to NW at 04:52

      """)
  })
}

test "tracks that share a cell are on numbered pictures" with scenarios {
  with_tool(() => {
    write_file("stars", "name,ra,dec\nMizar,13:23:56,+54:55:31\nAlcor,13:25:14,+54:59:17")
    titles = run_command("{greenwich} {tonight} field").stdout
      .lines()
      .filter(line => line.starts_with("Field"))
    expect titles.join(", ") == "Field (1 of 2), Field (2 of 2)"
  })
}

test "the heading says where the plan is for, and times are in UTC by default" with scenarios {
  with_tool(() => {
    output = run_command("--stars stars --lat -33.45 --lon -70.67 {tonight} field").stdout
    expect output.lines()[0] == "Night of 2027-01-08 at 33.45°S 70.67°W, with times in UTC"
  })
}

test "in the southern sky, a tie goes to the first spot, and a star may never rise" with scenarios {
  sydney = "--stars stars --lat -33.87 --lon 151.21 --zone Australia/Sydney"
  with_tool(() => {
    write_file(
      "stars",
      """
        name,ra,dec
        Acrux,12:26:36,-63:05:57
        Mimosa,12:47:43,-59:41:19
        Antares,16:29:24,-26:25:55
        Mizar,13:23:56,+54:55:31
        Polaris,02:31:49,+89:15:51
        """,
    )

    write_file(
      "veranda",
      """
        spot: Veranda
        60 |######            ######|
        30 |######            ######|
         0 |########################|
           +------------------------+
            N     E     S     W     N
        """,
    )

    arguments = "{sydney} --date 2027-05-08 --from 20:00 --until 23:00 veranda paddock"
    expect run_command(arguments) == CommandResult {
      stdout: """
        Night of 2027-05-08 at 33.87°S 151.21°E, with times in Australia/Sydney
        Watching in the dark: 20:00-23:00

        CLEAR VIEWING PERIODS
        Star     Spot     When         Length  Highest  Ended by
        Acrux    Veranda  20:00-23:00   3h01m      61°  end of night
        Acrux    Paddock  20:00-23:00   3h01m      61°  end of night
        Mimosa   Veranda  20:00-23:00   3h01m      64°  end of night
        Mimosa   Paddock  20:00-23:00   3h01m      64°  end of night
        Antares  Veranda  20:42-23:00   2h19m      59°  end of night
        Antares  Paddock  20:00-23:00   3h01m      59°  end of night
        Mizar    Veranda  never
        Mizar    Paddock  never
        Polaris  Veranda  never
        Polaris  Paddock  never

        RECOMMENDED SPOTS
        Star     Spot     In view  Longest period
        Acrux    Veranda    3h01m  20:00-23:00
        Mimosa   Veranda    3h01m  20:00-23:00
        Antares  Paddock    3h01m  20:00-23:00
        Mizar    none           -  hidden at every spot
        Polaris  none           -  below the horizon throughout

        TRACKS
        Capitals are in clear view, small letters are hidden, and : is a lamp's glare.

        Veranda (1 of 2)
        60 |######     AAA    ######|
        30 |######NN   A A    ######|
         0 |mm#####n################|
           +------------------------+
            N     E     S     W     N
            A  Acrux    SSE at 20:00 to SSW at 23:00
            N  Antares  ESE at 20:00 to E at 23:00
            M  Mizar    N at 21:04 to N at 23:00

        Veranda (2 of 2)
        60 |######    MMMM    ######|
        30 |######    M       ######|
         0 |########################|
           +------------------------+
            N     E     S     W     N
            M  Mimosa  SSE at 20:00 to SSW at 23:00

        Paddock (1 of 2)
        60 |           AAA          |
        30 |      NN   A A          |
         0 |mm#    N  %%%%%       ##|
           +------------------------+
            N     E     S     W     N
            A  Acrux    SSE at 20:00 to SSW at 23:00
            N  Antares  ESE at 20:00 to E at 23:00
            M  Mizar    N at 21:04 to N at 23:00

        Paddock (2 of 2)
        60 |          MMMM          |
        30 |          M             |
         0 |###       %%%%%       ##|
           +------------------------+
            N     E     S     W     N
            M  Mimosa  SSE at 20:00 to SSW at 23:00

        """,
    }
  })
}
