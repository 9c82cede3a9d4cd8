// What glare, a row at 90 and an overlap do to a plan.
import server/scenarios { CommandResult, run_command, write_file }
import ../main {
  garden, greenwich, just_capella, just_sirius, just_vega, light_night, london,
  refusal_for_arguments, slipped_garden, tonight, with_tool,
}

test "a lamp dazzles the cells beside it, even if they're wider than its glare" with scenarios {
  with_tool(() => {
    write_file("stars", just_sirius)
    write_file(
      "yard.txt",
      """
          spot: Yard
          30 |                        |
          15 |            *           |
           0 |            |           |
             +------------------------+
              N     E     S     W     N
          """,
    )

    expect run_command("{london} {tonight} --from 20:00 --until 03:00 yard.txt") == CommandResult {
      stdout: """
        Night of 2027-01-08 at 51.48°N 0.10°W, with times in Europe/London
        Watching in the dark: 20:00-03:00

        CLEAR VIEWING PERIODS
        Star    Spot  When         Length  Highest  Ended by
        Sirius  Yard  20:00-22:05   2h06m      19°  glare
        Sirius  Yard  01:03-03:00   1h58m      19°  end of night

        RECOMMENDED SPOTS
        Star    Spot  In view  Longest period
        Sirius  Yard    4h04m  20:00-22:05

        TRACKS
        Capitals are in clear view, small letters are hidden, and : is a lamp's glare.

        Yard
        75 |                        |
        60 |                        |
        45 |                        |
        30 |            :           |
        15 |          SsssS         |
         0 |         SS | SS        |
           +------------------------+
            N     E     S     W     N
            S  Sirius  SE at 20:00 to SW at 03:00

        """,
    }
  })
}

test "glare crosses the edges, and leaves open a cell that's exactly the radius away"
    with scenarios {
  with_tool(() => {
    write_file("stars", just_vega)
    write_file(
      "lane.txt",
      """
          spot: Lane
          glare: 15
          40 |                                    |
          30 |                                    |
          20 |*                                   |
          10 ||                                   |
           0 ||%                                  |
             +------------------------------------+
              N        E        S        W        N
          """,
    )

    expect run_command("{london} {tonight} --from 18:00 --until 05:00 lane.txt") == CommandResult {
      stdout: """
        Night of 2027-01-08 at 51.48°N 0.10°W, with times in Europe/London
        Watching in the dark: 18:00-05:00

        CLEAR VIEWING PERIODS
        Star  Spot  When         Length  Highest  Ended by
        Vega  Lane  18:00-22:59   5h00m      25°  wall
        Vega  Lane  00:43-05:00   4h18m      26°  end of night

        RECOMMENDED SPOTS
        Star  Spot  In view  Longest period
        Vega  Lane    9h18m  18:00-22:59

        TRACKS
        Capitals are in clear view, small letters are hidden, and : is a lamp's glare.

        Lane
        80 |                                    |
        70 |                                    |
        60 |                                    |
        50 |                                    |
        40 |                                    |
        30 |:::                               ::|
        20 |*::  VV                       VV  ::|
        10 ||:: VV                         VV ::|
         0 |vvVVV                           VVVV|
           +------------------------------------+
            N        E        S        W        N
            V  Vega  WNW at 18:00 to ENE at 05:00

        """,
    }
  })
}

test "a wall may go up into the row at 90" with scenarios {
  with_tool(() => {
    write_file("stars", just_capella)
    write_file(
      "tower.txt",
      """
        spot: Tower
        90 |#####                   |
        60 |#####                   |
        30 |#####                   |
         0 |#####                   |
           +------------------------+
            N     E     S     W     N
        """,
    )

    london_in_utc = "--stars stars --lat 51.48 --lon -0.1"
    expect run_command("{london_in_utc} --date 2200-12-31 --from 20:00 --until 02:00 tower.txt")
      == CommandResult {
        stdout: """
          Night of 2200-12-31 at 51.48°N 0.10°W, with times in UTC
          Watching in the dark: 20:00-02:00

          CLEAR VIEWING PERIODS
          Star     Spot   When         Length  Highest  Ended by
          Capella  Tower  20:00-02:00   6h01m      85°  end of night

          RECOMMENDED SPOTS
          Star     Spot   In view  Longest period
          Capella  Tower    6h01m  20:00-02:00

          TRACKS
          Capitals are in clear view, small letters are hidden, and : is a lamp's glare.

          Tower
          90 |#####                   |
          60 |##### CCCCCCCCCCCCCC    |
          30 |#####              C    |
           0 |#####                   |
             +------------------------+
              N     E     S     W     N
              C  Capella  E at 20:00 to W at 02:00

          """,
      }
  })
}

test "a panorama can start in the south, and its overlap is drawn once" with scenarios {
  with_tool(() => {
    write_file("stars", "name,ra,dec\nSirius,06:45:09,-16:42:58\nPleiades,03:47:24,+24:07:00\n")
    write_file(
      "roof.txt",
      """
        spot: Roof
        60 |   %%%                     %|
        30 |                            |
         0 |##         /##\\       ####  |
           +----------------------------+
            S     W     N     E     S
        """,
    )

    arguments = "{london} {tonight} --twilight civil --until 03:00 roof.txt"
    expect run_command(arguments) == CommandResult {
      stdout: """
        Night of 2027-01-08 at 51.48°N 0.10°W, with times in Europe/London
        Watching in the dark: 16:50-03:00

        CLEAR VIEWING PERIODS
        Star      Spot  When         Length  Highest  Ended by
        Sirius    Roof  19:04-21:01   1h58m      14°  wall
        Sirius    Roof  01:03-03:00   1h58m      19°  end of night
        Pleiades  Roof  16:50-03:00  10h11m      63°  end of night

        RECOMMENDED SPOTS
        Star      Spot  In view  Longest period
        Sirius    Roof    3h56m  19:04-21:01
        Pleiades  Roof   10h11m  16:50-03:00

        TRACKS
        Capitals are in clear view, small letters are hidden, and : is a lamp's glare.

        Roof
        60 |PPP%%%                PP|
        30 |  PPPPP            PPPP |
         0 |ssSS  PP   /##\\     SSss|
           +------------------------+
            S     W     N     E     S
            S  Sirius    ESE at 19:04 to SW at 03:00
            P  Pleiades  E at 16:50 to WNW at 03:00

        """,
      stderr: "horizon: roof.txt:6: a turn takes 24 of the 28 columns, "
        + "and the rest are an overlap\n",
    }
  })
}

test "a slip that passes for an overlap is pointed out, and the plan is kept" with scenarios {
  with_tool(() => {
    write_file("stars", just_sirius)
    write_file("garden.txt", slipped_garden())
    expect run_command("{london} {tonight} --from 22:00 --until 23:00 --each 10 garden.txt")
      == CommandResult {
        stdout: """
          Night of 2027-01-08 at 51.48°N 0.10°W, with times in Europe/London
          Watching in the dark: 22:00-23:00

          RUNNING ORDER
          When         Star    Spot    Look  Height
          22:00-22:09  Sirius  Garden  SSE      19°

          """,
        stderr: "horizon: garden.txt:19: a turn takes 71 of the 72 columns, "
          + "and the rest are an overlap\n",
      }
  })
}

test "an overlap is pointed out on a night with no dark, but not with a refusal" with scenarios {
  with_tool(() => {
    write_file("garden", slipped_garden())
    result = run_command("{greenwich} {light_night} field garden")
    expect result.exit_code == 0 and result.stderr.starts_with("horizon: garden:19: a turn takes")

    expect refusal_for_arguments("{greenwich} {tonight} garden missing")
      == "horizon: missing: no such file or folder\n"
    no_time = refusal_for_arguments("{greenwich} {tonight} --from 01:00 --until 23:00 garden")
    expect no_time.lines().size == 1
  })
}

test "a slip in the bearings or the rows is never silent, if the first bearing is repeated"
    with scenarios {
  (is_in_bearings, copies) = (each(true, false), each(0, 2))
  with_tool(() => {
    arguments = "{london} {tonight} garden"
    intended = run_command(arguments)
    expect intended.exit_code == 0 and intended.stderr == ""

    for at in 4..76 {
      // Losing the first N leaves a good sketch that starts at NE, and repeats no bearing.
      if is_in_bearings and copies == 0 and at == 4 { continue }

      lines = garden.lines().map(line => {
        is_slipped = if is_in_bearings { line.contains("NE") } else { line.has('|') }
        if is_slipped { line[..at] + line[at..=at].repeat(copies) + line[at + 1..] } else { line }
      })

      write_file("garden", lines.join("\n"))
      result = run_command(arguments)
      expect result == intended or result.stderr.starts_with("horizon: garden:")
    }
  })
}
