// Running orders with set times: keeping them, the reasons when they can't be kept, and long lists.
import server/scenarios { CommandResult, run_command, write_file }
import ../main { output_for_stars, tonight, with_tool }

test "the other stars are arranged around one that has a set time" with scenarios {
  star_list = """
    name,ra,dec,at
    Sirius,06:45:08.9,-16:42:58,
    Betelgeuse,05:55:10.3,+07:24:25,
    Pleiades,03:47:24,+24:07:00,20:15
    Polaris,02:31:49.1,+89:15:51,
    Canopus,06:23:57.1,-52:41:44,
    """
  options = "{tonight} --from 20:00 --until 21:00 --each 10 garden car-park"
  with_tool(() => {
    expect output_for_stars(star_list, options) == """
      Night of 2027-01-08 at 51.48°N 0.10°W, with times in Europe/London
      Watching in the dark: 20:00-21:00

      RUNNING ORDER
      When         Star        Spot    Look  Height
      20:00-20:09  Betelgeuse  Garden  SE       34°
      20:15-20:24  Pleiades    Garden  S        62°
      20:25-20:34  Sirius      Garden  SE       10°
      20:35-20:44  Polaris     Garden  N        52°

      LEFT OUT
      Star     Why
      Canopus  never in view

      """
  })
}

test "a set time can be after midnight, with its own minutes and at any spot" with scenarios {
  star_list = """
    name,ra,dec,minutes,at
    Orion Nebula,05:35:17,-05:23:28,25,23:40
    Castor,07:34:36,+31:53:18,,
    Beehive,08:40:24,+19:59:00,,0:15
    M35,06:08:54,+24:20:00,5,
    Algieba,10:19:58,+19:50:29,,
    Mizar,13:23:56,+54:55:31,20,
    """
  options = "{tonight} --from 23:20 --until 01:00 --each 10 garden car-park"
  with_tool(() => {
    expect output_for_stars(star_list, options) == """
      Night of 2027-01-08 at 51.48°N 0.10°W, with times in Europe/London
      Watching in the dark: 23:20-01:00

      RUNNING ORDER
      When         Star          Spot      Look  Height
      23:20-23:29  Castor        Garden    SE       67°
      23:30-23:39  Algieba       Garden    ESE      37°
      23:40-00:04  Orion Nebula  Garden    SSW      31°
      00:05-00:14  (move)        Car park
      00:15-00:24  Beehive       Car park  SSE      55°
      00:25-00:29  M35           Car park  SW       58°
      00:30-00:49  Mizar         Car park  NE       42°

      """
  })
}

test "an invisible space beside a heading loses no set time or minutes" with scenarios {
  dec = each("dec", "dec\u{a0}")
  star_list = """
    name,ra,{dec},\u{200b}minutes,at\u{a0}
    Orion Nebula,05h35m17s,-05d23m28s,30,21:30
    Polaris,02 31 49.1,+89 15 51,,
    """
  options = "{tonight} --from 21:00 --until 22:30 --each 10 garden"
  with_tool(() => {
    expect output_for_stars(star_list, options) == """
      Night of 2027-01-08 at 51.48°N 0.10°W, with times in Europe/London
      Watching in the dark: 21:00-22:30

      RUNNING ORDER
      When         Star          Spot    Look  Height
      21:00-21:09  Polaris       Garden  N        52°
      21:30-21:59  Orion Nebula  Garden  SSE      32°

      """
  })
}

test "a column of blank times changes nothing, in a short list or a long one" with scenarios {
  rows = List.filled_by(each(8, 40), index => "Star {index},{index * 7 % 24}h,{index * 13 % 70}")
  options = "{tonight} --from 20:00 --until 23:00 --each 10 garden car-park"
  with_tool(() => {
    expect output_for_stars("name,ra,dec,at\n" + rows.join(",\n") + ",", options)
      == output_for_stars("name,ra,dec\n" + rows.join("\n"), options)
  })
}

test "a set time that's shown twice means the first" with scenarios {
  star_list = """
    name,ra,dec,at
    Betelgeuse,05:55:10.3,+07:24:25,
    Castor,07:34:36,+31:53:18,01:55
    M35,06:08:54,+24:20:00,
    """
  options = "--date 2027-10-30 --from 01:40 --until 02:30 --each 10 garden"
  with_tool(() => {
    expect output_for_stars(star_list, options) == """
      Night of 2027-10-30 at 51.48°N 0.10°W, with times in Europe/London
      Watching in the dark: 01:40 BST-02:30 GMT

      RUNNING ORDER
      When                 Star        Spot    Look  Height
      01:40 BST-01:49 BST  Betelgeuse  Garden  SE       35°
      01:55 BST-01:04 GMT  Castor      Garden  E        42°
      01:05 GMT-01:14 GMT  M35         Garden  ESE      51°

      """
  })
}

test "a set time means its first showing, even if only the second is watched" with scenarios {
  with_tool(() => {
    star_list = "name,ra,dec,at\nCastor,07:34:36,+31:53:18,01:30\n"
    expect output_for_stars(star_list, "--date 2027-10-30 --from 01:45 --each 10 field")
      .ends_with("Castor  its time is outside the hours\n")
  })
}

test "a set time doesn't put a star ahead of one that's higher in the list" with scenarios {
  (higher_at, lower_at) = each(("", "21:05"), ("21:00", "21:00"), ("21:00", "21:09"))
  star_list = "name,ra,dec,at\nCastor,07:34:36,+31:53:18,{higher_at}\n"
    + "M35,06:08:54,+24:20:00,{lower_at}\n"
  with_tool(() => {
    output = output_for_stars(star_list, "{tonight} --from 21:00 --until 21:18 --each 10 field")
    expect output.contains("21:00-21:09  Castor") and output.ends_with("M35   no room\n")
  })
}

test "a star is left out if it doesn't fit in the minutes before a set time" with scenarios {
  star_list = """
    name,ra,dec,at
    Orion Nebula,05:35:17,-05:23:28,21:05
    Betelgeuse,05:55:10.3,+07:24:25,
    Castor,07:34:36,+31:53:18,
    M35,06:08:54,+24:20:00,
    """
  options = "{tonight} --from 21:00 --until 21:39 --each 10 garden"
  with_tool(() => {
    expect output_for_stars(star_list, options) == """
      Night of 2027-01-08 at 51.48°N 0.10°W, with times in Europe/London
      Watching in the dark: 21:00-21:39

      RUNNING ORDER
      When         Star          Spot    Look  Height
      21:05-21:14  Orion Nebula  Garden  SSE      31°
      21:15-21:24  Betelgeuse    Garden  SSE      42°
      21:25-21:34  Castor        Garden  ESE      52°

      LEFT OUT
      Star  Why
      M35   no room

      """
  })
}

test "a set time that's too low or outside the hours isn't blamed on a clash" with scenarios {
  star_list = """
    name,ra,dec,at
    Orion Nebula,05:35:17,-05:23:28,21:30
    Sirius,06:45:08.9,-16:42:58,20:00
    Betelgeuse,05:55:10.3,+07:24:25,9:30
    Polaris,02:31:49.1,+89:15:51,22:51
    Pleiades,03:47:24,+24:07:00,21:35
    Capella,05:16:41.4,+45:59:53,22:50
    Canopus,06:23:57.1,-52:41:44,9:30
    """
  options = "{tonight} --from 20:00 --until 23:00 --each 10 garden car-park"
  with_tool(() => {
    expect output_for_stars(star_list, options) == """
      Night of 2027-01-08 at 51.48°N 0.10°W, with times in Europe/London
      Watching in the dark: 20:00-23:00

      RUNNING ORDER
      When         Star          Spot    Look  Height
      21:30-21:39  Orion Nebula  Garden  SSE      32°
      22:51-23:00  Polaris       Garden  N        52°

      LEFT OUT
      Star        Why
      Sirius      too low at its time
      Betelgeuse  its time is outside the hours
      Pleiades    no room
      Capella     no room
      Canopus     never in view

      """
  })
}

test "a set slot that's hidden or unwatched, even in part, isn't blamed on a clash" with scenarios {
  star_list = """
    name,ra,dec,at
    Sirius,06:45:08.9,-16:42:58,19:00
    Betelgeuse,05:55:10.3,+07:24:25,22:14
    Orion Nebula,05:35:17,-05:23:28,
    Polaris,02:31:49.1,+89:15:51,22:52
    """
  options = "{tonight} --from 19:00 --until 23:00 --each 10 garden"
  with_tool(() => {
    expect output_for_stars(star_list, options) == """
      Night of 2027-01-08 at 51.48°N 0.10°W, with times in Europe/London
      Watching in the dark: 19:00-23:00

      RUNNING ORDER
      When         Star          Spot    Look  Height
      19:11-19:20  Orion Nebula  Garden  SE       20°

      LEFT OUT
      Star        Why
      Sirius      hidden at its time
      Betelgeuse  hidden at its time
      Polaris     its time is outside the hours

      """
  })
}

// Sirius is too low at 20:00, and behind the yard's wall from 22:05 to 01:01.
test "a star that can't be seen throughout its set slot is left out, and isn't moved"
    with scenarios {
  (at, reason) = each(
    ("21:57", "hidden at its time"),
    ("23:30", "hidden at its time"),
    ("20:00", "too low at its time"),
    ("01:55", "its time is outside the hours"),
    ("02:10", "its time is outside the hours"),
    ("15:00", "its time is outside the hours"),
  )

  with_tool(() => {
    star_list = "name,ra,dec,at\nSirius,06:45:08.9,-16:42:58,{at}\n"
    expect output_for_stars(star_list, "{tonight} --until 02:00 --each 10 yard")
      .ends_with("17:33-02:00\n\nLEFT OUT\nStar    Why\nSirius  {reason}\n")
  })
}

test "a set slot can end on a polar night's last minute, hidden or not, but no later"
    with scenarios {
  with_tool(() => {
    write_file(
      "stars",
      """
        name,ra,dec,at
        Albireo,19:30:43,+27:57:35,11:50
        Rasalhague,17:34:56,+12:33:36,11:50
        Vega,18:36:56,+38:47:01,11:51
        Capella,05:16:41,+45:59:53,11:50
        Mirfak,03:24:19,+49:51:40,12:00
        """,
    )

    write_file(
      "hut",
      """
        spot: Hut
        60 |                        |
        30 |            ######      |
         0 |            ######      |
           +------------------------+
            N     E     S     W     N
        """,
    )

    arguments = "--stars stars --lat 85 --lon 0 --date 2027-12-21 --each 10 hut"
    expect run_command(arguments) == CommandResult {
      stdout: """
        Night of 2027-12-21 at 85.00°N 0.00°E, with times in UTC
        Watching in the dark: 12:00-11:59

        RUNNING ORDER
        When         Star     Spot  Look  Height
        12:00-12:09  Mirfak   Hut   NE       46°
        11:50-11:59  Albireo  Hut   SSE      33°

        LEFT OUT
        Star        Why
        Rasalhague  hidden at its time
        Vega        its time is outside the hours
        Capella     no room

        """,
    }
  })
}

test "set times are kept in a long list" with scenarios {
  star_list = """
    name,ra,dec,at
    Orion Nebula,05:35:17,-05:23:28,21:30
    Pleiades,03:47:24,+24:07:00,
    Sirius,06:45:08.9,-16:42:58,21:15
    Castor,07:34:36,+31:53:18,
    Andromeda,00:42:44,+41:16:09,
    Rigel,05:14:32,-08:12:06,
    Betelgeuse,05:55:10.3,+07:24:25,
    Beehive,08:40:24,+19:59:00,
    M35,06:08:54,+24:20:00,
    M37,05:52:18,+32:33:02,
    M81,09:55:33,+69:03:55,
    Almach,02:03:54,+42:19:47,
    Polaris,02:31:49.1,+89:15:51,
    Crab,05:34:32,+22:00:52,
    """
  options = "{tonight} --from 21:00 --until 22:09 --each 15 --move 5 garden car-park"
  with_tool(() => {
    expect output_for_stars(star_list, options) == """
      Night of 2027-01-08 at 51.48°N 0.10°W, with times in Europe/London
      Watching in the dark: 21:00-22:09

      RUNNING ORDER
      When         Star          Spot      Look  Height
      21:00-21:14  Castor        Garden    E        48°
      21:15-21:29  Sirius        Garden    SE       15°
      21:30-21:44  Orion Nebula  Garden    SSE      32°
      21:45-21:49  (move)        Car park
      21:50-22:04  Pleiades      Car park  SW       59°

      LEFT OUT
      Star        Why
      Andromeda   no room
      Rigel       no room
      Betelgeuse  no room
      Beehive     no room
      M35         no room
      M37         no room
      M81         no room
      Almach      no room
      Polaris     no room
      Crab        no room

      This may not be the best order.

      """
  })
}

// The best order for the first 12 fills the hour between the first two.
test "in a long list, the evening is rearranged around a set time that's low in the list"
    with scenarios {
  star_list = "name,ra,dec,at\nFirst,0h,80,21:00\nSecond,0h,80,22:00\n"
    + List.filled_by(12, index => "Star {index},{index}h,80,\n").join("")
    + "Last,0h,80,21:30"
  with_tool(() => {
    output = output_for_stars(star_list, "{tonight} --from 21:00 --each 10 field")
    expect ["21:00-21:09  First", "21:30-21:39  Last", "22:00-22:09  Second"].all(
      row => output.contains(row)
    )
    expect not output.contains("LEFT OUT")
  })
}

test "a long list with set times leaves out no star that could be put in" with scenarios {
  star_list = """
    name,ra,dec,minutes,at
    Orion Nebula,05:35:16,-05:23:28,20,
    Algieba,10:19:58,+19:50:29,,
    Cor Caroli,12:56:02,+38:19:06,,
    Beehive,08:40:24,+19:59:00,20,
    M35,06:08:54,+24:20:00,,
    M81,09:55:33,+69:03:55,20,
    M41,06:46:00,-20:46:00,,
    M79,05:24:11,-24:31:27,5,
    Rigel,05:14:32,-08:12:06,,
    Crab,05:34:32,+22:00:52,30,20:50
    M37,05:52:18,+32:33:02,20,
    Betelgeuse,05:55:10,+07:24:25,,
    M15,21:29:58,+12:10:01,,
    M33,01:33:51,+30:39:37,30,20:20
    Deneb,20:41:26,+45:16:49,,21:30
    Pleiades,03:47:24,+24:07:00,20,
    """
  options = "{tonight} --from 20:00 --until 02:00 --each 5 garden car-park"
  with_tool(() => {
    expect output_for_stars(star_list, options) == """
      Night of 2027-01-08 at 51.48°N 0.10°W, with times in Europe/London
      Watching in the dark: 20:00-02:00

      RUNNING ORDER
      When         Star          Spot      Look  Height
      20:00-20:19  Orion Nebula  Garden    SE       25°
      20:20-20:39  Beehive       Garden    E        23°
      20:40-20:44  Algieba       Garden    ENE      11°
      20:45-20:49  M35           Garden    SE       53°
      20:50-21:19  Crab          Garden    SE       55°
      21:20-21:29  (move)        Car park
      21:30-21:34  Deneb         Car park  NW       20°
      21:35-21:44  (move)        Garden
      21:45-21:49  M41           Garden    SSE      14°
      21:50-21:54  M79           Garden    S        14°
      21:55-21:59  Rigel         Garden    S        30°
      22:00-22:04  Betelgeuse    Garden    SSE      45°
      22:05-22:24  M37           Garden    SSE      70°
      22:25-22:44  M81           Garden    NE       56°
      22:45-22:49  Cor Caroli    Garden    NE       21°
      00:36-00:55  Pleiades      Garden    W        37°

      LEFT OUT
      Star  Why
      M15   no room
      M33   no room

      This may not be the best order.

      """
  })
}

test "a star that can't keep its set time doesn't count toward the limit" with scenarios {
  with_tool(() => {
    twelve =
      "name,ra,dec,at\n" + List.filled_by(12, index => "Star {index},{index}h,80,\n").join("")
    options = "{tonight} --each 10 field"
    expect output_for_stars(twelve + "Last,0h,80,15:00", options)
      .ends_with("Last  its time is outside the hours\n")
    output = output_for_stars(twelve + "Last,0h,80,22:00", options)
    expect output.contains("22:00-22:09  Last") and output.ends_with("the best order.\n")
  })
}
