// Running orders for lists with no set times.
import server/scenarios
import ../main { output_for_stars, tonight, with_tool }

test "a running order has each slot and move, and says why the other stars are left out"
    with scenarios {
  star_list = """
    name,ra,dec
    Orion Nebula,05:35:17,-05:23:28
    Pleiades,03:47:24,+24:07:00
    Mizar,13:23:56,+54:55:31
    Andromeda,00:42:44,+41:16:09
    Canopus,06:23:57,-52:41:44
    M41,06:46:00,-20:46:00
    Vega,18:36:56,+38:47:01
    Albireo,19:30:43,+27:57:35
    M15,21:29:58,+12:10:01
    Leo Triplet,11:18:56,+13:05:32
    """
  options = "{tonight} --from 20:00 --until 23:00 --each 15 garden car-park"
  with_tool(() => {
    expect output_for_stars(star_list, options) == """
      Night of 2027-01-08 at 51.48°N 0.10°W, with times in Europe/London
      Watching in the dark: 20:00-23:00

      RUNNING ORDER
      When         Star          Spot      Look  Height
      20:00-20:14  M15           Garden    W        13°
      20:15-20:29  Orion Nebula  Garden    SE       27°
      20:30-20:44  Pleiades      Garden    S        63°
      20:59-21:13  M41           Garden    SE       10°
      21:15-21:29  Andromeda     Garden    W        51°
      22:08-22:22  Leo Triplet   Garden    E        10°
      22:23-22:32  (move)        Car park
      22:33-22:47  Mizar         Car park  NE       29°

      LEFT OUT
      Star     Why
      Canopus  never in view
      Vega     too brief
      Albireo  too low

      """
  })
}

test "a star has its own minutes, and isn't left out for two that are lower in the list"
    with scenarios {
  star_list = """
    name,ra,dec,minutes
    Orion Nebula,05:35:17,-05:23:28,40
    Sirius,06:45:09,-16:42:58,15
    Pleiades,03:47:24,+24:07:00,
    Castor,07:34:36,+31:53:18,5
    M35,06:08:54,+24:20:00,5
    """
  options = "{tonight} --from 20:00 --until 20:49 --each 10 garden"
  with_tool(() => {
    expect output_for_stars(star_list, options) == """
      Night of 2027-01-08 at 51.48°N 0.10°W, with times in Europe/London
      Watching in the dark: 20:00-20:49

      RUNNING ORDER
      When         Star          Spot    Look  Height
      20:00-20:39  Orion Nebula  Garden  SE       25°
      20:40-20:49  Pleiades      Garden  S        63°

      LEFT OUT
      Star    Why
      Sirius  no room
      Castor  no room
      M35     no room

      """
  })
}

test "a move takes the minutes that are asked for, and no section lists nothing" with scenarios {
  star_list = """
    name,ra,dec,minutes
    Polaris,02:31:49,+89:15:51,
    M15,21:29:58,+12:10:01,5
    Vega,18:36:56,+38:47:01,9
    """
  options = "{tonight} --from 20:00 --until 21:00 --each 20 --move 3 garden car-park"
  with_tool(() => {
    expect output_for_stars(star_list, options) == """
      Night of 2027-01-08 at 51.48°N 0.10°W, with times in Europe/London
      Watching in the dark: 20:00-21:00

      RUNNING ORDER
      When         Star     Spot      Look  Height
      20:00-20:08  Vega     Car park  NW       11°
      20:09-20:11  (move)   Garden
      20:12-20:16  M15      Garden    W        11°
      20:17-20:36  Polaris  Garden    N        52°

      """
  })
}

test "a slot is in real minutes when the clocks go back" with scenarios {
  star_list = """
    name,ra,dec
    Castor,07:34:36,+31:53:18
    Sirius,06:45:09,-16:42:58
    Double Cluster,02:20:00,+57:08:00
    Betelgeuse,05:55:10,+07:24:25
    """
  options = "--date 2027-10-30 --from 01:20 --until 02:00 --each 25 --lowest 30 car-park garden"
  with_tool(() => {
    expect output_for_stars(star_list, options) == """
      Night of 2027-10-30 at 51.48°N 0.10°W, with times in Europe/London
      Watching in the dark: 01:20 BST-02:00 GMT

      RUNNING ORDER
      When                 Star            Spot      Look  Height
      01:20 BST-01:44 BST  Castor          Car park  E        36°
      01:45 BST-01:09 GMT  Double Cluster  Car park  NW       80°
      01:10 GMT-01:34 GMT  Betelgeuse      Car park  SE       38°

      LEFT OUT
      Star    Why
      Sirius  too low

      """
  })
}

test "a spreadsheet's list can have its columns in any order, and mix notations" with scenarios {
  star_list = "\u{feff}Dec,Mag,RA,Name\r\n"
    + "-16.7161,-1.5,6.7525h,\"Sirius, the Dog Star\"\r\n"
    + "−0° 18′,2.2,83d,Mintaka\r\n"
    + "46,0.1,79°10′30\u{2033},Capella\r\n"
    + "\"5°13'30\"\"\",0.4,7h 39.3m,Procyon\r\n"
  options = "{tonight} --from 20:00 --until 21:30 --each 15 garden"
  with_tool(() => {
    expect output_for_stars(star_list, options) == """
      Night of 2027-01-08 at 51.48°N 0.10°W, with times in Europe/London
      Watching in the dark: 20:00-21:30

      RUNNING ORDER
      When         Star                  Spot    Look  Height
      20:00-20:14  Mintaka               Garden  SE       30°
      20:15-20:29  Capella               Garden  E        71°
      20:30-20:44  Sirius, the Dog Star  Garden  SE       11°
      20:45-20:59  Procyon               Garden  ESE      25°

      """
  })
}

test "there's no running order if no star can have a slot" with scenarios {
  star_list = """
    name,ra,dec
    Canopus,06:23:57,-52:41:44
    Vega,18:36:56,+38:47:01
    """
  options = "{tonight} --from 20:00 --until 23:00 --each 10 --lowest 0 garden"
  with_tool(() => {
    expect output_for_stars(star_list, options) == """
      Night of 2027-01-08 at 51.48°N 0.10°W, with times in Europe/London
      Watching in the dark: 20:00-23:00

      LEFT OUT
      Star     Why
      Canopus  never in view
      Vega     never in view

      """
  })
}

test "an order for more than 12 possible stars says that it may not be the best" with scenarios {
  star_list = """
    name,ra,dec,minutes
    Sirius,06:45:09,-16:42:58,17
    Pleiades,03:47:24,+24:07:00,23
    Orion Nebula,05:35:17,-05:23:28,
    Andromeda,00:42:44,+41:16:09,
    Double Cluster,02:20:00,+57:08:00,
    Rigel,05:14:32,-08:12:06,
    Betelgeuse,05:55:10,+07:24:25,
    Castor,07:34:36,+31:53:18,
    Beehive,08:40:24,+19:59:00,
    M35,06:08:54,+24:20:00,
    M37,05:52:18,+32:33:02,
    M81,09:55:33,+69:03:55,
    Canopus,06:23:57,-52:41:44,
    Almach,02:03:54,+42:19:47,
    """
  options = "{tonight} --from 20:00 --until 20:39 --each 10 --lowest 10 garden"
  with_tool(() => {
    expect output_for_stars(star_list, options) == """
      Night of 2027-01-08 at 51.48°N 0.10°W, with times in Europe/London
      Watching in the dark: 20:00-20:39

      RUNNING ORDER
      When         Star      Spot    Look  Height
      20:00-20:22  Pleiades  Garden  SSE      62°
      20:23-20:39  Sirius    Garden  SE       10°

      LEFT OUT
      Star            Why
      Orion Nebula    no room
      Andromeda       no room
      Double Cluster  no room
      Rigel           no room
      Betelgeuse      no room
      Castor          no room
      Beehive         no room
      M35             no room
      M37             no room
      M81             no room
      Canopus         never in view
      Almach          no room

      This may not be the best order.

      """
  })
}

test "the limit is 12 stars, and one that couldn't have a slot doesn't count" with scenarios {
  with_tool(() => {
    stars = List.filled_by(13, index => "Star {index},{index}h,80\n")
    (header, options) = ("name,ra,dec\nCanopus,6.4h,-52.7\n", "{tonight} --each 10 field")
    expect output_for_stars(header + stars[..12].join(""), options).ends_with("never in view\n")
    expect output_for_stars(header + stars.join(""), options)
      .ends_with("never in view\n\nThis may not be the best order.\n")
  })
}
