# Sky Above a Drawn Horizon

Reads a text panorama of the roofs, trees and lamps around each observing spot, and follows your
stars across it, minute by minute, for one place and night. It lists the clear viewing periods,
recommends a spot for each star and draws the tracks on the panoramas.

    stet build
    tmp/main --stars examples/stars.csv --lat 51.48 --lon -0.1 --date 2027-01-08 \
      --zone Europe/London examples/garden.txt examples/car-park.txt

Part of what that prints:

    Star        Spot      When         Length  Highest  Ended by
    Sirius      Car park  19:04-21:01   1h58m      14°  wall
    Sirius      Car park  02:06-03:26   1h21m      14°  branches
    Sirius      Garden    20:17-03:14   6h58m      22°  wall

    Star        Spot      In view  Longest period
    Sirius      Garden      6h58m  20:17-03:14

    45 |####\                 PPP        BBbbbbb%%%%%%%%ppp%%%%%            /###|
    40 |######\        V            BBBBBB     Bbbbbb%%%%%ppp%%           /#####|
    35 |########\     VV          BBB               bbb%%%%%pP          /#######|
    30 |#########    VV         BBB                   Bbb    PP         ########|
    25 |#########   VV        BBB                      |bBB   PPP   V   ########|
    20 |######### VVV        BB         SSSSSSSSS      || BB    PP  VVV ########|
    15 |#########VV        Bbb###\   SSSS       SSSS   ||  BBB   PP   VV########|
    10 |#######vvV         b#######SSS             SSS ||    BB   PP   Vvv######|
     5 |#####vvv#          ######ssS                 SSs|     BB   PPP  #vvv####|
     0 |vvvvvv##################ss#####################ss######bb####pp####vvvvv|
       +------------------------------------------------------------------------+
        N        NE       E        SE       S        SW       W        NW       N
        S  Sirius      ESE at 19:04 to WSW at 04:04

A period gives its first and last clear minute. On a track, capitals are clear and small letters
are hidden. The recommended spot has the most clear minutes.

| Option | Meaning |
|-|-|
| `--lat`, `--lon` | Degrees, with north and east positive. |
| `--date` | The evening on which the night begins. |
| `--zone` | The time zone for all times. The default is UTC. |
| `--twilight` | `civil`, `nautical` (the default) or `astronomical`: the Sun has to be 6°, 12° or 18° down. |
| `--from`, `--until` | When the club is out, as in `--from 21:00 --until 01:30`. |

It exits with 0 after a plan, 2 for a mistake in an option or a file, and 3 if output was lost.

## A sketch

    // Lines like this one are comments.
    spot: Back porch
    glare: 15

    60 |          %%%%%%%       |
       |        %%%%%%%%%%      |
    30 |/\             |        |
       |##\     *      |       /|
     0 |###     |      |     ###|
       +------------------------+
        N     E     S     W     N

- **Characters.** Walls, roofs, trunks and poles are `#` `/` `\` `|` `_` `^` `=`. Branches are `%`
  `&` `@`, a lamp is `*`, and open sky is a space or `.`. Each blocks only its own cell, so fill a
  house in: the inside of an outline is open sky, like the space beneath an overhang.
- **Heights** are whole degrees, and give a row's lower edge. The bottom row is 0, the rows are
  evenly spaced, and at least one other needs a height. Walls and branches that touch the top row
  are taken to go on to the zenith, so leave an empty row above those that don't.
- **Bearings** are compass points or whole degrees from true north. Each starts under the column
  whose middle it names, and at least two are needed. The columns go once around, clockwise, from
  wherever you like. If you repeat the first bearing under a column and not under the right bar,
  the columns from there on are an overlap: they have to match the first ones, and count once.
- **Settings** are optional. `spot` is a name, which is otherwise the file's. `glare` is how many
  degrees around a lamp are too bright, which is otherwise 10. The ruled line is optional too.

## A star list

A CSV file with the columns `name`, `ra` and `dec`, for J2000, like examples/stars.csv. A right
ascension looks like `06:45:09`, `6h45m09s`, `6.7525h` or `101.29d`, and a declination like
`-16:42:58` or `-16.716`.

Precession is applied. Refraction isn't, so a star really looks up to half a degree higher at the
horizon, and a tenth of a degree at 10°. Nor are the stars' own motions, or moonlight.

## What's proved, and what's tested

Proved, given a spot's mask and a star's direction at each minute:

- No period includes a minute when the star is below the horizon or in a blocked cell, or one that
  isn't watched. Every watched minute in an open cell is in a period, whatever is above that cell.
- Every bearing is in exactly one column, and one turn around the compass passes through each
  column once, across the panorama's edges too.
- Given each spot's periods, the chosen spot shows the star, no other has more clear minutes, and
  one is chosen whenever any shows it.

Only tested:

- Reading sketches and star lists, which includes placing the columns and dropping an overlap.
- The spread of glare, against a plain model.
- Where the stars and the Sun are, against the worked examples in Meeus's *Astronomical Algorithms*.
- Which minutes are watched, the printed tables and times, and the pictures. The listed minutes
  are compared with a separate model of the whole command, on generated sketches, places and stars.
