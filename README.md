# Sky Above a Drawn Horizon

This command tells an astronomy club when each star can be seen from each of its observing spots.
You sketch the roofs, trees and lamps around each spot in a text file, and list the stars that you
want to see. It follows those stars across the sketches, minute by minute, for one place and night.
It then lists when each is in clear view, recommends a spot for it and draws its track. It can also
give the evening a running order for one telescope.

## Planning a night

From the top of this project, build the command and run it on the examples. This plans a January
night in London for two stars, from a garden and a car park.

    stet build
    tmp/main --stars examples/two-stars.csv --lat 51.48 --lon -0.1 --date 2027-01-08 \
      --zone Europe/London examples/garden.txt examples/car-park.txt

This is all that it prints:

    Night of 2027-01-08 at 51.48°N 0.10°W, with times in Europe/London
    Watching in the dark: 17:33-06:41

    CLEAR VIEWING PERIODS
    Star      Spot      When         Length  Highest  Ended by
    Sirius    Garden    20:17-03:14   6h58m      22°  wall
    Sirius    Car park  19:04-21:01   1h58m      14°  wall
    Sirius    Car park  02:06-03:26   1h21m      14°  branches
    Pleiades  Garden    17:33-21:02   3h30m      63°  branches
    Pleiades  Garden    00:36-04:12   3h37m      37°  wall
    Pleiades  Car park  17:33-00:59   7h27m      63°  glare
    Pleiades  Car park  03:14-04:52   1h39m      13°  horizon

    RECOMMENDED SPOTS
    Star      Spot      In view  Longest period
    Sirius    Garden      6h58m  20:17-03:14
    Pleiades  Car park    9h06m  17:33-00:59

    TRACKS
    Capitals are in clear view, small letters are hidden, and : is a lamp's glare.

    Garden
    85 |                                                                        |
    80 |                                                                        |
    75 |                                                                        |
    70 |                                                                        |
    65 |                                           %%%%%%%                      |
    60 |                              PPPPPPPPPpppp%%%%%%%%%%                   |
    55 |                          PPPPP    %%%%%%%ppppp%%%%%%%%                 |
    50 |                        PPP      %%%%%%%%%%%%%ppp%%%%%%%                |
    45 |####\                 PPP          %%%%%%%%%%%%%ppp%%%%%            /###|
    40 |######\                                 %%%%%%%%%%ppp%%           /#####|
    35 |########\                                   %%%%%%%%pP          /#######|
    30 |#########                                      ||    PP         ########|
    25 |#########                                      ||     PPP       ########|
    20 |#########                       SSSSSSSSS      ||       PP      ########|
    15 |#########           /####\   SSSS       SSSS   ||        PP     ########|
    10 |#########          ########SSS             SSS ||         PP    ########|
     5 |#########          ######ssS                 SSs|          PPP  ########|
     0 |########################ss#####################ss############pp#########|
       +------------------------------------------------------------------------+
        N        NE       E        SE       S        SW       W        NW       N
        S  Sirius    ESE at 19:04 to WSW at 04:04
        P  Pleiades  ESE at 17:33 to NW at 04:52

    Car park
    85 |                                                                        |
    80 |                                                                        |
    75 |                                                                        |
    70 |                                                                        |
    65 |                                                                        |
    60 |                              PPPPPPPPPPPPP                             |
    55 |                          PPPPP           PPPPP                         |
    50 |                        PPP                   PPP                       |
    45 |                      PPP                       PPP                     |
    40 |                                                  PPP                   |
    35 |                                                    PP                  |
    30 |               :::::                                 Pp::::             |
    25 |              :::::::        ===============         :ppp:::            |
    20 |              :::*:::        ###sssssssss###         :::pp::            |
    15 |              :::|:::        ssss#######ssss         :::|pp:            |
    10 |  %%%          ::|::       SSs#############sSS        ::|:pP         %%%|
     5 |%%%%%%%          |       SSS ############### SSS        |  PPP     %%%%%|
     0 |%%%%%%%%         |      SS   ###############  %ss%%%    |    PP   %%%%%%|
       +------------------------------------------------------------------------+
        N        NE       E        SE       S        SW       W        NW       N
        S  Sirius    ESE at 19:04 to WSW at 04:04
        P  Pleiades  ESE at 17:33 to NW at 04:52

- **Clear viewing periods** has a row for each unbroken view of a star from a spot. The row gives
  its first and last clear minute, its length, how high the star gets in it, and what ends it.
- **Recommended spots** names the spot with the most clear minutes for each star.
- **Tracks** redraws each sketch, with heights in degrees up the side and compass bearings along the
  bottom. Each star has a letter, which is S for Sirius and P for the Pleiades here. A capital is
  in clear view, and a small letter is hidden. The lines beneath a picture give each letter's star,
  and where and when its track starts and ends. The other characters are the sketch's walls,
  branches and lamps, and `:` is a lamp's glare.

To plan a night of your own, write [a sketch](#a-sketch) for each spot and
[a star list](#a-star-list), and give the command your place and date.

## Options

The command needs `--stars`, `--lat`, `--lon`, `--date` and at least one sketch.

| Option | Meaning |
|-|-|
| `--stars` | This names the star list. |
| `--lat`, `--lon` | These give the place in degrees, with north and east positive. |
| `--date` | This is the evening on which the night begins, from 1800-01-01 to 2200-12-31. Any other date is refused with those years, and text that isn't a date is refused as that. |
| `--zone` | This is the time zone for all times. The default is UTC. |
| `--twilight` | With `civil`, `nautical` or `astronomical`, the Sun has to be more than 6°, 12° or 18° down. The default is `nautical`. |
| `--from`, `--until` | These say when the club is out, as in `--from 21:00 --until 01:30`. A night runs from the Sun's noon to the next, which may not be 12:00. If the clocks show a time twice, `--from` means the first and `--until` the second. |
| `--each` | This asks for a running order, with this many minutes for each star, from 1 to 240. |
| `--move` | This is how many minutes changing spots takes, from 1 to 240. The default is 10. It needs `--each`. |
| `--lowest` | This is how many degrees high a star has to be for its slot, from 0 to 89. The default is 10. It needs `--each`. |

A minute is *watched* if it's dark, and within `--from` and `--until`. Only those minutes count.

An option that's given twice is refused by name, even with the same value, so put all your stars in
one list.

The command exits with 0 after a plan, 2 for a mistake in an option or a file, and 3 if output was
lost. If its reader goes away, as with `| head`, it ends quietly with 141.

## A running order

For one telescope, `--each` says what to look at when, and when to move, in place of the periods,
recommendations and tracks. This asks for ten minutes on each of six stars, from 20:00 to 21:00.

    tmp/main --stars examples/stars.csv --lat 51.48 --lon -0.1 --date 2027-01-08 \
      --zone Europe/London --from 20:00 --until 21:00 --each 10 \
      examples/garden.txt examples/car-park.txt

This is all that it prints:

    Night of 2027-01-08 at 51.48°N 0.10°W, with times in Europe/London
    Watching in the dark: 20:00-21:00

    RUNNING ORDER
    When         Star        Spot    Look  Height
    20:00-20:09  Betelgeuse  Garden  SE       34°
    20:10-20:19  Pleiades    Garden  SSE      62°
    20:20-20:29  Polaris     Garden  N        52°
    20:30-20:39  Sirius      Garden  SE       11°

    LEFT OUT
    Star     Why
    Vega     too brief
    Canopus  never in view

A star's time in the order is its *slot*. Look and Height say where to point as the slot starts.

- **Slots.** A star gets at most one, at one spot, which needn't be its recommended one. Throughout
  it, the star is in clear view there, in the watched hours, and at least `--lowest` high.
- **Moves.** Changing spots has a `(move)` row, which names the spot to go to. The first spot needs
  no move.
- **Set times.** A star with a time in the list's `at` column starts at exactly that minute, at any
  spot, and the rest are arranged around it. If it can't, it's left out, and never put at another
  time. A time doesn't put a star ahead of those above it, so put highlights at the top of the list.
- **Which stars.** Put your list in order of preference. Going down it, a star is kept if some order
  holds it together with all those kept above it.
- **Which order.** The order with the fewest moves is chosen, and of those, the one that ends
  earliest.
- **Left out.** Every other star has the first of these reasons that applies. The first three are
  about all the watched hours, and the next three are about a star's slot at its set time.
  - `never in view` means that no spot shows it.
  - `too low` means that it's below `--lowest` whenever it's in view.
  - `too brief` means that no spot has it clear and high enough for a whole slot.
  - `its time is outside the hours` means that some minute of its set slot isn't watched.
  - `hidden at its time` means that no one spot has it in clear view throughout that slot.
  - `too low at its time` means that no one spot has it clear and high enough throughout that slot.
  - `no room` means that it would get its slot if it were listed alone.

**That choice is exact when at most 12 stars could have a slot on their own,** at their set times if
they have them. With more, the output ends with `This may not be the best order.` The first 12 of
those are still kept or left out as above, and no star is left out that could be put in anywhere, at
any spot, by changing only the other slots' times. Moves are few, but may not be the fewest, and a
star after those 12 may be left out though another order would hold it. Set times apply in a long
list too.

## A sketch

A sketch is a text file that draws the view all the way around one spot. Heights go up the side, and
compass bearings go along the bottom.

    // Lines like this one are comments.
    spot: Back porch
    glare: 15

    60 |          %%%%%%%       |
       |        %%%%%%%%%%      |
    30 |/\             |        |
       |##\     *      |       /|
     0 |###     |      |     ###|
       +------------------------+
        N     E     S     W     N

- **Characters.** Walls, roofs, trunks and poles are `#` `/` `\` `|` `_` `^` `=`. Branches are `%`
  `&` `@`, a lamp is `*`, and open sky is a space or `.`. Each blocks only its own cell, so fill a
  house in: the inside of an outline is open sky, like the space beneath an overhang.
- **Heights** are whole degrees, and give a row's lower edge. The bottom row is 0, the rows are
  evenly spaced, and at least one other needs a height. Walls and branches that touch the top row
  are taken to go on to the zenith, so leave an empty row above those that don't. A row at 90 is
  just the zenith itself, so a roof belongs in the row below it. A wall or branches at 90 that are
  directly above open sky are refused.
- **Bearings** are compass points or whole degrees from true north. Each starts under the column
  whose middle it names, and at least two are needed. The columns go once around, clockwise, from
  wherever you like. If you repeat the first bearing, one turn is the distance between the two.
  Any columns left over at the right are an overlap: they have to match the first ones, and count
  once. If you don't repeat it, one turn is the picture's width, and the sketch is refused if the
  bearings are spaced exactly for another. It's safest to repeat it. Without that, bearings that are
  rounded to a column can hide a doubled or missing column, even when they go all the way round.
  What's drawn is then put at the wrong bearings, and a hidden star can be listed.
- **Settings** are optional. `spot` is a name, which is otherwise the file's. `glare` is how many
  degrees around a lamp are too bright, which is otherwise 10. A whole cell is lost to glare if any
  part of it is nearer than that to the middle of a lamp's cell. The ruled line is optional too.

A space that's lost from the bearings, or a column that's doubled, can look just like an overlap. So
with any plan or running order, each sketch with an overlap gets a line on standard error, which
names its line of bearings:

    horizon: garden.txt:19: a turn takes 71 of the 72 columns, and the rest are an overlap

The plan and the exit are the same as without it. If you meant that overlap, there's nothing to do.
If you didn't, mend the sketch, or a hidden star can be listed. A column that's doubled or lost in
the picture and the bearings alike leaves no overlap, and can pass for a turn of another width.

## A star list

A star list is a CSV file with the columns `name`, `ra` and `dec`, for J2000, like
examples/stars.csv. A right ascension looks like `06:45:09`, `6h45m09s`, `6.7525h` or `101.29d`, and
a declination like `-16:42:58` or `-16.716`. A right ascension that has minutes but no unit, such as
`10 41 05`, is in hours.

These could be misread, so they're refused with their line:

- Minutes or seconds that don't begin with a digit, as in an almanac's `6h.7525`. Write `6.7525h`.
- A declination that ends in `s`, which could mean south, unless its minutes are marked `m`, as in
  `16d42m58s`. That `s` is seconds, and south is always a minus sign.
- A number with more than two digits before any point, as in `-0049`. Write `-00:49`. The degrees of
  a right ascension may have three.
- A right ascension that could be hours or degrees. That's a bare number, such as `10.7`, or one
  with no unit and a mark for minutes or seconds of arc, such as `10 41′`.

Spaces of any kind, zero-width ones too, don't count at the ends of a heading. Two headings that
then match are refused. A column with any other heading, such as `time`, is ignored.

Each star has one line. A cell that runs on to another, in any column or heading, is refused with
the line where it opens. That rules out notes of several lines, and a lone `"` as a ditto mark.

An optional `minutes` column gives a star its own length in a running order, as a whole number from
1 to 240. A blank means `--each`. Without `--each`, the column is ignored.

An optional `at` column sets when a star's slot starts, on the 24-hour clock, as in `21:30`, `00:15`
or `0:15`. A blank means any time, and any number of stars can have one.

    name,ra,dec,at
    Orion Nebula,05:35:17,-05:23:28,21:30
    Pleiades,03:47:24,+24:07:00,

The time is in `--zone` and within the night, so `0:15` is normally the next morning. If the clocks
show it twice, it means the first. Any other text is refused with its line, and so is a time that
the clocks never show that night. Without `--each`, this column is ignored too.

Precession is applied. Refraction isn't, so a star really looks up to half a degree higher at the
horizon, and a tenth of a degree at 10°. The stars' own motions and moonlight are left out too.

## What's proved, and what's tested

The middle of the job is proved, and its two ends are only tested. If the files and options are read
correctly, and the stars' positions, the watched minutes and the reach of each lamp's glare are
worked out correctly, then these are proved for every input:

- A viewing period never has a minute when the star is below the horizon or in a blocked part of the
  sketch. No watched minute in open sky is missed, even beneath an overhang.
- The recommended spot shows the star, and no other spot shows it for longer.
- A running order can be carried out. Each star is clear and high enough throughout its slot, no
  slots overlap, every move has its time, and a star with a set time starts at no other.

Reading the files, the options and the night's clocks is only tested. So is working out where the
stars and the Sun are and how far glare reaches, and so is printing the answer. Which stars a
running order keeps, and in what order, is only tested too, and an empty order would meet the
proofs. The astronomy hasn't been compared with an ephemeris, and the proofs don't rule out stopping
with a panic.

To check all this, run `stet prove --thorough` and `stet test --thorough --scripts`. The rest of
this page has the details. In it, a *mask* is a spot's sky as a grid of open and blocked cells.

### Proved

**From a sketch to its mask.** These hold for a sketch that's accepted, once its lines have been
read into rows, heights and bearings.

- Each drawn character is in its own row and column of the mask, and only a space or a dot is open
  sky. Every column of an overlap matches the one that it repeats, and counts once. An overlap is
  recorded, with its line of bearings, just when a turn is narrower than the picture. Printing the
  warning is only tested.
- The first bearing is at the middle of its column, and each other is in the column above it, to
  within an arcsecond. One turn ends where the first bearing is repeated, or else at the right bar.
  If the bearings stand exactly on the middles of some number of columns, the mask has that many.
- Every bearing is in exactly one column, and one turn around the compass passes through each
  column once, across the panorama's edges too.
- The rows are evenly spaced, agree with every written height, and go up to the zenith. Above the
  sketch, they have the top row's walls and branches, and are otherwise open.
- No wall or branches in a row at 90 are directly above open sky.
- Glare only ever covers open sky, and there's none without a lamp. Given how far a lamp reaches,
  glare closes every open cell in that reach, across the panorama's edges too, and no other. That
  the reach is right for the sketch's `glare` is only tested.

**From a mask to the plan.** These hold given a star's direction at each watched minute.

- No period includes a minute when the star is below the horizon or in a blocked cell, or one that
  isn't watched. Every watched minute in an open cell is in a period, whatever is above that cell.
- `--from` and `--until` never add a minute to the dark. If the night's clocks show their times,
  they keep just the dark minutes from the first showing of one to the last showing of the other.
  What happens with a time that they never show is only tested.
- The chosen spot shows the star, no other has more clear minutes, and one is chosen whenever any
  shows it. Its total is the count of those minutes, and its longest period is the longest there.
- Drawing a star's track changes no earlier one. If the star is up at a watched minute, it gets a
  letter of its own on one of the spot's pictures, in just the cells that it passes through. That
  letter is a capital just where the cell is open.

**A running order.** These hold however long the list is, given the masks and each star's
directions.

- Each slot is as long as its star's minutes, or else `--each`. At every minute of it, the star is
  watched, in clear view at that spot, and at least `--lowest` high.
- Each slot is over before the next starts, with at least `--move` minutes between them if the spot
  changes.
- Once a star's set time has been read from the list, its slot starts at no other. A time that the
  night's clocks show always means the first minute when they do. Finding the `at` column is only
  tested, and under any other heading, its times are ignored without a warning.
- `no room` is only said of a star that some spot shows, clear and high enough, for a whole slot of
  watched minutes, starting at its set time if it has one. That it's then kept when it's listed
  alone is only tested.

An empty order would meet those too. Which stars are kept, even those with set times, in what order,
and which of the other reasons is given for leaving one out, are only tested.

### Checked at run time

A mask starts at the horizon, has its rows in order, and has a cell for each column in each row.
Every bearing and altitude is in range. No star has two slots, and given that, it's proved that each
is in the running order or among those left out, just once. If one of those checks failed, the
command would stop with a panic.

### Only tested

- **Reading a sketch.** Tests check that a good one is accepted, and that a bad one is refused with
  its line. Generated sketches are compared with a plain model (src/drawing.tests) at the corners of
  every cell. That includes glare, and its default of 10°.
- **How far glare reaches.** That model searches each cell for its nearest point to each lamp. Other
  tests check that no direction and no listed minute is both clear and nearer to a lamp than its
  glare. That holds to within 0.001°, since a star is placed in its cell by whole arcseconds.
- **Refusals.** Examples check that a repeated option, a repeated name or a distant year is refused.
- **Reading a star list.** This is tested on examples and on generated positions, and with every set
  time on three nights, two of them when the clocks change. Generated positions in many catalogs'
  notations have to be read as they were meant or refused. Generated lists have stray quotes, or
  invisible spaces in their headings.
- **The warning about an overlap.** It's tested by the model of the whole command, and by losing or
  doubling each column of the example garden's bearings or rows.
- **Where the stars and the Sun are.** They're compared with the worked examples in Meeus's
  *Astronomical Algorithms*, and with other formulas (src/almanac.tests) for any place from 1800 to
  2200. Those agree to 0.002° for a star and 0.02° for the Sun. Both sets were written from memory,
  and neither has been compared with an ephemeris.
- **Which minutes are watched.** The tests include nights when the clocks change.
- **What's printed.** A model of the whole command (src/world.tests) generates up to three spots
  with lamps and overlaps, up to four stars, a place, a date, one of six time zones, a twilight and
  the club's hours. It checks each minute of the list, that the recommendation follows from the
  list, and that each cell of each picture agrees with the list and the sketch. A minute when the
  star or the Sun is as near an edge as those formulas differ may go either way. Another test runs
  the two commands on this page, and compares what they print with what's shown.
- **Which stars a running order keeps, and their order.** Generated nights with up to six stars are
  compared with trying every order (src/puzzle.tests), with and without set times, and a few
  examples have 12 or more. That also checks that no star is left out for one lower in the list.
- **Blank times.** A short list and a long one check that a column of them changes nothing.
- **Long lists.** With a lower limit in place of 12, tests check that the first stars are chosen as
  in a short list, and that none that's left out could be put in. Over 100 generated nights of ten
  stars, the moves add up to no more than a tenth above the fewest that would hold the same stars.
  That's without set times. Making way for a set time is tested on examples, including one where it
  would leave room for another star, and on generated nights for dropping no star.
- **The printed running order.** The model of the whole command carries it out row by row, with its
  moves, directions and reasons, and compares it with trying every order.
- **Large input.** The script test/run.sh tries 9,000 stars, a running order for them in under ten
  seconds with and without set times, a sketch of 3,600 by 900 cells, and rows that are full of
  lamps.
