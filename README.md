# Sky Above a Drawn Horizon

Reads a text panorama of the roofs, trees and lamps around each observing spot, and follows your
stars across it, minute by minute, for one place and night. It lists the clear viewing periods,
recommends a spot for each star and draws the tracks on the panoramas. With `--each`, it gives the
evening a running order instead.

    stet build
    tmp/main --stars examples/stars.csv --lat 51.48 --lon -0.1 --date 2027-01-08 \
      --zone Europe/London examples/garden.txt examples/car-park.txt

Part of what that prints:

    Star        Spot      When         Length  Highest  Ended by
    Sirius      Car park  19:04-21:01   1h58m      14°  wall
    Sirius      Car park  02:06-03:26   1h21m      14°  branches
    Sirius      Garden    20:17-03:14   6h58m      22°  wall

    Star        Spot      In view  Longest period
    Sirius      Garden      6h58m  20:17-03:14

    45 |####\                 PPP        BBbbbbb%%%%%%%%ppp%%%%%            /###|
    40 |######\        V            BBBBBB     Bbbbbb%%%%%ppp%%           /#####|
    35 |########\     VV          BBB               bbb%%%%%pP          /#######|
    30 |#########    VV         BBB                   Bbb    PP         ########|
    25 |#########   VV        BBB                      |bBB   PPP   V   ########|
    20 |######### VVV        BB         SSSSSSSSS      || BB    PP  VVV ########|
    15 |#########VV        Bbb###\   SSSS       SSSS   ||  BBB   PP   VV########|
    10 |#######vvV         b#######SSS             SSS ||    BB   PP   Vvv######|
     5 |#####vvv#          ######ssS                 SSs|     BB   PPP  #vvv####|
     0 |vvvvvv##################ss#####################ss######bb####pp####vvvvv|
       +------------------------------------------------------------------------+
        N        NE       E        SE       S        SW       W        NW       N
        S  Sirius      ESE at 19:04 to WSW at 04:04

A period gives its first and last clear minute. On a track, capitals are clear and small letters
are hidden. The recommended spot has the most clear minutes.

| Option | Meaning |
|-|-|
| `--lat`, `--lon` | Degrees, with north and east positive. |
| `--date` | The evening on which the night begins, from 1800-01-01 to 2200-12-31. Any other date is refused with those years, and text that isn't a date is refused as that. |
| `--zone` | The time zone for all times. The default is UTC. |
| `--twilight` | `civil`, `nautical` (the default) or `astronomical`: the Sun has to be 6°, 12° or 18° down. |
| `--from`, `--until` | When the club is out, as in `--from 21:00 --until 01:30`. A night runs from the Sun's noon to the next, which may not be 12:00. If the clocks show a time twice, `--from` means the first and `--until` the second. |
| `--each` | Prints a running order, with this many minutes for each star, from 1 to 240. |
| `--move` | The minutes that changing spots takes, from 1 to 240. The default is 10. It needs `--each`. |
| `--lowest` | How many degrees high a star has to be for its slot, from 0 to 89. The default is 10. It needs `--each`. |

An option that's given twice is refused by name, even with the same value, so put all your stars in
one list.

It exits with 0 after a plan, 2 for a mistake in an option or a file, and 3 if output was lost. If
its reader goes away, as with `| head`, it ends quietly with 141.

## A running order

For one telescope, `--each` says what to look at when, and when to move, in place of the periods,
recommendations and tracks. Adding `--from 20:00 --until 21:00 --each 10` to the first command gives:

    RUNNING ORDER
    When         Star        Spot    Look  Height
    20:00-20:09  Betelgeuse  Garden  SE       34°
    20:10-20:19  Pleiades    Garden  SSE      62°
    20:20-20:29  Polaris     Garden  N        52°
    20:30-20:39  Sirius      Garden  SE       11°

    LEFT OUT
    Star     Why
    Vega     too brief
    Canopus  never in view

- **Slots.** A star gets at most one, at one spot, which needn't be its recommended one. Throughout
  it, the star is in clear view there, in the watched hours, and at least `--lowest` high.
- **Moves.** Changing spots has a `(move)` row, which names the spot to go to. The first spot needs
  no move.
- **Set times.** A star with a time in the list's `at` column starts at exactly that minute, at any
  spot, and the rest are arranged around it. If it can't, it's left out, and never put at another
  time. A time doesn't put a star ahead of those above it, so put highlights at the top of the list.
- **Which stars.** Put your list in order of preference. Going down it, a star is kept if some order
  holds it together with all those kept above it.
- **Which order.** The one with the fewest moves, and then the one that ends earliest.
- **Left out.** Every other star has the first of these reasons that applies. The first three are
  about all the watched hours, and the next three are about a star's slot at its set time.
  - `never in view` at any spot.
  - `too low` whenever it's in view.
  - `too brief` for a whole slot at any spot.
  - `its time is outside the hours`, if any minute of that slot isn't watched.
  - `hidden at its time`, if no one spot has the star in clear view throughout.
  - `too low at its time`, if no one spot has it clear and high enough throughout.
  - `no room` otherwise, which means that it would get its slot if it were listed alone.

**That choice is exact when at most 12 stars could have a slot on their own,** at their set times if
they have them. With more, the output ends with `This may not be the best order.` The first 12 of
those are still kept or left out as above, and no star is left out that could be put in anywhere, at
any spot, by changing only the other slots' times. Moves are few, but may not be the fewest, and a
star after those 12 may be left out though another order would hold it. Set times apply in a long
list too.

## A sketch

    // Lines like this one are comments.
    spot: Back porch
    glare: 15

    60 |          %%%%%%%       |
       |        %%%%%%%%%%      |
    30 |/\             |        |
       |##\     *      |       /|
     0 |###     |      |     ###|
       +------------------------+
        N     E     S     W     N

- **Characters.** Walls, roofs, trunks and poles are `#` `/` `\` `|` `_` `^` `=`. Branches are `%`
  `&` `@`, a lamp is `*`, and open sky is a space or `.`. Each blocks only its own cell, so fill a
  house in: the inside of an outline is open sky, like the space beneath an overhang.
- **Heights** are whole degrees, and give a row's lower edge. The bottom row is 0, the rows are
  evenly spaced, and at least one other needs a height. Walls and branches that touch the top row
  are taken to go on to the zenith, so leave an empty row above those that don't. A row at 90 is
  just the zenith itself, so a roof belongs in the row below it. A wall or branches at 90 that are
  directly above open sky are refused.
- **Bearings** are compass points or whole degrees from true north. Each starts under the column
  whose middle it names, and at least two are needed. The columns go once around, clockwise, from
  wherever you like. If you repeat the first bearing, one turn is the distance between the two.
  Any columns left over at the right are an overlap: they have to match the first ones, and count
  once. If you don't repeat it, one turn is the picture's width, and the sketch is refused if the
  bearings are spaced exactly for another. It's safest to repeat it. Without that, bearings that are
  rounded to a column can hide a doubled or missing column, even when they go all the way round.
  What's drawn is then put at the wrong bearings, and a hidden star can be listed.
- **Settings** are optional. `spot` is a name, which is otherwise the file's. `glare` is how many
  degrees around a lamp are too bright, which is otherwise 10. A whole cell is lost to glare if any
  part of it is nearer than that to the middle of a lamp's cell. The ruled line is optional too.

A space that's lost from the bearings, or a column that's doubled, can look just like an overlap. So
with any plan or running order, each sketch with an overlap gets a line on standard error, which
names its line of bearings:

    horizon: garden.txt:19: a turn takes 71 of the 72 columns, and the rest are an overlap

The plan and the exit are the same as without it. If you meant that overlap, there's nothing to do.
If you didn't, mend the sketch, or a hidden star can be listed. A column that's doubled or lost in
the picture and the bearings alike leaves no overlap, and can pass for a turn of another width.

## A star list

A CSV file with the columns `name`, `ra` and `dec`, for J2000, like examples/stars.csv. A right
ascension looks like `06:45:09`, `6h45m09s`, `6.7525h` or `101.29d`, and a declination like
`-16:42:58` or `-16.716`. A right ascension with no unit, such as `10 41 05`, is in hours.

These could be misread, so they're refused with their line:

- Minutes or seconds that don't begin with a digit, as in an almanac's `6h.7525`. Write `6.7525h`.
- A declination that ends in `s`, which could mean south, unless its minutes are marked `m`, as in
  `16d42m58s`. That `s` is seconds, and south is always a minus sign.
- A number with more than two digits before any point, as in `-0049`. Write `-00:49`. The degrees of
  a right ascension may have three.
- A right ascension that could be hours or degrees. That's a bare number, such as `10.7`, or one
  with no unit and a mark for minutes or seconds of arc, such as `10 41′`.

Spaces of any kind, zero-width ones too, don't count at the ends of a heading. Two headings that
then match are refused. A column with any other heading, such as `time`, is ignored.

Each star has one line. A cell that runs on to another, in any column or heading, is refused with
the line where it opens. That rules out notes of several lines, and a lone `"` as a ditto mark.

An optional `minutes` column gives a star its own length in a running order, as a whole number from
1 to 240. A blank means `--each`. Without `--each`, the column is ignored.

An optional `at` column sets when a star's slot starts, on the 24-hour clock, as in `21:30`, `00:15`
or `0:15`. A blank means any time, and any number of stars can have one.

    name,ra,dec,at
    Orion Nebula,05:35:17,-05:23:28,21:30
    Pleiades,03:47:24,+24:07:00,

The time is in `--zone` and within the night, so `0:15` is normally the next morning. If the clocks
show it twice, it means the first. Any other text is refused with its line, and so is a time that
the clocks never show that night. Without `--each`, this column is ignored too.

Precession is applied. Refraction isn't, so a star really looks up to half a degree higher at the
horizon, and a tenth of a degree at 10°. Nor are the stars' own motions, or moonlight.

## What's proved, and what's tested

The proofs cover the middle of the job, and don't rule out stopping with a panic. What comes before
and after is only tested: reading the files, the options and the night's clocks, working out where
the stars and the Sun are, and printing the answer.

Below, a *mask* is a spot's sky as a grid of open and blocked cells, and a *watched* minute is one
that's dark and within `--from` and `--until`.

### Proved

**From a sketch to its mask,** once its lines have been read into rows, heights and bearings, and if
it's accepted:

- Each drawn character is in its own row and column of the mask, and only a space or a dot is open
  sky. Every column of an overlap matches the one that it repeats, and counts once. An overlap is
  recorded, with its line of bearings, just when a turn is narrower than the picture. Printing the
  warning is only tested.
- The first bearing is at the middle of its column, and each other is in the column above it, to
  within an arcsecond. One turn ends where the first bearing is repeated, or else at the right bar.
  If the bearings stand exactly on the middles of some number of columns, the mask has that many.
- Every bearing is in exactly one column, and one turn around the compass passes through each
  column once, across the panorama's edges too.
- The rows are evenly spaced, agree with every written height, and go up to the zenith. Above the
  sketch, they have the top row's walls and branches, and are otherwise open.
- No wall or branches in a row at 90 are directly above open sky.
- Glare only ever covers open sky, and there's none without a lamp. Given how far a lamp reaches,
  glare closes every open cell in that reach, across the panorama's edges too, and no other. That
  the reach is right for the sketch's `glare` is only tested.

**From a mask to the plan,** given a star's direction at each watched minute:

- No period includes a minute when the star is below the horizon or in a blocked cell, or one that
  isn't watched. Every watched minute in an open cell is in a period, whatever is above that cell.
- `--from` and `--until` never add a minute to the dark. If the night's clocks show their times, they
  keep just the dark minutes from the first showing of one to the last showing of the other. What
  happens with a time that they never show is only tested.
- The chosen spot shows the star, no other has more clear minutes, and one is chosen whenever any
  shows it. Its total is the count of those minutes, and its longest period is the longest there.
- Drawing a star's track changes no earlier one. If the star is up at a watched minute, it gets a
  letter of its own on one of the spot's pictures, in just the cells that it passes through. That
  letter is a capital just where the cell is open.

**A running order,** however long the list is, given the masks and each star's directions:

- Each slot is as long as its star's minutes, or else `--each`. At every minute of it, the star is
  watched, in clear view at that spot, and at least `--lowest` high.
- Each slot is over before the next starts, with at least `--move` minutes between them if the spot
  changes.
- Once a star's set time has been read from the list, its slot starts at no other. A time that the
  night's clocks show always means the first minute when they do. Finding the `at` column is only
  tested, and under any other heading, its times are ignored without a warning.
- `no room` is only said of a star that some spot shows, clear and high enough, for a whole slot of
  watched minutes, starting at its set time if it has one. That it's then kept when it's listed
  alone is only tested.

An empty order would meet those too. Which stars are kept, even those with set times, in what order,
and which of the other reasons is given for leaving one out, are only tested.

### Checked at run time

A mask starts at the horizon, has its rows in order, and has a cell for each column in each row.
Every bearing and altitude is in range. No star has two slots, and given that, it's proved that each
is in the running order or among those left out, just once. If one of those checks failed, the
command would stop with a panic.

### Only tested

- **Reading a sketch's text,** that a good one is accepted, and that a bad one is refused with its
  line. Generated sketches are compared with a plain model (src/drawing.tests) at the corners of
  every cell. That includes glare, and its default of 10°.
- **How far glare reaches.** That model searches each cell for its nearest point to each lamp. Other
  tests check that no direction and no listed minute is both clear and nearer to a lamp than its
  glare. That holds to within 0.001°, since a star is placed in its cell by whole arcseconds.
- **That a repeated option, a repeated name or a distant year is refused.**
- **Reading a star list,** on examples and on generated positions, and with every set time on three
  nights, two of them when the clocks change. Generated positions in many catalogs' notations have
  to be read as they were meant or refused. Generated lists have stray quotes, or invisible spaces
  in their headings.
- **The warning about an overlap,** by the model of the whole command, and by losing or doubling
  each column of the example garden's bearings or rows.
- **Where the stars and the Sun are,** against the worked examples in Meeus's *Astronomical
  Algorithms*, and against other formulas (src/almanac.tests) for any place from 1800 to 2200. Those
  agree to 0.002° for a star and 0.02° for the Sun. Both sets were written from memory, and neither
  has been compared with an ephemeris.
- **Which minutes are watched,** including nights when the clocks change.
- **What's printed.** A model of the whole command (src/world.tests) generates up to three spots
  with lamps and overlaps, up to four stars, a place, a date, one of six time zones, a twilight and
  the club's hours. It checks each minute of the list, that the recommendation follows from the
  list, and that each cell of each picture agrees with the list and the sketch. A minute when the
  star or the Sun is as near an edge as those formulas differ may go either way.
- **Which stars a running order keeps, and their order,** so also that none is left out for one
  lower in the list. Generated nights with up to six stars are compared with trying every order
  (src/puzzle.tests), with and without set times, and a few examples have 12 or more.
- **That a column of blank times changes nothing,** on a short list and a long one.
- **Long lists,** with a lower limit in place of 12: that the first stars are chosen as in a short
  list, and that none that's left out could be put in. Over 100 generated nights of ten stars, the
  moves add up to no more than a tenth above the fewest that would hold the same stars. That's
  without set times. Making way for a set time is tested on examples, and on generated nights for
  dropping no star.
- **The printed running order,** with its moves, directions and reasons. The model of the whole
  command carries it out row by row, and compares it with trying every order.
- **Large input,** by test/run.sh: 9,000 stars, a running order for them in under ten seconds with
  and without set times, a sketch of 3,600 by 900 cells, and rows that are full of lamps.
