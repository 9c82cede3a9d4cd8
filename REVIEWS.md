# Reviews

## 2027-01-09, at 42d4bb7

The runs below all begin with this, and show the options that follow it:

    tmp/main --lat 51.48 --lon -0.1 --date 2027-01-08 --zone Europe/London --stars stars.csv

### One bug

**A no-break space after the heading `at` silently drops every set time.** It can't be seen, and
comes with headings that are pasted from a web page or a programme.

    printf 'name,ra,dec,at\302\240\nOrion Nebula,05:35:17,-05:23:28,21:30\n' > stars.csv
    … --each 10 examples/garden.txt

- Right: `21:30-21:39`, as with an ordinary space after `at` or a no-break space beside the time,
  or else a refusal of line 1, as for `dec` with that space. A star with a time never starts at any
  other (NOTES.md, rule 13), and a list is never guessed at (rule 7).
- Seen: `19:11-19:20  Orion Nebula  Garden  SE  20°`, with exit 0 and no warning. A bad time such as
  `soon` isn't refused either. `minutes` is lost the same way: a star with 30 gets 10.

### For the owner to decide

These keep to README.md and NOTES.md, but could hurt.

1. **A highlight after the first 12 can be lost though there's room.** With `--each 15 --from 20:00
   --until 00:00 examples/garden.txt`, list twelve untimed stars at `37d,1` `124d,33` `2d,2` `35d,50`
   `91d,9` `65d,64` `92d,13` `61d,37` `118d,14` `74d,66` `134d,23` and `15d,4`, and then the Orion
   Nebula at 21:30. It's `no room`, and the last hour is empty. Put it first, and all 13 are kept.
   That happened in 9 of 2,000 random lists of 13 to 20 stars with that highlight 13th.
2. **`no room` can hide what's wrong with a set time.** The Orion Nebula alone at `9:30`, meant as
   the evening, is `no room` in an empty night. So is Sirius at `19:00`, before it rises. This is
   the second open question in NOTES.md.
3. **A column with any other heading is ignored without a word,** so times under `time` do nothing.
   The order has no mark for a set time that would give that away.
4. **A doubled column can still get past rounded bearings.** Draw rows at 0, 30 and 60, 36 columns
   wide, with a wall in columns 26 to 29 of the lower two, and only `N    NE  E` beneath. Betelgeuse
   is clear until 02:19. Double the first column, and it's listed until 02:33, behind the wall.
5. **Two ways of writing a position are misread, and not refused.** The declination `+0045`, which
   some catalogs use for 0°45′, is taken as 45°. The right ascension `10 41 05` is always hours,
   even if degrees were meant.

### What I tried

- 5,000 random nights against a separate model, in ten zones, with clock changes, up to four spots
  with lamps and overlaps, and up to 110 stars with and without times. It checked each listed minute,
  slot, move and reason, which of the first 12 are kept, the fewest moves and earliest end of a short
  list, ties for up to four stars, and that no star that's left out could be put in. All agreed. Its
  astronomy is from memory too, so it's no check against an ephemeris.
- 3,000 lists where one spot is open all round: none had a needless move.
- 150 lists of 9,000 stars from two spots, with polar nights and picket fences: the slowest took
  4.4 s. Tracks for 9,000 stars on a sketch in 1° cells took 3 s.
- The 24 given cases, odd CSV and times, both poles, 1800 and 2200, days that a zone skipped or
  repeated, a link, a pipe, the same spot twice, and two sketches in one file.
- Not settled: the built-in zone data (2026f) keeps Havana on summer time through the winter of
  2026-27. There's nothing here to check that against.

## 2027-01-09, at f20ca92

A second review of the same code, so the bug above is still open. The runs begin as they do there.

### One more bug

**A position with its unit before the decimal point is silently misread.** `6h.7525` and `-16°.716`
are how almanacs and older catalogs write 6.7525 hours and -16.716°.

    printf 'name,ra,dec\nSirius,6h.7525,-16.716\n' > stars.csv
    … examples/garden.txt

- Right: `20:17-03:14`, as for `6.7525h`, or else a refusal of line 2. A list is never guessed at
  (NOTES.md, rule 7), and a hidden star is never listed (rule 1).
- Seen: `19:33-02:30`, with exit 0 and no warning. That's the answer for `06:00:45`, which is 11°
  away. For the first 44 minutes, Sirius is behind a wall. With `--each 10`, it gets `19:38-19:47`,
  and is hidden throughout.
- A declination goes the same way. From examples/car-park.txt, `6.7525h,-16°.716` is clear for
  `19:00-21:03`, and not `19:04-21:01`. `101°.29` and `6h45m.9` are off too, by less.

### For the owner to decide

1. **Repeating the first bearing doesn't catch a slip in the line of bearings,** though README.md
   calls it safest. In examples/garden.txt, delete one space after `SE`. That's accepted as a turn
   of 71 columns and an overlap of one, and Sirius is listed until 03:26, 12 minutes after the wall
   hides it. Nothing says that a column was dropped.
2. **Four bearings may not catch a doubled column either.** Draw rows at 0, 30 and 60, 70 columns
   wide, with a wall in columns 21 to 24 of the lower two, and `N`, `E`, `S` and `W` under columns
   1, 19, 36 and 54. Betelgeuse is clear until 18:00. Double the first column, and it's listed until
   18:17. README.md warns only of bearings that stop part of the way round.
3. **Ditto marks can swallow a star.** Add a `notes` column, and put a lone `"` in it for the
   Pleiades and for Sirius on the next line. That's valid CSV for one note of two lines, so Sirius is
   neither in the order nor left out, with exit 0.
4. **A small `s` for south is taken for seconds.** The declination `16:42:58s` is read as north,
   though `16 42 58 S` is refused.

### What I tried

- 2,000 random nights against a new model, for what the last one didn't check: each cell of each
  picture, the legends, Length, Highest, Ended by and the recommended spot, as well as each listed
  minute. The sketches had overlaps, a first bearing away from the edge, and rows that don't divide
  90°, but no lamps. All agreed but two, where a star was within 0.1° of the zenith and the model's
  own tolerance was at fault. Its astronomy is from memory too.
- Both example sketches cut short at every character, with each character deleted, and with each
  line deleted or doubled. None panicked. The periods changed without a refusal only for a
  change to a setting, or a character lost from the line of bearings.
- CRLF, CR, tabs and a byte order mark, repeated headings, short and long rows, control characters
  in names, the program's output as a sketch, odd option values, and summer time up to 2200.
- Size: a running order for 9,000 stars from 40 spots took 2.7 s. Tracks took 2.8 s for 13,000
  stars, 7 s for 30,000 and 48 s for 118,000, which is far more than a club would list.
