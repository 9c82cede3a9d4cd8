# Notes

## Open questions

None.

## Rules that must always hold

1. I'm never told that a star is in view at a sampled minute when it's behind a wall or branches, in
   a lamp's glare, or below the horizon.
2. The left and right edges of my panorama join: every bearing is in exactly one column, with no gap
   and no column counted twice.
3. Open sky counts as open, even beneath an overhang: every clear minute of the night is in the
   list of periods, and can be used for a slot if the star is high enough and isn't set for another
   time.
4. The stars are where the real sky has them, for my place and my night.
5. The spot that's recommended shows the star, and no other spot shows it for longer.
6. The picture agrees with the list, and no track hides another.
7. A sketch or a star list that can't be understood is refused with its line, and never guessed at.
8. I'm never told that a star is in view while it's nearer to a lamp's middle than that sketch's
   glare.
9. An open cell that no lamp's glare reaches into stays open.
10. I can carry a running order out as printed: each star is clear and high enough at its spot
    throughout its slot, nothing overlaps, and every move has its time.
11. Every star in my list appears exactly once, in the running order or among those left out.
12. Within the limit of 12, a star is never left out for the sake of one lower in my list.
13. A star with a time never has a slot that starts at any other.
14. A list with no times in it gives the same answer as one with no `at` column.
15. A position is read as it's written, or refused with its line.
16. No star or set time in my list is lost to a stray quote or an invisible space.
17. `no room` is only said of a star that would get its slot if listed alone.

## Other rules

- Walls and branches in a sketch's top row go on to the zenith, and the rest of the sky above it is
  open.
- A row at 90, marked or not, is refused with its line if it has a wall or branches directly above a
  space or a dot. Any other is accepted, such as one with a lamp there, or a wall above a lamp.
- A lamp's glare is 10°, unless the sketch says otherwise.
- Refraction doesn't count, since a sketch by eye is coarser than it.
- Repeating the first bearing is optional. README.md says what can go unnoticed without it.
- Overlaps are pointed out before the plan, in the order of the sketches, and even on a night with
  no dark. They aren't when anything is refused.
- It's dark while the Sun is more than 12° down, unless `--twilight` says otherwise.
- A night runs from the Sun's mean noon to the next, so even a polar night lasts only 24 hours.
  `--from` and `--until` are times within that span, and both minutes are included. So where the
  Sun's noon is at 13:00, `--from 12:00` means the next day. A plan with no time in it says when its
  night runs.
- On a night when the clocks change, each time has its zone's abbreviation, or its offset if the
  abbreviation stays the same.
- If a time is shown twice, `--from` means the first and `--until` the second. If it's never shown,
  `--from` means the next time that is, and `--until` the one before. Hours with no minute in them
  are refused.
- The best spot has the most clear minutes. If spots tie, the one with the longest unbroken period
  wins, and then the one that was given first. Of a spot's equally long periods, the earliest is
  shown.
- An open cell is in glare if any part of it is nearer than the radius to the middle of a lamp's
  cell, measured across the sky, over the panorama's edges and the zenith too. One whose nearest
  point is exactly the radius away stays open, and `glare: 0` dazzles nothing. Nothing shields a
  cell from glare.
- A track is drawn for the watched minutes when the star is above the horizon. Tracks that would
  share a cell go on separate copies of the panorama, which is always drawn up to the zenith.
- A right ascension that's a bare number is refused, since it could be hours or degrees. So is one
  with no unit and a mark for minutes or seconds of arc, as in `10 41′`.
- An option that's given twice is refused by name, even with the same value.
- Sketches and star lists have to be UTF-8.
- A character of no width, such as a zero-width space or a soft hyphen, doesn't count inside a
  heading either, since it would lose the column just as it would at an end.
- A carriage return inside a quoted cell counts as running on to another line, even by itself.
- Two stars, or two spots, can't have the same name. Capitals count, as in e Car and E Car, but
  spaces at the ends and the way that an accent was typed don't.
- A date outside 1800 to 2200, which the tracks are checked for, is refused with both years. Text
  that isn't a date, such as one with a year of five digits, is refused as that.
- A cell has to be at least an arcsecond wide and high.

### The running order

- Within the limit of 12, orders that tie are settled at the first slot that differs: the earlier
  start wins, then the star higher in the list, then the spot that was given first.
- The same input always gives the same order, however long the list is.
- Slots and moves are in real minutes, even while the clocks change. A move starts straight after
  the slot before, and needn't be in the dark. Any waiting comes after it.
- `--lowest` is compared with a star's height before rounding. Look and Height are the nearest of
  the 16 compass points and the nearest degree, at the slot's first minute.
- Stars that are left out are in the list's order, and only watched minutes count for the reason.
- A section with no rows isn't printed, and the exit is still 0.
- With `--each`, a bad `minutes` or `at` value is refused with its line, even if its star is never
  in view or the night has no dark.
- If `--move` and `--lowest` are both given without `--each`, the refusal names only one.
- A set time has one or two digits for the hour and two for the minute, so `24:00`, `21:5` and
  `21:30:00` are refused. Spaces at its ends don't count.
- A set time that's shown twice means the first, even if only the second is watched.
- A set slot that runs past the end of the night's 24 hours is outside the hours, even in a polar
  night.
- A night lasts 24 hours, so when the clocks go back, they never show some times near its noon.
  Those are refused as set times, like the ones that are skipped when they go forward.
- A star that can't have a slot at its set time doesn't count toward the limit of 12.
- In a long list, if a star after the first 12 can't be put in at its set time, the stars in its way
  get other places, provided that each has one. That search stops after a fixed amount of work,
  which only hundreds of stars can use up. Later stars then go in only where they fit.
