# Notes

## Open questions

None.

## Rules that must always hold

1. I'm never told that a star is in view at a sampled minute when it's below the horizon, behind a
   wall or branches, or in a lamp's glare, which takes in all that's nearer to the lamp's middle
   than that sketch's `glare`.
2. The left and right edges of my panorama join: every bearing is in exactly one column, with no gap
   and no column counted twice.
3. An open cell that no lamp's glare reaches into counts as open, even beneath an overhang. Every
   clear minute of the night is in the list of periods, and can be used for a slot if the star is
   high enough and isn't set for another time.
4. The stars are where the real sky has them, for my place and my night.
5. The spot that's recommended shows the star, and no other spot shows it for longer.
6. The picture agrees with the list, and no track hides another.
7. A sketch or a star list is read as it's written, or refused with its line, and never guessed at.
   So no position is misread, and no star or set time is lost to a stray quote or an invisible
   space.
8. I can carry a running order out as printed: each star is clear and high enough at its spot
   throughout its slot, nothing overlaps, and every move has its time.
9. Every star in my list appears exactly once, in the running order or among those left out.
10. Within the limit of 12, a star is never left out for the sake of one lower in my list.
11. A star with a time never has a slot that starts at any other.
12. `no room` is only said of a star that would get its slot if listed alone.

## Other rules

These are the ones that neither SPEC.md nor README.md gives.

### Sketches and star lists

- Both have to be UTF-8.
- Two stars, or two spots, can't have the same name. Capitals count, as in e Car and E Car, but
  spaces at the ends and the way that an accent was typed don't.
- A cell of a sketch has to be at least an arcsecond wide and high.
- A row is at 90 whether or not its height is written. It may have a lamp, or a wall above a lamp.
- Glare is measured across the sky, over the zenith too, and nothing shields a cell from it. A cell
  whose nearest point is exactly the radius away stays open, and `glare: 0` dazzles nothing.
- Overlaps are pointed out before the plan, in the order of the sketches, and even on a night with
  no dark. They aren't when anything is refused.
- A character of no width, such as a zero-width space or a soft hyphen, doesn't count inside a
  heading, since it would lose the column just as it would at an end.
- A carriage return inside a quoted cell counts as running on to another line, even by itself.

### The night and its clocks

- The noon that starts a night is the Sun's mean noon, and even a polar night lasts only 24 hours.
  A plan with no time in it says when its night runs.
- `--from` and `--until` are times within those 24 hours, and both minutes are included. So where
  the Sun's noon is at 13:00, `--from 12:00` means the next day. Hours with no minute in them are
  refused.
- If a time is never shown, `--from` means the next time that is, and `--until` the one before.
- When the clocks go back, the 24 hours never show some times near their noon. Those are treated
  like the ones that are skipped when the clocks go forward.
- On a night when the clocks change, each time has its zone's abbreviation, or its offset if the
  abbreviation stays the same.

### The plan

- If spots tie for the most clear minutes, the one with the longest unbroken period wins, and then
  the one that was given first. Of a spot's equally long periods, the earliest is shown.
- A track is drawn for the watched minutes when the star is above the horizon. Tracks that would
  share a cell go on separate copies of the panorama, which is always drawn up to the zenith.

### The running order

- Within the limit of 12, orders that tie are settled at the first slot that differs: the earlier
  start wins, then the star higher in the list, then the spot that was given first.
- The same input always gives the same order, however long the list is.
- Slots and moves are in real minutes, even while the clocks change. A move starts straight after
  the slot before, and needn't be in the dark. Any waiting comes after it.
- `--lowest` is compared with a star's height before rounding. Look and Height are the nearest of
  the 16 compass points and the nearest degree, at the slot's first minute.
- Stars that are left out are in the list's order.
- A section with no rows isn't printed, and the exit is still 0.
- A bad `minutes` or `at` value is refused with its line even if its star is never in view, or the
  night has no dark.
- If `--move` and `--lowest` are both given without `--each`, the refusal names only one.
- A set time has one or two digits for the hour and two for the minute, so `24:00`, `21:5` and
  `21:30:00` are refused. Spaces at its ends don't count.
- A set time keeps to its first showing even if only the second is watched.
- A set slot that runs past the end of the night's 24 hours is outside the hours, even in a polar
  night.
- In a long list, if a star after the first 12 can't be put in at its set time, the stars in its way
  get other places, provided that each has one. That search stops after a fixed amount of work,
  which only hundreds of stars can use up. Later stars then go in only where they fit.
