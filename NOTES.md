# Notes

## Open questions about the spec

- **What is above a sketch that stops short of 90°?** The spec doesn't say. Walls and branches that
  touch the top row are taken to go on up to the zenith, and the rest is open. That may miss a view,
  but it doesn't promise one through a house.
- **How far does a lamp glare?** Taken to be 10° around it, unless the sketch says otherwise, and
  measured between the middles of cells. So with cells of 15°, the default dazzles none below 45°, and
  a star 8° from the lamp can be listed. The alternative is to block each cell that the glare touches.
- **Should refraction count?** It doesn't. A star looks 0.5° higher at the horizon and 0.1° at 10°, so
  one that's rising under a low overhang can be listed for a minute or more after it looks hidden. The
  alternative is to use its apparent height, which would also list it before it has truly risen.
- **Which years matter?** 1 to 9998 are accepted, but the stars' own motions are left out, which for
  Arcturus is 0.1° by 1800 or 2200, and 5° by 9998. The alternative is to refuse distant years.
- **Should a sketch have to repeat its first bearing?** It doesn't. With bearings that stop part of
  the way round and are rounded to a column, a doubled or missing column can't be noticed.
- **What does a row marked 90 cover?** Only the zenith, since a height is a row's lower edge. So a
  roof that's drawn in that row alone hides next to nothing. The alternative is to refuse it.
- **When is it night?** Taken to be while the Sun is more than 12° below the horizon, unless the
  command line chooses another twilight.
- **What does an hour around midday mean?** `--from` and `--until` are taken to be between the Sun's
  noon and the next. So where that's at 13:00, `--from 12:00` means the next day and leaves no dark,
  and a polar night can't be watched from 10:00 until 14:00. The plan then says when its night runs.
  The alternative is to let the hours choose the 24 that are looked at.
- **Which spot is best?** Taken to be the one with the most clear minutes.

## Rules that must always hold

1. I'm never told that a star is in view at a sampled minute when it's behind a wall or branches, in
   a lamp's glare, or below the horizon.
2. The left and right edges of my panorama join: every bearing is in exactly one column, with no gap
   and no column counted twice.
3. Open sky counts as open, even beneath an overhang: every clear minute of the night is listed.
4. The stars are where the real sky has them, for my place and my night.
5. The spot that I'm sent to shows the star, and no other spot shows it for longer.
6. The picture agrees with the list, and no track hides another.
7. A sketch or a star list that can't be understood is refused with its line, and never guessed at.

## Other rules

- A night runs from the Sun's mean noon to the next, so even a polar night lasts only 24 hours.
  `--from` and `--until` are times within that span, and both minutes are included.
- On a night when the clocks change, each time has its zone's abbreviation, or its offset if the
  abbreviation stays the same.
- If a time is shown twice, `--from` means the first and `--until` the second. If it's never shown,
  `--from` means the next time that is, and `--until` the one before. Hours with no minute in them
  are refused.
- If spots tie for clear minutes, the one with the longest unbroken period wins, and then the one
  that was given first. Of a spot's equally long periods, the earliest is shown.
- A cell is in glare if its middle is within the radius of the middle of a lamp's cell, measured
  across the sky. Nothing shields a cell from glare.
- A track is drawn for the watched minutes when the star is above the horizon. Tracks that would
  share a cell go on separate copies of the panorama, which is always drawn up to the zenith.
- A right ascension that's a bare number is refused, since it could be hours or degrees. So is one
  with no unit and a mark for minutes or seconds of arc, as in `10 41′`.
- Sketches and star lists have to be UTF-8.
- Two stars, or two spots, can't have the same name. Capitals count, as in e Car and E Car, but
  spaces at the ends and the way that an accent was typed don't.
- A date has to be in the years 1 to 9998, and a cell has to be at least an arcsecond wide and high.
