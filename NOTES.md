# Notes

## Open questions about the spec
- With a count on only one heading, "any other fault in the file is reported first". Does that include a bad
  `GAIN` or `FREQUENCY` line? I took it not to, since those are only faults when an option is missing, and
  were already judged after the pattern. The exit code is 1 either way.

## Rules that must always hold
1. A lobe that straddles zero degrees counts as one lobe.
2. A ripple smaller than the stated depth is never labeled as a lobe, and no real lobe is missed.
3. Values below the scale stop at the center, and never come out on the other side.
4. A beam edge at or above the horizon gets no ground distance.
5. No tilt covers more of my range than the one that's highlighted.
6. A line that can't be read is reported and not guessed at, and my pattern file is never overwritten.
7. Without `--need`, ground toward which my antenna is above half power always counts as covered. No
   ground ever counts twice.
8. An edge that wasn't measured never gets a distance.
9. Every hole in my readings is shown to me, in the text and in the picture. Every filled-in vertical step of
   over 90 degrees is one.
10. With `--need`, ground where my signal is too weak or unmeasured never counts as covered, and all other
    ground does.
11. Every uncovered stretch of my range is listed, however narrow the gap that causes it.
12. The saved report is exactly what `--text` would print.
13. A run that exits with 1 or 2 writes neither the picture nor the report.
14. `--report` never replaces text of mine that doesn't begin as a report does, and always accepts its own
    earlier report.
15. The signal from an MSI file's `GAIN` line is lowered by the whole loss that the file gives for that
    vertical direction.

## Other rules
- Lines before the first heading are skipped, apart from `name`, a `gain` or a `frequency` that's needed,
  and those that start with two numbers, which are refused as stray readings.
- A `gain` or `frequency` line has the separators and comments of any other, and its unit is a word of its
  own. A gain's limits apply once it's in dBi, and again once an MSI file's loss is taken off. What's left is
  shown unrounded. A fault in the pattern is reported first, and then the gain's.
- A name is the rest of its line, including any `#`, without the separators at its ends. With none, or
  an empty one, the title is "Antenna pattern".
- `-o` refuses the input, any other file that reads as a pattern or only lacks a loss of 3 dB or less or
  one heading's count, and a file that it can't read to find out. It can't protect a file that's only a
  pattern after a filter, or one that the shell's `>` or `>>` opens.
- `--report` also refuses the input, whatever it holds. A report's beginning has to match byte for byte, so
  one that was saved again with CR LF or a byte-order mark is kept. A file that can't be read to find out
  gives 3. Both files are checked before either is saved.
- A picture that's named just `.svg` has the report `.txt`. If `-o` names a link, the report goes beside
  the link.
- The picture is saved first. If a link makes the report the same file, the picture is kept and the exit
  code is 3, or 2 if a picture was there already. It's also 3 if the report's name is a pipe's.
- An `-o` that can't even be looked up, such as a loop of links, exits with 3. But without `--report`
  that's 2, if the pattern comes from a file and not a pipe.
- A cut needs three directions. The same angle with two strengths is refused, and so are an MSI file's
  negative losses and wrong counts.
- The loss of 3 dB or less that a file with a count needs has to be under a heading with a count. It's
  looked for before readings are averaged. Its lack is reported after the pattern's other faults, and last
  of all comes a count on only one heading. `gain` and `frequency` lines are only judged after that.
- Readings a whole turn apart, such as 0 and 360, are averaged. If one direction's highest and lowest
  differ by more than 3 dB, the text and the picture say so. A cut gets one such warning, for its largest
  difference before rounding, and in a tie for the smallest angle as the warning would write it.
- Angles and decibels are kept to six places, and meters to three. Those that are worked out are shown
  to tenths, but a width under a degree to thousandths, and a distance from 100 m up in whole meters.
- If an option is given twice, the last one counts.
- Strengths are within 1,000,000 dB of zero, the height is at most 100,000 m, and a tilt is from -90
  to 90 degrees. A repeated tilt is charted once.
- Between readings, the pattern is a straight line in dB. But a step of over 90 degrees that's at least
  twice any other is taken as unmeasured, and is left open. The ends of such an arc are never side
  lobes or gaps, but its strongest reading is the main beam even if it's at an end.
- A cut's holes are listed under its line about the main beam, each running toward larger angles. They're
  in the order of their first angles as those are written, after rounding.
- Gaps use the same depth as lobes.
- A rise or a dip of exactly the depth counts. A cut that varies by less has no main beam either.
- Of equally strong beams, the main one is nearest to 0 degrees. A flat top or bottom is placed at its
  middle. Of equal tops or bottoms with only a ripple between them, the one that's met first from the
  main beam is labeled, going toward larger angles round a circle, and outward along an arc.
- Half power is 3 dB below the cut's peak. The main beam's edges are where the pattern first falls
  that far. With a depth above 3 dB, a dip doesn't end the beam if it comes back above -3 dB before
  it's the whole depth below the peak.
- Tilt is mechanical: the whole vertical cut turns, so the back rises as the front dips. It adds to any
  tilt that's already in the measured pattern. Only the vertical cut lands on the ground.
- A beam's upper edge is the one that points higher once it's tilted. If they're equally high, it's the
  first, going toward larger angles. The end of the arc stands in for an edge that wasn't measured.
- Without `--need`, ground is covered wherever the tilted vertical pattern toward it is above -3 dB, in
  whichever lobe, and across any dip that wouldn't end the main beam. That includes the measured end of an
  arc, but never an unmeasured direction. A dip that's still at or below -3 dB where an arc ends isn't
  covered.
- The best tilt covers the most meters of the range. The loss over distance only counts with `--need`.
- An edge that falls inside a hole gets a distance like any other, and filled-in readings give a signal.
- With `--need`, a stretch's ends are rounded to the nearest millimeter. A weak one that would then vanish
  is rounded outward instead, so it's still listed and still uncovered.
- Of equally weak places, `weakest` is the nearest. A range that only touches measured ground has none.
- Tilting is refused if the vertical cut has no main beam with at least one half-power edge, also with
  `--need`. A missing edge is "not measured" at every tilt, in the text and on the ground chart. The cut's
  own line and polar chart give edges only if there are two.
- Side lobes (S) and gaps (G) are numbered from the main beam toward larger angles. The scale doesn't
  affect what's found, so a feature below it is marked at the center and labeled with its true level.
- A polar chart labels at most 40 side lobes and 40 gaps, and a tilt's row 10 of each. The strongest
  lobes and the gaps beside them come first, and the chart says how many are left out.
- Without `--need`, a lobe that's above half power all the way to the horizon covers everything beyond its
  lower edge.
- Of tilts with equal coverage, the best has the highest weakest signal in tenths, if there's a `--need`.
  Then it aims a peak nearest the middle of the range as seen from the antenna, and then is the smaller.
  That peak may be the main beam's, or that of any side lobe above -3 dB. If no tilt covers anything, none
  is highlighted.
- The ground chart's bars show all covered ground, also behind the mast, and its axis reaches their
  ends. A bar is at least a pixel wide, and bars that then overlap are drawn as one.
- With `--need`, the axis isn't lengthened for a bar's far end that's past 100 km, on either side of the
  mast. The arrowhead's tip is at that end, or at the chart's edge if that comes first.
- The dBm scale starts at a multiple of 10 above the need and every row's signal. It runs down to at least
  20 dB under the need, or by `--scale` if that's further. A weaker signal is drawn at its bottom.
- Coverage is rounded down, so 100% means all of the range.
