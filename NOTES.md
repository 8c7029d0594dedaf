# Notes

## Rules that must always hold
1. A lobe that straddles zero degrees counts as one lobe.
2. A ripple smaller than the stated depth is never labeled as a lobe, and no real lobe is missed.
3. Values below the scale stop at the center, and never come out on the other side.
4. A beam edge gets no ground distance if it's at or above the horizon, or if it wasn't measured.
5. No ground is ever counted twice. Without `--need`, ground toward which my antenna is above half power
   always counts as covered. With it, ground where my signal is too weak or unmeasured never does, and all
   other ground does.
6. With `--need`, every uncovered stretch of my range is listed, however narrow the gap that causes it.
7. No tilt covers more of my range than the one that's highlighted.
8. The signal from an MSI file's `GAIN` line is lowered by the whole loss that the file gives for that
   vertical direction.
9. Every hole in my readings is shown to me, in the text and in the picture. Every filled-in vertical step of
   over 90 degrees is one.
10. A line that can't be read is reported and not guessed at.
11. My files are safe. My pattern file is never overwritten, `--report` never replaces text of mine that
    doesn't begin as a report does, and a run that exits with 1 or 2 writes neither the picture nor the report.
12. The saved report is exactly what `--text` would print, and a later `--report` always accepts it as its own.

## Other rules
These are the ones that neither SPEC.md nor README.md gives.

### Options and numbers
- If an option is given twice, the last one counts. A repeated tilt is charted once.
- Strengths are within 1,000,000 dB of zero, the height is at most 100,000 m, and a tilt is from -90
  to 90 degrees.
- Angles and decibels are kept to six places, and meters to three. Those that are worked out are shown
  to tenths, but a width under a degree to thousandths, and a distance from 100 m up in whole meters.

### Reading the file
- A name is the rest of its line, including any `#`, without the separators at its ends. With none, or
  an empty one, the title is "Antenna pattern".
- A `gain` or `frequency` line has the separators and comments of any other, and its unit is a word of its
  own. A gain's limits apply once it's in dBi, and again once an MSI file's loss is taken off. What's left is
  shown unrounded.
- A cut needs three directions. The same angle with two strengths is refused, and so are an MSI file's
  negative losses and wrong counts.
- The loss of 3 dB or less that a file with a count needs has to be under a heading with a count. It's
  looked for before readings are averaged.
- Only a file's first fault is reported, in this order: any fault in the lines or the cuts, the lack of a
  loss of 3 dB or less, a count on only one heading, the `gain` line, and the `frequency` line.

### Findings
- Half power is 3 dB below the cut's peak. The main beam's edges are where the pattern first falls
  that far. With a depth above 3 dB, a dip doesn't end the beam if it comes back above -3 dB before
  it's the whole depth below the peak.
- Of equally strong beams, the main one is nearest to 0 degrees. A flat top or bottom is placed at its
  middle. Of equal tops or bottoms with only a ripple between them, the one that's met first from the
  main beam is labeled, going toward larger angles round a circle, and outward along an arc.
- The ends of an arc are never side lobes or gaps, but its strongest reading is the main beam even if it's
  at an end.
- Side lobes (S) and gaps (G) are numbered from the main beam toward larger angles.
- A cut's holes are listed under its line about the main beam, each running toward larger angles. They're
  in the order of their first angles as those are written, after rounding.
- A direction's readings differ by the distance between their highest and lowest. The cut's largest
  difference is chosen before rounding, and a tie goes to the smallest angle as the warning would write it.

### The ground
- Tilt is mechanical: the whole vertical cut turns, so the back rises as the front dips. It adds to any
  tilt that's already in the measured pattern.
- A beam's upper edge is the one that points higher once it's tilted. If they're equally high, it's the
  first, going toward larger angles. The end of the arc stands in for an edge that wasn't measured.
- An edge that falls inside a hole gets a distance like any other. A missing edge is "not measured" at every
  tilt, in the text and on the ground chart. The cut's own line and polar chart give edges only if there
  are two.
- Without `--need`, the loss over distance doesn't count, so a lobe that's above half power all the way to
  the horizon covers everything beyond its lower edge. The measured end of an arc covers ground too, but a
  dip that's still at or below -3 dB where an arc ends doesn't.
- With `--need`, a stretch's ends are rounded to the nearest millimeter. A weak one that would then vanish
  is rounded outward instead, so it's still listed and still uncovered.
- Of equally weak places, `weakest` is the nearest. A range that only touches measured ground has none.
- Of tilts that tie on coverage and on any weakest signal, the best aims a peak nearest the middle of the
  range as seen from the antenna, and then is the smaller. That peak may be the main beam's, or that of any
  side lobe above -3 dB. If no tilt covers anything, none is highlighted.

### The picture
- The scale doesn't affect what's found, so a feature below it is marked at the center and labeled with its
  true level.
- A polar chart labels at most 40 side lobes and 40 gaps, and a tilt's row 10 of each. The strongest
  lobes and the gaps beside them come first, and the chart says how many are left out.
- The ground chart's bars show all covered ground, also behind the mast. A bar is at least a pixel wide, and
  bars that then overlap are drawn as one.
- The axis reaches the bars' ends, but with `--need` it isn't lengthened for a far end that's past 100 km,
  on either side of the mast. The arrowhead's tip is at that end, or at the chart's edge if that comes first.
- The dBm scale starts at a multiple of 10 above the need and every row's signal. It runs down to at least
  20 dB under the need, or by `--scale` if that's further. A weaker signal is drawn at its bottom.

### Saving
- Neither output may be the input, whatever that holds. Any other file is taken for a pattern if it reads
  as one, or only lacks a loss of 3 dB or less or one heading's count. A file that can't be read to find out
  is kept, and gives 3.
- A report's beginning has to match byte for byte, so one that was saved again with CR LF or a byte-order
  mark is kept.
- A picture that's named just `.svg` has the report `.txt`. If `-o` names a link, the report goes beside
  the link.
- The picture is saved first. If a link makes the report the same file, the picture is kept and the exit
  code is 3, or 2 if a picture was there already. It's also 3 if the report's name is a pipe's.
- An `-o` that can't even be looked up, such as a loop of links, exits with 3. But without `--report`
  that's 2, if the pattern comes from a file and not a pipe.
