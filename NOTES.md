# Notes

## Open questions about the spec
- **What does "best covers" mean?** Taken as the most meters of the requested range that lie between
  the main beam's half-power edges. Side lobes and the loss over distance don't count.
- **How deep is a "deep" gap?** The spec states one depth, so gaps use it too.
- **Is the tilt mechanical or electrical?** Taken as mechanical: the whole vertical cut turns, so the
  back rises as the front dips. It adds to any tilt that's already in the measured pattern.
- **Which features land on the ground?** Those of the vertical cut, in the plane of that cut.
- **Is half power 3 dB or 3.01 dB?** Taken as 3 dB, as on data sheets.

## Rules that must always hold
1. A lobe that straddles zero degrees counts as one lobe.
2. A ripple smaller than the stated depth is never labeled as a lobe, and no real lobe is missed.
3. Values below the scale stop at the center, and never come out on the other side.
4. A beam edge at or above the horizon gets no ground distance.
5. No tilt covers more of my range than the one that's highlighted.
6. A line that can't be read is reported and not guessed at, and my pattern file is never overwritten.

## Other rules
- Lines before the first heading are skipped, apart from `name` and readings, which are refused.
- A cut needs three directions. Readings a whole turn apart, such as 0 and 360, are averaged. The same
  angle with two strengths is refused, and so are an MSI file's negative losses and wrong counts.
- Angles and decibels are kept to six places, and meters to three.
- Strengths are within 1,000,000 dB of zero, the height is at most 100,000 m, and a tilt is from -90
  to 90 degrees. A repeated tilt is charted once.
- Between readings, the pattern is a straight line in dB. But a step of over 90 degrees that's at least
  twice any other is taken as unmeasured, and is left open. The ends of such an arc are never side
  lobes or gaps, but its strongest reading is the main beam even if it's at an end.
- A rise or a dip of exactly the depth counts. A cut that varies by less has no main beam either.
- Of equally strong beams, the main one is nearest to 0 degrees. A flat top or bottom is placed at its
  middle.
- A half-power edge is where the pattern first falls by 3 dB. With a depth above 3 dB, a dip that
  comes back before reaching the depth doesn't end the beam.
- Tilting is refused if the vertical cut has no main beam with two half-power edges.
- Side lobes (S) and gaps (G) are numbered from the main beam toward larger angles. The scale doesn't
  affect what's found, so a feature below it is marked at the center and labeled with its true level.
- A polar chart labels at most 40 side lobes and 40 gaps, and a tilt's row 10 of each. The strongest
  lobes and the gaps beside them come first, and the chart says how many are left out.
- A beam whose upper edge is at or above the horizon covers everything beyond its lower edge.
- Of tilts with equal coverage, the best aims its peak nearest the middle of the range as seen from
  the antenna, and then is the smaller. If none covers anything, none is highlighted.
- Coverage is rounded down, so 100% means all of the range.
