# Notes

## Open questions about the spec
- **What does "best covers" mean?** Taken as the most meters of the requested range that lie between
  the main beam's half-power edges. Side lobes and the loss over distance don't count.
- **How deep is a "deep" gap?** The spec states one depth, so gaps use it too.
- **Is the tilt mechanical or electrical?** Taken as mechanical: the whole vertical cut turns, so the
  back rises as the front dips. It adds to any tilt that's already in the measured pattern.
- **Is half power 3 dB or 3.01 dB?** Taken as 3 dB, as on data sheets.

## Rules that must always hold
1. A lobe that straddles zero degrees counts as one lobe.
2. A ripple smaller than the stated depth is never labeled as a lobe, and no real lobe is missed.
3. Values below the scale stop at the center, and never come out on the other side.
4. A beam edge at or above the horizon gets no ground distance.
5. No tilt covers more of my range than the one that's highlighted.
6. A damaged file is refused and not charted, and my measurements are never overwritten.
