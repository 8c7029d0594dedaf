# lobes

Draws an antenna's horizontal and vertical patterns on polar decibel grids, and labels the main
beam, its half-power width, the side lobes and the gaps. Given a mast height and some tilts, it also
charts where those meet level ground, and highlights the tilt that best covers a range of distances.
Ground is covered wherever the vertical pattern toward it is above half power, in whichever lobe.

    stet build
    tmp/main examples/panel.txt > tmp/pattern.svg
    tmp/main examples/panel.txt --height 30 --tilts 0,3,6,9 --range 150-600 -o tmp/site.svg
    tmp/main examples/panel.txt --height 30 --tilts 3 --text

| Option | Meaning |
|-|-|
| `--depth DB` | A rise or a dip smaller than this is a ripple. The default is 3. |
| `--scale DB` | The decibels from a chart's rim to its center. The default is 40. |
| `--height METERS` | The antenna's height above the ground. It goes with `--tilts`. |
| `--tilts A,B,…` | The tilts to compare, in degrees. Positive is downward. |
| `--range NEAR-FAR` | The distances to cover, in meters in front of the mast. |
| `--text` | Write the findings as text instead of SVG. |
| `-o FILE` | Save the result instead of printing it. |

With no file, it reads standard input. It exits with 1 for a pattern that it can't use, 2 for a wrong
option or a file that it can't read, and 3 if it can't write the result.

## The pattern file

    name My antenna
    horizontal
    0 17       # an angle in degrees, and the strength there in dB
    120 -3
    240 -3
    vertical
    -10 -20
    0 0
    10 -15

Readings may come in any order and at any spacing, with spaces, commas or semicolons between the two
numbers. Any dB reference will do, since each cut is drawn relative to its own peak. Horizontal angles
run clockwise. **Vertical angles are positive below the horizon,** so 90 is straight down.

MSI (Planet) files are read too. They're known by the count in a heading, as in `HORIZONTAL 360`, and
their values are losses from the peak.

## What's proved, and what's tested

Proved:
- Along a list of levels, every side lobe that's found stands the whole depth above the pattern on
  both sides, and every gap lies that far below it. Lobes and gaps alternate. A cut has a main beam
  exactly when one of its levels is at least the depth below 0 dB.
- A level's distance from a chart's center is never negative or past the rim, and is zero for any
  level below the scale.
- A beam edge, a peak or a gap gets a ground distance exactly when it points below the horizon.
- Along a list of readings, each one that's above half power is in exactly one covered run. A run
  starts and ends above half power, and is broken exactly where a reading is both 3 dB and the whole
  depth below the peak. Turning those runs into ground is only tested.
- No tilt has more coverage than the chosen one, and one is chosen whenever any has some.

Only tested:
- That a lobe across zero counts once (by rotating generated patterns), and that no lobe is missed
  (against a slow search).
- That ground above half power counts as covered, and only once, and each tilt's coverage (against a
  walk along the ground under generated patterns).
- The angles of the features, the half-power edges, the distances, and which of two tilts with equal
  coverage is chosen.
- Reading files and options, making levels relative to the peak, protecting the input from `-o`, and
  all of the drawing and wording.
