# lobes

Draws an antenna's horizontal and vertical patterns on polar decibel grids, and labels the main
beam, its half-power width, the side lobes and the gaps. Given a mast height and some tilts, it also
charts where those meet level ground, and highlights the tilt that best covers a range of distances.
Ground is covered wherever the vertical pattern toward it is above half power, in whichever lobe. With
`--need`, it's covered wherever the signal that reaches it is strong enough.

    stet build
    tmp/main examples/panel.txt > tmp/pattern.svg
    tmp/main examples/panel.txt --height 30 --tilts 0,3,6,9 --range 150-600 -o tmp/site.svg
    tmp/main examples/panel.txt --height 30 --tilts 3 --text
    tmp/main examples/panel.txt --height 35 --tilts 0,2,4 -o tmp/north.svg --report
    tmp/main examples/panel.txt --height 30 --tilts 0,3,6,9 --range 150-600 \
      --power 15 --need -95 --gain 17 --frequency 1800 --exponent 3 -o tmp/signal.svg

| Option | Meaning |
|-|-|
| `--depth DB` | A rise or a dip smaller than this is a ripple. The default is 3. |
| `--scale DB` | The decibels from a chart's rim to its center. The default is 40. |
| `--height METERS` | The antenna's height above the ground. It goes with `--tilts`. |
| `--tilts A,B,…` | The tilts to compare, in degrees. Positive is downward. |
| `--range NEAR-FAR` | The distances to cover, in meters in front of the mast. |
| `--power DBM` | What feeds the antenna, from -200 to 200. It goes with `--need`, and requires `--range`. |
| `--need DBM` | The least usable signal, from -200 to 200. The next three options require it. |
| `--gain DBI` | The gain at the vertical cut's peak, from -200 to 200. The default is the file's. |
| `--frequency MHZ` | From 1 to 1,000,000. The default is the file's. |
| `--exponent N` | How fast the signal fades, from 2 (free space, the default) to 6. |
| `--text` | Write the findings as text instead of SVG. |
| `-o FILE` | Save the result instead of printing it. It won't replace a pattern file. |
| `--report` | Also save the text beside the picture. It requires `-o NAME.svg`, and doesn't go with `--text`. |

With no file, it reads standard input. It exits with 1 for a pattern that it can't use, 2 for a wrong
option or a file that it can't read, and 3 if it can't write the result.

With `--report`, one run saves the picture and exactly what `--text` would print, and prints nothing.
The report's name is the picture's, with `.txt` in place of the final `.svg` in any letter case, so
`site.2.SVG` gives `site.2.txt`. **It only replaces a file that's empty or begins as a report does:** the
line `Horizontal`, then one that starts with two spaces and `Main beam at` or `No lobes`. For any other
file, it exits with 2 and names it. Notes that you add further down a report are replaced with it.
A run that exits with 1 or 2 writes neither file. With 3, the message names the file that couldn't be
written, and the other may already have been saved. **A run without `--report` leaves an old report alone,**
so it may no longer match the picture. Two runs at once with the same `-o` can leave one's picture beside
the other's report.

**A large `--depth` can raise the coverage.** Without `--need`, a dip inside a lobe counts as covered unless
it's the whole depth below the peak, so `--depth 12` can count ground that's 11 dB down. The text doesn't
say so.

Angles are shown in tenths of a degree, so a very narrow beam can run from "0° to 0°". Only a width
under a degree gets more places. Distances are worked out from the exact angles.

## The signal on the ground

With `--power` and `--need`, the signal in dBm on ground that's D meters from the antenna, in a
straight line, is

    power + gain + level + 27.55 - 20 log10(MHz) - 10 N log10(D)

The level is the tilted vertical cut's toward that ground. Filled-in readings count, and an unmeasured
direction has no signal. **Terrain and the horizontal cut don't count:** the ground is level and clear,
and the signal is that along the vertical cut's own bearing.

Ground is covered exactly where the signal is at least the need, whatever `--depth` and `--scale` are.
The best tilt covers the most of the range, and a tie goes to the highest weakest signal, as shown. In
the text, each landing gains its signal, and these rows follow:

| Row | Meaning |
|-|-|
| `weakest` | The lowest signal in the measured part of the range, if there's any. |
| `too weak`, `unmeasured` | Every uncovered stretch of the range, even a millimeter long, nearest first. Its ends are shown rounded, so a short one can read `170 m to 170 m`. |
| `reach` | The farthest covered ground in front, if there's any, even beyond the range. Past 100 km it's `over 100 km`. Otherwise it says `at least` if any ground beyond it is unmeasured. |

The ground chart's curves then show dBm, on one scale for all rows, with a line at the need. They're
dashed across holes. The range's weak stretches are red, and a bar that ends past 100 km has an arrowhead.

Without its option, the gain or the frequency comes from a line before the file's first heading, in any
letter case: `GAIN 17 dBi`, `GAIN 15.35 dBd` (2.15 is added), `FREQUENCY 1800` or `FREQUENCY 1800 MHz`.
If there's none, the exit code is 2. If it's repeated, out of limits or in another form, it's 1. A line
that isn't needed is skipped.

In a file of strengths, a `GAIN` line is the gain at the vertical cut's peak, as `--gain` always is. **In an
MSI file it's for the antenna's own peak,** so the loss at the vertical cut's peak is taken off it, after
readings a turn apart are averaged. With `GAIN 17 dBi` and a smallest vertical loss of 10 dB, the text and
the picture show 7 dBi. A result under -200 dBi is out of limits.

## The pattern file

    name My antenna
    horizontal
    0 17       # an angle in degrees, and the strength there in dB
    120 -3
    240 -3
    vertical
    -10 -20
    0 0
    10 -15

Readings may come in any order and at any spacing, with spaces, commas or semicolons between the two
numbers. Any dB reference will do, since each cut is drawn relative to its own peak. Horizontal angles
run clockwise. **Vertical angles are positive below the horizon,** so 90 is straight down.

A title or other text before the first heading is skipped, even `2.4 GHz sector` or a bare `742215`. But **a
line there that starts with two numbers is refused** as a stray reading, even if it's a title such as
`742215 1800 MHz` or `2,4 GHz`. A stray reading that doesn't start with two, such as `60 -3dB`, is skipped
with no warning. **A header that starts with a cut's name,** such as `Vertical polarization`, is taken for a
wrong heading and refused.

Between readings, the pattern is filled in with a straight line in dB. A **hole** is such a step that's
wider than 10°, and more than four times the cut's median step. Of two middle steps, the median is the
wider. In the vertical cut, every filled-in step of over 90° is a hole too, whatever the median.
The open part of an arc isn't filled in, so it's neither a hole nor a step. The text lists each
hole, as in `No readings from 280° to 0°: filled in`. The polar chart dashes the curve across it, and
shades its sector gray, which shows even where the curve is below the scale. **A narrower hole goes
unnoticed.**

A step of over 90° that's at least twice any other is left open, and the cut is then an arc. **The text
doesn't say where an arc is open, or list a side lobe at its end,** however strong that is.

Readings a whole turn apart, such as 0 and 360, are averaged. If one direction's differ by more than
3 dB, the text and the chart say so, for the cut's largest difference. No warning changes a finding,
the coverage or the exit code.

A vertical cut can be tilted if its main beam has at least one half-power edge. If the readings end
before the other, that edge is `not measured`, and nothing beyond the last reading is covered. A cut with
no half-power edge is refused for tilting, also with `--need`, and the exit code is 1.

MSI (Planet) files are read too. They're known by the count in a heading, as in `HORIZONTAL 360`, and
their values are losses from the peak. **Both headings need a count, or neither:** a file with just one is
refused. A file that has losses is also refused if none of them, in either
cut, is 3 dB or less, since they're probably strengths. For strengths, remove the counts. That's the limit
of the check: strengths under a count are still read as losses, and so turned inside out, if none is
negative and one is 3 dB or less.

## What's proved, and what's tested

The proofs start from each cut's levels, and end at what's found and planned. **Reading the file, and
drawing or wording the results, are only tested.** So is telling an arc from a full circle, which decides
what's unmeasured. The proofs don't rule out a crash.

Proved, of the pattern:
- A cut has each direction just once, and its strongest level is 0 dB. It has a main beam exactly when
  some level is at least the depth below that.
- No ripple is called a side lobe or a gap. Each side lobe stands the whole depth above the pattern on
  both sides, and each gap lies that far below it. Each has the level and direction of its own top or
  bottom, and none that stands out that much is missed.
- Round a circle, gaps and side lobes alternate, and none is listed twice, wherever zero falls.
- The main beam has an edge on a side exactly when the readings there fall to half power, and either go
  the whole depth down or are still at or below half power where the arc ends. Where the edge lies is
  only tested.
- Every hole is found, including every filled-in vertical step of over 90°, and nothing else is called one.
- Both cuts are judged by the same depth, and it's the vertical one that's tilted.

Proved, of the ground:
- A measured edge, a peak or a gap gets a distance exactly when it points below the horizon. An edge that
  wasn't measured never gets one. The upper edge never lands while the lower one is in the sky.
- Without `--need`, every direction that's above half power counts as covered, at a reading or between
  two. An unmeasured direction never does, and nor does one that's both 3 dB and the whole depth down.
  A tilt's covered ground comes from every covered direction that then points below the horizon, and from
  no other. Turning directions into meters is only tested.
- With `--need`, ground is covered exactly where it was found to be measured, and wasn't found to be too
  weak. Finding those two kinds of ground is only tested.
- With `--need`, every uncovered millimeter of the range is listed, with its cause, nearest first. No
  covered one is. The reach is where the covered ground in front ends. It's `over 100 km` exactly when
  some lies past that, and otherwise `at least` exactly when some ground beyond it is unmeasured.
- A tilt's coverage counts each covered millimeter of the range once. The percentage is rounded down, so
  100% means all of the range.
- No tilt covers more than the best one, and there's a best one whenever any covers something. With
  `--need`, none that covers as much has a higher weakest signal, in tenths. Finding and rounding that
  signal are only tested.

Proved, of the charts' scales:
- On a polar chart, every level is between the center and the rim, and one below the scale is at the center.
- On the ground chart, no level is under the ground, and one below the scale is on it. With `--need`, every
  signal is on the dBm scale, and one below it is at the bottom.

Proved, of saving:
- No result is printed or saved until the pattern has been read without an error, and the file that it
  goes to has been checked for a pattern. The check itself is only tested. **With `-o`, it doesn't protect
  measurements that can't be read as they are,** such as a file with a bad line, decimal commas or one cut.
  Nor can it protect a file that's only a pattern after a filter, or one that the shell's `>` or `>>` opens.
- The report only replaces an ordinary file if that was read, and found to be empty or to begin as a report
  does. That an earlier report is always accepted is only tested.
- A run that exits with 1 or 2 saves neither the picture nor the text.
- A result is only saved to the file that `-o` names and, with `--report`, to the report's file. That gets
  the text of the findings, unchanged. The report's name, and that `--text` prints the same, are only tested.

Only tested:
- Which of equal beams is the main one, its direction and half-power edges, the features' numbers, that
  an arc lists no feature twice, and telling an arc from a circle. These are compared with a slow
  search on uneven arcs and circles that have equal peaks and flat tops.
- Which shallow dips count as covered, and the way from readings to meters as a whole (against a walk
  along the ground under generated patterns).
- The distances, which edge is called the upper one when both land or one wasn't measured, and which of
  two tilts is chosen when their coverage and any weakest signals are equal.
- The signal, the weak and the measured ground, and the weakest place. They're compared with the formula,
  on a walk along the ground under generated patterns. Gaps a millionth of a degree wide have examples.
- Taking an MSI file's vertical loss off its `GAIN` line. For generated files, the signal toward each
  reading is compared with the file's own numbers.
- The warnings in the text and the picture. Holes are compared with a slow model, on sparse cuts and on
  sweeps that have readings left out. Readings that differ have examples.
- The drawing. Tests read the SVG back for generated antennas, and compare its curves, marks, bars,
  labels and highlight with the pattern and the plan. The layout and the wording have examples.
- Reading files and options, reporting an unreadable line, refusing strengths under a count or a count
  on only one heading, making levels relative to the peak, and recognizing a pattern file that `-o` or
  `--report` would replace.
- That reading the pattern, and checking a file for one, change no file.
- `--report`'s two files. They're compared with what two separate runs print, for generated antennas.
  Odd names, links and files that can't be written have examples.
