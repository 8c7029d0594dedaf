# lobes

lobes helps a tower engineer choose an antenna's tilt. It reads the antenna's measured pattern, and finds the
main beam, its half-power width, the side lobes and the gaps between them. Given a mast height and some
tilts, it works out where those meet level ground, and which tilt best covers a range of distances. It gives
the answer as text, or as an SVG picture.

## Choosing a tilt

Say that the antenna in examples/panel.txt is 30 m up, and should cover the ground from 150 to 600 m in front
of the mast. From this folder, build the program and compare four downward tilts:

    stet build
    tmp/main examples/panel.txt --height 30 --tilts 0,3,6,9 --range 150-600 --text | grep covers

The answer is:

    Tilt 0° at a height of 30 m covers 66.1%
    Tilt 3° at a height of 30 m covers 89.6%
    Tilt 6° at a height of 30 m covers 78%
    Tilt 9° at a height of 30 m covers 25.8%
    Best tilt: 3°, which covers 89.6% of 150 to 600 m

Without `| grep covers`, you also see each beam, lobe and gap, and where it lands at each tilt. For the
picture, put `-o tmp/site.svg` in place of `--text | grep covers`. It draws the horizontal and vertical
patterns on polar decibel grids, and under them a chart of the ground that highlights the best tilt.

## The pattern file

A pattern has two **cuts**, a horizontal one and a vertical one. Each lists the antenna's strength at some
angles in that plane.

    name My antenna
    horizontal
    0 17       # an angle in degrees, and the strength there in dB
    120 -3
    240 -3
    vertical
    -10 -20
    0 0
    10 -15

Readings may come in any order and at any spacing, with spaces, commas or semicolons between the two
numbers. Any dB reference will do, since each cut is drawn relative to its own peak. Horizontal angles
run clockwise. **Vertical angles are positive below the horizon,** so 90 is straight down.

### Lines before the first heading

A `name` line gives the picture its title, and `--need` may use a `GAIN` and a `FREQUENCY` line. Other text
there is skipped, even `2.4 GHz sector` or a bare `742215`. But **a line there that starts with two numbers is
refused** as a stray reading, even if it's a title such as `742215 1800 MHz` or `2,4 GHz`. A stray reading
that doesn't start with two, such as `60 -3dB`, is skipped with no warning. **A header that starts with a
cut's name,** such as `Vertical polarization`, is taken for a wrong heading and refused.

### Missing and repeated readings

Between readings, the pattern is filled in with a straight line in dB. But a step of over 90° that's at least
twice any other is left open as unmeasured, and the cut is then an **arc**. **The text doesn't say where an
arc is open, or list a side lobe at its end,** however strong that is.

A **hole** is a filled-in step that's wider than 10°, and more than four times the cut's median step. Of two
middle steps, the median is the wider. In the vertical cut, every filled-in step of over 90° is a hole too,
whatever the median. The open part of an arc is neither a hole nor a step. The text lists each hole, as in
`No readings from 280° to 0°: filled in`. The polar chart dashes the curve across it, and shades its sector
gray, which shows even where the curve is below the scale. **A narrower hole goes unnoticed,** and can hide a
whole beam.

Readings a whole turn apart, such as 0 and 360, are averaged. If one direction's differ by more than
3 dB, the text and the chart say so, for the cut's largest difference. No warning changes a finding,
the coverage or the exit code.

### MSI files

MSI (Planet) files are read too. They're known by the count in a heading, as in `HORIZONTAL 360`, and
their values are losses from the peak. **Both headings need a count, or neither:** a file with just one is
refused. A file that has losses is also refused if none of them, in either
cut, is 3 dB or less, since they're probably strengths. For strengths, remove the counts. That's the limit
of the check: strengths under a count are still read as losses, and so turned inside out, if none is
negative and one is 3 dB or less.

## Options

The program reads the file that you name, or standard input if you name none.

| Option | Meaning |
|-|-|
| `--height METERS` | This is the antenna's height above the ground. It goes with `--tilts`. |
| `--tilts A,B,…` | These are the tilts to compare, in degrees. Positive is downward. |
| `--range NEAR-FAR` | These are the distances to cover, in meters in front of the mast. It requires `--tilts`. |
| `--depth DB` | A rise or a dip smaller than this is a ripple, and so no lobe or gap. The default is 3. |
| `--scale DB` | A chart spans this many decibels from its rim to its center. The default is 40. |
| `--power DBM` | This is what feeds the antenna, from -200 to 200. It goes with `--need`, and requires `--range`. |
| `--need DBM` | This is the least usable signal, from -200 to 200. The next three options require it. |
| `--gain DBI` | This is the gain at the vertical cut's peak, from -200 to 200. The default is the file's. |
| `--frequency MHZ` | The frequency can be from 1 to 1,000,000. The default is the file's. |
| `--exponent N` | This is how fast the signal fades, from 2 (free space, the default) to 6. |
| `--text` | The findings are written as text instead of SVG. |
| `-o FILE` | The result is saved instead of printed. It won't replace a pattern file. |
| `--report` | The text is saved beside the picture. It requires `-o NAME.svg`, and doesn't go with `--text`. |

The program exits with 1 for a pattern that it can't use, 2 for a wrong option or a file that it can't read,
and 3 if it can't write the result.

Angles are shown in tenths of a degree, so a very narrow beam can run from "0° to 0°". Only a width
under a degree gets more places. Distances are worked out from the exact angles.

## What counts as covered

Only the vertical cut is tilted. **Terrain and the horizontal cut don't count:** the ground is level and clear,
and lies along the vertical cut's own bearing. The best tilt is the one that covers the most meters of the
range.

A vertical cut can be tilted if its main beam has at least one half-power edge. If the readings end
before the other, that edge is `not measured`, and nothing beyond the last reading is covered. A cut with
no half-power edge is refused for tilting, also with `--need`, and the exit code is 1.

### By half power

Unless you give `--need`, ground is covered wherever the vertical pattern toward it is above half power, in
whichever lobe. A dip inside a lobe counts as covered too, unless it's the whole depth below the peak. So **a
large `--depth` can raise the coverage:** `--depth 12` can count ground that's 11 dB down. The text doesn't
say so.

### By the signal

With `--power` and `--need`, ground is covered exactly where the signal that reaches it is at least the need,
whatever `--depth` and `--scale` are. If you add `--power 15 --need -95 --gain 17 --frequency 1800 --exponent 3`
to the first example, its last line becomes:

    Best tilt: 3°, which covers 100% of 150 to 600 m

The signal in dBm on ground that's D meters from the antenna, in a straight line, is

    power + gain + level + 27.55 - 20 log10(MHz) - 10 N log10(D)

The level is the tilted vertical cut's toward that ground. Filled-in readings count, and an unmeasured
direction has no signal. Of tilts that cover equally much, the best has the highest weakest signal, as it's
shown. In the text, each landing gains its signal, and these rows follow:

| Row | Meaning |
|-|-|
| `weakest` | This is the lowest signal in the measured part of the range, if there's any. |
| `too weak`, `unmeasured` | These list every uncovered stretch of the range, even a millimeter long, nearest first. The ends are shown rounded, so a short one can read `170 m to 170 m`. |
| `reach` | This is the farthest covered ground in front, if there's any, even beyond the range. Past 100 km it's `over 100 km`. Otherwise it says `at least` if any ground beyond it is unmeasured. |

The ground chart's curves then show dBm, on one scale for all rows, with a line at the need. They're
dashed across holes. The range's weak stretches are red, and a bar that ends past 100 km has an arrowhead.

### The gain and the frequency

Without its option, the gain or the frequency comes from a line before the file's first heading, in any
letter case: `GAIN 17 dBi`, `GAIN 15.35 dBd` (2.15 is added), `FREQUENCY 1800` or `FREQUENCY 1800 MHz`.
If there's none, the exit code is 2. If it's repeated, out of limits or in another form, it's 1. A line
that isn't needed is skipped.

In a file of strengths, a `GAIN` line is the gain at the vertical cut's peak, as `--gain` always is. **In an
MSI file it's for the antenna's own peak,** so the loss at the vertical cut's peak is taken off it, after
readings a turn apart are averaged. With `GAIN 17 dBi` and a smallest vertical loss of 10 dB, the text and
the picture show 7 dBi. A result under -200 dBi is out of limits.

## Saving the result

`-o` refuses to replace the input, or any other file that reads as a pattern, and exits with 2. **It doesn't
protect other measurements that can't be read as they are,** such as a file with a bad line, decimal commas or
one cut. Nor can it protect a file that's only a pattern after a filter, or one that the shell's `>` or `>>`
opens.

With `--report`, one run saves the picture and exactly what `--text` would print, and prints nothing.
The report's name is the picture's, with `.txt` in place of the final `.svg` in any letter case, so
`-o site.2.SVG --report` also saves `site.2.txt`.

**The report only replaces a file that's empty or begins as a report does:** with the line `Horizontal`, and
then one that starts with two spaces and `Main beam at` or `No lobes`. For any other file, the program exits
with 2 and names it. Notes that you add further down a report are replaced with it.

A run that exits with 1 or 2 writes neither file. With 3, the message names the file that couldn't be
written, and the other may already have been saved. **A run without `--report` leaves an old report alone,**
so it may no longer match the picture. Two runs at once with the same `-o` can leave one's picture beside
the other's report.

## What's proved, and what's tested

The compiler has checked what's proved for every possible input. What's only tested has been tried on
examples and on generated antennas.

The proofs start from each cut's levels, and end at what's found and planned. **Reading the file, and
drawing or wording the results, are only tested.** So is telling an arc from a full circle, which decides
what's unmeasured. The proofs don't rule out a crash.

These rules about the pattern are proved:
- A cut has each direction just once, and its strongest level is 0 dB. It has a main beam exactly when
  some level is at least the depth below that.
- No ripple is called a side lobe or a gap. Each side lobe stands the whole depth above the pattern on
  both sides, and each gap lies that far below it. Each has the level and direction of its own top or
  bottom, and none that stands out that much is missed.
- Round a circle, gaps and side lobes alternate, and none is listed twice, wherever zero falls.
- The main beam has an edge on a side exactly when the readings there fall to half power, and either go
  the whole depth down or are still at or below half power where the arc ends. Where the edge lies is
  only tested.
- Every hole is found, including every filled-in vertical step of over 90°, and nothing else is called one.
- Both cuts are judged by the same depth, and it's the vertical one that's tilted.

These rules about the ground are proved:
- A measured edge, a peak or a gap gets a distance exactly when it points below the horizon. An edge that
  wasn't measured never gets one. The upper edge never lands while the lower one is in the sky.
- Without `--need`, every direction that's above half power counts as covered, at a reading or between
  two. An unmeasured direction never does, and nor does one that's both 3 dB and the whole depth down.
  A tilt's covered ground comes from every covered direction that then points below the horizon, and from
  no other. Turning directions into meters is only tested.
- With `--need`, ground is covered exactly where it was found to be measured, and wasn't found to be too
  weak. Finding those two kinds of ground is only tested.
- With `--need`, every uncovered millimeter of the range is listed, with its cause, nearest first. No
  covered one is. The reach is where the covered ground in front ends. It's `over 100 km` exactly when
  some lies past that, and otherwise `at least` exactly when some ground beyond it is unmeasured.
- A tilt's coverage counts each covered millimeter of the range once. The percentage is rounded down, so
  100% means all of the range.
- No tilt covers more than the best one, and there's a best one whenever any covers something. With
  `--need`, none that covers as much has a higher weakest signal, in tenths. Finding and rounding that
  signal are only tested.

These rules about the charts' scales are proved:
- On a polar chart, every level is between the center and the rim, and one below the scale is at the center.
- On the ground chart, no level is under the ground, and one below the scale is on it. With `--need`, every
  signal is on the dBm scale, and one below it is at the bottom.

These rules about saving are proved:
- No result is printed or saved until the pattern has been read without an error, and the file that it
  goes to has been checked for a pattern. The check itself is only tested.
- The report only replaces an ordinary file if that was read, and found to be empty or to begin as a report
  does. That an earlier report is always accepted is only tested.
- A run that exits with 1 or 2 saves neither the picture nor the text.
- A result is only saved to the file that `-o` names and, with `--report`, to the report's file. That gets
  the text of the findings, unchanged. The report's name, and that `--text` prints the same, are only tested.

The rest is only tested:
- A slow search checks which of equal beams is the main one, its direction and half-power edges, the
  features' numbers, that an arc lists no feature twice, and whether a cut is an arc or a circle. It tries
  uneven arcs and circles that have equal peaks and flat tops.
- A walk along the ground under generated patterns checks which shallow dips count as covered, and the whole
  way from readings to meters.
- Tests check the distances, which edge is called the upper one when both land or one wasn't measured, and
  which of two tilts is chosen when their coverage and any weakest signals are equal.
- The signal, the weak and the measured ground, and the weakest place are compared with the formula, on a
  walk along the ground under generated patterns. Gaps a millionth of a degree wide have examples.
- To check that an MSI file's vertical loss comes off its `GAIN` line, the signal toward each reading of a
  generated file is compared with the file's own numbers.
- The warnings of holes, in the text and the picture, are compared with a slow model, on sparse cuts and on
  sweeps that have readings left out. Readings that differ have examples.
- Tests read the SVG back for generated antennas, and compare its curves, marks, bars, labels and highlight
  with the pattern and the plan. The layout and the wording have examples.
- Tests cover reading files and options, reporting an unreadable line, refusing strengths under a count or a
  count on only one heading, making levels relative to the peak, and recognizing a pattern file that `-o` or
  `--report` would replace.
- Tests check that reading the pattern, and checking a file for one, change no file.
- `--report`'s two files are compared with what two separate runs print, for generated antennas. Odd names,
  links and files that can't be written have examples.

`stet prove --thorough` checks the proofs, and `stet test --thorough --scripts` runs the tests. NOTES.md has
the rules that must always hold, and the finer ones that aren't given here.
