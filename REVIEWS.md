# Reviews

## 2027-01-09, at 1b1c183
I found one minor bug, and no wrong distance, coverage or signal, no panic and no slow run. The first
question for the owner matters more than the bug, since it loses measurements.

### What I tried
- The 24 examples and the ticket's 8 cases. All give the expected answer.
- About 8,400 generated antennas, some with options at their limits. For about 5,800, I compared the
  coverage, edges, weakest signal, uncovered stretches and reach with a separate model. They agreed, and
  every picture was well-formed XML. I looked at three pictures in a browser.
- `--report` with about 50 odd names, and with links, devices and two runs at once.
- Titles that resemble readings or headings, control characters in a name, a file cut short, a file
  given twice, and the program's own output piped back in.
- 360,000 readings a cut with 21 tilts, a link and `--report` (6 s), and 3,600 with 1,801 tilts (7 s).

### Bugs
The inputs below use these two cuts:

    H='horizontal\n0 0\n120 -10\n240 -10\n'
    V='vertical\n-10 -20\n0 0\n10 -15\n'

1. **Minor: a title that starts with a number gets the file refused.**
   - Input: `printf "2.4 GHz sector\n$H$V" | lobes --text`. `2027 range test` does the same.
   - Right answer: the findings, as with the title `Sector 2.4 GHz`. NOTES.md says that lines before the
     first heading are skipped, apart from a name, a gain, a frequency and readings. This is none of them.
   - What it did: exit 1, with `line 1: expected the heading "horizontal" or "vertical" before the readings`.

### For the owner to decide
These follow the stated rules, or are gaps that README.md or NOTES.md names. I saw each one. Worst first:

1. **`--report` replaces measurements that don't read as a pattern just as they are.** With decimal commas
   in north.txt, `tr , . < north.txt | lobes -o north.svg --report` exits with 0, and the report is now in
   place of the measurements. So it is for a UTF-16 file piped through `iconv`, a file with one cut that's
   joined to the other by `cat`, and a pattern with one bad line beside the north.msi that's being read.
   NOTES.md names the gap for a filter. But with `--report`, the user never names the file as an output,
   and patterns often end in `.txt`. Should it replace only a file that looks like an earlier report?
2. **A count on just one heading can turn the other cut inside out, with no warning.** In
   `HORIZONTAL 3`, `0 0`, `120 10`, `240 10`, `VERTICAL`, `-10 20`, `0 0`, `10 15`, `20 30`, the vertical
   losses are read as strengths. The main beam is put at 20°, and the real one at 0° is called a gap. A
   user could get there by deleting a count that was refused as wrong. Should such a file be refused?
3. **Strengths under a count are still turned inside out if one is from 0 to 3 dB,** as README.md says.
   `horizontal 4`, `0 17`, `90 5`, `180 2`, `270 5` gives a main beam at 180°, with no warning.
4. **A large `--depth` raises the coverage, and only the picture says so.** Take the vertical cut `-10 -20`,
   `2 0`, `4 -11`, `10 -11`, `12 -1`, `20 -30`, with `--height 30 --tilts 0 --range 150-800`. It covers 19.2%,
   but 100% with `--depth 12`, though most of that ground is 11 dB down. Should the text say so too?
5. **A hole of 10° or less can hide a whole main beam.** Without the example's vertical readings from -2°
   to 6°, the beam moves from 2° to -3°, and `--height 30 --tilts 3 --range 150-600` covers 97% in place of
   89.6%. There's no warning.
6. **The text doesn't say where an arc is open.** The example's horizontal cut gets a warning if it stops
   at 280°. If it stops at 260°, the text only says that the beam lacks an edge.
7. **Two runs at once with the same `-o` can leave one's picture beside the other's report.** That
   happened in 18 of 40 tries. Each file was whole.

## 2027-01-09, a second review, at fa37ee6
I looked where the first review didn't, and found no new bug. Its bug is still there. The first two
questions below matter most, since each reports full coverage that the file doesn't support.

### What I tried
- 6,000 generated antennas with uneven steps, arcs, flat tops and equal peaks. The main beam's direction,
  the side lobes, the gaps and the holes agreed with a separate model. So did the best tilt in the 1,823
  where several tilts covered the whole range.
- The same antennas shuffled, moved by whole turns, with another dB reference, as MSI files, and with the
  tilts reversed. No finding changed. Nor did the coverage when a cut was turned and tilted back.
- 300 pictures, measured in a browser for text that overlaps or is cut off. I looked at four pictures.
- 5,000 damaged files, other line endings and encodings, and markup in a name. Nothing panicked, and every
  picture was well-formed. A million header lines, or a sweep of 2,800 turns, took under a second.
- Odd spellings of the options' numbers, standard input that's closed, slow or partly read, a full output
  device, and a file size limit in the middle of a save. The earlier picture stayed whole.

### Bugs
None. There's one blemish: a long label for a main beam that points down the page can run over the "No room
for" line, as in 3 of the 300 pictures. With no ground chart, `Main: 180.5°, 135.5° wide` loses half its M.

### For the owner to decide
These follow the stated rules, and I saw each one. Worst first:

1. **An MSI file's vertical losses can be understated, so the signal is too strong, with no warning.** The
   file's gain is taken to be at the vertical cut's peak, even where the file puts that peak well under the
   antenna's. This twin-beam antenna's vertical cut runs between its beams, and is 10 dB down at best:

       printf 'GAIN 17 dBi\nFREQUENCY 1800\nHORIZONTAL 5\n0 10\n30 0\n120 25\n240 25\n330 0
       VERTICAL 4\n-10 30\n0 10\n10 25\n30 40\n' |
         lobes --text --height 30 --tilts 3 --range 150-600 --power 15 --need -95 --exponent 3

   It covers 100%, and reaches 830 m. With `--gain 7`, which is what the file gives for that cut, it covers
   47.5%, and reaches 364 m. Should the smallest vertical loss come off a `GAIN` line, or get a warning?
2. **One reading behind the antenna can make unmeasured ground count as covered, with no warning.** Take the
   vertical cut `-5 -20`, `0 0`, `5 -20`, with `--height 30 --tilts 3 --range 20-200 --power 15 --need -95
   --gain 17 --frequency 1800 --exponent 3`. The whole range is `unmeasured`. Add a front-to-back figure,
   `180 -25`, and it covers 100%. The two steps of 175° are filled in, and aren't holes, since the median
   step is one of them. Should a step of over 90° in a vertical cut always get a warning?
3. **A strong lobe at the end of an arc isn't mentioned in the text, or labeled.** Half a symmetric cut,
   `0 0`, `45 -6`, `90 -30`, `135 -20`, `180 -2`, lists only the gap at 90°, though the back is just 2 dB
   under the main beam. NOTES.md says that an arc's end is never a side lobe. Should it get a warning?
4. **A rerun without `--report` leaves the old report beside the new picture.** After `--tilts 3 -o north.svg
   --report` and then `--tilts 9 -o north.svg`, north.txt is still for 3°. That's the mismatch that the
   ticket wanted to avoid, but the ticket also says that nothing changes without the option.
5. **A header that starts with a cut's name gets the file refused,** as `Vertical polarization` and
   `Horizontal beamwidth 65` do (exit 1). It's taken for a wrong heading, and the message gives the line.
   Should it be skipped, like the title in the first review's bug?
