# Reviews

## 2027-01-09, at 1b1c183
I found one minor bug, and no wrong distance, coverage or signal, no panic and no slow run. The first
question for the owner matters more than the bug, since it loses measurements.

### What I tried
- The 24 examples and the ticket's 8 cases. All give the expected answer.
- About 8,400 generated antennas, some with options at their limits. For about 5,800, I compared the
  coverage, edges, weakest signal, uncovered stretches and reach with a separate model. They agreed, and
  every picture was well-formed XML. I looked at three pictures in a browser.
- `--report` with about 50 odd names, and with links, devices and two runs at once.
- Titles that resemble readings or headings, control characters in a name, a file cut short, a file
  given twice, and the program's own output piped back in.
- 360,000 readings a cut with 21 tilts, a link and `--report` (6 s), and 3,600 with 1,801 tilts (7 s).

### Bugs
The inputs below use these two cuts:

    H='horizontal\n0 0\n120 -10\n240 -10\n'
    V='vertical\n-10 -20\n0 0\n10 -15\n'

1. **Minor: a title that starts with a number gets the file refused.**
   - Input: `printf "2.4 GHz sector\n$H$V" | lobes --text`. `2027 range test` does the same.
   - Right answer: the findings, as with the title `Sector 2.4 GHz`. NOTES.md says that lines before the
     first heading are skipped, apart from a name, a gain, a frequency and readings. This is none of them.
   - What it did: exit 1, with `line 1: expected the heading "horizontal" or "vertical" before the readings`.

### For the owner to decide
These follow the stated rules, or are gaps that README.md or NOTES.md names. I saw each one. Worst first:

1. **`--report` replaces measurements that don't read as a pattern just as they are.** With decimal commas
   in north.txt, `tr , . < north.txt | lobes -o north.svg --report` exits with 0, and the report is now in
   place of the measurements. So it is for a UTF-16 file piped through `iconv`, a file with one cut that's
   joined to the other by `cat`, and a pattern with one bad line beside the north.msi that's being read.
   NOTES.md names the gap for a filter. But with `--report`, the user never names the file as an output,
   and patterns often end in `.txt`. Should it replace only a file that looks like an earlier report?
2. **A count on just one heading can turn the other cut inside out, with no warning.** In
   `HORIZONTAL 3`, `0 0`, `120 10`, `240 10`, `VERTICAL`, `-10 20`, `0 0`, `10 15`, `20 30`, the vertical
   losses are read as strengths. The main beam is put at 20°, and the real one at 0° is called a gap. A
   user could get there by deleting a count that was refused as wrong. Should such a file be refused?
3. **Strengths under a count are still turned inside out if one is from 0 to 3 dB,** as README.md says.
   `horizontal 4`, `0 17`, `90 5`, `180 2`, `270 5` gives a main beam at 180°, with no warning.
4. **A large `--depth` raises the coverage, and only the picture says so.** Take the vertical cut `-10 -20`,
   `2 0`, `4 -11`, `10 -11`, `12 -1`, `20 -30`, with `--height 30 --tilts 0 --range 150-800`. It covers 19.2%,
   but 100% with `--depth 12`, though most of that ground is 11 dB down. Should the text say so too?
5. **A hole of 10° or less can hide a whole main beam.** Without the example's vertical readings from -2°
   to 6°, the beam moves from 2° to -3°, and `--height 30 --tilts 3 --range 150-600` covers 97% in place of
   89.6%. There's no warning.
6. **The text doesn't say where an arc is open.** The example's horizontal cut gets a warning if it stops
   at 280°. If it stops at 260°, the text only says that the beam lacks an edge.
7. **Two runs at once with the same `-o` can leave one's picture beside the other's report.** That
   happened in 18 of 40 tries. Each file was whole.
