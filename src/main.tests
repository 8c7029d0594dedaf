// These tests run the real main on a simulated machine.
import server/scenarios { CommandResult, run_command }
import ./command/samples {
  antenna, counted_strengths, findings, half_counted, pattern_file, sector, sector_site,
}
import ./command/tool { refusal, with_tool }

test "the findings are printed, from a file or from standard input" with scenarios {
  with_tool(() => {
    expect run_command("in --text") == CommandResult { stdout: findings }
    expect run_command("--text", input: antenna) == CommandResult { stdout: findings }
  })
}

test "the depth decides what's a ripple" with scenarios {
  with_tool(() => {
    expect run_command("in --text --depth 1").stdout.contains("side lobe S2  180°  -38 dB")
    expect run_command("in --text --depth 31").stdout.contains("No lobes: even to within 30 dB")
    expect run_command("in --depth 0").exit_code == 2
  })
}

test "a 4 dB ripple on either side of either cut is only a lobe if the depth is at most 4 dB"
    with scenarios {
  arc = "-60 -40, -40 -16, -20 -20, 0 0, 20 -20, 40 -16, 60 -40"
  input = pattern_file(horizontal: arc, vertical: arc)
  (depth, lobes) = each(("3", 4), ("4", 4), ("4.000001", 0), ("6", 0))
  with_tool(() => {
    expect run_command("--text --depth {depth}", input: input).stdout.count("side lobe") == lobes
    expect run_command("--depth {depth}", input: input).stdout.count(", -16 dB</text>") == lobes
  })
}

const tilts = """

  Tilt 2° at a height of 30 m covers 61.8%
    lower edge    429 m
    main beam     859 m
    upper edge    at or above the horizon
    gap G1        141 m
    side lobe S1  74.3 m
    gap G2        1 m behind

  Tilt 4° at a height of 30 m covers 85.7%
    lower edge    285 m
    main beam     429 m
    upper edge    859 m
    gap G1        120 m
    side lobe S1  67.4 m
    gap G2        2.1 m behind

  Best tilt: 4°, which covers 85.7% of 200 to 800 m

  """

test "tilts are compared over a range" with scenarios {
  with_tool(() => {
    expect run_command("in --text --height 30 --tilts 2,4,2 --range 200-800")
      == CommandResult { stdout: findings + tilts }
    expect run_command("in --text --height 30 --tilts -9,-2 --range 200-800").stdout
      .ends_with("No tilt puts the half-power beam on 200 to 800 m\n")
    expect not run_command("in --text --height 30 --tilts 2,4").stdout.contains("covers")
    expect run_command("in --text --height 30 --tilts 2 --depth 50")
      == refusal(1, "the vertical cut has no half-power beam, so there's nothing to tilt")
  })
}

test "a site that makes no sense is refused" with scenarios {
  arguments = each(
    "--height 30",
    "--tilts 2",
    "--range 1-2",
    "--height 0 --tilts 2",
    "--height 30 --tilts 91",
    "--height 30 --tilts 2,,4",
    "--height 30 --tilts 2 --range 800-200",
    "--height 30 --tilts 2 --range 200-200",
    "--height 30 --tilts 2 --range 200",
  )
  with_tool(() => {
    result = run_command("in {arguments}")
    expect result.exit_code == 2 and result.stdout == ""
  })
}

test "the picture is SVG, with the antenna's name escaped and the scale that was asked for"
    with scenarios {
  with_tool(() => {
    picture = run_command("in --scale 25").stdout
    expect picture.starts_with("<svg xmlns=") and picture.ends_with("</svg>\n")
    expect picture.contains("<title>Test &lt;panel&gt; &amp; co</title>")
    expect picture.contains("down to -25 dB at the center")

    // The back lobe is at -20 dB, so it's a fifth of the way from the center to the rim.
    expect picture.contains("<polyline class='leader lobe' points='0,44 0,220 ")
  })
}

// Its back is 0.1 dB stronger than its front.
const omni =
  pattern_file(vertical: "-90 -30, -10 -12.1, 2 -0.1, 14 -12.1, 90 -30, 166 -12, 178 0, 190 -12")

const omni_report = """
  Horizontal
    No lobes: even to within 0 dB

  Vertical
    Main beam at 178°, half-power width 6° (175° to -179°)
    gap G1        -90°   -30 dB
    side lobe S1    2°  -0.1 dB
    gap G2         90°   -30 dB

  Tilt 0° at a height of 35 m covers 95.9%
    lower edge    400 m behind
    main beam     1,002 m behind
    upper edge    at or above the horizon
    side lobe S1  1,002 m
    gap G2        0 m

  Tilt 2° at a height of 35 m covers 56.4%
    lower edge    668 m behind
    main beam     at or above the horizon
    upper edge    at or above the horizon
    side lobe S1  501 m
    gap G2        1.2 m behind

  Tilt 4° at a height of 35 m covers 12.8%
    lower edge    2,005 m behind
    main beam     at or above the horizon
    upper edge    at or above the horizon
    side lobe S1  333 m
    gap G2        2.4 m behind

  Best tilt: 0°, which covers 95.9% of 300 to 3,000 m

  """

test "an omni whose main beam is at the back covers the ground in front" with scenarios {
  with_tool(() => {
    expect run_command("--text --height 35 --tilts 0,2,4 --range 300-3000", input: omni)
      == CommandResult { stdout: omni_report }
  })
}

// The lines of a report that give coverage.
fn coverage_of(input: Str, site: Str) -> List<Text> {
  report = run_command("--text {site}", input: input).stdout
  report.lines()
    .filter(line => line.contains("covers") or line.starts_with("No tilt"))
    .map(line => "{line}")
}

test "the same omni covers much the same when its front is the stronger" with scenarios {
  swapped =
    pattern_file(vertical: "-90 -30, -10 -12, 2 0, 14 -12, 90 -30, 166 -12.1, 178 -0.1, 190 -12.1")
  with_tool(() => {
    expect coverage_of(swapped, "--height 35 --tilts 0,2,4 --range 300-3000") == [
      "Tilt 0° at a height of 35 m covers 96.2%",
      "Tilt 2° at a height of 35 m covers 63.1%",
      "Tilt 4° at a height of 35 m covers 13.6%",
      "Best tilt: 0°, which covers 96.2% of 300 to 3,000 m",
    ]
  })
}

test "of tilts that cover it all, the best aims the omni's front at the range" with scenarios {
  with_tool(() => {
    expect coverage_of(omni, "--height 35 --tilts 0,1,2,3 --range 500-600") == [
      "Tilt 0° at a height of 35 m covers 100%",
      "Tilt 1° at a height of 35 m covers 100%",
      "Tilt 2° at a height of 35 m covers 100%",
      "Tilt 3° at a height of 35 m covers 100%",
      "Best tilt: 2°, which covers 100% of 500 to 600 m",
    ]
  })
}

test "a lobe that only reaches half power covers nothing" with scenarios {
  weak_front =
    pattern_file(vertical: "-90 -30, -10 -15, 2 -3, 14 -15, 90 -30, 166 -12, 178 0, 190 -12")
  with_tool(() => {
    expect coverage_of(weak_front, "--height 35 --tilts 0,2 --range 300-3000") == [
      "Tilt 0° at a height of 35 m covers 0%",
      "Tilt 2° at a height of 35 m covers 0%",
      "No tilt puts the half-power beam on 300 to 3,000 m",
    ]
  })
}

test "a strong side lobe adds to the main beam's coverage" with scenarios {
  input = pattern_file(vertical: "-10 -30, -4 -12, 0 0, 4 -12, 8 -1, 12 -12, 40 -30")
  with_tool(() => {
    expect coverage_of(input, "--height 30 --tilts 0,2,4 --range 130-500") == [
      "Tilt 0° at a height of 30 m covers 10.7%",
      "Tilt 2° at a height of 30 m covers 6.8%",
      "Tilt 4° at a height of 30 m covers 47.2%",
      "Best tilt: 4°, which covers 47.2% of 130 to 500 m",
    ]
    expect run_command("--text", input: input).stdout
      .contains("(-1° to 1°)\n  No readings from 12° to 40°: filled in\n  gap G1 ")
  })
}

test "a dip in a side lobe only breaks its coverage if it's the whole depth down" with scenarios {
  input = pattern_file(vertical: "-10 -30, -4 -12, 0 0, 4 -20, 8 -1, 10 -5, 12 -2, 16 -20, 40 -30")
  (depth, share) = each((3, "23.6%"), (5, "23.6%"), (6, "43.4%"))
  with_tool(() => {
    expect coverage_of(input, "--height 30 --tilts 0 --range 100-300 --depth {depth}") == [
      "Tilt 0° at a height of 30 m covers {share}",
      "Best tilt: 0°, which covers {share} of 100 to 300 m",
    ]
    expect run_command("--text --depth {depth}", input: input).stdout
      .contains("(-1° to 0.6°)\n  No readings from 16° to 40°: filled in\n  gap G1 ")
  })
}

test "a strong end of an arc covers ground as far as it was measured" with scenarios {
  input = pattern_file(vertical: "-10 -30, -4 -12, 0 0, 4 -12, 10 -7, 20 -2")
  with_tool(() => {
    expect coverage_of(input, "--height 30 --tilts 0,5 --range 50-150") == [
      "Tilt 0° at a height of 30 m covers 9.9%",
      "Tilt 5° at a height of 30 m covers 6.3%",
      "Best tilt: 0°, which covers 9.9% of 50 to 150 m",
    ]
  })
}

test "the picture's caption says what the bars mean at the depth that was asked for"
    with scenarios {
  (depth, dips) = each((3, ""), (6, ", and across dips that stay above -6 dB"))
  with_tool(() => {
    expect run_command("in --height 30 --tilts 2 --depth {depth}").stdout
      .contains(">The bars are covered ground: where any lobe is above half power{dips}. ")
  })
}

test "the edges change names when a tilt turns the beam past straight down" with scenarios {
  // The edges are at -10 and 170 degrees, so this tilt puts them at 10 and 190.
  wide = pattern_file(vertical: "-60 -20, -10 -3, 40 -1, 80 0, 120 -1, 170 -3, 220 -20, 270 -30")
  with_tool(() => {
    expect run_command("--text --height 30 --tilts 20", input: wide).stdout.ends_with("""
      Tilt 20° at a height of 30 m
        lower edge  170 m
        main beam   5.3 m behind
        upper edge  at or above the horizon

      """)
  })
}

test "a cut that stops at 280 degrees is filled in, and the text and the picture say so"
    with scenarios {
  losses = [0, 0, 1, 3, 5, 7, 10, 14, 18, 23] + List.filled(17, 25) + [23, 18]
  stopped: List<Text> = List.filled_by(losses.size, at => "{10 * at} {-losses[at]}")
  input = pattern_file(horizontal: stopped.join(", "))
  with_tool(() => {
    expect run_command("--text", input: input) == CommandResult {
      stdout: """
        Horizontal
          Main beam at 5°, half-power width 43.3° (346.7° to 30°)
          No readings from 280° to 0°: filled in
          gap G1  180°  -25 dB

        Vertical
          No lobes: even to within 0 dB
          No readings from -120° to 0°: filled in
          No readings from 0° to 120°: filled in
          No readings from 120° to -120°: filled in

        """,
    }

    picture = run_command("", input: input).stdout
    expect picture.split_text(">Vertical<").map(panel => panel.count("'curve dashed'")) == [1, 3]
  })
}

test "a vertical cut's holes are listed from the most negative, and still cover ground"
    with scenarios {
  front = "-30 -1, -25 -4, -20 -10, -15 -20, -10 -12, -5 -5, 0 0, 5 -5, 10 -12, 15 -20, 20 -10, 25 -4, 30 -1"
  back = "150 -1, 155 -4, 160 -10, 165 -20, 170 -12, 175 -5, 180 0, "
    + "185 -5, 190 -12, 195 -20, 200 -10, 205 -4, 210 -1"
  input = pattern_file(vertical: "{front}, {back}")
  with_tool(() => {
    expect run_command("--text --height 30 --tilts 0 --range 0-40", input: input) == CommandResult {
      stdout: """
        Horizontal
          No lobes: even to within 0 dB

        Vertical
          Main beam at 0°, half-power width 6° (-3° to 3°)
          No readings from -150° to -30°: filled in
          No readings from 30° to 150°: filled in
          gap G1          15°  -20 dB
          side lobe S1    90°   -1 dB
          gap G2         165°  -20 dB
          side lobe S2   180°    0 dB
          gap G3        -165°  -20 dB
          side lobe S3   -90°   -1 dB
          gap G4         -15°  -20 dB

        Tilt 0° at a height of 30 m covers 100%
          lower edge    572 m
          main beam     at or above the horizon
          upper edge    at or above the horizon
          gap G1        112 m
          side lobe S1  0 m
          gap G2        112 m behind

        Best tilt: 0°, which covers 100% of 0 to 40 m

        """,
    }
  })
}

test "a step of just 10 degrees, or just four times the median, is no hole" with scenarios {
  input = pattern_file(
    horizontal: "0 -20, 3 -6, 6 0, 9 -6, 12 -10, 24 -15, 27 -20, 40 -30",
    vertical: "-4 -20, -3 -12, -2 -6, -1 -2, 0 0, 1 -5, 11 -20, 22 -30",
  )
  with_tool(() => {
    expect run_command("--text", input: input) == CommandResult {
      stdout: """
        Horizontal
          Main beam at 6°, half-power width 3° (4.5° to 7.5°)
          No readings from 27° to 40°: filled in

        Vertical
          Main beam at 0°, half-power width 1.8° (-1.2° to 0.6°)
          No readings from 11° to 22°: filled in

        """,
    }
  })
}

test "one reading behind the antenna doesn't fill in the ground without a warning" with scenarios {
  input = pattern_file(horizontal: "0 0, 120 -10, 240 -10", vertical: "-5 -20, 0 0, 5 -20, 180 -25")
  options = "--height 30 --tilts 3 --range 20-200 "
    + "--power 15 --need -95 --exponent 3 --gain 17 --frequency 1800"
  with_tool(() => {
    expect run_command("--text {options}", input: input) == CommandResult {
      stdout: """
        Horizontal
          Main beam at 0°, half-power width 72° (324° to 36°)
          gap G1  180°  -10 dB

        Vertical
          Main beam at 0°, half-power width 1.5° (-0.8° to 0.8°)
          No readings from 5° to 180°: filled in
          No readings from 180° to -5°: filled in
          gap G1  180°  -25 dB

        Signal from 15 dBm and 17 dBi at 1800 MHz, exponent 3, needing -95 dBm

        Tilt 3° at a height of 30 m covers 100%
          lower edge  458 m, -88.4 dBm
          main beam   572 m, -88.3 dBm
          upper edge  764 m, -95.1 dBm
          weakest     200 m, -94.7 dBm
          reach       762 m

        Best tilt: 3°, which covers 100% of 20 to 200 m

        """,
    }

    picture = run_command(options, input: input).stdout
    expect picture.count("class='curve dashed'") == 2 and picture.count("class='hole'") == 2
    expect picture.contains("class='profile dashed'")
  })
}

test "a title may start with a number, but a stray reading is refused" with scenarios {
  cuts = pattern_file(horizontal: "0 0, 120 -10, 240 -10", vertical: "-10 -20, 0 0, 10 -15")
  with_tool(() => {
    expect run_command("--text", input: "2.4 GHz sector\n2027 range test\n742215\n{cuts}")
      == CommandResult {
        stdout: """
          Horizontal
            Main beam at 0°, half-power width 72° (324° to 36°)
            gap G1  180°  -10 dB

          Vertical
            Main beam at 0°, half-power width 3.5° (-1.5° to 2°)

          """,
      }

    expect run_command("--text", input: "2.4 GHz sector\n60 -3 dB\n{cuts}") == refusal(
      1,
      "line 2: expected the heading \"horizontal\" or \"vertical\" before the readings",
    )
  })
}

test "strengths under a count are refused, and not turned inside out" with scenarios {
  with_tool(() => {
    expect run_command("--text", input: counted_strengths) == refusal(
      1,
      "line 1: a heading with a count is followed by losses, but none is 3 dB or less; "
        + "for strengths, remove the count",
    )
  })
}

test "a count on only one heading is refused" with scenarios {
  with_tool(() => {
    expect run_command("--text", input: half_counted)
      == refusal(1, "line 5: only the other heading has a count; both need a count, or neither")
  })
}

test "one loss of 3 dB, in either cut, is enough" with scenarios {
  input = pattern_file(
    horizontal: "0 12, 90 27, 180 37, 270 27",
    vertical: "0 3, 90 33, 180 28, 270 33",
    headings: ("horizontal 4", "vertical 4"),
  )
  with_tool(() => {
    expect run_command("--text", input: input) == CommandResult {
      stdout: """
        Horizontal
          Main beam at 0°, half-power width 36° (342° to 18°)
          gap G1  180°  -25 dB

        Vertical
          Main beam at 0°, half-power width 18° (-9° to 9°)
          gap G1         90°  -30 dB
          side lobe S1  180°  -25 dB
          gap G2        -90°  -30 dB

        """,
    }
  })
}

test "readings a turn apart are averaged, with a warning if they differ by over 3 dB"
    with scenarios {
  input = pattern_file(
    horizontal: "0 0, 90 -10, 180 -20, 270 -12, 360 -8",
    vertical: "-180 -20, -90 -30, 0 0, 90 -30, 180 -23",
  )
  with_tool(() => {
    expect run_command("--text", input: input) == CommandResult {
      stdout: """
        Horizontal
          Main beam at 0°, half-power width 78.8° (326.2° to 45°)
          Readings at 0° differ by 8 dB: averaged
          gap G1  180°  -16 dB

        Vertical
          Main beam at 0°, half-power width 18° (-9° to 9°)
          gap G1         90°    -30 dB
          side lobe S1  180°  -21.5 dB
          gap G2        -90°    -30 dB

        """,
    }
  })
}

test "a cut is warned of its largest difference, at the smallest angle as written, after its holes"
    with scenarios {
  (last, horizontal, vertical) = each(
    ("350 -5", "10° differ by 5 dB", "-10° differ by 5 dB"),
    ("350 -4.99", "10° differ by 5 dB", "10° differ by 5 dB"),
    ("350 -6.26", "350° differ by 6.3 dB", "-10° differ by 6.3 dB"),
  )
  cut = "-10 0, -5 0, 0 0, 5 0, 10 0, 40 0, 360 -4, 370 -5, {last}"
  input = pattern_file(horizontal: cut, vertical: cut)
  hole = "  No readings from 10° to 40°: filled in"
  with_tool(() => {
    report = run_command("--text", input: input).stdout
    panels = run_command("", input: input).stdout.split_text(">Vertical<").map(panel => "{panel}")
    for at, section in report.split_text("\n\n").list() {
      warning = "Readings at {[horizontal, vertical][at]}: averaged"
      expect section.lines()[2..4] == [hole, "  {warning}"]
      expect section.count("Readings at") == 1
      expect panels[at].count("Readings at") == 1 and panels[at].contains(">{warning}<")
    }

    expect report.count("Readings at") == 2
  })
}

test "a cut that starts at the horizon is tilted, and its upper edge isn't measured"
    with scenarios {
  input = pattern_file(vertical: "0 0, 5 -1, 10 -6, 20 -25, 30 -12, 60 -30, 90 -40")
  with_tool(() => {
    expect run_command("--text --height 30 --tilts 0,2,5 --range 150-600", input: input)
      == CommandResult {
        stdout: """
          Horizontal
            No lobes: even to within 0 dB

          Vertical
            Main beam at 0°, without a half-power edge on both sides
            gap G1        20°  -25 dB
            side lobe S1  30°  -12 dB

          Tilt 0° at a height of 30 m covers 79%
            lower edge    244 m
            main beam     at or above the horizon
            upper edge    not measured
            gap G1        82.4 m
            side lobe S1  52 m

          Tilt 2° at a height of 30 m covers 91.2%
            lower edge    189 m
            main beam     859 m
            upper edge    not measured
            gap G1        74.3 m
            side lobe S1  48 m

          Tilt 5° at a height of 30 m covers 42.8%
            lower edge    141 m
            main beam     343 m
            upper edge    not measured
            gap G1        64.3 m
            side lobe S1  42.8 m

          Best tilt: 2°, which covers 91.2% of 150 to 600 m

          """,
      }
  })
}

test "a cut that ends inside its beam covers no ground beyond its last reading" with scenarios {
  input = pattern_file(vertical: "-12 -20, -8 -6, 0 0, 3 -1")
  with_tool(() => {
    expect run_command("--text --height 30 --tilts 0,8 --range 150-600", input: input)
      == CommandResult {
        stdout: """
          Horizontal
            No lobes: even to within 0 dB

          Vertical
            Main beam at 0°, without a half-power edge on both sides

          Tilt 0° at a height of 30 m covers 6.1%
            lower edge  not measured
            main beam   at or above the horizon
            upper edge  at or above the horizon

          Tilt 8° at a height of 30 m covers 61%
            lower edge  not measured
            main beam   213 m
            upper edge  429 m

          Best tilt: 8°, which covers 61% of 150 to 600 m

          """,
      }
  })
}

test "a beam with neither edge isn't tilted" with scenarios {
  input = pattern_file(vertical: "-5 -2, 0 0, 5 -2")
  with_tool(() => {
    expect run_command("--text --height 30 --tilts 2 --depth 2", input: input)
      == refusal(1, "the vertical cut has no half-power beam, so there's nothing to tilt")
  })
}

test "a cut with no half-power edge isn't tilted with --need either" with scenarios {
  site = "--height 35 --range 100-800 --tilts 0,2"
  link = "--power 15 --need -100 --gain 17.5 --frequency 1800"
  input = pattern_file(vertical: "-10 -1, 0 0, 10 -1, 30 -2")
  with_tool(() => {
    expect run_command("--text {site} {link} --depth {each(1, 3)}", input: input)
      == refusal(1, "the vertical cut has no half-power beam, so there's nothing to tilt")
  })
}

test "each row that has a distance gains its signal, in front or behind" with scenarios {
  link = "--power 15.25 --need -100.125 --gain 17.5 --frequency 1800.5 --exponent 2.75"
  with_tool(() => {
    report = run_command("--text {sector_site} {link}", input: omni).stdout
    expect report.contains(
      "dB\n\nSignal from 15.25 dBm and 17.5 dBi at 1800.5 MHz, exponent 2.75, "
        + "needing -100.125 dBm\n\nTilt 0°"
    )
    expect report.contains("""
        lower edge    400 m behind, -79.4 dBm
        main beam     1,002 m behind, -87.3 dBm
        upper edge    at or above the horizon
        side lobe S1  1,002 m, -87.4 dBm
        gap G2        0 m, -77.3 dBm
      """)
  })
}

test "a link that makes no sense is refused, and the message names the option" with scenarios {
  (arguments, option) = each(
    ("--range 1-2 --power 15", "--need"),
    ("--range 1-2 --need -90", "--power"),
    ("--power 15 --need -90 --gain 1 --frequency 1", "--range"),
    ("--range 1-2 --gain 1", "--gain"),
    ("--range 1-2 --frequency 1", "--frequency"),
    ("--range 1-2 --exponent 2", "--exponent"),
    ("--range 1-2 --power 15 --need -90 --frequency 1", "--gain"),
    ("--range 1-2 --power 15 --need -90 --gain 1", "--frequency"),
  )
  with_tool(() => {
    result = run_command("in --height 30 --tilts 2 {arguments}")
    expect result.exit_code == 2 and result.stdout == "" and result.stderr.contains(option)
  })
}

test "a link's numbers are accepted up to their limits, and no further" with scenarios {
  (option, inside, outside) = each(
    ("--power", "200", "200.000001"),
    ("--power", "-200", "-200.000001"),
    ("--need", "200", "200.000001"),
    ("--need", "-200", "-200.000001"),
    ("--gain", "200", "200.000001"),
    ("--gain", "-200", "-200.000001"),
    ("--frequency", "1", "0.999999"),
    ("--frequency", "1000000", "1000000.000001"),
    ("--exponent", "2", "1.999999"),
    ("--exponent", "6", "6.000001"),
  )
  command = "in --text {sector_site} --power 15 --need -90 --gain 1 --frequency 900 {option}"
  with_tool(() => {
    expect run_command("{command} {inside}").exit_code == 0
    result = run_command("{command} {outside}")
    expect result.exit_code == 2 and result.stdout == "" and result.stderr.contains(option)
  })
}

test "the gain and the frequency come from the file, unless their options are given"
    with scenarios {
  (header, options) = each(
    ("FREQUENCY 1800, Gain 15.35 dBd", ""),
    ("FREQUENCY 1800 MHz, GAIN 3, GAIN 4 dBi", "--gain 17.5"),
    ("FREQUENCY 1710-1880, GAIN 17.5 dBi", "--frequency 1800"),
  )
  with_tool(() => {
    command = "--text {sector_site} --power 15 --need -100 {options}"
    expect run_command(command, input: pattern_file(header: header, vertical: sector)).stdout
      .contains("\nSignal from 15 dBm and 17.5 dBi at 1800 MHz, exponent 2, needing -100 dBm\n")
  })
}

test "a line that's needed has to be there once, and be readable" with scenarios {
  (header, exit_code, message) = each(
    ("GAIN 17 dBi", 2, "--need requires --frequency, or a FREQUENCY line before the first heading"),
    (
      "FREQUENCY 1800, GAIN 15.35",
      1,
      "line 2: expected a gain from -200 to 200 dBi with its unit, as in GAIN 17 dBi or GAIN 15.35 dBd; correct it, or use --gain",
    ),
    (
      "FREQUENCY 900, GAIN 1 dBi, FREQUENCY 1800",
      1,
      "line 3: the frequency has already been given; remove one, or use --frequency",
    ),
  )
  input = pattern_file(header: header, vertical: sector)
  with_tool(() => {
    expect run_command("--text {sector_site} --power 15 --need -100", input: input)
      == refusal(u8(exit_code), message)
    expect run_command("--text {sector_site}", input: input)
      == run_command("--text {sector_site}", input: pattern_file(vertical: sector))
  })
}

// Its vertical cut runs between its beams, and is 10 dB down at best.
const twin_beam = pattern_file(
  header: "FREQUENCY 1800",
  horizontal: "0 10, 30 0, 120 25, 240 25, 330 0",
  vertical: "-10 30, 0 10, 10 25, 30 40",
  headings: ("HORIZONTAL 5", "VERTICAL 4"),
)

const twin_site = "--height 30 --tilts 3 --range 150-600"
const twin_link = "--power 15 --need -95 --exponent 3"

test "an MSI file's gain is lowered by the loss at its vertical cut's peak" with scenarios {
  input = "GAIN 17 dBi\n{twin_beam}"
  summary = "Signal from 15 dBm and 7 dBi at 1800 MHz, exponent 3, needing -95 dBm"
  report = """
    {summary}

    Tilt 3° at a height of 30 m covers 47.5%
      lower edge  343 m, -94.7 dBm
      main beam   572 m, -98.3 dBm
      upper edge  1,146 m, -110.3 dBm
      weakest     600 m, -99.2 dBm
      too weak    364 m to 600 m
      reach       364 m

    Best tilt: 3°, which covers 47.5% of 150 to 600 m

    """
  with_tool(() => {
    expect_signal_report(input, twin_site, twin_link, report)
    expect run_command("{twin_site} {twin_link}", input: input).stdout.contains(">{summary}<")
  })
}

test "--gain is at the vertical cut's peak, even in an MSI file" with scenarios {
  report = """
    Signal from 15 dBm and 12 dBi at 1800 MHz, exponent 3, needing -95 dBm

    Tilt 3° at a height of 30 m covers 100%
      lower edge  343 m, -89.7 dBm
      main beam   572 m, -93.3 dBm
      upper edge  1,146 m, -105.3 dBm
      weakest     600 m, -94.2 dBm
      reach       627 m

    Best tilt: 3°, which covers 100% of 150 to 600 m

    """
  with_tool(() => {
    expect_signal_report("GAIN 17 dBi\n{twin_beam}", twin_site, "{twin_link} --gain 12", report)
  })
}

test "a GAIN line has to be within its limits both before and after the loss" with scenarios {
  (inside, shown, outside) = each(
    ("-190 dBi", "-200 dBi", "-190.000001 dBi"),
    ("-192.15 dBd", "-200 dBi", "-192.150001 dBd"),
    ("200 dBi", "190 dBi", "200.000001 dBi"),
  )
  command = "--text {twin_site} {twin_link}"
  with_tool(() => {
    expect run_command(command, input: "GAIN {inside}\n{twin_beam}").stdout
      .contains(" and {shown} at ")
    expect run_command(command, input: "GAIN {outside}\n{twin_beam}") == refusal(
      1,
      "line 1: expected a gain from -200 to 200 dBi with its unit, "
        + "as in GAIN 17 dBi or GAIN 15.35 dBd; correct it, or use --gain",
    )
  })
}

type Loss = Int where 0 <= it <= 60

// One direction's loss, and maybe another that was measured a turn later.
data Losses { first: Loss, again: Loss? }

fn Losses.average(self) -> F64 { F64(@first + (@again else @first)) / 2.0 }

// The losses are 45 degrees apart, from the horizon in front to the one behind.
test "a GAIN line's signal is lowered by the whole loss that's given for each direction" (
  losses: [Losses; 5],
  is_msi: Bool,
) with scenarios {
  var readings: List<(Int, Int)> = [(225, 99), (315, 99)]
  for at, each_way in losses {
    readings.push((45 * at, each_way.first))
    if each_way.again is some(loss) { readings.push((45 * at - 360, loss)) }
  }

  lines = readings.map(((angle, loss)) => "{angle} {if is_msi { loss } else { -loss }}")
  (stated, dbi) = each(("17 dBi", 17.0), ("-5.15 dBd", -3.0))
  counts = if is_msi { ("3", "{readings.size}"[..]) } else { ("", "") }
  input = pattern_file(
    header: "GAIN {stated}",
    vertical: lines.join(", "),
    headings: ("horizontal {counts.0}", "vertical {counts.1}"),
  )

  // Strengths have no reference, so there the gain is at the strongest.
  averages = losses.map(each_way => each_way.average())
  reference = if is_msi { 0.0 } else { averages.sorted_by(loss => loss)[0] }

  // Each tilt turns one direction straight down, where 0 dBi gives -132 dBm.
  site = "--height 100000 --tilts 90,45,0,-45,-90 --range 0-0.001"
  link = "--power 0.45 --frequency 1000 --need -100"
  with_tool(() => {
    report = run_command("--text {site} {link}", input: input).stdout
    rows = report.lines().filter(line => line.starts_with("  weakest"))
    expect rows.size == 5
    for at, row in rows {
      expect row.ends_with(", {dbi - (averages[at] - reference) - 132.0} dBm")
    }
  })
}

test "a tilt that half power passes over can leave the least dead ground" with scenarios {
  site = "--height 35 --tilts 0,2,6 --range 100-800"
  link = "--power 15 --gain 17.5 --frequency 1800 --exponent 3"
  input = pattern_file(vertical: sector)
  with_tool(() => {
    expect coverage_of(input, site).last()?.starts_with("Best tilt: 0°") == true
    expect coverage_of(input, "{site} {link} --need -100 {each("", "--depth 20 --scale 1")}") == [
      "Tilt 0° at a height of 35 m covers 97.3%",
      "Tilt 2° at a height of 35 m covers 99.1%",
      "Tilt 6° at a height of 35 m covers 46.6%",
      "Best tilt: 2°, which covers 99.1% of 100 to 800 m",
    ]
    expect coverage_of(input, "{site} {link} --need -50.25").last()
      == "No tilt gives -50.25 dBm on 100 to 800 m"
  })
}

// The cuts' own findings come first, as they do without a link.
fn expect_signal_report(input: Str, site: Str, link: Str, report: Str) {
  cuts = run_command("--text {site}", input: input).stdout.cut_text("Tilt ").0
  expect run_command("--text {site} {link}", input: input)
    == CommandResult { stdout: "{cuts}{report}" }
}

test "each tilt lists its weakest signal, its weak stretches and its reach" with scenarios {
  input = pattern_file(vertical: sector)
  site = "--height 35 --tilts 0,2,6 --range 100-800"
  link = "--power 15 --need -100 --gain 17.5 --frequency 1800 --exponent 3"
  report = """
    Signal from 15 dBm and 17.5 dBi at 1800 MHz, exponent 3, needing -100 dBm

    Tilt 0° at a height of 35 m covers 97.3%
      lower edge    294 m, -82.2 dBm
      main beam     501 m, -86.1 dBm
      upper edge    1,671 m, -104.7 dBm
      gap G1        180 m, -104 dBm
      side lobe S1  140 m, -82.9 dBm
      weakest       180 m, -104 dBm
      too weak      171 m to 190 m
      reach         1,253 m

    Tilt 2° at a height of 35 m covers 99.1%
      lower edge    226 m, -78.8 dBm
      main beam     333 m, -80.8 dBm
      upper edge    626 m, -92 dBm
      gap G1        152 m, -101.8 dBm
      side lobe S1  122 m, -81.2 dBm
      weakest       152 m, -101.8 dBm
      too weak      149 m to 155 m
      reach         944 m

    Tilt 6° at a height of 35 m covers 46.6%
      lower edge    154 m, -74 dBm
      main beam     198 m, -74.2 dBm
      upper edge    277 m, -81.4 dBm
      gap G1        114 m, -98.4 dBm
      side lobe S1  96.2 m, -78.4 dBm
      gap G2        668 m, -118.8 dBm
      weakest       800 m, -120.2 dBm
      too weak      426 m to 800 m
      reach         426 m

    Best tilt: 2°, which covers 99.1% of 100 to 800 m

    """
  with_tool(() => expect_signal_report(input, site, link, report))
}

test "a ripple that's no gap still leaves weak ground" with scenarios {
  input = pattern_file(
    header: "frequency 900 MHz, gain 12 dBi",
    vertical: "-10 -20, 0 -2, 2 0, 4 -0.5, 4.2 -2.5, 4.4 -0.5, 10 -2, 20 -20, 30 -25",
  )
  site = "--height 30 --tilts 0 --range 150-450 --depth 6 --scale 1"
  link = "--power 10 --need -90 --exponent 3"
  report = """
    Signal from 10 dBm and 12 dBi at 900 MHz, exponent 3, needing -90 dBm

    Tilt 0° at a height of 30 m covers 97%
      lower edge  161 m, -79 dBm
      main beam   859 m, -97.6 dBm
      upper edge  at or above the horizon
      weakest     409 m, -90.4 dBm
      too weak    406 m to 414 m
      reach       465 m

    Best tilt: 0°, which covers 97% of 150 to 450 m

    """
  with_tool(() => expect_signal_report(input, site, link, report))
}

test "unmeasured ground is listed, and makes the reach a minimum" with scenarios {
  input = pattern_file(vertical: "0 0, 5 -1, 10 -6, 20 -25, 30 -12")
  site = "--height 30 --tilts 0,5 --range 20-600"
  link = "--power 15 --need -96 --gain 15 --frequency 2600 --exponent 3"
  report = """
    Signal from 15 dBm and 15 dBi at 2600 MHz, exponent 3, needing -96 dBm

    Tilt 0° at a height of 30 m covers 94.4%
      lower edge  244 m, -85.5 dBm
      main beam   at or above the horizon
      upper edge  not measured
      gap G1      82.4 m, -94 dBm
      weakest     600 m, -94.7 dBm
      unmeasured  20 m to 52 m
      reach       667 m

    Tilt 5° at a height of 30 m covers 51.7%
      lower edge  141 m, -78.5 dBm
      main beam   343 m, -86.9 dBm
      upper edge  not measured
      gap G1      64.3 m, -91.3 dBm
      weakest     64.3 m, -91.3 dBm
      unmeasured  20 m to 42.8 m
      unmeasured  343 m to 600 m
      reach       at least 343 m

    Best tilt: 0°, which covers 94.4% of 20 to 600 m

    """
  with_tool(() => expect_signal_report(input, site, link, report))
}

test "a strong link reaches over 100 km, and lines that aren't needed are skipped" with scenarios {
  input = pattern_file(
    header: "FREQUENCY 1710-1880, GAIN 17",
    vertical: "-30 -30, 0 0, 30 -30, 60 -35, 90 -40",
  )
  site = "--height 30 --tilts 0 --range 50-1000"
  link = "--power 43 --need -100 --gain 17 --frequency 1800"
  report = """
    Signal from 43 dBm and 17 dBi at 1800 MHz, exponent 2, needing -100 dBm

    Tilt 0° at a height of 30 m covers 100%
      lower edge  572 m, -35.7 dBm
      main beam   at or above the horizon
      upper edge  at or above the horizon
      weakest     52 m, -43.1 dBm
      reach       over 100 km

    Best tilt: 0°, which covers 100% of 50 to 1,000 m

    """
  with_tool(() => expect_signal_report(input, site, link, report))
}

test "a link that covers none of the range has no best tilt" with scenarios {
  input = pattern_file(
    header: "GAIN 3 dBi, FREQUENCY 433",
    vertical: "-30 -30, 0 0, 30 -30, 60 -35, 90 -40",
  )
  site = "--height 30 --tilts 0,-3 --range 600-1000"
  link = "--power 0 --need -86 --frequency 1000"
  report = """
    Signal from 0 dBm and 3 dBi at 1000 MHz, exponent 2, needing -86 dBm

    Tilt 0° at a height of 30 m covers 0%
      lower edge  572 m, -87.6 dBm
      main beam   at or above the horizon
      upper edge  at or above the horizon
      weakest     1,000 m, -91.2 dBm
      too weak    600 m to 1,000 m
      reach       418 m

    Tilt -3° at a height of 30 m covers 0%
      lower edge  at or above the horizon
      main beam   at or above the horizon
      upper edge  at or above the horizon
      weakest     1,000 m, -94.2 dBm
      too weak    600 m to 1,000 m

    No tilt gives -86 dBm on 600 to 1,000 m

    """
  with_tool(() => expect_signal_report(input, site, link, report))
}

test "of tilts that cover it all, the best has the highest weakest signal" with scenarios {
  input = pattern_file(header: "FREQUENCY 1800, Gain 15.35 dBd", vertical: sector)
  site = "--height 35 --tilts 0,2,4 --range 100-800"
  link = "--power 15 --need -81.5"
  report = """
    Signal from 15 dBm and 17.5 dBi at 1800 MHz, exponent 2, needing -81.5 dBm

    Tilt 0° at a height of 35 m covers 100%
      lower edge    294 m, -57.5 dBm
      main beam     501 m, -59.1 dBm
      upper edge    1,671 m, -72.5 dBm
      gap G1        180 m, -81.3 dBm
      side lobe S1  140 m, -61.3 dBm
      weakest       180 m, -81.3 dBm
      reach         3,864 m

    Tilt 2° at a height of 35 m covers 100%
      lower edge    226 m, -55.2 dBm
      main beam     333 m, -55.6 dBm
      upper edge    626 m, -64 dBm
      gap G1        152 m, -79.9 dBm
      side lobe S1  122 m, -60.1 dBm
      weakest       152 m, -79.9 dBm
      reach         1,657 m

    Tilt 4° at a height of 35 m covers 100%
      lower edge    183 m, -53.5 dBm
      main beam     249 m, -53.1 dBm
      upper edge    385 m, -59.8 dBm
      gap G1        131 m, -78.7 dBm
      side lobe S1  108 m, -59.1 dBm
      gap G2        2,005 m, -100.1 dBm
      weakest       800 m, -80.6 dBm
      reach         827 m

    Best tilt: 2°, which covers 100% of 100 to 800 m

    """
  with_tool(() => expect_signal_report(input, site, link, report))
}

test "weakest signals that are shown alike leave the tie to the aim" with scenarios {
  // The far end is weakest, and a degree more of tilt takes 0.01 or 0.1 dB from it.
  (fall, best) = each(("-0.2", "4.3°"), ("-2", "3.5°"))
  input = pattern_file(vertical: "-30 -30, -20 {fall}, 0 0, 20 -0.2, 30 -30")
  site =
    "--height 30 --tilts 3.5,4.3,5 --range 300-600 --power 0 --need -100 --gain 0 --frequency 1000"
  with_tool(() => {
    expect coverage_of(input, site).last() == "Best tilt: {best}, which covers 100% of 300 to 600 m"
  })
}

test "with a link, the picture says where the signal is from, and what its bars and curves are"
    with scenarios {
  input = pattern_file(header: "GAIN 17.5 dBi, FREQUENCY 1800", vertical: sector)
  with_tool(() => {
    picture = run_command("{sector_site} --power 15 --need -100", input: input).stdout
    expect picture.contains(
      ">Signal from 15 dBm and 17.5 dBi at 1800 MHz, exponent 2, needing -100 dBm<"
    )
    expect picture.contains("where the signal is at least the need")
    expect not picture.contains("above half power") and not picture.contains("before any loss")
  })
}
