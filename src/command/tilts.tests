// Without --need: where each tilt lands, what it covers, and the best one.
import server/scenarios { CommandResult, run_command }
import ./samples { findings, omni, one_beam, one_beam_findings, pattern_file }
import ./tool { coverage_of, refusal, with_tool }

const tilts = """

  Tilt 2° at a height of 30 m covers 61.8%
    lower edge    429 m
    main beam     859 m
    upper edge    at or above the horizon
    gap G1        141 m
    side lobe S1  74.3 m
    gap G2        1 m behind

  Tilt 4° at a height of 30 m covers 85.7%
    lower edge    285 m
    main beam     429 m
    upper edge    859 m
    gap G1        120 m
    side lobe S1  67.4 m
    gap G2        2.1 m behind

  Best tilt: 4°, which covers 85.7% of 200 to 800 m

  """

test "tilts are compared over a range" with scenarios {
  with_tool(() => {
    expect run_command("in --text --height 30 --tilts 2,4,2 --range 200-800")
      == CommandResult { stdout: findings + tilts }
    expect run_command("in --text --height 30 --tilts -9,-2 --range 200-800").stdout
      .ends_with("No tilt puts the half-power beam on 200 to 800 m\n")
    expect not run_command("in --text --height 30 --tilts 2,4").stdout.contains("covers")
    expect run_command("in --text --height 30 --tilts 2 --depth 50")
      == refusal(1, "the vertical cut has no half-power beam, so there's nothing to tilt")
  })
}

test "the last height counts, a repeated tilt is listed once, and a tilt may point straight down"
    with scenarios {
  report = """
    {one_beam_findings}
    Tilt 6° at a height of 30 m
      lower edge  213 m
      main beam   285 m
      upper edge  381 m

    Tilt 90° at a height of 30 m
      lower edge  0.8 m
      main beam   0 m
      upper edge  1 m behind

    """
  with_tool(() => {
    expect run_command("--text --height 10 --tilts 6,90,6 --height 30", input: one_beam)
      == CommandResult { stdout: report }
  })
}

test "a sliver of the range is under 0.1%, and still gives a best tilt" with scenarios {
  report = """
    {one_beam_findings}
    Tilt 6° at a height of 30 m covers under 0.1%
      lower edge  213 m
      main beam   285 m
      upper edge  381 m

    Best tilt: 6°, which covers under 0.1% of 381 to 1,000 m

    """
  with_tool(() => {
    expect run_command("--text --height 30 --tilts 6 --range 381-1000", input: one_beam)
      == CommandResult { stdout: report }
  })
}

test "a site that makes no sense is refused" with scenarios {
  arguments = each(
    "--height 30",
    "--tilts 2",
    "--range 1-2",
    "--height 0 --tilts 2",
    "--height 30 --tilts 91",
    "--height 30 --tilts 2,,4",
    "--height 30 --tilts 2 --range 800-200",
    "--height 30 --tilts 2 --range 200-200",
    "--height 30 --tilts 2 --range 200",
  )
  with_tool(() => {
    result = run_command("in {arguments}")
    expect result.exit_code == 2 and result.stdout == ""
  })
}

const omni_report = """
  Horizontal
    No lobes: even to within 0 dB

  Vertical
    Main beam at 178°, half-power width 6° (175° to -179°)
    gap G1        -90°   -30 dB
    side lobe S1    2°  -0.1 dB
    gap G2         90°   -30 dB

  Tilt 0° at a height of 35 m covers 95.9%
    lower edge    400 m behind
    main beam     1,002 m behind
    upper edge    at or above the horizon
    side lobe S1  1,002 m
    gap G2        0 m

  Tilt 2° at a height of 35 m covers 56.4%
    lower edge    668 m behind
    main beam     at or above the horizon
    upper edge    at or above the horizon
    side lobe S1  501 m
    gap G2        1.2 m behind

  Tilt 4° at a height of 35 m covers 12.8%
    lower edge    2,005 m behind
    main beam     at or above the horizon
    upper edge    at or above the horizon
    side lobe S1  333 m
    gap G2        2.4 m behind

  Best tilt: 0°, which covers 95.9% of 300 to 3,000 m

  """

test "an omni whose main beam is at the back covers the ground in front" with scenarios {
  with_tool(() => {
    expect run_command("--text --height 35 --tilts 0,2,4 --range 300-3000", input: omni)
      == CommandResult { stdout: omni_report }
  })
}

test "the same omni covers much the same when its front is the stronger" with scenarios {
  swapped =
    pattern_file(vertical: "-90 -30, -10 -12, 2 0, 14 -12, 90 -30, 166 -12.1, 178 -0.1, 190 -12.1")
  with_tool(() => {
    expect coverage_of(swapped, "--height 35 --tilts 0,2,4 --range 300-3000") == [
      "Tilt 0° at a height of 35 m covers 96.2%",
      "Tilt 2° at a height of 35 m covers 63.1%",
      "Tilt 4° at a height of 35 m covers 13.6%",
      "Best tilt: 0°, which covers 96.2% of 300 to 3,000 m",
    ]
  })
}

test "of tilts that cover it all, the best aims the omni's front at the range" with scenarios {
  with_tool(() => {
    expect coverage_of(omni, "--height 35 --tilts 0,1,2,3 --range 500-600") == [
      "Tilt 0° at a height of 35 m covers 100%",
      "Tilt 1° at a height of 35 m covers 100%",
      "Tilt 2° at a height of 35 m covers 100%",
      "Tilt 3° at a height of 35 m covers 100%",
      "Best tilt: 2°, which covers 100% of 500 to 600 m",
    ]
  })
}

test "a lobe that only reaches half power covers nothing" with scenarios {
  weak_front =
    pattern_file(vertical: "-90 -30, -10 -15, 2 -3, 14 -15, 90 -30, 166 -12, 178 0, 190 -12")
  with_tool(() => {
    expect coverage_of(weak_front, "--height 35 --tilts 0,2 --range 300-3000") == [
      "Tilt 0° at a height of 35 m covers 0%",
      "Tilt 2° at a height of 35 m covers 0%",
      "No tilt puts the half-power beam on 300 to 3,000 m",
    ]
  })
}

test "a strong side lobe adds to the main beam's coverage" with scenarios {
  input = pattern_file(vertical: "-10 -30, -4 -12, 0 0, 4 -12, 8 -1, 12 -12, 40 -30")
  with_tool(() => {
    expect coverage_of(input, "--height 30 --tilts 0,2,4 --range 130-500") == [
      "Tilt 0° at a height of 30 m covers 10.7%",
      "Tilt 2° at a height of 30 m covers 6.8%",
      "Tilt 4° at a height of 30 m covers 47.2%",
      "Best tilt: 4°, which covers 47.2% of 130 to 500 m",
    ]
    expect run_command("--text", input: input).stdout
      .contains("(-1° to 1°)\n  No readings from 12° to 40°: filled in\n  gap G1 ")
  })
}

test "a dip in a side lobe only breaks its coverage if it's the whole depth down" with scenarios {
  input = pattern_file(vertical: "-10 -30, -4 -12, 0 0, 4 -20, 8 -1, 10 -5, 12 -2, 16 -20, 40 -30")
  (depth, share) = each((3, "23.6%"), (5, "23.6%"), (6, "43.4%"))
  with_tool(() => {
    expect coverage_of(input, "--height 30 --tilts 0 --range 100-300 --depth {depth}") == [
      "Tilt 0° at a height of 30 m covers {share}",
      "Best tilt: 0°, which covers {share} of 100 to 300 m",
    ]
    expect run_command("--text --depth {depth}", input: input).stdout
      .contains("(-1° to 0.6°)\n  No readings from 16° to 40°: filled in\n  gap G1 ")
  })
}

test "the edges change names when a tilt turns the beam past straight down" with scenarios {
  // The edges are at -10 and 170 degrees, so this tilt puts them at 10 and 190.
  wide = pattern_file(vertical: "-60 -20, -10 -3, 40 -1, 80 0, 120 -1, 170 -3, 220 -20, 270 -30")
  with_tool(() => {
    expect run_command("--text --height 30 --tilts 20", input: wide).stdout.ends_with("""
      Tilt 20° at a height of 30 m
        lower edge  170 m
        main beam   5.3 m behind
        upper edge  at or above the horizon

      """)
  })
}

test "a strong end of an arc covers ground as far as it was measured" with scenarios {
  input = pattern_file(vertical: "-10 -30, -4 -12, 0 0, 4 -12, 10 -7, 20 -2")
  with_tool(() => {
    expect coverage_of(input, "--height 30 --tilts 0,5 --range 50-150") == [
      "Tilt 0° at a height of 30 m covers 9.9%",
      "Tilt 5° at a height of 30 m covers 6.3%",
      "Best tilt: 0°, which covers 9.9% of 50 to 150 m",
    ]
  })
}

test "a cut that starts at the horizon is tilted, and its upper edge isn't measured"
    with scenarios {
  input = pattern_file(vertical: "0 0, 5 -1, 10 -6, 20 -25, 30 -12, 60 -30, 90 -40")
  with_tool(() => {
    expect run_command("--text --height 30 --tilts 0,2,5 --range 150-600", input: input)
      == CommandResult {
        stdout: """
          Horizontal
            No lobes: even to within 0 dB

          Vertical
            Main beam at 0°, without a half-power edge on both sides
            gap G1        20°  -25 dB
            side lobe S1  30°  -12 dB

          Tilt 0° at a height of 30 m covers 79%
            lower edge    244 m
            main beam     at or above the horizon
            upper edge    not measured
            gap G1        82.4 m
            side lobe S1  52 m

          Tilt 2° at a height of 30 m covers 91.2%
            lower edge    189 m
            main beam     859 m
            upper edge    not measured
            gap G1        74.3 m
            side lobe S1  48 m

          Tilt 5° at a height of 30 m covers 42.8%
            lower edge    141 m
            main beam     343 m
            upper edge    not measured
            gap G1        64.3 m
            side lobe S1  42.8 m

          Best tilt: 2°, which covers 91.2% of 150 to 600 m

          """,
      }
  })
}

test "a cut that ends inside its beam covers no ground beyond its last reading" with scenarios {
  input = pattern_file(vertical: "-12 -20, -8 -6, 0 0, 3 -1")
  with_tool(() => {
    expect run_command("--text --height 30 --tilts 0,8 --range 150-600", input: input)
      == CommandResult {
        stdout: """
          Horizontal
            No lobes: even to within 0 dB

          Vertical
            Main beam at 0°, without a half-power edge on both sides

          Tilt 0° at a height of 30 m covers 6.1%
            lower edge  not measured
            main beam   at or above the horizon
            upper edge  at or above the horizon

          Tilt 8° at a height of 30 m covers 61%
            lower edge  not measured
            main beam   213 m
            upper edge  429 m

          Best tilt: 8°, which covers 61% of 150 to 600 m

          """,
      }
  })
}

test "a beam with neither edge isn't tilted" with scenarios {
  input = pattern_file(vertical: "-5 -2, 0 0, 5 -2")
  with_tool(() => {
    expect run_command("--text --height 30 --tilts 2 --depth 2", input: input)
      == refusal(1, "the vertical cut has no half-power beam, so there's nothing to tilt")
  })
}
