// The warnings of holes, and of readings that differ.
import server/scenarios { CommandResult, run_command }
import ./samples { pattern_file }
import ./tool { with_tool }

test "a cut that stops at 280 degrees is filled in, and the text and the picture say so"
    with scenarios {
  losses = [0, 0, 1, 3, 5, 7, 10, 14, 18, 23] + List.filled(17, 25) + [23, 18]
  stopped: List<Text> = List.filled_by(losses.size, at => "{10 * at} {-losses[at]}")
  input = pattern_file(horizontal: stopped.join(", "))
  with_tool(() => {
    expect run_command("--text", input: input) == CommandResult {
      stdout: """
        Horizontal
          Main beam at 5°, half-power width 43.3° (346.7° to 30°)
          No readings from 280° to 0°: filled in
          gap G1  180°  -25 dB

        Vertical
          No lobes: even to within 0 dB
          No readings from -120° to 0°: filled in
          No readings from 0° to 120°: filled in
          No readings from 120° to -120°: filled in

        """,
    }

    picture = run_command("", input: input).stdout
    expect picture.split_text(">Vertical<").map(panel => panel.count("'curve dashed'")) == [1, 3]
  })
}

test "a vertical cut's holes are listed from the most negative, and still cover ground"
    with scenarios {
  front = "-30 -1, -25 -4, -20 -10, -15 -20, -10 -12, -5 -5, 0 0, 5 -5, 10 -12, 15 -20, 20 -10, 25 -4, 30 -1"
  back = "150 -1, 155 -4, 160 -10, 165 -20, 170 -12, 175 -5, 180 0, "
    + "185 -5, 190 -12, 195 -20, 200 -10, 205 -4, 210 -1"
  input = pattern_file(vertical: "{front}, {back}")
  with_tool(() => {
    expect run_command("--text --height 30 --tilts 0 --range 0-40", input: input) == CommandResult {
      stdout: """
        Horizontal
          No lobes: even to within 0 dB

        Vertical
          Main beam at 0°, half-power width 6° (-3° to 3°)
          No readings from -150° to -30°: filled in
          No readings from 30° to 150°: filled in
          gap G1          15°  -20 dB
          side lobe S1    90°   -1 dB
          gap G2         165°  -20 dB
          side lobe S2   180°    0 dB
          gap G3        -165°  -20 dB
          side lobe S3   -90°   -1 dB
          gap G4         -15°  -20 dB

        Tilt 0° at a height of 30 m covers 100%
          lower edge    572 m
          main beam     at or above the horizon
          upper edge    at or above the horizon
          gap G1        112 m
          side lobe S1  0 m
          gap G2        112 m behind

        Best tilt: 0°, which covers 100% of 0 to 40 m

        """,
    }
  })
}

test "a step of just 10 degrees, or just four times the median, is no hole" with scenarios {
  input = pattern_file(
    horizontal: "0 -20, 3 -6, 6 0, 9 -6, 12 -10, 24 -15, 27 -20, 40 -30",
    vertical: "-4 -20, -3 -12, -2 -6, -1 -2, 0 0, 1 -5, 11 -20, 22 -30",
  )
  with_tool(() => {
    expect run_command("--text", input: input) == CommandResult {
      stdout: """
        Horizontal
          Main beam at 6°, half-power width 3° (4.5° to 7.5°)
          No readings from 27° to 40°: filled in

        Vertical
          Main beam at 0°, half-power width 1.8° (-1.2° to 0.6°)
          No readings from 11° to 22°: filled in

        """,
    }
  })
}

test "one reading behind the antenna doesn't fill in the ground without a warning" with scenarios {
  input = pattern_file(horizontal: "0 0, 120 -10, 240 -10", vertical: "-5 -20, 0 0, 5 -20, 180 -25")
  options = "--height 30 --tilts 3 --range 20-200 "
    + "--power 15 --need -95 --exponent 3 --gain 17 --frequency 1800"
  with_tool(() => {
    expect run_command("--text {options}", input: input) == CommandResult {
      stdout: """
        Horizontal
          Main beam at 0°, half-power width 72° (324° to 36°)
          gap G1  180°  -10 dB

        Vertical
          Main beam at 0°, half-power width 1.5° (-0.8° to 0.8°)
          No readings from 5° to 180°: filled in
          No readings from 180° to -5°: filled in
          gap G1  180°  -25 dB

        Signal from 15 dBm and 17 dBi at 1800 MHz, exponent 3, needing -95 dBm

        Tilt 3° at a height of 30 m covers 100%
          lower edge  458 m, -88.4 dBm
          main beam   572 m, -88.3 dBm
          upper edge  764 m, -95.1 dBm
          weakest     200 m, -94.7 dBm
          reach       762 m

        Best tilt: 3°, which covers 100% of 20 to 200 m

        """,
    }

    picture = run_command(options, input: input).stdout
    expect picture.count("class='curve dashed'") == 2 and picture.count("class='hole'") == 2
    expect picture.contains("class='profile dashed'")
  })
}

test "readings a turn apart are averaged, with a warning if they differ by over 3 dB"
    with scenarios {
  input = pattern_file(
    horizontal: "0 0, 90 -10, 180 -20, 270 -12, 360 -8",
    vertical: "-180 -20, -90 -30, 0 0, 90 -30, 180 -23",
  )
  with_tool(() => {
    expect run_command("--text", input: input) == CommandResult {
      stdout: """
        Horizontal
          Main beam at 0°, half-power width 78.8° (326.2° to 45°)
          Readings at 0° differ by 8 dB: averaged
          gap G1  180°  -16 dB

        Vertical
          Main beam at 0°, half-power width 18° (-9° to 9°)
          gap G1         90°    -30 dB
          side lobe S1  180°  -21.5 dB
          gap G2        -90°    -30 dB

        """,
    }
  })
}

test "a cut is warned of its largest difference, at the smallest angle as written, after its holes"
    with scenarios {
  (last, horizontal, vertical) = each(
    ("350 -5", "10° differ by 5 dB", "-10° differ by 5 dB"),
    ("350 -4.99", "10° differ by 5 dB", "10° differ by 5 dB"),
    ("350 -6.26", "350° differ by 6.3 dB", "-10° differ by 6.3 dB"),
  )
  cut = "-10 0, -5 0, 0 0, 5 0, 10 0, 40 0, 360 -4, 370 -5, {last}"
  input = pattern_file(horizontal: cut, vertical: cut)
  hole = "  No readings from 10° to 40°: filled in"
  with_tool(() => {
    report = run_command("--text", input: input).stdout
    panels = run_command("", input: input).stdout.split_text(">Vertical<").map(panel => "{panel}")
    for at, section in report.split_text("\n\n").list() {
      warning = "Readings at {[horizontal, vertical][at]}: averaged"
      expect section.lines()[2..4] == [hole, "  {warning}"]
      expect section.count("Readings at") == 1
      expect panels[at].count("Readings at") == 1 and panels[at].contains(">{warning}<")
    }

    expect report.count("Readings at") == 2
  })
}
