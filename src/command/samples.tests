// The one way that the command's tests write a pattern, and the patterns that several subjects use.
import ../cut { Cut }

const even = "0 0, 120 0, 240 0"

// Each part has commas between its lines. The header comes before the first heading.
pub fn pattern_file(
  header: Str = "",
  horizontal: Str = even,
  vertical: Str = even,
  headings: (Str, Str) = ("horizontal", "vertical"),
) -> Text {
  parts = [header, headings.0, horizontal, headings.1, vertical].filter(part => not part.is_empty())
  "{parts.join(", ").replace(", ", "\n")}\n"
}

pub fn readings_of(cut: Cut) -> Text {
  cut.samples.map(sample => "{sample.angle} {sample.level}").join(", ")
}

pub const antenna = pattern_file(
  header: "name Test <panel> & co",
  horizontal: "0 17, 60 11, 120 -13, 180 -3, 240 -13, 300 11",
  vertical: "0 0, 4 -6, 10 -30, 20 -13, 90 -40, 180 -38, 270 -39, 356 -6",
)

// What --text says of that antenna.
pub const findings = """
  Horizontal
    Main beam at 0°, half-power width 60° (330° to 30°)
    gap G1        120°  -30 dB
    side lobe S1  180°  -20 dB
    gap G2        240°  -30 dB

  Vertical
    Main beam at 0°, half-power width 4° (-2° to 2°)
    gap G1        10°  -30 dB
    side lobe S1  20°  -13 dB
    gap G2        90°  -40 dB

  """

pub const one_beam =
  pattern_file(horizontal: "0 0, 120 -10, 240 -10", vertical: "-10 -20, 0 0, 10 -15")

pub const one_beam_findings = """
  Horizontal
    Main beam at 0°, half-power width 72° (324° to 36°)
    gap G1  180°  -10 dB

  Vertical
    Main beam at 0°, half-power width 3.5° (-1.5° to 2°)

  """

pub const counted_strengths = pattern_file(
  horizontal: "0 92, 90 70, 180 61, 270 70",
  vertical: "0 92, 90 65, 180 61, 270 65",
  headings: ("horizontal 4", "vertical 4"),
)

pub const half_counted = pattern_file(
  horizontal: "0 0, 120 10, 240 10",
  vertical: "-10 20, 0 0, 10 15, 20 30",
  headings: ("HORIZONTAL 3", "VERTICAL"),
)

pub const sector = "-10 -15, -3 -29, 0 -6, 2 -1, 4 0, 6 -1, 8 -6, 11 -31, 14 -13, 22 -20"

pub const sector_site = "--height 35 --tilts 0 --range 100-800"

// Its back is 0.1 dB stronger than its front.
pub const omni =
  pattern_file(vertical: "-90 -30, -10 -12.1, 2 -0.1, 14 -12.1, 90 -30, 166 -12, 178 0, 190 -12")
