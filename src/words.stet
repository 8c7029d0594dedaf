// How numbers and features are written, in the picture and in the text report alike.
import ./cut { Disagreement, Plane }
import ./features { Feature, Findings }
import ./holes { Step }
import ./link { Link }
import ./plan { Coverage, Plan, covered }
import ./ranges { Range }
import ./reception { Reach }
import ./units { Decibels, Degrees, Meters, direction, rounded_to, signed, to_tenths }

// A horizontal angle is a bearing from 0 to 360. A vertical one is negative above the horizon.
fn as_written(plane: Plane, value: Degrees) -> Degrees {
  rounded = to_tenths(value)
  match plane {
    :horizontal => direction(rounded)
    :vertical => signed(rounded)
  }
}

pub fn angle(plane: Plane, value: Degrees) -> Text { "{exact(as_written(plane, value))}°" }

// A dish's beam can be far narrower than a degree.
pub fn width(value: Degrees) -> Text {
  "{exact(if value < 1 { rounded_to(value, 3) } else { to_tenths(value) })}°"
}

pub fn decibels(value: Decibels) -> Text { "{exact(to_tenths(value))} dB" }

pub fn signal(value: Decibels) -> Text { "{exact(to_tenths(value))} dBm" }

// For a number that the user gave, which shouldn't come back rounded.
pub fn exact<D: Decimal>(value: D) -> Text { value.text().without_trailing_zeros() }

pub fn short_name(feature: Feature) -> Text {
  match feature.kind {
    :lobe => "S{feature.number}"
    :gap => "G{feature.number}"
  }
}

pub fn long_name(feature: Feature) -> Text {
  match feature.kind {
    :lobe => "side lobe {short_name(feature)}"
    :gap => "gap {short_name(feature)}"
  }
}

pub fn heading(plane: Plane) -> Str {
  match plane {
    :horizontal => "Horizontal"
    :vertical => "Vertical"
  }
}

pub fn beam_summary(plane: Plane, findings: Findings) -> Text {
  beam = findings.beam else return "No lobes: even to within {decibels(findings.variation)}"
  main = "Main beam at {angle(plane, beam.direction)}"
  edges = beam.edges() else return "{main}, without a half-power edge on both sides"
  start = angle(plane, edges.start)
  end = angle(plane, edges.start + edges.width)
  "{main}, half-power width {width(edges.width)} ({start} to {end})"
}

pub fn hole_warnings(plane: Plane, all: [Step]) -> List<Text> {
  all.sorted_by(hole => as_written(plane, hole.from)).map(hole => {
    "No readings from {angle(plane, hole.from)} to {angle(plane, hole.to)}: filled in"
  })
}

// A cut is only warned of its largest disagreement.
pub fn disagreement_warning(plane: Plane, all: [Disagreement]) -> Text? {
  worst = try all.min_by(each => (-each.difference, as_written(plane, each.angle)))
  "Readings at {angle(plane, worst.angle)} differ by {decibels(worst.difference)}: averaged"
}

pub fn left_out(count: Int) -> Text {
  if count == 0 { return "" }
  "No room for {count.with_commas()} of the lesser lobes and gaps. --text lists them all."
}

pub fn distance(meters: Meters) -> Text {
  if meters < 0 { "{signed_distance(-meters)} behind" } else { signed_distance(meters) }
}

pub fn signed_distance(meters: Meters) -> Text {
  if meters.abs() < 100 { return "{exact(to_tenths(meters))} m" }
  "{meters.to_int(:half_even).with_commas()} m"
}

pub fn range(wanted: Range) -> Text {
  "{exact(wanted.near).with_commas()} to {exact(wanted.far).with_commas()} m"
}

pub fn link_summary(link: Link) -> Text {
  "Signal from {exact(link.power)} dBm and {exact(link.gain)} dBi at {exact(link.frequency)} MHz, "
    + "exponent {exact(link.exponent)}, needing {exact(link.need)} dBm"
}

pub fn signal_at(meters: Meters, value: Decibels) -> Text { "{distance(meters)}, {signal(value)}" }

pub fn reach(value: Reach) -> Text {
  match value {
    :exactly(meters) => distance(meters)
    :at_least(meters) => "at least {distance(meters)}"
    :over_limit => "over 100 km"
  }
}

// This rounds down, so that 100% means all of it.
fn thousandths(part: Meters, whole: Meters) -> Int {
  proved require 0 <= part <= whole and whole > 0

  claim 0 <= result <= 1000 and (result == 1000) == (part == whole)
  claim result * whole.units <= 1000 * part.units < (result + 1) * whole.units

  Int(i128(part.units) * 1000 / whole.units)
}

pub fn coverage(found: Coverage, wanted: Range) -> Text {
  meters = covered(found, wanted)
  tenths = thousandths(meters, wanted.far - wanted.near)
  if tenths == 0 and meters > 0 { "under 0.1%" } else { "{F64(tenths) / 10.0}%" }
}

// Returns none if no range was asked for.
pub fn verdict(plan: Plan) -> Text? {
  wanted = try plan.site.range()
  at = plan.best else {
    link = plan.site.link() else return "No tilt puts the half-power beam on {range(wanted)}"
    return "No tilt gives {exact(link.need)} dBm on {range(wanted)}"
  }

  best = plan.outcomes[at]
  share = coverage(best.coverage, wanted)
  "Best tilt: {exact(best.footprint.tilt)}°, which covers {share} of {range(wanted)}"
}

expect distance(42.26) == "42.3 m"
expect distance(1718.7) == "1,719 m"
expect signed_distance(-1234) == "-1,234 m"
expect distance(9_223_372_036_854_775.5) == "9,223,372,036,854,776 m"
expect distance(-30) == "30 m behind"
expect angle(:horizontal, 359.96) == "0°"
expect angle(:horizontal, 352.34) == "352.3°"
expect angle(:vertical, 352.34) == "-7.7°"

expect hole_warnings(:horizontal, [Step { from: 40, to: 60 }, Step { from: 359.96, to: 380 }])
  == ["No readings from 0° to 20°: filled in", "No readings from 40° to 60°: filled in"]

expect decibels(-0.04) == "0 dB"
expect width(0.0412) == "0.041°" and width(65.26) == "65.3°"
expect decibels(-30) == "-30 dB"
