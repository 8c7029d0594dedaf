// How numbers and features are written, in the picture and in the text report alike.
import ./features { Feature, Findings }
import ./pattern { Plane }
import ./units { Decibels, Degrees, direction, signed }

// A horizontal angle is a bearing from 0 to 360. A vertical one is negative above the horizon.
pub fn angle(plane: Plane, value: Degrees) -> Text {
  rounded = to_tenths(value)
  degrees(match plane {
    :horizontal => direction(rounded)
    :vertical => signed(rounded)
  })
}

pub fn degrees(value: Degrees) -> Text { "{exact(to_tenths(value))}°" }
pub fn decibels(value: Decibels) -> Text { "{exact(to_tenths(value))} dB" }

// For a number that the user gave, which shouldn't come back rounded.
pub fn exact<D: Decimal>(value: D) -> Text { value.text().without_trailing_zeros() }

fn to_tenths<D: Decimal>(value: D) -> D {
  value.round(1, :half_even) else panic("no quantity is near the largest decimal")
}

pub fn short_name(feature: Feature) -> Text {
  match feature.kind {
    :lobe => "S{feature.number}"
    :gap => "G{feature.number}"
  }
}

pub fn long_name(feature: Feature) -> Text {
  match feature.kind {
    :lobe => "side lobe {short_name(feature)}"
    :gap => "gap {short_name(feature)}"
  }
}

pub fn heading(plane: Plane) -> Str {
  match plane {
    :horizontal => "Horizontal"
    :vertical => "Vertical"
  }
}

pub fn beam_summary(plane: Plane, findings: Findings) -> Text {
  beam = findings.beam else return "No lobes: even to within {decibels(findings.variation)}"
  main = "Main beam at {angle(plane, beam.direction)}"
  edges = beam.edges else return "{main}, without a half-power edge on both sides"
  start = angle(plane, edges.start)
  end = angle(plane, edges.start + edges.width)
  "{main}, half-power width {degrees(edges.width)} ({start} to {end})"
}

expect angle(:horizontal, 359.96) == "0°"
expect angle(:horizontal, 352.34) == "352.3°"
expect angle(:vertical, 352.34) == "-7.7°"
expect decibels(-0.04) == "0 dB"
expect decibels(-30) == "-30 dB"
