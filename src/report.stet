// Writes a survey as plain text.
import unicode
import ./ground { Edge, Footprint }
import ./plan { Plan, Range }
import ./survey { Survey, View }
import ./units { Meters }
import ./words

pub fn write(survey: Survey) -> Text {
  var sections: List<Text> = [cut_section(survey.horizontal), cut_section(survey.vertical)]
  if survey.plan is some(plan) {
    for footprint in plan.footprints { sections.push(tilt_section(plan, footprint)) }
    if words.verdict(plan) is some(verdict) { sections.push("{verdict}\n") }
  }

  sections.join("\n")
}

fn cut_section(view: View) -> Text {
  rows: List<List<Text>> = view.findings.features.map(feature => [
    "  {words.long_name(feature)}",
    words.angle(view.plane, feature.direction),
    words.decibels(feature.level),
  ])

  var lines: List<Text> = [words.beam_summary(view.plane, view.findings)]
  lines.append(words.hole_warnings(view.plane, view.holes))
  if words.disagreement_warning(view.plane, view.cut.disagreements) is some(warning) {
    lines.push(warning)
  }

  "{words.heading(view.plane)}\n  {lines.join("\n  ")}\n"
    + unicode.format_table(rows, [:left, :right, :right])
}

fn tilt_section(plan: Plan, footprint: Footprint) -> Text {
  var heading = "Tilt {words.exact(footprint.tilt)}° at a height of {words.exact(plan.height)} m"
  if plan.range is some(range) { heading += " covers {words.coverage(footprint, range)}" }

  var rows: List<List<Text>> = [
    edge_row("lower edge", footprint.lower_edge),
    ground_row("main beam", footprint.peak),
    edge_row("upper edge", footprint.upper_edge),
  ]
  for landing in footprint.landings {
    if landing.distance is not none {
      rows.push(ground_row(words.long_name(landing.feature), landing.distance))
    }
  }

  "{heading}\n{unicode.format_table(rows, [])}"
}

fn edge_row(name: Str, edge: Edge) -> List<Text> {
  match edge {
    :lands(meters) => ground_row(name, meters)
    :in_sky => ground_row(name, none)
    :unmeasured => ["  {name}", "not measured"]
  }
}

fn ground_row(name: Str, distance: Meters?) -> List<Text> {
  ["  {name}", distance.map(meters => words.distance(meters)) else "at or above the horizon"]
}
