// Writes a survey as plain text.
import unicode
import ./cut { Level }
import ./ground { Edge }
import ./plan { Outcome, Plan }
import ./reception { Reception }
import ./runs { half_power }
import ./survey { Survey, View }
import ./units { Meters }
import ./words

pub fn write(survey: Survey) -> Text {
  var sections: List<Text> = [cut_section(survey.horizontal), cut_section(survey.vertical)]
  if survey.plan is some(plan) {
    if plan.site.link() is some(link) { sections.push("{words.link_summary(link)}\n") }
    for outcome in plan.outcomes { sections.push(tilt_section(plan, outcome)) }
    if words.verdict(plan) is some(verdict) { sections.push("{verdict}\n") }
  }

  sections.join("\n")
}

// Whether a file starts the way that every report does.
pub fn begins(contents: [u8]) -> Bool {
  second_line = contents.strip_prefix("Horizontal\n") else return false
  second_line.starts_with("  Main beam at") or second_line.starts_with("  No lobes")
}

fn cut_section(view: View) -> Text {
  rows: List<List<Text>> = view.findings.features.map(feature => [
    "  {words.long_name(feature)}",
    words.angle(view.plane, feature.direction),
    words.decibels(feature.level),
  ])

  var lines: List<Text> = [words.beam_summary(view.plane, view.findings)]
  lines.append(words.hole_warnings(view.plane, view.holes))
  if words.disagreement_warning(view.plane, view.cut.disagreements) is some(warning) {
    lines.push(warning)
  }

  "{words.heading(view.plane)}\n  {lines.join("\n  ")}\n"
    + unicode.format_table(rows, [:left, :right, :right])
}

fn tilt_section(plan: Plan, outcome: Outcome) -> Text {
  Outcome { footprint, coverage } = outcome
  var heading =
    "Tilt {words.exact(footprint.tilt)}° at a height of {words.exact(plan.site.height)} m"
  if plan.site.range() is some(range) { heading += " covers {words.coverage(coverage, range)}" }

  var rows: List<List<Text>> = [
    edge_row(plan, "lower edge", footprint.lower_edge),
    ground_row(plan, "main beam", footprint.peak, 0),
    edge_row(plan, "upper edge", footprint.upper_edge),
  ]
  for landing in footprint.landings {
    if landing.distance is not none {
      feature = landing.feature
      rows.push(ground_row(plan, words.long_name(feature), landing.distance, feature.level))
    }
  }

  if coverage is :by_signal(reception) { rows.append(reception_rows(reception)) }
  "{heading}\n{unicode.format_table(rows, [])}"
}

fn edge_row(plan: Plan, name: Str, edge: Edge) -> List<Text> {
  match edge {
    :lands(meters) => ground_row(plan, name, meters, half_power)
    :in_sky => ground_row(plan, name, none, half_power)
    :unmeasured => ["  {name}", "not measured"]
  }
}

fn ground_row(plan: Plan, name: Str, distance: Meters?, level: Level) -> List<Text> {
  meters = distance else return ["  {name}", "at or above the horizon"]
  link = plan.site.link() else return ["  {name}", words.distance(meters)]
  ["  {name}", words.signal_at(meters, link.signal(plan.site.height, level, meters))]
}

fn reception_rows(reception: Reception) -> List<List<Text>> {
  var rows = List<List<Text>>()
  if reception.weakest is some(weakest) {
    rows.push(["  weakest", words.signal_at(weakest.distance, weakest.signal)])
  }

  for shortfall in reception.shortfalls {
    name = match shortfall.cause {
      :too_weak => "too weak"
      :unmeasured => "unmeasured"
    }

    part = shortfall.part
    rows.push(["  {name}", "{words.distance(part.near)} to {words.distance(part.far)}"])
  }

  if reception.reach is some(reach) { rows.push(["  reach", words.reach(reach)]) }
  rows
}
