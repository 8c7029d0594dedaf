// Writes a survey as plain text.
import unicode
import ./survey { Survey, View }
import ./words

pub fn write(survey: Survey) -> Text {
  [cut_section(survey.horizontal), cut_section(survey.vertical)].join("\n")
}

fn cut_section(view: View) -> Text {
  rows: List<List<Text>> = view.findings.features.map(feature => [
    "  {words.long_name(feature)}",
    words.angle(view.plane, feature.direction),
    words.decibels(feature.level),
  ])

  "{words.heading(view.plane)}\n  {words.beam_summary(view.plane, view.findings)}\n"
    + unicode.format_table(rows, [:left, :right, :right])
}
