// Lays a survey's charts out as one SVG picture.
import markup
import ./ground_chart
import ./marks
import ./plan { Plan }
import ./polar
import ./runs { half_power }
import ./scale { Scale }
import ./survey { Survey, View }
import ./svg { Point }
import ./turns { Depth }
import ./words

const style: Html = embed "style.html"
const signal_style: Html = embed "signal_style.html"

const width = 1640.0
const max_title_bytes = 90
const margin = 40.0
const header_height = 100.0
const polar_height = 870.0
const warning_height = 21.0
const key_line_height = 21.0

pub fn draw(survey: Survey, scale: Scale) -> Text {
  title = survey.name else "Antenna pattern"
  key = "Strength relative to each cut's peak, down to {words.exact(-scale)} dB at the center. "
    + "Ripples under {words.exact(survey.depth)} dB aren't labeled."

  // Both charts move down for the warnings of either, so that they stay level.
  room = warning_height * F64(max(warnings(survey.horizontal).size, warnings(survey.vertical).size))
  var body = Html.join([
    svg.text("title", Point { x: margin, y: 38.0 }, shortened(title)),
    svg.text("note", Point { x: margin, y: 68.0 }, key),
    svg.moved(Point { x: width - 520.0, y: 68.0 }, marks.legend()),
    svg.moved(Point { x: width * 0.25, y: header_height }, panel(survey.horizontal, scale, room)),
    svg.moved(Point { x: width * 0.75, y: header_height }, panel(survey.vertical, scale, room)),
  ])

  var height = header_height + room + polar_height
  if survey.plan is some(plan) {
    if plan.site.link() is not none { body.add(signal_style) }
    (ground, ground_height) = ground_panel(plan, survey.vertical, survey.depth, scale)
    body.add(svg.moved(Point { x: margin, y: height }, ground))
    height += ground_height
  }

  picture: Html = """
    <svg xmlns="http://www.w3.org/2000/svg" width="{width}" height="{height}" viewBox="0 0 {width} {height}">
    <title>{title}</title>
    {style}<rect width="100%" height="100%" fill="#fff"/>
    {body}</svg>

    """
  picture.xml()
}

// The whole name is still in the picture's title element.
fn shortened(title: Str) -> Text {
  if title.size <= max_title_bytes { title } else { "{title.first_bytes(max_title_bytes)}…" }
}

expect shortened("é".repeat(60)) == "{"é".repeat(45)}…"

fn warnings(view: View) -> List<Text> {
  var lines = List<Text>()
  if not view.holes.is_empty() {
    lines.push("Dashed curve in a gray sector: no readings there, filled in")
  }

  if words.disagreement_warning(view.plane, view.cut.disagreements) is some(warning) {
    lines.push(warning)
  }

  lines
}

// A polar chart under its heading, centered on x = 0. `room` is the height that's left for
// warnings.
fn panel(view: View, scale: Scale, room: F64) -> Html {
  viewpoint = match view.plane {
    :horizontal => "seen from above"
    :vertical => "seen from the side, with positive angles below the horizon"
  }

  summary = words.beam_summary(view.plane, view.findings)
  left_out = words.left_out(polar.count_left_out(view.findings))
  var lines: Html = ""
  for at, warning in warnings(view) {
    y = 52.0 + warning_height * F64(at + 1)
    lines.add(svg.text("warning middle", Point { x: 0.0, y }, warning))
  }

  Html.join([
    svg.text("heading middle", Point { x: 0.0, y: 10.0 }, words.heading(view.plane)),
    svg.text("note middle", Point { x: 0.0, y: 31.0 }, viewpoint),
    svg.text("summary middle", Point { x: 0.0, y: 52.0 }, summary),
    lines,
    svg.moved(Point { x: 0.0, y: room + 465.0 }, polar.draw(view, scale)),
    svg.text("note middle", Point { x: 0.0, y: room + polar_height - 12.0 }, left_out),
  ])
}

// The lines under the ground chart's heading, each with its class.
fn ground_key(plan: Plan, depth: Depth) -> List<(Text, Text)> {
  if plan.site.link() is some(link) {
    return [
      ("summary", words.link_summary(link)),
      (
        "note",
        "The curve is the signal on the ground in dBm, after the loss over distance, and stops at the "
          + "bottom of the scale. It's dashed across holes in the readings, and missing where "
          + "nothing was measured.",
      ),
      (
        "note",
        "The blue bars are covered ground: where the signal is at least the need. One that ends past "
          + "100 km has an arrowhead. Red is where the wanted range is too weak. Negative distances "
          + "are behind the mast.",
      ),
    ]
  }

  dips = if -depth < half_power {
    ", and across dips that stay above {words.exact(-depth)} dB"
  } else {
    ""
  }

  key = "The bars are covered ground: where any lobe is above half power{dips}. The curve is the "
    + "antenna's strength toward each point, before any loss over distance. Negative distances are "
    + "behind the mast."
  [("note", key)]
}

// Returns the panel and its height.
fn ground_panel(plan: Plan, vertical: View, depth: Depth, scale: Scale) -> (Html, F64) {
  heading = "On level ground, from a height of {words.exact(plan.site.height)} m"
  var shapes = svg.text("heading", Point { x: 0.0, y: 16.0 }, heading), y = 19.0
  for (class, line) in ground_key(plan, depth) {
    y += key_line_height
    shapes.add(svg.text(class, Point { x: 0.0, y }, line))
  }

  shapes.add(svg.text("verdict", Point { x: 0.0, y: y + 25.0 }, words.verdict(plan) else ""))
  chart_y = y + 44.0
  (chart, chart_height) = ground_chart.draw(plan, vertical, scale, width - 2.0 * margin)
  shapes.add(svg.moved(Point { x: 0.0, y: chart_y }, chart))
  (shapes, chart_y + chart_height)
}
