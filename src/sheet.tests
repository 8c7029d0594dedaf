import ./antennas { Antenna, Spread }
import ./cut { Cut, Plane, Reading }
import ./ground { Height, Tilt }
import ./link { Link }
import ./pattern { Pattern }
import ./plan { Goal, Site }
import ./ranges { Range }
import ./report
import ./turns { Depth }

type Readings = List<Reading> where it.size <= 12
type Tilts = List<Tilt> where 1 <= it.size <= 2

test "any pattern and any options that are accepted can be drawn and reported" (
  readings: Readings,
  depth: Depth,
  scale: Scale,
  height: Height,
  tilts: Tilts,
  range: Range?,
  link: Link?,
) {
  cut = Cut.from_readings(readings) else return
  antenna = Pattern { name: none, horizontal: cut, vertical: cut }
  site = Site { height, tilts, goal: range.map(wanted => Goal { range: wanted, link }) }
  survey = Survey(antenna, depth, site) catch _ { Survey(antenna, depth, none) }

  picture = draw(survey, scale)
  expect not ["NaN", "nan", "inf", "Inf", "width='-"].any(broken => picture.contains(broken))
  expect report.write(survey).starts_with("Horizontal\n")
}

test "the sheet has each cut's own chart, and tilts the vertical one, all at the stated scale" (
  horizontal: Antenna,
  vertical: Antenna,
) {
  antenna = Pattern { name: none, horizontal: horizontal.cut(), vertical: vertical.cut() }
  survey = Survey(antenna, 2, Site { height: 30, tilts: [20] }) catch _ { return }
  plan = survey.plan else panic("a site was given")
  picture = draw(survey, 5)
  (left, right) = picture.cut_text(">Vertical<")
  expect left.contains(polar.draw(survey.horizontal, 5).text())
  expect right?.contains(polar.draw(survey.vertical, 5).text()) == true
  expect picture.contains(ground_chart.draw(plan, survey.vertical, 5, 1560.0).0.text())
}

fn as_written(plane: Plane, angle: Int) -> Int {
  if plane == :vertical and angle % 360 > 180 { angle % 360 - 360 } else { angle % 360 }
}

test "each cut's holes are all listed, in order, and its chart says what the dashes mean" (
  horizontal: Spread,
  vertical: Spread,
) {
  antenna = Pattern { name: none, horizontal: horizontal.cut(), vertical: vertical.cut() }
  survey = Survey(antenna, each(3, 9), none)
  sections = report.write(survey).split_text("\n\n").map(section => "{section}")
  panels = draw(survey, 40).split_text(">Vertical<").map(panel => "{panel}")
  for at, spread in [horizontal, vertical] {
    plane = Plane.all[at]
    wanted: List<Text> = spread.model()
      .holes(plane)
      .map(((from, to)) => (as_written(plane, from), as_written(plane, to)))
      .sorted()
      .map(((from, to)) => "  No readings from {from}° to {to}°: filled in")
    expect sections[at].count("No readings") == wanted.size
    expect sections[at].lines()[2..2 + wanted.size].join("\n") == wanted.join("\n")
    expect panels[at].count(">Dashed") == min(wanted.size, 1)
  }
}
