// Draws one cut on a polar decibel grid, around the point (0, 0).
import markup
import ./cut { Level, Plane }
import ./features { Findings }
import ./holes { Step }
import ./labels
import ./marks { Mark }
import ./runs { half_power }
import ./scale { Scale, fraction_of_scale, rings }
import ./spans { Span }
import ./survey { View }
import ./svg { Point }
import ./units { Degrees, Direction }
import ./words

const rim = 220.0
const center = Point { x: 0.0, y: 0.0 }
const label_radius = rim + 48.0
const label_spacing = 3.0  // in degrees, which is a line's height at that radius
const labels_of_each_kind = 40

type Grid { plane: Plane, scale: Scale }
type Callout { mark: Mark, direction: Direction, level: Level, text: Text }

pub fn draw(view: View, scale: Scale) -> Html {
  grid = Grid { plane: view.plane, scale }
  edges = view.findings.beam?.edges()
  Html.join([
    grid.lines(),
    Html.join(view.holes.map(hole => grid.hole_sector(hole))),
    edges.map(found => grid.half_power_wedge(found)) else "",
    grid.curve(view),
    grid.draw_callouts(callouts(view.plane, view.findings)),
    grid.numbers(),
  ])
}

// How many of a cut's features there's no room for.
pub fn count_left_out(findings: Findings) -> Int {
  findings.features.size - labels.most_important(findings.features, labels_of_each_kind).size
}

// Angles run clockwise. Zero is at the top when seen from above, and at the right when seen from
// the side, so that down is down.
fn Grid.screen_angle(self, angle: F64) -> F64 {
  match @plane {
    :horizontal => angle - 90.0
    :vertical => angle
  }
}

fn Grid.point(self, angle: F64, radius: F64) -> Point {
  // A negative radius would go through the center and out on the other side.
  proved require radius >= 0.0

  radians = @screen_angle(angle).to_radians()
  Point { x: radius * radians.cos(), y: radius * radians.sin() }
}

fn Grid.radius(self, level: Level) -> F64 {
  claim 0.0 <= result <= rim
  claim if level <= -@scale { result == 0.0 }

  rim * F64(fraction_of_scale(level, @scale))
}

fn Grid.plot(self, angle: Degrees, level: Level) -> Point { @point(F64(angle), @radius(level)) }

fn Grid.lines(self) -> Html {
  var shapes = svg.circle("disc", center, rim)
  for level in rings(@scale)[1..] { shapes.add(svg.circle("grid", center, @radius(level))) }
  for angle in 0..360 by 10 {
    inner = if angle % 30 == 0 { 0.0 } else { rim - 6.0 }
    shapes.add(svg.line("grid", @point(F64(angle), inner), @point(F64(angle), rim)))
  }

  shapes
}

fn Grid.numbers(self) -> Html {
  var shapes: Html = ""
  for angle in 0..360 by 30 {
    at = @point(F64(angle), rim + 17.0)
    shapes.add(svg.text("tick middle", at, words.angle(@plane, Degrees(angle))))
  }

  // These go behind the antenna, where the curve is least likely to be.
  for level in rings(@scale) {
    shapes.add(svg.text("tick middle", @plot(225, level), "{words.exact(level)} dB"))
  }

  shapes
}

fn Grid.curve(self, view: View) -> Html {
  outline = view.cut.outline()
  points = outline.map(sample => @plot(sample.angle, sample.level))
  var shapes = svg.polygon("area", if view.cut.is_full_circle { points } else { points + [center] })
  var drawn_to = 0
  for hole in view.holes {
    first = outline.partition_point(sample => sample.angle < hole.from)
    last = outline.partition_point(sample => sample.angle < hole.to)
    if drawn_to < first { shapes.add(svg.polyline("curve", points[drawn_to..=first])) }
    shapes.add(svg.polyline("curve dashed", points[first..=last]))
    drawn_to = last
  }

  if drawn_to < points.size - 1 { shapes.add(svg.polyline("curve", points[drawn_to..])) }
  shapes
}

// A hole that's below the scale has its dashes at the center, where they can't be seen.
fn Grid.hole_sector(self, hole: Step) -> Html {
  svg.polygon("hole", @arc(hole.from, hole.width(), 0) + [center])
}

fn Grid.half_power_wedge(self, edges: Span) -> Html {
  arc = @arc(edges.start, edges.width, half_power)
  Html.join([
    svg.polygon("wedge", arc + [center]),
    marks.draw(:edge, arc[0]),
    marks.draw(:edge, arc[arc.size - 1]),
  ])
}

fn Grid.arc(self, start: Degrees, width: Degrees, level: Level) -> List<Point> {
  steps = 120
  List.filled_by(steps + 1, step => {
    @point(F64(start) + F64(width) * F64(step) / F64(steps), @radius(level))
  })
}

// They're sorted by direction.
fn callouts(plane: Plane, findings: Findings) -> List<Callout> {
  beam = findings.beam else return []
  width = beam.edges().map(edges => ", {words.width(edges.width)} wide") else ""
  main = Callout {
    mark: :beam,
    direction: beam.direction,
    level: 0,
    text: "Main: {words.angle(plane, beam.direction)}{width}",
  }

  others = labels.most_important(findings.features, labels_of_each_kind).map(feature => {
    angle = words.angle(plane, feature.direction)
    text = "{words.short_name(feature)}: {angle}, {words.decibels(feature.level)}"
    Callout { mark: marks.of(feature), direction: feature.direction, level: feature.level, text }
  })

  (others + [main]).sorted_by(callout => callout.direction)
}

fn Grid.draw_callouts(self, all: [Callout]) -> Html {
  places = labels.spread_round(all.map(callout => F64(callout.direction)), label_spacing)
  var leaders: Html = "", labeled_marks: Html = ""
  for at, callout in all {
    name = callout.mark.name
    label_start = @point(places[at], label_radius)
    leaders.add(svg.polyline("leader {name}", @leader(callout, places[at])))
    labeled_marks.add(marks.draw(callout.mark, @plot(callout.direction, callout.level)))
    labeled_marks.add(svg.outward_text(name, label_start, @screen_angle(places[at]), callout.text))
  }

  Html.join([leaders, labeled_marks])
}

// A line that goes straight out from a feature to the rim, and then bends round to its label.
fn Grid.leader(self, callout: Callout, label_angle: F64) -> List<Point> {
  angle = F64(callout.direction)
  steps = 12
  bend = List.filled_by(steps + 1, step => {
    part = F64(step) / F64(steps)
    @point(angle + (label_angle - angle) * part, rim + (label_radius - 4.0 - rim) * part)
  })

  [@plot(callout.direction, callout.level)] + bend
}
