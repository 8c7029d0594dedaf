// Draws a row for each tilt, which shows where the vertical cut's features meet the ground.
import markup
import ./axis { Axis }
import ./cut { Level }
import ./ground { Edge, Footprint, Stretch }
import ./labels
import ./level_curve
import ./marks { Mark }
import ./plan { Coverage, Outcome, Plan }
import ./ranges { Range }
import ./reception { Reception }
import ./row_layout { Lane, Layout, RowCurves, gap_lane, ground_y }
import ./runs { half_power }
import ./scale { Scale }
import ./signal_curve
import ./survey { View }
import ./svg { Point }
import ./units { Meters }
import ./words

// The rows' headings are to the left of x = 0, where the axis starts.
const heading_width = 150.0
const axis_height = 44.0

const label_spacing = 66.0
const labels_of_each_kind = 10
const min_bar_width = 1.0
const arrow_length = 15.0

// `spots` has a list for each row.
type Chart { plan: read Plan, layout: Layout, axis: Axis, spots: List<List<Spot>> }

// A feature that meets the ground.
type Spot { mark: Mark, name: Text, distance: Meters, level: Level }

type Bar { left: F64, right: F64, runs_left: Bool, runs_right: Bool }

// Returns the chart and its height.
pub fn draw(plan: Plan, vertical: View, scale: Scale, width: F64) -> (Html, F64) {
  site = plan.site
  if site.link() is some(link) {
    chart = Chart(plan, signal_curve.layout, width)
    chart.draw(signal_curve.Curves(site, link, vertical, scale, chart.axis))
  } else {
    chart = Chart(plan, level_curve.layout, width)
    marked = chart.spots.map(row => row.map(spot => spot.distance))
    chart.draw(level_curve.Curves { site, cut: vertical.cut, scale, axis: chart.axis, marked })
  }
}

fn Chart.new(plan: Plan, layout: Layout, width: F64) -> Chart {
  spots = plan.outcomes.map(outcome => spots_of(outcome.footprint))
  var distances = spots.flat_map(row => row.map(spot => spot.distance))
  for outcome in plan.outcomes {
    for stretch in outcome.coverage.stretches() {
      (from, to) = plain_ends(stretch, layout.far_limit)
      if from is some(meters) { distances.push(meters) }
      if to is some(meters) { distances.push(meters) }
    }
  }

  if plan.site.range() is some(range) { distances.push(range.far) }
  axis = Axis(distances, plan.site.height, width - heading_width - layout.scale_width)
  Chart { plan, layout, axis, spots }
}

fn Chart.draw(self, curves: any RowCurves) -> (Html, F64) {
  var shapes: Html = ""
  if @plan.best is some(at) { shapes.add(@highlight(at)) }
  if @plan.site.range() is some(range) { shapes.add(@band(range)) }
  shapes.add(@grid())
  for at in 0..@plan.outcomes.size {
    origin = Point { x: 0.0, y: @top(at) - @layout.top_y() }
    shapes.add(svg.moved(origin, @row(at, curves)))
  }

  (svg.moved(Point { x: heading_width, y: 0.0 }, shapes), @bottom() + axis_height)
}

// A stretch's ends, but for those that run on: to the horizon, or past the limit.
fn plain_ends(stretch: Stretch, far_limit: Meters?) -> (Meters?, Meters?) {
  limit = far_limit else return (stretch.from, stretch.to)
  from = if stretch.from is some(meters) and meters >= -limit { stretch.from } else { none }
  to = if stretch.to is some(meters) and meters <= limit { stretch.to } else { none }
  (from, to)
}

fn Chart.top(self, at: Int) -> F64 { axis_height + F64(at) * @layout.height() }

fn Chart.bottom(self) -> F64 { @top(@plan.outcomes.size) }

fn spots_of(footprint: Footprint) -> List<Spot> {
  var found = List<Spot>()
  if footprint.lower_edge is :lands(distance) {
    found.push(Spot { mark: :edge, name: "lower edge", distance, level: half_power })
  }

  if footprint.peak is some(distance) {
    found.push(Spot { mark: :beam, name: "Main", distance, level: 0 })
  }

  if footprint.upper_edge is :lands(distance) {
    found.push(Spot { mark: :edge, name: "upper edge", distance, level: half_power })
  }

  landed = footprint.landings.filter(landing => landing.distance is not none)
  chosen = labels.most_important(landed.map(landing => landing.feature), labels_of_each_kind)
  for landing in landed {
    feature = landing.feature
    if landing.distance is some(distance) and chosen.has(feature) {
      name = words.short_name(feature)
      found.push(Spot { mark: marks.of(feature), name, distance, level: feature.level })
    }
  }

  found.sorted_by(spot => spot.distance)
}

fn Chart.highlight(self, at: Int) -> Html {
  corner = Point { x: -heading_width, y: @top(at) }
  svg.rectangle("best", corner, Point { x: @axis.width, y: @top(at + 1) })
}

fn Chart.band(self, range: Range) -> Html {
  near = Point { x: @axis.x(range.near), y: axis_height }
  far = Point { x: @axis.x(range.far), y: @bottom() }
  caption = Point { x: (near.x + far.x) / 2.0, y: 12.0 }
  Html.join([
    svg.rectangle("band", near, far),
    svg.text("wanted middle", caption, "wanted: {words.range(range)}"),
  ])
}

fn Chart.grid(self) -> Html {
  bottom = @bottom()
  var shapes: Html = ""
  for meters in @axis.ticks() {
    x = @axis.x(meters)
    label = if meters == 0 { "mast" } else { words.signed_distance(meters) }
    shapes.add(svg.line("grid", Point { x, y: axis_height }, Point { x, y: bottom }))
    shapes.add(svg.text("tick middle", Point { x, y: axis_height - 11.0 }, label))
    shapes.add(svg.text("tick middle", Point { x, y: bottom + 12.0 }, label))
  }

  for at in 0..=@plan.outcomes.size {
    y = @top(at)
    shapes.add(svg.line("grid", Point { x: -heading_width, y }, Point { x: @axis.width, y }))
  }

  shapes
}

fn Chart.row(self, at: Size, curves: any RowCurves) -> Html {
  coverage = @plan.outcomes[at].coverage
  Html.join([
    @heading(at),
    curves.draw(at),
    svg.line("ground", Point { x: 0.0, y: ground_y }, Point { x: @axis.width, y: ground_y }),
    @bars(coverage.stretches()),
    mast(@axis.mast),
    @labeled(@spots[at].filter(spot => spot.mark != :gap), @layout.lobe_lane(), curves),
    @labeled(@spots[at].filter(spot => spot.mark == :gap), gap_lane, curves),
    // These come last, so that nothing hides them.
    @weak_bars(coverage),
  ])
}

fn Chart.heading(self, at: Size) -> Html {
  Outcome { footprint, coverage } = @plan.outcomes[at]
  var lines: List<(Text, Text)> = [("heading", "Tilt {words.exact(footprint.tilt)}°")]
  if @plan.best == at { lines.push(("verdict", "Best tilt")) }
  if @plan.site.range() is some(range) {
    lines.push(("summary", "covers {words.coverage(coverage, range)}"))
  }

  if coverage is :by_signal(reception) {
    for line in reception_notes(reception) { lines.push(("figure", line)) }
  }

  for line in edge_notes(footprint) { lines.push(("tick", line)) }

  left_out = footprint.landings.count(landing => landing.distance is not none)
    - @spots[at].count(spot => spot.mark is :lobe | :gap)
  if left_out > 0 {
    lines.push(("tick", "{left_out.with_commas()} more with --text"))
  }

  var shapes: Html = "", y = @layout.heading_y()
  for (class, text) in lines {
    shapes.add(svg.text(class, Point { x: 12.0 - heading_width, y }, text))
    y += if class is "tick" | "figure" { 14.0 } else { 23.0 }
  }

  shapes
}

fn reception_notes(reception: Reception) -> List<Text> {
  reach_note = reception.reach.map(value => "reach {words.reach(value)}") else "no reach in front"
  weakest = reception.weakest else return ["range not measured", reach_note]
  ["weakest {words.signal(weakest.signal)}", "at {words.distance(weakest.distance)}", reach_note]
}

// The lines that say why an edge has no mark.
fn edge_notes(footprint: Footprint) -> List<Text> {
  if footprint.upper_edge is :in_sky and footprint.lower_edge is :in_sky {
    return ["both edges at or", "above the horizon"]
  }

  edge_note("upper edge", footprint.upper_edge) + edge_note("lower edge", footprint.lower_edge)
}

fn edge_note(name: Str, edge: Edge) -> List<Text> {
  match edge {
    :lands(_) => []
    :in_sky => ["{name} at or", "above the horizon"]
    :unmeasured => ["{name} not measured"]
  }
}

// The covered ground. An end that runs on is an arrowhead.
fn Chart.bars(self, stretches: [Stretch]) -> Html {
  var shapes: Html = "", arrowheads: Html = ""
  for bar in joined(stretches.map(stretch => @bar(stretch))) {
    var left = bar.left, right = bar.right
    if bar.runs_left {
      arrowheads.add(arrowhead(min(bar.left + arrow_length, bar.right), bar.left))
      left = min(left + arrow_length - 1.0, right - min_bar_width)
    }

    if bar.runs_right {
      arrowheads.add(arrowhead(max(bar.right - arrow_length, bar.left), bar.right))
      right = max(right - arrow_length + 1.0, left + min_bar_width)
    }

    shapes.add(strip("beam", left, right, 4.0))
  }

  Html.join([shapes, arrowheads])
}

// The range's weak stretches. They're taller than the bars, so that a thin one stands out.
fn Chart.weak_bars(self, coverage: Coverage) -> Html {
  :by_signal(reception) = coverage else return ""
  weak = reception.shortfalls.filter(shortfall => shortfall.cause == :too_weak)
  all = weak.map(each => @bar(Stretch { from: each.part.near, to: each.part.far }))
  Html.join(joined(all).map(bar => strip("weak", bar.left, bar.right, 7.0)))
}

// Bars that would overlap are joined, so a row has few, however many lobes the pattern has.
fn joined(bars: [Bar]) -> List<Bar> {
  var found = List<Bar>()
  for bar in bars.sorted_by(each => each.left) {
    if edit found.last() is some(last) and bar.left <= last.right {
      last.right = max(last.right, bar.right)
      last.runs_left = last.runs_left or bar.runs_left
      last.runs_right = last.runs_right or bar.runs_right
    } else {
      found.push(bar)
    }
  }

  found
}

// A stretch that would be too short to see is widened about its middle.
fn Chart.bar(self, stretch: Stretch) -> Bar {
  left = stretch.from.map(meters => max(@axis.x(meters), 0.0)) else 0.0
  right = stretch.to.map(meters => min(@axis.x(meters), @axis.width)) else @axis.width
  extra = max(min_bar_width - (right - left), 0.0) / 2.0
  (from, to) = plain_ends(stretch, @layout.far_limit)
  Bar { left: left - extra, right: right + extra, runs_left: from is none, runs_right: to is none }
}

fn strip(class: Str, left: F64, right: F64, half_height: F64) -> Html {
  top_left = Point { x: left, y: ground_y - half_height }
  svg.rectangle(class, top_left, Point { x: right, y: ground_y + half_height })
}

fn arrowhead(base: F64, tip: F64) -> Html {
  corners = [(base, -9.0), (tip, 0.0), (base, 9.0)]
  svg.polygon("beam", corners.map(((x, y)) => Point { x, y: ground_y + y }))
}

fn mast(x: F64) -> Html {
  corners = [(x - 5.0, ground_y), (x, ground_y - 34.0), (x + 5.0, ground_y)]
  svg.polygon("mast", corners.map(((across, y)) => Point { x: across, y }))
}

// Marks some spots, and labels them side by side.
fn Chart.labeled(self, spots: [Spot], lane: Lane, curves: any RowCurves) -> Html {
  Lane { label_y, leader_y, knee_y } = lane
  wanted = spots.map(spot => @axis.x(spot.distance))
  inset = label_spacing / 2.0
  places = labels.spread(wanted, label_spacing, inset, @axis.width - inset)
  var shapes: Html = ""
  for at, spot in spots {
    name = spot.mark.name
    on_curve = Point { x: wanted[at], y: curves.mark_y(spot.level, spot.distance) }
    knee = Point { ..on_curve, y: knee_y }
    x = places[at]
    foot = Point { ..on_curve, y: ground_y }
    shapes.add(svg.polyline("leader {name}", [foot, on_curve, knee, Point { x, y: leader_y }]))
    shapes.add(marks.draw(spot.mark, on_curve))
    shapes.add(svg.text("{name} middle", Point { x, y: label_y }, spot.name))
    distance = words.signed_distance(spot.distance)
    shapes.add(svg.text("{name} middle", Point { x, y: label_y + 14.0 }, distance))
  }

  shapes
}
