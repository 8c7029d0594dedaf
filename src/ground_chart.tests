import ./antennas { Antenna, Model, Radio, SmallScale, Spread, WholeTilt, share_of_scale }
import ./cut { Cut }
import ./ground { Tilt }
import ./helpers { cut_of, plain_link, without_link }
import ./link { Power }
import ./plan { Goal, Site }
import ./reception { Cause }
import ./shapes { Shape, is_within, read_shapes }
import ./units { Decibels, Degrees }

const chart_width = 1560.0

// Where a chart should put things. These aren't taken from the code, so a change there shows up.
const first_row_y = 44.0
const plain_row_height = 168.0

data Measures { layout: Layout, axis_width: F64, headroom: F64 }

const level_rows = Measures { layout: level_curve.layout, axis_width: 1410.0, headroom: 0.0 }
const signal_rows = Measures { layout: signal_curve.layout, axis_width: 1320.0, headroom: 50.0 }

data Drawing { plan: Plan, axis: Axis, headroom: F64, text: Text, shapes: List<Shape> }

// Returns none if tilting is refused.
fn try_drawing(cut: Cut, site: Site, scale: Scale) -> Drawing? {
  vertical = View(:vertical, cut, 3)
  planned = try plan.make(cut, vertical.findings, site)
  measures = if site.link() is none { level_rows } else { signal_rows }
  axis = Chart(planned, measures.layout, chart_width).axis
  expect axis.width == measures.axis_width

  (chart, _) = draw(planned, vertical, scale, chart_width)
  Drawing {
    plan: planned,
    axis,
    headroom: measures.headroom,
    text: chart.text(),
    shapes: read_shapes(chart),
  }
}

fn drawing(cut: Cut, site: Site, scale: Scale = 40) -> Drawing {
  try_drawing(cut, site, scale) else panic("the beam has an edge")
}

fn Drawing.columns(self) -> Int { @axis.width.to_int() else panic("a width is a number") }

fn Drawing.row_top(self, at: Int) -> F64 { first_row_y + F64(at) * (plain_row_height + @headroom) }

fn Drawing.row(self, at: Int) -> List<Shape> {
  @shapes.filter(shape => shape.origin.y == @row_top(at) + @headroom)
}

fn Drawing.in_row(self, at: Int, class: Str) -> List<Shape> {
  @row(at).filter(shape => shape.class == class)
}

// The angle below the horizon at which the antenna sees the ground at x.
fn Drawing.depression(self, x: F64) -> F64 {
  90.0 - (@axis.meters_at(x) / F64(@plan.site.height)).atan().to_degrees()
}

fn Shape.spans(self, x: F64) -> Bool { @points[0].x <= x <= @points[@points.size - 1].x }

// The beam is 4 degrees wide, with a gap at 10 degrees and a side lobe at 20.
fn picture(tilts: List<Tilt>, range: Range?) -> Drawing {
  cut = cut_of([(-4, -6), (0, 0), (4, -6), (10, -30), (20, -13), (90, -40)])
  drawing(cut, Site { height: 30, tilts, goal: without_link(range) })
}

test "each feature is labeled with its distance" {
  label = each(
    "lower edge",
    "285 m",
    "Main",
    "429 m",
    "upper edge",
    "859 m",
    "G1",
    "120 m",
    "S1",
    "67.4 m",
  )
  expect picture([4], none).text.contains(">{label}</text>")
}

test "an edge at the horizon gets a note in place of a distance" {
  drawn = picture([2], none).text
  expect drawn.count("class='mark edge'") == 1 and not drawn.contains(">upper edge</text>")
  expect drawn.contains(">upper edge at or</text>")
  expect picture([-2], none).text.contains(">both edges at or</text>")
}

test "a bar that ends where the readings do isn't labeled as an edge" {
  cut = cut_of([(0, 0), (5, -1), (10, -6), (20, -25)])
  drawn = drawing(cut, Site { height: 30, tilts: [5] }).text
  expect drawn.count("class='mark edge'") == 1 and drawn.contains(">lower edge</text>")
  expect drawn.count("upper edge") == 1 and drawn.contains(">upper edge not measured</text>")
}

test "only the best tilt's row is highlighted" {
  chart = picture([2, 4, 6], Range { near: 200, far: 800 })
  drawn = chart.text
  expect drawn.count("class='best'") == 1 and drawn.count(">Best tilt<") == 1
  expect drawn.contains("<rect class='best' x='-150' y='{chart.row_top(1)}'")
  expect drawn.cut_text("Tilt 4°").1?.cut_text("Tilt 6°").0.contains("Best tilt") == true
  expect not picture([-9, 60], Range { near: 200, far: 800 }).text.contains("class='best'")
}

test "a row counts the features that it has no room for" {
  comb = cut_of(List.filled_by(101, n => (Degrees(n - 2), Decibels(-20 * (n % 2)))))
  expect drawing(comb, Site { height: 30, tilts: [0] }).text
    .contains(">{49 + 48 - 20} more with --text<")
}

test "a bar to the horizon has room for its arrowhead, however long the axis is" {
  cut = cut_of([(0, 0), (-0.000001, 0), (180, 4.632607)])
  site = Site { height: 0.001, tilts: [0], goal: Goal { range: Range { near: 0, far: 1055.361 } } }
  expect not drawing(cut, site, 1).text.contains("width='-")
}

test "the axis reaches both ends of a bar that's far from any labeled feature" {
  // The arc's strong end is no side lobe, and lands between 859 and 1,719 m behind the mast.
  cut = cut_of([(40, -6), (45, 0), (50, -6), (110, -30), (177, -4), (179, -2)])
  drawn = drawing(cut, Site { height: 30, tilts: [0] }).text
  expect drawn.count("<rect class='beam'") == 2 and drawn.contains("<rect class='beam' x='60' ")
}

// The widths of the bars in one row.
fn bar_widths(cut: Cut) -> List<F64> {
  drawn = drawing(cut, Site { height: 30, tilts: [0] }).text
  drawn.lines().filter(line => line.starts_with("<rect class='beam'")).map(line => {
    line.cut_text("width='").1?.cut('\'').0.to_float() else panic("a bar has a width")
  })
}

test "a lobe that's barely above half power has a bar that can be seen" {
  cut = cut_of([(10, -30), (20, 0), (30, -30), (40, -2.999), (50, -30)])
  expect bar_widths(cut) is [thin, wide] and thin == 1.0 and wide > 10.0
}

test "bars that would overlap are drawn as one" {
  comb = cut_of(List.filled_by(1001, n => {
    (45 + Degrees(n).div(1000, :half_even), Decibels(20 * (n % 2)))
  }))

  expect bar_widths(comb) is [width] and width > 10.0
}

test "an omni has a bar to each horizon" {
  cut = cut_of([
    (-90, -30),
    (-10, -12.1),
    (2, -0.1),
    (14, -12.1),
    (90, -30),
    (166, -12),
    (178, 0),
    (190, -12),
  ])
  drawn = drawing(cut, Site { height: 35, tilts: [0] }).text
  expect drawn.count("<rect class='beam'") == 2 and drawn.count("<polygon class='beam'") == 2
}

// Everything that a chart depends on. Two tilts show whether each row is drawn from its own.
data Scene { antenna: Antenna, tilts: [WholeTilt; 2], scale: SmallScale, height: u8, near: u8 }

// Returns none if tilting is refused.
fn Scene.drawing(self) -> Drawing? {
  site = Site {
    height: Meters(@height) + 1,
    tilts: @tilts.map(tilt => Tilt(tilt)),
    goal: Goal { range: Range { near: Meters(@near), far: Meters(@near) + 200 } },
  }

  try_drawing(@antenna.cut(), site, Scale(@scale))
}

fn expected_y(level: F64, scale: Int) -> F64 { 114.0 - 58.0 * share_of_scale(level, scale) }

test "a row's curve is the tilted pattern wherever it was measured, and stops at the ground" (
  scene: Scene,
) {
  drawn = scene.drawing() else return
  model = scene.antenna.model()
  for row, tilt in scene.tilts {
    curves = drawn.in_row(row, "profile")
    for point in curves.flat_map(curve => curve.points) {
      // An x is rounded to 0.01 pixels, and no antenna is steeper than 8 dB a degree.
      angles = [-0.006, 0.006].map(by => drawn.depression(point.x + by) - F64(tilt))
      slack = 0.01 + 58.0 * 8.0 * (angles[0] - angles[1]) / F64(scene.scale)
      levels = angles.filter_map(angle => model.level_toward(angle))
      expect levels.any(level => point.y.is_near(expected_y(level, scene.scale), slack))
      expect expected_y(0.0, scene.scale) <= point.y <= ground_y
    }

    // The curve has a point every two pixels or so, and may end that far short.
    for column in 5..drawn.columns() by 10 {
      x = F64(column)
      measured = [-2.1, 0.0, 2.1].count(by => {
        model.level_toward(drawn.depression(x + by) - F64(tilt)) is not none
      })

      if measured is 0 | 3 {
        expect curves.any(curve => curve.spans(x)) == (measured == 3)
      }
    }
  }
}

test "a row's bars are its covered ground, with an arrowhead where that runs to a horizon" (
  scene: Scene,
) {
  drawn = scene.drawing() else return
  for row, outcome in drawn.plan.outcomes {
    bars = drawn.in_row(row, "beam").filter(shape => shape.tag == "rect")
    ends = outcome.coverage.stretches().map(stretch => {
      left = stretch.from.map(meters => drawn.axis.x(meters)) else 0.0
      (left, stretch.to.map(meters => drawn.axis.x(meters)) else drawn.axis.width)
    })

    // An arrowhead takes the last 15 pixels, and a thin bar is widened by up to half a pixel.
    for column in 15..=drawn.columns() - 15 {
      x = F64(column)
      if bars.any(bar => bar.spans(x)) {
        expect ends.any(((left, right)) => left - 0.52 <= x <= right + 0.52)
      } else {
        expect not ends.any(((left, right)) => left + 0.02 <= x <= right - 0.02)
      }
    }

    arrowheads = drawn.in_row(row, "beam").filter(shape => shape.tag == "polygon")
    expect arrowheads.map(shape => shape.points[1].x)
      == [0.0, drawn.axis.width].filter(x => ends.any(((left, right)) => x == left or x == right))
  }
}

fn distance_of(edge: Edge) -> Meters? {
  if edge is :lands(meters) { meters } else { none }
}

test "a row marks and labels what lands on the ground, and nothing else" (scene: Scene) {
  drawn = scene.drawing() else return
  for row, outcome in drawn.plan.outcomes {
    footprint = outcome.footprint
    var wanted: List<(Text, Text, Meters?, Level)> = [
      ("beam", "Main", footprint.peak, 0),
      ("edge", "lower edge", distance_of(footprint.lower_edge), -3),
      ("edge", "upper edge", distance_of(footprint.upper_edge), -3),
    ]
    for landing in footprint.landings {
      feature = landing.feature
      wanted.push((feature.kind.name, words.short_name(feature), landing.distance, feature.level))
    }

    expect Mark.all.sum(mark => drawn.in_row(row, "mark {mark.name}").size)
      == wanted.count(each => each.2 is not none)
    for (class, name, distance, level) in wanted {
      texts = drawn.in_row(row, "{class} middle")
      label = texts.find_where(text => text.words == name)
      expect (label is none) == (distance is none)
      (some(meters), some(n)) = (distance, label) else continue
      expect texts[n + 1].words == words.signed_distance(meters)

      at = Point { x: drawn.axis.x(meters), y: expected_y(F64(level), scene.scale) }
      expect drawn.in_row(row, "mark {class}").any(mark => is_within(mark.middle(), at, 0.52))
      expect drawn.in_row(row, "leader {class}").any(leader => {
        leader.points.any(point => is_within(point, at, 0.01))
          and leader.points.last()?.x == texts[n].points[0].x
      })
    }
  }
}

test "the headings, the highlight, the band and the ticks are those of the plan" (scene: Scene) {
  drawn = scene.drawing() else return
  range = drawn.plan.site.range() else panic("a scene has a range")
  for row, outcome in drawn.plan.outcomes {
    footprint = outcome.footprint
    expect drawn.in_row(row, "heading").map(text => text.words) == ["Tilt {scene.tilts[row]}°"]
    expect drawn.in_row(row, "summary").map(text => text.words)
      == ["covers {words.coverage(outcome.coverage, range)}"]
    note = match (footprint.upper_edge, footprint.lower_edge) {
      (:in_sky, :in_sky) => "both edges at or above the horizon"
      (:in_sky, :lands(_)) => "upper edge at or above the horizon"
      (:lands(_), :in_sky) => "lower edge at or above the horizon"
      (:lands(_), :lands(_)) => ""
      (:unmeasured, :lands(_)) => "upper edge not measured"
      (:lands(_), :unmeasured) => "lower edge not measured"
      (:unmeasured, :in_sky) => "upper edge not measured lower edge at or above the horizon"
      (:in_sky, :unmeasured) => "upper edge at or above the horizon lower edge not measured"
      (:unmeasured, :unmeasured) => panic("a beam with no edges isn't tilted")
    }

    expect drawn.in_row(row, "tick").map(text => text.words).join(" ") == note
    is_best = drawn.plan.best == row
    expect drawn.in_row(row, "verdict").size == if is_best { 1 } else { 0 }
    expect is_best == drawn.shapes.any(shape => {
      shape.class == "best"
        and shape.points.map(point => point.y) == [drawn.row_top(row), drawn.row_top(row + 1)]
    })

    expect drawn.in_row(row, "mast")[0].middle().x.is_near(drawn.axis.x(0), 0.01)
  }

  [band] = drawn.shapes.filter(shape => shape.class == "band") else panic("a chart has one band")
  expect band.points[0].x.is_near(drawn.axis.x(range.near), 0.01)
  expect band.points[1].x.is_near(drawn.axis.x(range.far), 0.02)
  for tick in drawn.shapes.filter(shape => shape.class == "tick middle") {
    digits = tick.words.replace("mast", "0").replace(",", "").trim_suffix(" m").to_int()
    expect digits is some(meters) and tick.points[0].x.is_near(drawn.axis.x(Meters(meters)), 0.01)
  }
}

// The radio's own tilt is in the second row.
fn site_of(radio: Radio) -> Site {
  range = Range { near: 10, far: 200 }
  Site {
    height: radio.height(),
    tilts: [3, Tilt(radio.tilt)],
    goal: Goal { range, link: radio.link() },
  }
}

// The y and the dBm of each label on a row's scale, with the need's last.
fn Drawing.scale_labels(self, row: Int) -> List<(F64, F64)> {
  (@in_row(row, "tick dbm") + @in_row(row, "need-label")).map(label => {
    dbm = label.words.trim_prefix("need ").trim_suffix(" dBm").to_float() else panic("it's in dBm")
    (label.points[0].y, dbm)
  })
}

// Where a reader would look for a signal, going by the scale's highest and lowest labels.
fn y_by(scale_labels: [(F64, F64)], dbm: F64) -> F64 {
  [high, .., low] = scale_labels.sorted_by(label => label.0) else panic("a scale has two labels")
  min(high.0 + (dbm - high.1) * (low.0 - high.0) / (low.1 - high.1), 102.0)
}

fn expect_signal_curve(cut: Cut, model: Model, radio: Radio, scale: Scale) {
  drawn = try_drawing(cut, site_of(radio), scale) else return
  marked = drawn.scale_labels(1)
  expect marked == drawn.scale_labels(0)
  for (y, dbm) in marked { expect y.is_near(y_by(marked, dbm), 0.02) }
  [need] = drawn.in_row(1, "need") else panic("a row has one line at the need")
  expect need.points.all(point => point.y.is_near(y_by(marked, F64(radio.link().need)), 0.02))

  (solid, dashed) = (drawn.in_row(1, "profile"), drawn.in_row(1, "profile dashed"))
  for point in (solid + dashed).flat_map(curve => curve.points) {
    // An x is rounded to 0.01 pixels, and no antenna is steeper than 8 dB a degree.
    xs = [point.x - 0.006, point.x + 0.006]
    slack = 0.05 + 96.0 / 20.0 * 8.0 * (drawn.depression(xs[0]) - drawn.depression(xs[1]))
    signals = xs.filter_map(x => radio.dbm(model, drawn.axis.meters_at(x)))
    expect signals.any(dbm => point.y.is_near(y_by(marked, dbm), slack))
  }

  holes = model.holes(:vertical)
  for column in 5..drawn.columns() by 10 {
    x = F64(column) + 0.123
    kinds = [-0.01, 0.01].map(by => {
      angle = drawn.depression(x + by) - F64(radio.tilt)
      is_hole = holes.any(((from, to)) => (angle - F64(from)).floor_mod(360.0) < F64(to - from))
      (model.level_toward(angle) is not none and not is_hole, is_hole)
    })

    expect kinds.has((solid.any(curve => curve.spans(x)), dashed.any(curve => curve.spans(x))))
  }

  for landing in drawn.plan.outcomes[1].footprint.landings {
    meters = landing.distance else continue
    dbm = radio.link().signal(radio.height(), landing.feature.level, meters)
    at = Point { x: drawn.axis.x(meters), y: y_by(marked, F64(dbm)) }
    marks = drawn.in_row(1, "mark {landing.feature.kind.name}")
    expect marks.any(mark => is_within(mark.middle(), at, 0.55))
  }
}

test "with a link, a row's curve and marks are its signal, read by the scale that all rows share" (
  antenna: Antenna,
  radio: Radio,
) {
  expect_signal_curve(antenna.cut(), antenna.model(), radio, each(1, 90))
}

test "with a link, a row's curve is dashed across every hole, and nowhere else" (
  spread: Spread,
  radio: Radio,
) {
  expect_signal_curve(spread.cut(), spread.model(), radio, 40)
}

test "a signal's curve dips under the need in a gap that's far narrower than a pixel" {
  cut = cut_of([(-9, -9), (0, 0), (19.999, 0), (20, -2.9), (20.001, 0), (40, 0), (60, -9)])
  link = plain_link(-73)
  site = Site { height: 30, tilts: [0], goal: Goal { range: Range { near: 70, far: 90 }, link } }
  drawn = drawing(cut, site)
  need_y = drawn.in_row(0, "need")[0].points[0].y
  points = drawn.in_row(0, "profile").flat_map(curve => curve.points)
  expect points.any(point => point.x.is_near(drawn.axis.x(82.424), 0.01) and point.y > need_y)
}

test "with a link, the bars are the covered ground, and the range's weak stretches are red on top" (
  antenna: Antenna,
  radio: Radio,
) {
  drawn = try_drawing(antenna.cut(), site_of(radio), 40) else return
  model = antenna.model()
  :by_signal(reception) = drawn.plan.outcomes[1].coverage else panic("the site has a link")
  (blue, red) = (drawn.in_row(1, "beam"), drawn.in_row(1, "weak"))
  for column in 0..drawn.columns() {
    x = F64(column) + 0.5
    meters = drawn.axis.meters_at(x)
    (is_blue, is_red) = (blue.any(bar => bar.spans(x)), red.any(bar => bar.spans(x)))

    // Ends are rounded to a millimeter, and then to 0.01 pixels.
    near = [drawn.axis.meters_at(x - 0.02) - 0.001, drawn.axis.meters_at(x + 0.02) + 0.001]
    if near.all(each => radio.state(model, each) == :covered) { expect is_blue }
    if near.all(each => radio.state(model, each) == :too_weak and 10.0 < each < 200.0) {
      expect is_red
    }

    // A thin bar is widened by up to half a pixel.
    (from, to) = (drawn.axis.meters_at(x - 0.52), drawn.axis.meters_at(x + 0.52))
    if is_blue and radio.state(model, meters) != :covered {
      expect reception.covered.any(stretch => {
        [stretch.from, stretch.to].any(end => end is some(at) and from <= F64(at) <= to)
      })
    }

    if is_red {
      expect reception.shortfalls.any(each => {
        each.cause == Cause.too_weak and F64(each.part.near) <= to and from <= F64(each.part.far)
      })
    }
  }

  expect drawn.row(1).last_items(red.size).all(shape => shape.class == "weak")
}

test "a weak stretch of a millimeter is a pixel wide, and its row gives the weakest and the reach" {
  cut = cut_of([(-9, -9), (0, 0), (29.999999, 0), (30, -60), (30.000001, 0), (70, 0)])
  site = Site {
    height: 30,
    tilts: [0, -80],
    goal: Goal { range: Range { near: 20, far: 600 }, link: plain_link(-100) },
  }

  drawn = drawing(cut, site)
  [red] = drawn.in_row(0, "weak") else panic("there's one weak stretch")
  expect (red.points[1].x - red.points[0].x).is_near(1.0, 1e-9) and red.spans(drawn.axis.x(51.962))
  expect drawn.in_row(0, "figure").map(text => text.words)
    == ["weakest -128 dBm", "at 52 m", "reach 2,385 m"]
  expect drawn.in_row(1, "figure").map(text => text.words)
    == ["range not measured", "no reach in front"]
}

// The level is 0 from one horizon to the other.
fn open_country(need: Power, range: Range) -> Drawing {
  cut = cut_of([(0, 0), (90, 0), (180, 0), (270, -30)])
  site = Site { height: 30, tilts: [0], goal: Goal { range, link: plain_link(need) } }
  drawing(cut, site)
}

fn Drawing.arrow_tips(self) -> List<F64> {
  @in_row(0, "beam").filter(shape => shape.tag == "polygon").map(shape => shape.points[1].x)
}

test "a bar has arrowheads only past 100 km, in front and behind" {
  range = Range { near: 100, far: 500 }
  expect open_country(-132.45, range).arrow_tips() == []
  expect open_country(-132.450001, range).arrow_tips() == [0.0, signal_rows.axis_width]
}

test "an arrowhead stops where the signal does, if the range goes further" {
  drawn = open_country(-152.45, Range { near: 0, far: 9_000_000 })
  end = drawn.axis.x(1_000_000)
  expect drawn.arrow_tips() is [_, tip] and tip.is_near(end, 0.01)
  expect drawn.in_row(0, "weak") is [red] and red.points[0].x.is_near(end, 0.01)
}
