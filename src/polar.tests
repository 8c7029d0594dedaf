import ./antennas { Antenna, SmallScale, Spread, share_of_scale }
import ./helpers { cut_of }
import ./shapes { is_within, read_shapes }
import ./units { Decibels }

test "zero is up from above and to the right from the side, and angles run clockwise" {
  above = Grid { plane: :horizontal, scale: 40 }
  side = Grid { plane: :vertical, scale: 40 }
  expect above.plot(0, 0).y == -220.0 and above.plot(90, -20).x == 110.0
  expect side.plot(0, 0).x == 220.0 and side.plot(90, -20).y == 110.0
}

test "the part of a curve that's below the scale stays at the center" {
  cut = cut_of([(0, 0), (1, -80), (90, -290), (180, -500), (270, -290), (359, -80)])
  view = View(:vertical, cut, 3)
  expect draw(view, 40).text().contains("<polyline class='curve' points='220,0 0,0 220,0'/>")
}

test "every feature is labeled with its angle and its true level, even below the scale" {
  cut = cut_of([(0, 0), (10, -6), (90, -55), (180, -20), (270, -30), (350, -6)])
  findings = features.find(cut, 3)
  picture = draw(View(:vertical, cut, 3), 40).into_text()
  label = each("Main: 0°, 10° wide", "G1: 90°, -55 dB", "S1: 180°, -20 dB", "G2: -90°, -30 dB")
  expect picture.contains(">{label}</text>")
  expect count_left_out(findings) == 0
}

test "a comb of lobes gets as many labels as fit, and the rest are counted" {
  cut = cut_of(List.filled_by(360, n => (Degrees(n), Decibels(-20 * (n % 2)))))
  findings = features.find(cut, 3)
  picture = draw(View(:horizontal, cut, 3), 40).into_text()
  expect picture.count("class='mark lobe'") == 40 and picture.count("class='mark gap'") == 40
  expect count_left_out(findings) == 179 + 180 - 80
}

fn expected_point(plane: Plane, degrees: F64, level: F64, scale: Int) -> Point {
  radius = 220.0 * share_of_scale(level, scale)
  (sine, cosine) = (degrees.to_radians().sin(), degrees.to_radians().cos())
  match plane {
    :horizontal => Point { x: radius * sine, y: -radius * cosine }
    :vertical => Point { x: radius * cosine, y: radius * sine }
  }
}

test "every mark and leader is at its own angle and level, or else at the center" (
  antenna: Antenna,
  plane: Plane,
  scale: SmallScale,
) {
  cut = antenna.cut()
  findings = features.find(cut, 2)
  drawn = read_shapes(draw(View(plane, cut, 2), Scale(scale)))
  var wanted: List<(Text, Degrees, Level)> = []
  for feature in findings.features {
    wanted.push((feature.kind.name, feature.direction, feature.level))
  }

  if findings.beam is some(beam) { wanted.push(("beam", beam.direction, 0)) }
  if findings.beam?.edges() is some(edges) {
    for angle in [edges.start, edges.start + edges.width] { wanted.push(("edge", angle, -3)) }
  }

  expect drawn.count(shape => shape.class.starts_with("mark")) == wanted.size
  for (name, angle, level) in wanted {
    at = expected_point(plane, F64(angle), F64(level), scale)
    expect drawn.any(shape => shape.class == "mark {name}" and is_within(shape.middle(), at, 0.52))
    expect name == "edge"
      or drawn.any(shape => shape.class == "leader {name}" and is_within(shape.points[0], at, 0.01))
  }

  for feature in findings.features {
    angle = words.angle(plane, feature.direction)
    label = "{words.short_name(feature)}: {angle}, {words.decibels(feature.level)}"
    expect drawn.count(shape => shape.words == label) == 1
  }
}

test "the curve follows the pattern, and stops at the center" (
  antenna: Antenna,
  plane: Plane,
  scale: SmallScale,
) {
  (cut, model) = (antenna.cut(), antenna.model())
  drawn = read_shapes(draw(View(plane, cut, 3), Scale(scale)))
  curve = drawn.filter(shape => shape.class.starts_with("curve")).flat_map(piece => piece.points)
  wanted = List.filled_by(720, n => F64(n) / 2.0).filter_map(angle => {
    expected_point(plane, angle, try model.level_toward(angle), scale)
  })

  expect traces(curve, wanted)

  // The shading is under the curve, and an arc's closes through the center.
  [area] = drawn.filter(shape => shape.class == "area") else panic("a chart has one area")
  var outline = curve + if model.is_arc { [center] } else { [] }
  outline.dedup()
  expect area.points == outline
}

// Whether a line goes through all of these places, and no others.
fn traces(points: [Point], places: [Point]) -> Bool {
  points.all(point => places.any(at => is_within(point, at, 0.01)))
    and places.all(at => points.any(point => is_within(point, at, 0.01)))
}

fn half_degrees(from: Int, to: Int) -> List<F64> {
  List.filled_by(2 * (to - from) + 1, n => F64(from) + F64(n) / 2.0)
}

test "the curve is dashed across each hole, and solid everywhere else" (
  spread: Spread,
  plane: Plane,
  scale: SmallScale,
) {
  (cut, model) = (spread.cut(), spread.model())
  drawn = read_shapes(draw(View(plane, cut, 3), Scale(scale)))
  holes = model.holes(plane)
  dashed = drawn.filter(shape => shape.class == "curve dashed")
  expect dashed.size == holes.size

  var measured = List<Point>()
  for at in 0..model.angles.size - if model.is_arc { 1 } else { 0 } {
    step = (model.angle(at), model.angle(at + 1))
    places = half_degrees(step.0, step.1).filter_map(angle => {
      expected_point(plane, angle, try model.level_toward(angle), scale)
    })

    if holes.has(step) {
      expect dashed.any(curve => traces(curve.points, places))
    } else {
      measured.append(places)
    }
  }

  solid = drawn.filter(shape => shape.class == "curve")
  expect traces(solid.flat_map(curve => curve.points), measured)
}

// Dashes can't be seen where the curve is at the center.
test "each hole is shaded out to the rim, however weak the pattern is there" (
  spread: Spread,
  plane: Plane,
  scale: SmallScale,
) {
  cut = spread.cut()
  drawn = read_shapes(draw(View(plane, cut, 3), Scale(scale)))
  holes = spread.model().holes(plane)
  sectors = drawn.filter(shape => shape.class == "hole")
  expect sectors.size == holes.size
  for (from, to) in holes {
    arc = List.filled_by(121, n => {
      expected_point(plane, F64(from) + F64((to - from) * n) / 120.0, 0.0, scale)
    })

    expect sectors.any(sector => traces(sector.points, arc + [center]))
  }
}

test "each ring and its label are at the level that the label gives" {
  cut = cut_of([(0, 0), (120, -10), (240, -20)])
  drawing = draw(View(:vertical, cut, 3), 40)
  (level, radius) = each((0, 220), (-10, 165), (-20, 110), (-30, 55))
  expect drawing.text().contains(" cx='0' cy='0' r='{radius}'/>")
  expect read_shapes(drawing).any(shape => {
    shape.words == "{level} dB"
      and shape.points[0].x.hypot(shape.points[0].y).is_near(F64(radius), 0.01)
  })
}
