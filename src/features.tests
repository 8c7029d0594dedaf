import ./antennas { Angle, Antenna, Drop, Model, Stride, WholeDepth }
import ./cut { Strength }
import ./helpers { cut_of }

type DeepDrop = Int where 0 <= it <= 12

fn beam_of(pairs: [(Degrees, Strength)]) -> Beam? { find(cut_of(pairs), 3).beam }

fn beam(direction: Direction, start: Direction, width: Degrees) -> Beam {
  Beam { direction, bounds: Bounds { span: Span { start, width } } }
}

test "a main beam that straddles zero is one beam, with edges between the samples" {
  cut = cut_of([(0, -1), (10, -5), (90, -9), (180, -30), (270, -9), (345, -6), (355, 0)])
  expect find(cut, 3) == Findings {
    beam: beam(355, 350, 15),
    features: [Feature { kind: :gap, number: 1, direction: 180, level: -30, nearby_peak: 0 }],
    spans: [Span { start: 350, width: 15 }],
    variation: 30,
  }
}

test "a side lobe that straddles zero is one lobe, at the middle of its flat top" {
  cut = cut_of([(0, -10), (10, -10), (90, -30), (180, 0), (270, -25), (340, -10)])
  expect find(cut, 3).features == [
    Feature { kind: :gap, number: 1, direction: 270, level: -25, nearby_peak: 0 },
    Feature { kind: :lobe, number: 1, direction: 355, level: -10, nearby_peak: -10 },
    Feature { kind: :gap, number: 2, direction: 90, level: -30, nearby_peak: 0 },
  ]
}

test "a gap knows the stronger of the lobes beside it" {
  cut = cut_of([(0, 0), (60, -30), (120, -20), (180, -40), (240, -10), (300, -30)])
  expect find(cut, 3).features.map(feature => feature.nearby_peak) == [0, -20, -10, -10, 0]
}

test "a flat main beam points through its middle" {
  expect beam_of([(0, 0), (20, 0), (80, -6), (180, -9), (290, -6), (350, 0)]) == beam(5, 320, 90)
}

test "a dip below half power only ends the beam if it's no ripple" {
  cut = cut_of([(0, 0), (8, -4), (20, -1), (30, -5), (90, -9), (180, -20), (270, -9), (350, -3)])
  expect find(cut, 3).beam == beam(0, 350, 16)
  expect find(cut, 6).beam == beam(0, 350, 35)
}

test "of two equal beams, the main one is nearer to zero" {
  expect beam_of([(80, -30), (170, 0), (260, -30), (350, 0)]) == beam(350, 341, 18)
}

test "a cut that's all ripple has no beam, and a shallow beam has no edges" {
  cut = cut_of([(0, 0), (90, -2), (180, -1), (270, -2.5)])
  expect find(cut, 3) == Findings {
    beam: none,
    features: [],
    spans: [Span { start: 270, width: 360 }],
    variation: 2.5,
  }

  expect find(cut, 2.5).beam == Beam { direction: 0, bounds: none }
}

test "the ends of an arc aren't joined, and aren't lobes or gaps" {
  cut = cut_of([(-90, -40), (-60, -12), (-30, -30), (0, 0), (30, -30), (60, -20), (90, -9)])
  expect find(cut, 3).features == [
    Feature { kind: :gap, number: 1, direction: 30, level: -30, nearby_peak: 0 },
    Feature { kind: :lobe, number: 1, direction: 300, level: -12, nearby_peak: -12 },
    Feature { kind: :gap, number: 2, direction: 330, level: -30, nearby_peak: 0 },
  ]
  expect beam_of([(0, 0), (10, -9), (20, -20)]) is some(main)
    and main.direction == 0
    and main.edges() is none
}

test "the end of an arc stands in for an edge that wasn't measured" {
  expect beam_of([(-4, -1), (0, 0), (10, -6), (20, -20)])?.bounds
    == Bounds { span: Span { start: 356, width: 9 }, unmeasured: :start }
  expect beam_of([(-20, -20), (-10, -6), (0, 0), (4, -2.999999)])?.bounds
    == Bounds { span: Span { start: 355, width: 9 }, unmeasured: :end }
  expect beam_of([(-20, -20), (-10, -6), (0, 0), (4, -3)]) == beam(0, 355, 9)
}

test "a cosine beam is 90 degrees wide" {
  cut = cut_of(List.filled_by(179, n => {
    strength = 20.0 * F64(n - 89).to_radians().cos().log10()
    (Degrees(n - 89), Decibels.from_float(strength, :half_even) else panic("it's small"))
  }))

  expect find(cut, 3).beam?.edges() is some(edges) and 89.8 < edges.width < 90
}

// A circle of evenly spaced samples, whose only peak is at `rotation`.
fn circle(drops: [DeepDrop], rotation: Int) -> Cut {
  strengths = [1, 0, 0] + drops.map(drop => -drop)
  cut_of(List.filled_by(strengths.size, at => {
    (Degrees(360 * at).div(strengths.size, :half_even) + Degrees(rotation), Strength(strengths[at]))
  }))
}

// Spans come in no set order, and one that goes all the way round may start anywhere.
fn Findings.tidied(self) -> Findings {
  spans = @spans.map(span => if span.width == 360 { Span { ..span, start: 0 } } else { span })
  Findings { ..self, spans: spans.sorted_by(span => span.start) }
}

test "turning the antenna through zero only turns what's found" (
  drops: List<DeepDrop>,
  rotation: Angle,
) {
  by = Degrees(rotation)
  var expected = find(circle(drops, 0), 3)
  for edit feature in expected.features { feature.direction = direction(feature.direction + by) }
  if edit expected.beam is some(main) {
    main.direction = direction(main.direction + by)
    if edit main.bounds is some(bounds) { bounds.span.start = direction(bounds.span.start + by) }
  }

  for edit span in expected.spans { span.start = direction(span.start + by) }
  expect find(circle(drops, rotation), 3).tidied() == expected.tidied()
}

test "round a circle, one gap follows each lobe" (drops: List<DeepDrop>, rotation: Angle) {
  findings = find(circle(drops, rotation), 3)
  lobes = findings.features.count(feature => feature.kind == :lobe)
  expect findings.features.size == if findings.beam is none { 0 } else { 2 * lobes + 1 }
}

// The position of the main beam's peak.
fn peak_of(model: Model) -> Int {
  List.filled_by(model.levels.size, at => at).min_by(at => {
    bearing = model.angle(at) % 360
    (-model.levels[at], min(bearing, 360 - bearing), bearing)
  }) else panic("it has readings")
}

fn middle_of_flat(model: Model, at: Int) -> Direction {
  var first = at, last = at
  while model.level(first - 1) == model.level(at) { first -= 1 }
  while model.level(last + 1) == model.level(at) { last += 1 }
  Degrees((model.angle(first) + model.angle(last)).floor_mod(720)).div(2, :half_even)
}

// Looks both ways from a position, as a surveyor would for a hill's prominence. Of equal tops, the
// one that's met first from the main beam counts.
fn is_feature(model: Model, at: Int, kind: Kind, depth: Int) -> Bool {
  peak = peak_of(model)
  outward = (at - peak).sign()
  here = model.level(at) else panic("it was measured")
  up = if kind == :lobe { 1 } else { -1 }
  inner = model.seek(at, -outward, level => not (0 < up * (here - level) < depth)) else return false
  outer = model.seek(at, outward, level => not (0 <= up * (here - level) < depth)) else return false
  outer < peak + model.levels.size + (if kind == :gap { 1 } else { 0 })
    and [inner, outer].all(side => model.level(side) is some(level) and up * (here - level) > 0)
}

fn modeled_features(model: Model, depth: Int) -> List<(Kind, Int, Direction, Level)> {
  (peak, count) = (peak_of(model), model.levels.size)
  var found = List<(Kind, Int, Direction, Level)>()
  for step in 1..count {
    at = if model.is_arc { (peak + step) % count } else { peak + step }
    for kind in Kind.all {
      if is_feature(model, at, kind, depth) {
        number = found.count(each => each.0 == kind) + 1
        found.push((kind, number, middle_of_flat(model, at), Level(model.levels[at % count])))
      }
    }
  }

  found
}

// The main beam's edge on one side, in degrees.
fn modeled_edge(model: Model, outward: Int, depth: Int) -> F64? {
  var inside = peak_of(model)
  for _ in model.levels {
    next = model.seek(inside, outward, level => level > -3 or level <= -depth)
    if next is some(at) and model.level(at) is some(level) and level > -3 {
      inside = at
    } else {
      (high, low) = (try model.level(inside), try model.level(inside + outward))
      step = model.angle(inside + outward) - model.angle(inside)
      return F64(model.angle(inside)) + F64(step * (high + 3)) / F64(high - low)
    }
  }

  none
}

fn expect_modeled_findings(antenna: Antenna, depth: Int) {
  model = antenna.model()
  findings = find(antenna.cut(), Depth(depth))
  expect findings.features.map(each => (each.kind, each.number, each.direction, each.level))
    == modeled_features(model, depth)
  expect (findings.beam is not none) == model.levels.any(level => level <= -depth)

  main = findings.beam else return
  expect main.direction == middle_of_flat(model, peak_of(model))
  (before, after) = (modeled_edge(model, -1, depth), modeled_edge(model, 1, depth))
  expect (main.bounds is none) == (before is none and after is none)
  expect (main.edges() is none) == (before is none or after is none)

  bounds = main.bounds else return
  expect (bounds.unmeasured == :start) == (before is none)
  expect (bounds.unmeasured == :end) == (after is none)
  start = before else F64(model.angles[0])
  end = after else F64(model.angles[model.angles.size - 1])
  expect F64(bounds.span.start).is_near(start.floor_mod(360.0), 1e-6)
    and F64(bounds.span.width).is_near(end - start, 2e-6)
}

test "the beam, lobes and gaps of any arc or circle are those that a slow search finds" (
  antenna: Antenna,
  depth: WholeDepth,
) {
  expect_modeled_findings(antenna, depth)
}

// This has every mix of equal peaks, flat tops and ripples that six readings allow. They're 0, 1,
// 3, 4, 7 and 9 tenths of the way round, so zero falls on a reading or between different pairs.
test "so are those of every small antenna, wherever zero falls in it" {
  (start, extent) =
    each((0, 360), (342, 360), (252, 360), (170, 360), (350, 100), (310, 100), (280, 100))
  depth = each(2, 4, 6)
  for code in 0..3.pow(6) {
    steps = List.filled_by(6, at => {
      (Stride([1, 2, 1, 3, 2, 1][at]), Drop([0, 4, 7][code / 3.pow(at) % 3]))
    })

    expect_modeled_findings(Antenna { start, extent, steps }, depth)
  }
}
