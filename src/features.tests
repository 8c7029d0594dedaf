import ./cut { Strength }
import ./helpers { cut_of }

type Drop = Int where 0 <= it <= 12
type Rotation = Int where 0 <= it < 360

fn beam_of(pairs: [(Degrees, Strength)]) -> Beam? { find(cut_of(pairs), 3).beam }

fn beam(direction: Direction, start: Direction, width: Degrees) -> Beam {
  Beam { direction, edges: Edges { start, width } }
}

test "a main beam that straddles zero is one beam, with edges between the samples" {
  cut = cut_of([(0, -1), (10, -5), (90, -9), (180, -30), (270, -9), (345, -6), (355, 0)])
  expect find(cut, 3) == Findings {
    beam: beam(355, 350, 15),
    features: [Feature { kind: :gap, number: 1, direction: 180, level: -30, nearby_peak: 0 }],
    spans: [Edges { start: 350, width: 15 }],
    variation: 30,
  }
}

test "a side lobe that straddles zero is one lobe, at the middle of its flat top" {
  cut = cut_of([(0, -10), (10, -10), (90, -30), (180, 0), (270, -25), (340, -10)])
  expect find(cut, 3).features == [
    Feature { kind: :gap, number: 1, direction: 270, level: -25, nearby_peak: 0 },
    Feature { kind: :lobe, number: 1, direction: 355, level: -10, nearby_peak: -10 },
    Feature { kind: :gap, number: 2, direction: 90, level: -30, nearby_peak: 0 },
  ]
}

test "a gap knows the stronger of the lobes beside it" {
  cut = cut_of([(0, 0), (60, -30), (120, -20), (180, -40), (240, -10), (300, -30)])
  expect find(cut, 3).features.map(feature => feature.nearby_peak) == [0, -20, -10, -10, 0]
}

test "a flat main beam points through its middle" {
  expect beam_of([(0, 0), (20, 0), (80, -6), (180, -9), (290, -6), (350, 0)]) == beam(5, 320, 90)
}

test "a dip below half power only ends the beam if it's no ripple" {
  cut = cut_of([(0, 0), (8, -4), (20, -1), (30, -5), (90, -9), (180, -20), (270, -9), (350, -3)])
  expect find(cut, 3).beam == beam(0, 350, 16)
  expect find(cut, 6).beam == beam(0, 350, 35)
}

test "of two equal beams, the main one is nearer to zero" {
  expect beam_of([(80, -30), (170, 0), (260, -30), (350, 0)]) == beam(350, 341, 18)
}

test "a cut that's all ripple has no beam, and a shallow beam has no edges" {
  cut = cut_of([(0, 0), (90, -2), (180, -1), (270, -2.5)])
  expect find(cut, 3) == Findings {
    beam: none,
    features: [],
    spans: [Edges { start: 270, width: 360 }],
    variation: 2.5,
  }

  expect find(cut, 2.5).beam == Beam { direction: 0, edges: none }
}

test "the ends of an arc aren't joined, and aren't lobes or gaps" {
  cut = cut_of([(-90, -40), (-60, -12), (-30, -30), (0, 0), (30, -30), (60, -20), (90, -9)])
  expect find(cut, 3).features == [
    Feature { kind: :gap, number: 1, direction: 30, level: -30, nearby_peak: 0 },
    Feature { kind: :lobe, number: 1, direction: 300, level: -12, nearby_peak: -12 },
    Feature { kind: :gap, number: 2, direction: 330, level: -30, nearby_peak: 0 },
  ]
  expect beam_of([(0, 0), (10, -9), (20, -20)]) == Beam { direction: 0, edges: none }
}

test "a cosine beam is 90 degrees wide" {
  cut = cut_of(List.filled_by(179, n => {
    strength = 20.0 * F64(n - 89).to_radians().cos().log10()
    (Degrees(n - 89), Decibels.from_float(strength, :half_even) else panic("it's small"))
  }))

  expect find(cut, 3).beam?.edges is some(edges) and 89.8 < edges.width < 90
}

// A circle of evenly spaced samples, whose only peak is at `rotation`.
fn circle(drops: [Drop], rotation: Int) -> Cut {
  strengths = [1, 0, 0] + drops.map(drop => -drop)
  cut_of(List.filled_by(strengths.size, at => {
    (Degrees(360 * at).div(strengths.size, :half_even) + Degrees(rotation), Strength(strengths[at]))
  }))
}

// Spans come in no set order, and one that goes all the way round may start anywhere.
fn Findings.tidied(self) -> Findings {
  spans = @spans.map(span => if span.width == 360 { Edges { ..span, start: 0 } } else { span })
  Findings { ..self, spans: spans.sorted_by(span => span.start) }
}

test "turning the antenna through zero only turns what's found" (
  drops: List<Drop>,
  rotation: Rotation,
) {
  by = Degrees(rotation)
  var expected = find(circle(drops, 0), 3)
  for edit feature in expected.features { feature.direction = direction(feature.direction + by) }
  if edit expected.beam is some(main) {
    main.direction = direction(main.direction + by)
    if edit main.edges is some(edges) { edges.start = direction(edges.start + by) }
  }

  for edit span in expected.spans { span.start = direction(span.start + by) }
  expect find(circle(drops, rotation), 3).tidied() == expected.tidied()
}

test "round a circle, one gap follows each lobe" (drops: List<Drop>, rotation: Rotation) {
  findings = find(circle(drops, rotation), 3)
  lobes = findings.features.count(feature => feature.kind == :lobe)
  expect findings.features.size == if findings.beam is none { 0 } else { 2 * lobes + 1 }
}
