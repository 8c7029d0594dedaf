// Finds a cut's main beam, its half-power edges, the side lobes and the gaps between them, and the
// directions that it covers.
import ./cut { Cut, Level, Sample }
import ./runs { find_runs, half_power }
import ./turns { Depth, Kind, Turn, find_turns }
import ./units { Decibels, Degrees, Direction, direction }

// A span of directions runs from `start` toward larger angles, through zero if need be.
pub data Edges { start: Direction, width: Degrees }

// A beam has no edges unless it falls to half power on both sides.
pub data Beam { direction: Direction, edges: Edges? }

// A side lobe or a gap. Each kind is numbered from 1, going from the main beam toward larger
// angles. `nearby_peak` is a lobe's own level, or that of the stronger lobe beside a gap.
pub data Feature { kind: Kind, number: Int, direction: Direction, level: Level, nearby_peak: Level }

// A cut whose whole variation is less than the depth is all ripple, and has no beam. `spans`
// are all the directions that are covered, in whichever lobe, and they don't overlap.
pub data Findings { beam: Beam?, features: List<Feature>, spans: List<Edges>, variation: Decibels }

pub fn find(cut: Cut, depth: Depth) -> Findings {
  claim (result.beam is not none) == cut.samples.any(sample => sample.level <= -depth)

  weakest = cut.samples.find_min_by(sample => sample.level) else panic("a cut has samples")
  variation = -cut.samples[weakest].level

  // A circle is opened where it's weakest, so that no span is cut in two.
  spans = spans_along(cut.walk_forward(if cut.is_full_circle { weakest } else { 0 }), depth)
  if variation < depth {
    return Findings { beam: none, features: [], spans, variation }
  }

  // Both walks start at the peak, so zero degrees is no different from any other angle.
  peak = cut.peak()
  forward = cut.walk_forward(peak)
  backward = cut.walk_backward(peak)
  beam = Beam {
    direction: middle(end_of_flat(backward), end_of_flat(forward)),
    edges: half_power_edges(backward, forward, depth),
  }

  var features = features_along(forward, depth)
  if not cut.is_full_circle { features.append(features_along(backward, depth).reversed()) }
  number_each_kind(edit features)
  Findings { beam, features, spans, variation }
}

fn features_along(walk: [Sample], depth: Depth) -> List<Feature> {
  levels = walk.map(sample => sample.level)
  turns = find_turns(levels, depth)
  List.filled_by(turns.size, n => Feature {
    kind: turns[n].kind,
    number: 0,
    direction: middle(walk[turns[n].at].angle, end_of_flat(walk[turns[n].at..])),
    level: levels[turns[n].at],
    nearby_peak: nearby_peak(levels, turns, n),
  })
}

fn nearby_peak(levels: [Level], turns: [Turn], n: Size) -> Level {
  if turns[n].kind == :lobe { return levels[turns[n].at] }
  end = turns.get(n + 1)?.to else levels.size
  levels[turns[n].from..end].max() else panic("a gap has samples on both sides")
}

fn number_each_kind(edit features: List<Feature>) {
  var counts = Map<Kind, Int>()
  for edit feature in features {
    edit count = counts.get_or_insert(feature.kind, 0)
    count += 1
    feature.number = count
  }
}

// The last angle at which a walk still has the level that it started with. Rounded readings make
// flat tops, and a receiver's noise floor makes flat bottoms.
fn end_of_flat(walk: [Sample]) -> Degrees {
  size = walk.find_where(sample => sample.level != walk[0].level) else walk.size
  walk[size - 1].angle
}

fn middle(a: Degrees, b: Degrees) -> Direction { direction((a + b).div(2, :half_even)) }

fn half_power_edges(backward: [Sample], forward: [Sample], depth: Depth) -> Edges? {
  start = try half_power_angle(backward, depth)
  end = try half_power_angle(forward, depth)
  Edges { start: direction(start), width: end - start }
}

// Where a walk from the peak falls to half power. A ripple that dips below half power and comes
// back doesn't end the beam.
fn half_power_angle(walk: [Sample], depth: Depth) -> Degrees? {
  beam = find_runs(walk, depth).first() else panic("a walk starts at the peak")
  crossing(walk[beam.last], try walk.get(beam.last + 1))
}

// A span that reaches an end of the walk stops there, since nothing beyond it was measured.
fn spans_along(walk: [Sample], depth: Depth) -> List<Edges> {
  find_runs(walk, depth).map(run => {
    (first, last) = (walk[run.first], walk[run.last])
    start = walk.get(run.first - 1).map(outside => crossing(first, outside)) else first.angle
    end = walk.get(run.last + 1).map(outside => crossing(last, outside)) else last.angle
    Edges { start: direction(start), width: end - start }
  })
}

// Where the pattern is at half power, on a straight line in dB between two samples.
fn crossing(inside: Sample, outside: Sample) -> Degrees {
  offset = (outside.angle - inside.angle).mul_div(
    (inside.level - half_power).units,
    (inside.level - outside.level).units,
    :half_even,
  ) else panic("a part of a step is no larger than the step")
  inside.angle + offset
}
