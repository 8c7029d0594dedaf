// Finds a cut's main beam, its half-power edges, the side lobes and the gaps between them, and the
// directions that it covers.
part proofs/features

import ./cut { Cut, Level, Sample, is_rising }
import ./runs { find_runs }
import ./spans { Span, are_apart, covers_any_turn, covers_step, crossing, spans_along, stay_within }
import ./turns { Depth, Kind, Turn, find_turns, stands_out }
import ./units { Decibels, Degrees, Direction, direction }

pub type Side = start | end

// The directions between a beam's half-power edges. If an arc ends before the beam falls that far,
// that side is `unmeasured`, and the end of the arc stands in for its edge.
pub data Bounds { span: Span, unmeasured: Side? = none }

// A beam has no bounds unless it falls to half power on at least one side.
pub data Beam { direction: Direction, bounds: Bounds? }

// Returns none unless both edges were measured.
pub fn Beam.edges(self) -> Span? {
  bounds = try @bounds
  if bounds.unmeasured is none { bounds.span } else { none }
}

// A side lobe or a gap. Each kind is numbered from 1, going from the main beam toward larger
// angles. `nearby_peak` is a lobe's own level, or that of the stronger lobe beside a gap.
pub data Feature { kind: Kind, number: Int, direction: Direction, level: Level, nearby_peak: Level }

// A cut whose whole variation is less than the depth is all ripple, and has no beam. `spans`
// are all the directions that are covered, in whichever lobe, and they don't overlap.
pub data Findings { beam: Beam?, features: List<Feature>, spans: List<Span>, variation: Decibels }

spec fn levels_of(walk: [Sample]) -> [Level] { walk.map(sample => sample.level) }

// To within the last decimal place, and a whole number of turns.
spec fn is_halfway(direction: Direction, a: Degrees, b: Degrees) -> Bool {
  (2 * direction.units - a.units - b.units + 1).floor_mod(720_000_000) <= 2
}

// The feature has the level at this position, and points at the middle of the flat that starts
// there.
spec fn is_at(feature: Feature, walk: [Sample], at: Int) -> Bool {
  opaque
  0 <= at and any last in at..walk.size - 1 {
    is_halfway(feature.direction, walk[at].angle, walk[last].angle)
      and walk[last + 1].level != feature.level
      and every k in at..=last { walk[k].level == feature.level }
  }
}

spec fn is_no_ripple(feature: Feature, walk: [Sample], depth: Depth) -> Bool {
  any turn: Turn {
    stands_out(levels_of(walk), turn, depth)
      and turn.kind == feature.kind
      and is_at(feature, walk, turn.at)
  }
}

spec fn misses_nothing(features: [Feature], walk: [Sample], depth: Depth) -> Bool {
  every real: Turn {
    if stands_out(levels_of(walk), real, depth) {
      any feature in features {
        feature.kind == real.kind
          and feature.level == walk[real.at].level
          and any at in real.from..real.to { is_at(feature, walk, at) }
      }
    }
  }
}

// Gaps and lobes take turns, and each is the whole depth from the one before.
spec fn take_turns(features: [Feature], depth: Depth) -> Bool {
  every n, feature in features {
    (feature.kind == :gap) == (n % 2 == 0)
      and if n > 0 {
        match feature.kind {
          :lobe => feature.level - features[n - 1].level >= depth
          :gap => features[n - 1].level - feature.level >= depth
        }
      }
  }
}

// How far a feature is from an angle, going toward larger angles.
spec fn past(angle: Degrees, feature: Feature) -> Int {
  (feature.direction.units - angle.units).floor_mod(360_000_000)
}

spec fn go_round_once(features: [Feature], from: Degrees) -> Bool {
  every n in 1..features.size { past(from, features[n - 1]) < past(from, features[n]) }
}

// The walk falls to half power, in more than a ripple or for good.
spec fn has_edge(walk: [Sample], depth: Depth) -> Bool {
  walk[walk.size - 1].level <= -3
    or any sample in walk { sample.level <= -3 and sample.level <= -depth }
}

spec fn is_measured(bounds: Bounds?, side: Side) -> Bool {
  bounds is some(found) and found.unmeasured != side
}

pub fn find(cut: Cut, depth: Depth) -> Findings {
  claim (result.beam is not none) == cut.samples.any(sample => sample.level <= -depth)

  // The features are exactly what stands out by this depth, on the way from the peak round a
  // circle, or to either end of an arc.
  spec onward = cut.walk_forward(cut.peak())
  spec back = cut.walk_backward(cut.peak())
  claim every feature in result.features {
    is_no_ripple(feature, onward, depth)
      or (not cut.is_full_circle and is_no_ripple(feature, back, depth))
  }

  claim misses_nothing(result.features, onward, depth)
  claim cut.is_full_circle or misses_nothing(result.features, back, depth)

  // The beam has an edge on just the sides where the readings show one.
  claim if result.beam is some(main) {
    is_measured(main.bounds, :start) == has_edge(back, depth)
      and is_measured(main.bounds, :end) == has_edge(onward, depth)
  }

  // No lobe is listed twice, even where a circle closes or passes zero.
  claim if cut.is_full_circle {
    take_turns(result.features, depth) and go_round_once(result.features, onward[0].angle)
  }

  // The spans are right about every direction, measured or not, and none is in two of them.
  spec whole = cut.walk_forward(0)
  claim every at in 1..whole.size { covers_step(result.spans, whole[at - 1], whole[at], depth) }
  claim cut.is_full_circle or stay_within(result.spans, cut.samples)
  claim are_apart(result.spans)

  weakest = cut.samples.find_min_by(sample => sample.level) else panic("a cut has samples")
  variation = -cut.samples[weakest].level

  spans = spans_of(cut, weakest, depth)
  if variation < depth {
    return Findings { beam: none, features: [], spans, variation }
  }

  // Both walks start at the peak, so zero degrees is no different from any other angle.
  peak = cut.peak()
  forward = cut.walk_forward(peak)
  backward = cut.walk_backward(peak)
  beam = Beam {
    direction: middle(end_of_flat(backward), end_of_flat(forward)),
    bounds: half_power_bounds(backward, forward, depth),
  }

  var features = features_along(forward, depth)
  if not cut.is_full_circle { features.append(features_along(backward, depth).reversed()) }
  spec unnumbered = features
  number_each_kind(edit features)
  proof numbers_do_not_matter(unnumbered, features, forward, depth)
  proof numbers_do_not_matter(unnumbered, features, backward, depth)
  Findings { beam, features, spans, variation }
}

// A circle is opened where it's weakest, so that no span is cut in two.
fn spans_of(cut: Cut, weakest: Size, depth: Depth) -> List<Span> {
  spec whole = cut.walk_forward(0)
  claim every at in 1..whole.size { covers_step(result, whole[at - 1], whole[at], depth) }
  claim cut.is_full_circle or stay_within(result, cut.samples)
  claim are_apart(result)

  start = if cut.is_full_circle { weakest } else { 0 }
  walk = cut.walk_forward(start)
  spans = spans_along(walk, depth)
  prove every at in 1..whole.size { covers_step(spans, whole[at - 1], whole[at], depth) } by {
    if at <= start {
      later = at + cut.samples.size - start
      covers_any_turn(spans, (whole[at - 1], whole[at]), (walk[later - 1], walk[later]), depth)
    }
  }

  spans
}

fn features_along(walk: [Sample], depth: Depth) -> List<Feature> {
  claim every feature in result { is_no_ripple(feature, walk, depth) }
  claim misses_nothing(result, walk, depth)
  claim take_turns(result, depth)
  claim if is_rising(walk) and walk[walk.size - 1].angle <= walk[0].angle + 360 {
    go_round_once(result, walk[0].angle)
  }

  levels = walk.map(sample => sample.level)
  turns = find_turns(levels, depth)
  features = List.filled_by(turns.size, n => Feature {
    kind: turns[n].kind,
    number: 0,
    direction: middle(walk[turns[n].at].angle, end_of_flat(walk[turns[n].at..])),
    level: levels[turns[n].at],
    nearby_peak: nearby_peak(levels, turns, n),
  })

  prove every n, turn in turns {
    features[n].kind == turn.kind
      and features[n].level == levels[turn.at]
      and is_at(features[n], walk, turn.at)
  }

  prove every n in 1..turns.size {
    if is_rising(walk) and walk[walk.size - 1].angle <= walk[0].angle + 360 {
      past(walk[0].angle, features[n - 1]) < past(walk[0].angle, features[n])
    }
  } by {
    lies_between(features[n - 1], walk, turns[n - 1].at, turns[n].at)
    lies_between(features[n], walk, turns[n].at, turns[n].to)
  }

  features
}

fn nearby_peak(levels: [Level], turns: [Turn], n: Size) -> Level {
  if turns[n].kind == :lobe { return levels[turns[n].at] }
  end = turns.get(n + 1)?.to else levels.size
  levels[turns[n].from..end].max() else panic("a gap has samples on both sides")
}

fn number_each_kind(edit features: List<Feature>) {
  claim features.size == (old features).size
  claim every n, feature in features {
    feature == Feature { ..(old features)[n], number: feature.number }
  }

  var counts = Map<Kind, Int>()
  for edit feature in features {
    edit count = counts.get_or_insert(feature.kind, 0)
    count += 1
    feature.number = count
  }
}

// The last angle at which a walk still has the level that it started with. Rounded readings make
// flat tops, and a receiver's noise floor makes flat bottoms.
fn end_of_flat(walk: [Sample]) -> Degrees {
  size = walk.find_where(sample => sample.level != walk[0].level) else walk.size
  walk[size - 1].angle
}

fn middle(a: Degrees, b: Degrees) -> Direction {
  claim is_halfway(result, a, b)

  direction((a + b).div(2, :half_even))
}

fn half_power_bounds(backward: [Sample], forward: [Sample], depth: Depth) -> Bounds? {
  edges = (half_power_angle(backward, depth), half_power_angle(forward, depth))
  unmeasured: Side? = match edges {
    (none, none) => return none
    (none, some(_)) => :start
    (some(_), none) => :end
    (some(_), some(_)) => none
  }

  start = edges.0 else backward[backward.size - 1].angle
  end = edges.1 else forward[forward.size - 1].angle
  Bounds { span: Span { start: direction(start), width: end - start }, unmeasured }
}

// Where a walk from the peak falls to half power. A ripple that dips below half power and comes
// back doesn't end the beam.
fn half_power_angle(walk: [Sample], depth: Depth) -> Degrees? {
  claim if walk.size > 0 and walk[0].level == 0 { (result is not none) == has_edge(walk, depth) }

  beam = find_runs(walk, depth).first() else panic("a walk starts at the peak")
  crossing(walk[beam.last], try walk.get(beam.last + 1))
}
