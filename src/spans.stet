// Turns the runs of samples that are above half power into spans of directions.
part proofs/spans

import ./cut { Sample, is_rising }
import ./runs { Run, find_runs, half_power, is_unbroken }
import ./turns { Depth }
import ./units { Degrees, Direction, direction }

// A span of directions runs from `start` toward larger angles, through zero if need be.
pub data Span { start: Direction, width: Degrees }

// The claims count angles and levels in millionths, so they leave out no direction.
pub spec fn Span.past_start(self, angle: Int) -> Int {
  (angle - @start.units).floor_mod(360_000_000)
}

pub spec fn Span.holds(self, angle: Int) -> Bool { @past_start(angle) <= @width.units }

// The same without the span's own ends.
pub spec fn Span.surrounds(self, angle: Int) -> Bool { 0 < @past_start(angle) < @width.units }

// The straight line between two samples is above a level at this angle.
spec fn is_above(before: Sample, after: Sample, angle: Int, level: Int) -> Bool {
  (before.level.units - level) * (after.angle.units - angle)
      + (after.level.units - level) * (angle - before.angle.units)
    > 0
}

// Between two samples, every direction that's above half power is covered, and none that's both
// 3 dB and the whole depth down is, unless it's the very end of a span.
pub spec fn covers_step(spans: [Span], before: Sample, after: Sample, depth: Depth) -> Bool {
  opaque
  every angle in before.angle.units..=after.angle.units {
    covers_angle(spans, before, after, angle, depth)
  }
}

spec fn covers_angle(
  spans: [Span],
  before: Sample,
  after: Sample,
  angle: Int,
  depth: Depth,
) -> Bool {
  if is_above(before, after, angle, -3_000_000) {
    any span in spans { span.holds(angle) }
  } else {
    is_above(before, after, angle, min(-3_000_000, -depth.units))
      or every span in spans { not span.surrounds(angle) }
  }
}

// No direction outside the walk is covered.
pub spec fn stay_within(spans: [Span], walk: [Sample]) -> Bool {
  walk.size > 0
    and every angle in walk[walk.size - 1].angle.units + 1..walk[0].angle.units + 360_000_000 {
      every span in spans { not span.holds(angle) }
    }
}

pub spec fn are_apart(spans: [Span]) -> Bool {
  opaque
  every angle in 0..360_000_000 {
    every n in 0..spans.size {
      every m in 0..n {
        not (spans[m].surrounds(angle) and spans[n].surrounds(angle))
      }
    }
  }
}

spec fn is_walk(walk: [Sample]) -> Bool {
  walk.size > 0 and is_rising(walk) and walk[walk.size - 1].angle <= walk[0].angle + 360
}

pub fn spans_along(walk: [Sample], depth: Depth) -> List<Span> {
  proved require is_walk(walk)

  claim every at in 1..walk.size { covers_step(result, walk[at - 1], walk[at], depth) }
  claim stay_within(result, walk)
  claim are_apart(result)

  runs = find_runs(walk, depth)
  spans = runs.map(run => span_of(walk, run))
  prove every n, run in runs { is_span_of(spans[n], walk, run) }
  prove every at in 1..walk.size { covers_step(spans, walk[at - 1], walk[at], depth) } by {
    prove every angle in walk[at - 1].angle.units..=walk[at].angle.units {
      covers_angle(spans, walk[at - 1], walk[at], angle, depth)
    } by {
      angle_is_covered(spans, walk, runs, at, angle, depth)
    }
  }

  proof spans_are_apart(spans, walk, runs, depth)
  spans
}

fn span_of(walk: [Sample], run: Run) -> Span {
  claim is_span_of(result, walk, run)

  start = edge(walk, run.first, run.first - 1)
  end = edge(walk, run.last, run.last + 1)
  Span { start: direction(start), width: end - start }
}

// A span that reaches an end of the walk stops there, since nothing beyond it was measured.
fn edge(walk: [Sample], inside: Int, outside: Int) -> Degrees {
  claim is_edge(walk, inside, outside, result.units)

  crossing(walk[inside], walk.get(outside) else return walk[inside].angle)
}

// Where the pattern is at half power, on a straight line in dB between two samples.
pub fn crossing(inside: Sample, outside: Sample) -> Degrees {
  claim if outside.level <= -3 < inside.level { is_crossing(inside, outside, result.units) }

  offset = (outside.angle - inside.angle).mul_div(
    (inside.level - half_power).units,
    (inside.level - outside.level).units,
    :half_even,
  ) else panic("a part of a step is no larger than the step")
  inside.angle + offset
}
