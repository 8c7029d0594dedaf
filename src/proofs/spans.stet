// The lemmas for spans.stet. Angles that are Ints are in millionths of a degree.
part of spans

// The angle is between the samples, and within half a millionth of a degree of half power.
spec fn is_crossing(inside: Sample, outside: Sample, angle: Int) -> Bool {
  (from, to) = (inside.angle.units, outside.angle.units)
  drop = inside.level.units - outside.level.units
  error = (angle - from) * drop - (to - from) * (inside.level.units + 3_000_000)
  min(from, to) <= angle <= max(from, to) and -drop <= 2 * error <= drop
}

spec fn is_edge(walk: [Sample], inside: Int, outside: Int, angle: Int) -> Bool {
  0 <= inside < walk.size
    and if 0 <= outside < walk.size {
      if walk[outside].level <= -3 < walk[inside].level {
        is_crossing(walk[inside], walk[outside], angle)
      }
    } else {
      angle == walk[inside].angle.units
    }
}

// `start` is the span's start as an angle of the walk, which may be past 360 degrees.
spec fn starts_at(span: Span, walk: [Sample], run: Run, start: Int) -> Bool {
  span.start.units == start.floor_mod(360_000_000)
    and is_edge(walk, run.first, run.first - 1, start)
    and is_edge(walk, run.last, run.last + 1, start + span.width.units)
}

spec fn is_span_of(span: Span, walk: [Sample], run: Run) -> Bool {
  any start: Int { starts_at(span, walk, run, start) }
}

// The samples just outside the run aren't above half power.
spec fn is_whole(walk: [Sample], run: Run, depth: Depth) -> Bool {
  is_unbroken(walk, run, depth)
    and (run.first == 0 or walk[run.first - 1].level <= -3)
    and (run.last + 1 == walk.size or walk[run.last + 1].level <= -3)
}

spec fn are_spans_of(spans: [Span], walk: [Sample], runs: [Run], depth: Depth) -> Bool {
  is_walk(walk) and spans.size == runs.size and every n, run in runs {
    is_whole(walk, run, depth) and is_span_of(spans[n], walk, run)
  }
}

proof fn line_is_between(before: Sample, after: Sample, angle: Int, level: Int) {
  require before.angle.units <= angle <= after.angle.units, before.angle < after.angle
  claim if before.level.units > level and after.level.units > level {
    is_above(before, after, angle, level)
  }

  claim if before.level.units <= level and after.level.units <= level {
    not is_above(before, after, angle, level)
  }

  claim if level <= -3_000_000 and is_above(before, after, angle, -3_000_000) {
    is_above(before, after, angle, level)
  }
}

proof fn line_crosses(before: Sample, after: Sample, edge: Int, angle: Int) {
  require before.angle < after.angle
  claim if before.level <= -3 < after.level and is_crossing(after, before, edge) {
    if is_above(before, after, angle, -3_000_000) { angle >= edge } else { angle <= edge }
  }

  claim if after.level <= -3 < before.level and is_crossing(before, after, edge) {
    if is_above(before, after, angle, -3_000_000) { angle <= edge } else { angle >= edge }
  }
}

// A span lies between the samples that are just outside its run.
proof fn span_lies_at_run(
  span: Span,
  walk: [Sample],
  run: Run,
  start: Int,
  angle: Int,
  depth: Depth,
) {
  require is_walk(walk), is_whole(walk, run, depth), starts_at(span, walk, run, start)
  require walk[0].angle.units <= angle <= walk[0].angle.units + 360_000_000

  spec end = start + span.width.units
  claim walk[max(run.first - 1, 0)].angle.units <= start <= walk[run.first].angle.units
  claim walk[run.last].angle.units <= end <= walk[min(run.last + 1, walk.size - 1)].angle.units
  claim span.surrounds(angle) == (start < angle < end)
  claim if start <= angle <= end { span.holds(angle) }
}

proof fn span_fits_step(span: Span, walk: [Sample], run: Run, at: Int, angle: Int, depth: Depth) {
  require is_walk(walk), is_whole(walk, run, depth), is_span_of(span, walk, run)
  require 1 <= at < walk.size, walk[at - 1].angle.units <= angle <= walk[at].angle.units

  spec is_right = (if run.first <= at <= run.last + 1
      and is_above(walk[at - 1], walk[at], angle, -3_000_000) {
    span.holds(angle)
  })
    and (if span.surrounds(angle) {
      is_above(walk[at - 1], walk[at], angle, min(-3_000_000, -depth.units))
    })

  claim is_right

  line_is_between(walk[at - 1], walk[at], angle, min(-3_000_000, -depth.units))
  prove every start: Int {
    if starts_at(span, walk, run, start) { is_right }
  } by {
    span_lies_at_run(span, walk, run, start, angle, depth)

    // The step may hold the span's start.
    line_crosses(walk[at - 1], walk[at], start, angle)

    // It may also hold the span's end.
    line_crosses(walk[at - 1], walk[at], start + span.width.units, angle)
  }
}

proof fn angle_is_covered(
  spans: [Span],
  walk: [Sample],
  runs: [Run],
  at: Int,
  angle: Int,
  depth: Depth,
) {
  require are_spans_of(spans, walk, runs, depth)
  require every k, sample in walk {
    if sample.level > -3 { runs.any(run => run.first <= k <= run.last) }
  }

  require 1 <= at < walk.size, walk[at - 1].angle.units <= angle <= walk[at].angle.units
  claim covers_angle(spans, walk[at - 1], walk[at], angle, depth)

  prove every n, run in runs {
    if run.first <= at <= run.last + 1 and is_above(walk[at - 1], walk[at], angle, -3_000_000) {
      spans[n].holds(angle)
    }
  } by {
    span_fits_step(spans[n], walk, run, at, angle, depth)
  }

  prove every n, span in spans {
    if span.surrounds(angle) {
      is_above(walk[at - 1], walk[at], angle, min(-3_000_000, -depth.units))
    }
  } by {
    span_fits_step(span, walk, runs[n], at, angle, depth)
  }
}

// The angles strictly inside a span are strictly between the samples just outside its run.
proof fn span_is_near_run(span: Span, walk: [Sample], run: Run, angle: Int, depth: Depth) {
  require is_walk(walk), is_whole(walk, run, depth), is_span_of(span, walk, run)

  spec same = walk[0].angle.units + (angle - walk[0].angle.units).floor_mod(360_000_000)
  spec is_near = walk[max(run.first - 1, 0)].angle.units
    < same
    < walk[min(run.last + 1, walk.size - 1)].angle.units
  claim if span.surrounds(angle) { is_near }
}

proof fn spans_are_apart(spans: [Span], walk: [Sample], runs: [Run], depth: Depth) {
  require are_spans_of(spans, walk, runs, depth)
  require every n in 0..runs.size {
    every m in 0..n { runs[m].last < runs[n].first }
  }

  claim are_apart(spans)

  prove every angle in 0..360_000_000 {
    every n in 0..spans.size {
      every m in 0..n {
        not (spans[m].surrounds(angle) and spans[n].surrounds(angle))
      }
    }
  } by {
    span_is_near_run(spans[m], walk, runs[m], angle, depth)

    // The later span is near its own run too, and a sample lies between the two runs.
    span_is_near_run(spans[n], walk, runs[n], angle, depth)
  }
}

// A step is covered alike when it's met a turn later.
pub proof fn covers_any_turn(
  spans: [Span],
  step: (Sample, Sample),
  later: (Sample, Sample),
  depth: Depth,
) {
  require later.0.level == step.0.level, later.0.angle == step.0.angle + 360
  require later.1.level == step.1.level, later.1.angle == step.1.angle + 360
  require covers_step(spans, later.0, later.1, depth)
  claim covers_step(spans, step.0, step.1, depth)

  prove every angle in step.0.angle.units..=step.1.angle.units {
    covers_angle(spans, step.0, step.1, angle, depth)
  } by {
    prove covers_angle(spans, later.0, later.1, angle + 360_000_000, depth)
  }
}
