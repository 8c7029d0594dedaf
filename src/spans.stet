// Turns the runs of samples that are above half power into spans of directions.
import ./cut { Sample }
import ./runs { Run, find_runs, half_power }
import ./turns { Depth }
import ./units { Degrees, Direction, direction }

// A span of directions runs from `start` toward larger angles, through zero if need be.
pub data Edges { start: Direction, width: Degrees }

pub fn spans_along(walk: [Sample], depth: Depth) -> List<Edges> {
  find_runs(walk, depth).map(run => span_of(walk, run))
}

fn span_of(walk: [Sample], run: Run) -> Edges {
  start = edge(walk, run.first, run.first - 1)
  Edges { start: direction(start), width: edge(walk, run.last, run.last + 1) - start }
}

// A span that reaches an end of the walk stops there, since nothing beyond it was measured.
fn edge(walk: [Sample], inside: Int, outside: Int) -> Degrees {
  crossing(walk[inside], walk.get(outside) else return walk[inside].angle)
}

// Where the pattern is at half power, on a straight line in dB between two samples.
pub fn crossing(inside: Sample, outside: Sample) -> Degrees {
  offset = (outside.angle - inside.angle).mul_div(
    (inside.level - half_power).units,
    (inside.level - outside.level).units,
    :half_even,
  ) else panic("a part of a step is no larger than the step")
  inside.angle + offset
}
