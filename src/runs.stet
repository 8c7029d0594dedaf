// Finds the runs of samples that are above half power, along a walk through a cut.
import ./cut { Level, Sample }
import ./turns { Depth }

pub const half_power: Level = -3

// The positions of a run's ends, which are both part of it.
pub data Run { first: Size, last: Size }

spec fn is_strong(sample: Sample) -> Bool { sample.level > -3 }

spec fn is_break(sample: Sample, depth: Depth) -> Bool {
  sample.level <= -3 and sample.level <= -depth
}

// A run starts and ends above half power, and has no break inside it.
pub spec fn is_unbroken(walk: [Sample], run: Run, depth: Depth) -> Bool {
  run.first <= run.last < walk.size
    and is_strong(walk[run.first])
    and is_strong(walk[run.last])
    and every at in run.first..run.last { not is_break(walk[at], depth) }
}

// A dip below half power doesn't end a run if it comes back before it's the whole depth down.
pub fn find_runs(walk: [Sample], depth: Depth) -> List<Run> {
  // No sample above half power is left out, and none is in two runs.
  claim every at, sample in walk {
    if is_strong(sample) { result.any(run => run.first <= at <= run.last) }
  }

  claim every n in 0..result.size {
    every m in 0..n { result[m].last < result[n].first }
  }

  claim every run in result { is_unbroken(walk, run, depth) }

  // Only a break parts two runs.
  claim every n in 1..result.size {
    any at in result[n - 1].last..result[n].first { is_break(walk[at], depth) }
  }

  var runs = List<Run>(), is_open = false
  for at, sample in walk {
    invariant every run in runs { run.last < at and is_unbroken(walk, run, depth) }

    invariant if runs.size == 0 {
      not is_open
    } else {
      is_open == every k in runs[runs.size - 1].last..at { not is_break(walk[k], depth) }
    }

    if sample.level > half_power {
      if is_open { runs[runs.size - 1].last = at } else { runs.push(Run { first: at, last: at }) }
      is_open = true
    } else if sample.level <= -depth {
      is_open = false
    }
  }

  runs
}
