// Judges the ground under one tilt by the signal that reaches it.
import ./cut { Cut }
import ./ground { Footprint, Height, Stretch, Tilt }
import ./legs { Leg }
import ./link { Link, to_decibels }
import ./ranges { Range, outside, overlap }
import ./spans { Edges }
import ./units { Decibels, Meters }

// Covered ground isn't followed past this distance.
pub const far_limit: Meters = 100_000

pub type Cause = too_weak | unmeasured

// A part of the range that isn't covered.
pub data Shortfall { cause: Cause, part: Range }

pub data Weakest { distance: Meters, signal: Decibels }

// The farthest covered ground in front. It's `at_least` if some ground beyond it is unmeasured.
pub type Reach = exactly(Meters) | at_least(Meters) | over_limit

// `shortfalls` are nearest first.
pub data Reception { weakest: Weakest?, shortfalls: List<Shortfall>, reach: Reach? }

// Replaces what half power covers with what the signal does.
pub fn apply(
  footprint: Footprint,
  cut: Cut,
  link: Link,
  height: Height,
  range: Range,
) -> Footprint {
  all = legs.along(cut, height, footprint.tilt)
  measured = measured_ground(cut, height, footprint.tilt)
  unmeasured = outside(measured)
  covered = outside(legs.too_weak(all, link) + unmeasured)
  has_signal = measured.any(stretch => overlap(stretch, range) is not none)
  reception = Reception {
    weakest: if has_signal { weakest(all, link, height, range) } else { none },
    shortfalls: shortfalls(covered, unmeasured, range),
    reach: reach(covered, unmeasured),
  }

  Footprint { ..footprint, stretches: covered, reception }
}

fn measured_ground(cut: Cut, height: Height, tilt: Tilt) -> List<Stretch> {
  if cut.is_full_circle { return [Stretch { from: none, to: none }] }
  (first, last) = (cut.samples[0], cut.samples[cut.samples.size - 1])
  ground.stretches(Edges { start: first.angle, width: last.angle - first.angle }, height, tilt)
}

fn shortfalls(covered: [Stretch], unmeasured: [Stretch], range: Range) -> List<Shortfall> {
  weak = outside(covered + unmeasured)
  all = within(weak, :too_weak, range) + within(unmeasured, :unmeasured, range)
  all.sorted_by(shortfall => shortfall.part.near)
}

fn within(stretches: [Stretch], cause: Cause, range: Range) -> List<Shortfall> {
  stretches.filter_map(stretch => Shortfall { cause, part: try overlap(stretch, range) })
}

// A leg's signal has no dip, so it's weakest at a reading or at an end of the range.
fn weakest(all: [Leg], link: Link, height: Height, range: Range) -> Weakest {
  (near, far) = (F64(range.near), F64(range.far))
  (meters, level) = all
      .filter(leg => leg.from < far and near < leg.to)
      .flat_map(leg => [max(leg.from, near), min(leg.to, far)].map(end => (end, leg.level(end))))
      .min_by(((end, level)) => link.dbm(height, level, end))
    else panic("measured ground is under a leg")

  // The signal is for the rounded distance, so that it agrees with the row of a gap that's there.
  distance = if meters == far {
    range.far
  } else {
    Meters.from_float(meters, :half_even) else panic("it's inside the range")
  }

  Weakest { distance, signal: to_decibels(link.dbm(height, level, F64(distance))) }
}

fn reach(covered: [Stretch], unmeasured: [Stretch]) -> Reach? {
  end = (try covered.last()).to else return :over_limit
  if end <= 0 { return none }
  if end > far_limit { return :over_limit }
  is_open = unmeasured.any(stretch => stretch.to.map(to => to > end) else true)
  if is_open { :at_least(end) } else { :exactly(end) }
}
