// Judges the ground under one tilt by the signal that reaches it.
import ./cut { Cut }
import ./ground { Height, Stretch, Tilt }
import ./legs { Leg }
import ./link { Link, to_decibels }
import ./ranges { Range, are_apart, is_covered, outside, overlap }
import ./spans { Span }
import ./units { Decibels, Meters }

// Covered ground isn't followed past this distance.
pub const far_limit: Meters = 100_000

pub type Cause = too_weak | unmeasured

// A part of the range that isn't covered.
pub data Shortfall { cause: Cause, part: Range }

pub data Weakest { distance: Meters, signal: Decibels }

// The farthest covered ground in front. It's `at_least` if some ground beyond it is unmeasured.
pub type Reach = exactly(Meters) | at_least(Meters) | over_limit

// `shortfalls` are nearest first.
pub data Reception {
  covered: List<Stretch>,
  weakest: Weakest?,
  shortfalls: List<Shortfall>,
  reach: Reach?,
}

spec fn is_listed(all: [Shortfall], cause: Cause, millimeter: Int) -> Bool {
  any shortfall in all {
    shortfall.cause == cause and shortfall.part.near.units <= millimeter < shortfall.part.far.units
  }
}

// The stretches hold no ground past this distance.
spec fn stop_by(stretches: [Stretch], end: Int) -> Bool {
  every millimeter: Int {
    if millimeter >= end { not is_covered(stretches, millimeter) }
  }
}

spec fn is_reach(found: Reach?, covered: [Stretch], unmeasured: [Stretch]) -> Bool {
  match found {
    none => stop_by(covered, 0)
    some(:over_limit) => not stop_by(covered, 100_000_000)
    some(:exactly(end)) | some(:at_least(end)) => 0 < end <= 100_000
      and is_covered(covered, end.units - 1)
      and stop_by(covered, end.units)
      and (found is some(:exactly(_))) == stop_by(unmeasured, end.units)
  }
}

spec fn is_in(range: Range, millimeter: Int) -> Bool {
  range.near.units <= millimeter < range.far.units
}

pub fn find(cut: Cut, link: Link, height: Height, tilt: Tilt, range: Range) -> Reception {
  // Ground is covered exactly when it's measured, and not found to be too weak.
  spec known = measured_ground(cut, height, tilt)
  spec weak = legs.too_weak(legs.along(cut, height, tilt), link)
  claim every millimeter: Int {
    is_covered(result.covered, millimeter)
      == (is_covered(known, millimeter) and not is_covered(weak, millimeter))
  }

  // All of the range that isn't covered is listed, with its cause, and nothing else is.
  claim every millimeter: Int {
    is_listed(result.shortfalls, :unmeasured, millimeter)
        == (is_in(range, millimeter) and not is_covered(known, millimeter))
      and is_listed(result.shortfalls, :too_weak, millimeter)
        == (is_in(range, millimeter)
          and is_covered(known, millimeter)
          and not is_covered(result.covered, millimeter))
  }

  claim every n in 1..result.shortfalls.size {
    result.shortfalls[n - 1].part.near <= result.shortfalls[n].part.near
  }

  claim is_reach(result.reach, result.covered, outside(known))

  all = legs.along(cut, height, tilt)
  measured = measured_ground(cut, height, tilt)
  unmeasured = outside(measured)
  covered = outside(legs.too_weak(all, link) + unmeasured)
  has_signal = measured.any(stretch => overlap(stretch, range) is not none)
  Reception {
    covered,
    weakest: if has_signal { weakest(all, link, height, range) } else { none },
    shortfalls: shortfalls(covered, unmeasured, range),
    reach: reach(covered, unmeasured),
  }
}

fn measured_ground(cut: Cut, height: Height, tilt: Tilt) -> List<Stretch> {
  if cut.is_full_circle { return [Stretch { from: none, to: none }] }
  (first, last) = (cut.samples[0], cut.samples[cut.samples.size - 1])
  ground.under_span(Span { start: first.angle, width: last.angle - first.angle }, height, tilt)
}

fn shortfalls(covered: [Stretch], unmeasured: [Stretch], range: Range) -> List<Shortfall> {
  weak = outside(covered + unmeasured)
  all = within(weak, :too_weak, range) + within(unmeasured, :unmeasured, range)
  all.sorted_by(shortfall => shortfall.part.near)
}

fn within(stretches: [Stretch], cause: Cause, range: Range) -> List<Shortfall> {
  claim every shortfall in result { shortfall.cause == cause }
  claim every millimeter: Int {
    is_listed(result, cause, millimeter)
      == (is_in(range, millimeter) and is_covered(stretches, millimeter))
  }

  stretches.filter_map(stretch => Shortfall { cause, part: try overlap(stretch, range) })
}

// A leg's signal has no dip, so it's weakest at a reading or at an end of the range.
fn weakest(all: [Leg], link: Link, height: Height, range: Range) -> Weakest {
  (near, far) = (F64(range.near), F64(range.far))
  (meters, level) = all
      .filter(leg => leg.from < far and near < leg.to)
      .flat_map(leg => [max(leg.from, near), min(leg.to, far)].map(end => (end, leg.level(end))))
      .min_by(((end, level)) => link.dbm(height, level, end))
    else panic("measured ground is under a leg")

  // The signal is for the rounded distance, so that it agrees with the row of a gap that's there.
  distance = if meters == far {
    range.far
  } else {
    Meters.from_float(meters, :half_even) else panic("it's inside the range")
  }

  Weakest { distance, signal: to_decibels(link.dbm(height, level, F64(distance))) }
}

fn reach(covered: [Stretch], unmeasured: [Stretch]) -> Reach? {
  proved require are_apart(covered) and are_apart(unmeasured)

  claim is_reach(result, covered, unmeasured)

  last = try covered.last()
  if runs_past(covered, far_limit) { return :over_limit }
  end = last.to else panic("it stops by the limit")
  if end <= 0 { return none }
  if runs_past(unmeasured, end) { :at_least(end) } else { :exactly(end) }
}

fn runs_past(stretches: [Stretch], end: Meters) -> Bool {
  proved require are_apart(stretches)

  claim result != stop_by(stretches, end.units)

  last = stretches.last() else return false
  prove if last.to.map(to => to > end) else true {
    is_covered(stretches, max(last.from else end, end).units)
  }

  last.to.map(to => to > end) else true
}
