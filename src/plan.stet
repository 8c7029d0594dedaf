// Compares tilts, and picks the one that best covers a range of distances.
import ./cut { Cut }
import ./features { Beam, Feature, Findings }
import ./ground { Footprint, Height, Stretch, Tilt, depression_to }
import ./link { Link }
import ./ranges { Range, is_covered, overlap }
import ./reception { Reception }
import ./runs { half_power }
import ./units { Decibels, Degrees, Meters, signed, to_tenths }

// What the tilts are to cover. A link is judged over a range, so it can't come without one.
pub data Goal { range: Range, link: Link? = none }

pub data Site { height: Height, tilts: List<Tilt>, goal: Goal? = none }

pub fn Site.range(self) -> Range? { @goal?.range }
pub fn Site.link(self) -> Link? { @goal?.link }

// What a tilt covers is decided by the signal if there's a link, and otherwise by half power.
pub type Coverage = by_half_power(List<Stretch>) | by_signal(Reception)

pub fn Coverage.stretches(self) -> [Stretch] {
  match self {
    :by_half_power(lit) => lit
    :by_signal(found) => found.covered
  }
}

// What comes of one tilt.
pub data Outcome { footprint: Footprint, coverage: Coverage }

// `best` is a position in `outcomes`. It's none if there's no goal, or no tilt covers any of it.
pub data Plan { site: Site, outcomes: List<Outcome>, best: Size? }

// Returns none if the vertical cut has no main beam, or neither of its half-power edges.
pub fn make(cut: Cut, vertical: Findings, site: Site) -> Plan? {
  claim if result is some(plan) and site.goal is some(goal) {
    is_best(plan.best, plan.outcomes, goal.range)
  }

  claim (result is not none) == (vertical.beam?.bounds is not none)
  claim if result is some(plan) {
    plan.outcomes.size == site.tilts.size
      and every at, tilt in site.tilts { plan.outcomes[at].footprint.tilt == tilt }
  }

  // Each outcome is made from all of the findings, so the claims of each step are about it.
  claim if result is some(plan) and vertical.beam is some(main) and main.bounds is some(ends) {
    plan.site == site and every at, tilt in site.tilts {
      plan.outcomes[at].footprint
          == ground.footprint(main.direction, ends, vertical.features, site.height, tilt)
        and plan.outcomes[at].coverage
          == if site.goal is some(goal) and goal.link is some(link) {
            Coverage.by_signal(reception.find(cut, link, site.height, tilt, goal.range))
          } else {
            Coverage.by_half_power(ground.under_spans(vertical.spans, site.height, tilt))
          }
    }
  }

  beam = try vertical.beam
  bounds = try beam.bounds
  outcomes = site.tilts.map(tilt => Outcome {
    footprint: ground.footprint(beam.direction, bounds, vertical.features, site.height, tilt),
    coverage: coverage_at(tilt, cut, vertical, site),
  })

  var best: Size? = none
  if site.range() is some(range) {
    ideals = strong_peaks(beam, vertical.features).map(peak => ideal_tilt(peak, site.height, range))
    best = choose(outcomes, range, ideals)
  }

  Plan { site, outcomes, best }
}

fn coverage_at(tilt: Tilt, cut: Cut, vertical: Findings, site: Site) -> Coverage {
  if site.goal is some(Goal { range, link: some(link) }) {
    :by_signal(reception.find(cut, link, site.height, tilt, range))
  } else {
    :by_half_power(ground.under_spans(vertical.spans, site.height, tilt))
  }
}

spec fn is_best(best: Size?, outcomes: [Outcome], range: Range) -> Bool {
  at = best else return every other in outcomes { millimeters_covered(other.coverage, range) <= 0 }
  at < outcomes.size
    and millimeters_covered(outcomes[at].coverage, range) > 0
    and every other in outcomes {
      millimeters_covered(other.coverage, range)
          <= millimeters_covered(outcomes[at].coverage, range)
        and if millimeters_covered(other.coverage, range)
              == millimeters_covered(outcomes[at].coverage, range)
            and shown_weakest(other.coverage) is some(theirs)
            and shown_weakest(outcomes[at].coverage) is some(own) {
              theirs <= own
            }
    }
}

// Tilts often tie, by covering the whole range. Then the strongest at its weakest place wins, and
// then the one nearest to any of `ideals`.
fn choose(outcomes: [Outcome], range: Range, ideals: [Degrees]) -> Size? {
  claim is_best(result, outcomes, range)

  best = try outcomes.find_min_by(outcome => {
    (tilt, coverage) = (outcome.footprint.tilt, outcome.coverage)
    miss = ideals.map(ideal => signed(tilt - ideal).abs()).min()
      else panic("the main beam has an ideal tilt")
    (-covered(coverage, range), -(shown_weakest(coverage) else 0), miss, tilt)
  })

  if covered(outcomes[best].coverage, range) > 0 { best } else { none }
}

// A difference that the user can't see mustn't settle a tie.
fn shown_weakest(coverage: Coverage) -> Decibels? {
  :by_signal(found) = coverage else return none
  to_tenths((try found.weakest).signal)
}

// The directions of the main beam, and of each side lobe that's above half power.
fn strong_peaks(beam: Beam, features: [Feature]) -> List<Degrees> {
  var peaks: List<Degrees> = [beam.direction]
  for feature in features {
    if feature.kind == :lobe and feature.level > half_power { peaks.push(feature.direction) }
  }

  peaks
}

// The tilt that aims a peak at the middle of the range, as it's seen from the antenna.
fn ideal_tilt(peak: Degrees, height: Height, range: Range) -> Degrees {
  both_ends = depression_to(height, F64(range.near)) + depression_to(height, F64(range.far))
  both_ends.div(2, :half_even) - peak
}

spec fn count_covered(stretches: [Stretch], from: Int, to: Int) -> Int {
  range_list(from, to).count(millimeter => is_covered(stretches, millimeter))
}

pub spec fn millimeters_covered(coverage: Coverage, range: Range) -> Int {
  match coverage {
    :by_half_power(lit) => count_covered(lit, range.near.units, range.far.units)
    :by_signal(found) => count_covered(found.covered, range.near.units, range.far.units)
  }
}

// How much of the range is covered, by any lobe. Stretches shouldn't overlap, but their ends come
// from floats, so this doesn't rely on that to count each place once.
pub fn covered(coverage: Coverage, range: Range) -> Meters {
  claim result.units == millimeters_covered(coverage, range)
  claim 0 <= result <= range.far - range.near

  stretches = coverage.stretches()
  parts = stretches.filter_map(stretch => overlap(stretch, range)).sorted_by(part => part.near)

  var total: Meters = 0, reached = range.near
  for at, part in parts {
    invariant range.near <= reached <= range.far
      and every done in parts[..at] { done.far <= reached }
    invariant total.units == count_covered(stretches, range.near.units, reached.units)

    if reached < part.far {
      from = max(part.near, reached)
      proof count_grows(stretches, range.near.units, reached.units, from.units, false)
      proof count_grows(stretches, range.near.units, from.units, part.far.units, true)
      total += part.far - from
      reached = part.far
    }
  }

  proof count_grows(stretches, range.near.units, reached.units, range.far.units, false)
  total
}

proof fn count_grows(stretches: [Stretch], near: Int, from: Int, to: Int, is_inside: Bool) {
  require near <= from <= to
  require every millimeter in from..to { is_covered(stretches, millimeter) == is_inside }
  claim count_covered(stretches, near, to)
    == count_covered(stretches, near, from) + if is_inside { to - from } else { 0 }
}
