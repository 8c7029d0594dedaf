// Compares tilts, and picks the one that best covers a range of distances.
import ./cut { Cut }
import ./features { Beam, Feature, Findings }
import ./ground { Footprint, Height, Stretch, Tilt, depression_to }
import ./link { Link }
import ./ranges { Range, is_covered, overlap }
import ./reception
import ./runs { half_power }
import ./units { Decibels, Degrees, Meters, signed, to_tenths }

// What the tilts are to cover. A link is judged over a range, so it can't come without one.
pub data Goal { range: Range, link: Link? = none }

pub data Site { height: Height, tilts: List<Tilt>, goal: Goal? = none }

pub fn Site.range(self) -> Range? { @goal?.range }
pub fn Site.link(self) -> Link? { @goal?.link }

// `best` is a position in `footprints`. It's none if there's no goal, or no tilt covers any of it.
pub data Plan { site: Site, footprints: List<Footprint>, best: Size? }

// Returns none if the vertical cut has no main beam, or neither of its half-power edges.
pub fn make(cut: Cut, vertical: Findings, site: Site) -> Plan? {
  claim if result is some(plan) and site.goal is some(goal) {
    is_best(plan.best, plan.footprints, goal.range)
  }

  claim (result is not none) == (vertical.beam?.bounds is not none)
  claim if result is some(plan) {
    plan.footprints.size == site.tilts.size
      and every at, tilt in site.tilts { plan.footprints[at].tilt == tilt }
  }

  // Each footprint is made from all of the findings, and then judged by any link, so the claims of
  // both steps are about it.
  claim if result is some(plan) and vertical.beam is some(main) and main.bounds is some(ends) {
    plan.site == site and every at, tilt in site.tilts {
      bare =
        ground.footprint(main.direction, ends, vertical.features, vertical.spans, site.height, tilt)
      plan.footprints[at]
        == if site.goal is some(goal) and goal.link is some(link) {
          reception.apply(bare, cut, link, site.height, goal.range)
        } else {
          bare
        }
    }
  }

  beam = try vertical.beam
  bounds = try beam.bounds
  footprints = site.tilts.map(tilt => {
    footprint =
      ground.footprint(beam.direction, bounds, vertical.features, vertical.spans, site.height, tilt)
    some(Goal { range, link: some(link) }) = site.goal else return footprint
    reception.apply(footprint, cut, link, site.height, range)
  })

  var best: Size? = none
  if site.range() is some(range) {
    ideals = strong_peaks(beam, vertical.features).map(peak => ideal_tilt(peak, site.height, range))
    best = choose(footprints, range, ideals)
  }

  Plan { site, footprints, best }
}

spec fn is_best(best: Size?, footprints: [Footprint], range: Range) -> Bool {
  at = best else return every other in footprints { millimeters_covered(other, range) <= 0 }
  at < footprints.size
    and millimeters_covered(footprints[at], range) > 0
    and every other in footprints {
      millimeters_covered(other, range) <= millimeters_covered(footprints[at], range)
        and if millimeters_covered(other, range) == millimeters_covered(footprints[at], range)
            and shown_weakest(other) is some(theirs)
            and shown_weakest(footprints[at]) is some(own) {
              theirs <= own
            }
    }
}

// Tilts often tie, by covering the whole range. Then the strongest at its weakest place wins, and
// then the one nearest to any of `ideals`.
fn choose(footprints: [Footprint], range: Range, ideals: [Degrees]) -> Size? {
  claim is_best(result, footprints, range)

  best = try footprints.find_min_by(footprint => {
    miss = ideals.map(ideal => signed(footprint.tilt - ideal).abs()).min()
      else panic("the main beam has an ideal tilt")
    (-covered(footprint, range), -(shown_weakest(footprint) else 0), miss, footprint.tilt)
  })

  if covered(footprints[best], range) > 0 { best } else { none }
}

// A difference that the user can't see mustn't settle a tie.
fn shown_weakest(footprint: Footprint) -> Decibels? {
  to_tenths((try (try footprint.reception).weakest).signal)
}

// The directions of the main beam, and of each side lobe that's above half power.
fn strong_peaks(beam: Beam, features: [Feature]) -> List<Degrees> {
  var peaks: List<Degrees> = [beam.direction]
  for feature in features {
    if feature.kind == :lobe and feature.level > half_power { peaks.push(feature.direction) }
  }

  peaks
}

// The tilt that aims a peak at the middle of the range, as it's seen from the antenna.
fn ideal_tilt(peak: Degrees, height: Height, range: Range) -> Degrees {
  both_ends = depression_to(height, F64(range.near)) + depression_to(height, F64(range.far))
  both_ends.div(2, :half_even) - peak
}

spec fn count_covered(stretches: [Stretch], from: Int, to: Int) -> Int {
  range_list(from, to).count(millimeter => is_covered(stretches, millimeter))
}

pub spec fn millimeters_covered(footprint: Footprint, range: Range) -> Int {
  count_covered(footprint.stretches, range.near.units, range.far.units)
}

// How much of the range is covered, by any lobe. Stretches shouldn't overlap, but their ends come
// from floats, so this doesn't rely on that to count each place once.
pub fn covered(footprint: Footprint, range: Range) -> Meters {
  claim result.units == millimeters_covered(footprint, range)
  claim 0 <= result <= range.far - range.near

  parts =
    footprint.stretches.filter_map(stretch => overlap(stretch, range)).sorted_by(part => part.near)

  var total: Meters = 0, reached = range.near
  for at, part in parts {
    invariant range.near <= reached <= range.far
      and every done in parts[..at] { done.far <= reached }
    invariant total.units == count_covered(footprint.stretches, range.near.units, reached.units)

    if reached < part.far {
      from = max(part.near, reached)
      proof count_grows(footprint.stretches, range.near.units, reached.units, from.units, false)
      proof count_grows(footprint.stretches, range.near.units, from.units, part.far.units, true)
      total += part.far - from
      reached = part.far
    }
  }

  proof count_grows(footprint.stretches, range.near.units, reached.units, range.far.units, false)
  total
}

proof fn count_grows(stretches: [Stretch], near: Int, from: Int, to: Int, is_inside: Bool) {
  require near <= from <= to
  require every millimeter in from..to { is_covered(stretches, millimeter) == is_inside }
  claim count_covered(stretches, near, to)
    == count_covered(stretches, near, from) + if is_inside { to - from } else { 0 }
}
