// Follows a tilted cut along the ground, one step between readings at a time, and finds where its
// signal is too weak.
//
// Along one step, the level is a straight line in the depression, and the loss over distance goes
// with the logarithm of its sine, which is concave. So the signal has at most one top there, and no
// dip. Nothing has to be sampled, and a gap can't be too narrow to find.
import ./cut { Cut, Sample }
import ./ground { Height, Stretch, Tilt }
import ./link { Link }
import ./units { Degrees, Meters, direction, full_turn, half_turn }

// This is further than any distance that Meters can hold.
const horizon = 1e16

// A signal that equals the need is usable, however the floats were rounded on the way to it.
const rounding_in_decibels = 1e-12

// A search for a stretch's end stops far below a millimeter.
const precision_in_meters = 1e-7

// The ground under one step, from the distance `from` to the larger `to`. The samples' angles are
// depressions, so `before` lands at `to`, unless it's in the sky. `untilted_angle` is the cut's
// own angle for `before`.
pub type Leg {
  pub readonly from: F64,
  pub readonly to: F64,
  pub readonly untilted_angle: Degrees,
  before: Sample,
  after: Sample,
  height: Height,
}

// The legs in order, from behind the mast to in front of it. Neighbors share an end exactly.
pub fn along(cut: Cut, height: Height, tilt: Tilt) -> List<Leg> {
  walk = cut.walk_forward(0)
  var legs = List<Leg>()
  for at in 1..walk.size {
    untilted_angle = walk[at - 1].angle
    tilted = direction(untilted_angle + tilt)
    for start in [tilted, tilted - full_turn] {
      before = Sample { ..walk[at - 1], angle: start }
      after = Sample { ..walk[at], angle: start + walk[at].angle - untilted_angle }
      if before.angle < half_turn and after.angle > 0 {
        (from, to) = (landing(height, after.angle), landing(height, before.angle))
        legs.push(Leg { from, to, untilted_angle, before, after, height })
      }
    }
  }

  legs.sorted_by(leg => -leg.before.angle)
}

fn landing(height: Height, depression: Degrees) -> F64 {
  if depression <= 0 { return horizon }
  if depression >= half_turn { return -horizon }
  ground.unrounded_distance(height, depression)
}

// The signal in dBm at a distance that's on the leg.
pub fn Leg.dbm(self, link: Link, meters: F64) -> F64 { link.dbm(@height, @level(meters), meters) }

pub fn Leg.level(self, meters: F64) -> F64 {
  // A step can be so steep that a reading's level wouldn't survive the way back from its distance.
  if meters == @from and meters != -horizon { return F64(@after.level) }
  if meters == @to and meters != horizon { return F64(@before.level) }

  depression = F64(@height).atan2(meters).to_degrees()
  F64(@before.level) + @slope() * (depression - F64(@before.angle))
}

// In decibels a degree.
fn Leg.slope(self) -> F64 {
  F64(@after.level - @before.level) / F64(@after.angle - @before.angle)
}

// The distance with the leg's strongest signal: where the level's slope cancels that of the loss,
// or else the end that's nearest to there.
pub fn Leg.top(self, link: Link) -> F64 {
  per_radian = @slope() / 1.0.to_radians()
  (-F64(@height) * per_radian * 10.0.ln() / (10.0 * F64(link.exponent))).clamp(@from, @to)
}

fn Leg.is_usable(self, link: Link, meters: F64) -> Bool {
  @dbm(link, meters) >= F64(link.need) - rounding_in_decibels
}

// The last usable distance on the way from one that's usable to one that isn't.
fn Leg.limit(self, link: Link, usable: F64, weak: F64) -> F64 {
  var inside = usable, outside = weak
  loop {
    middle = (inside + outside) / 2.0
    if (outside - inside).abs() < precision_in_meters or middle == inside or middle == outside {
      return inside
    }

    if @is_usable(link, middle) { inside = middle } else { outside = middle }
  }
}

fn Leg.weak_parts(self, link: Link) -> List<(F64, F64)> {
  top = @top(link)
  if not @is_usable(link, top) { return [(@from, @to)] }

  var parts = List<(F64, F64)>()
  if not @is_usable(link, @from) { parts.push((@from, @limit(link, top, @from))) }
  if not @is_usable(link, @to) { parts.push((@limit(link, top, @to), @to)) }
  parts
}

// The measured ground where the signal is under the need.
pub fn too_weak(legs: [Leg], link: Link) -> List<Stretch> {
  var joined = List<(F64, F64)>()
  for (from, to) in legs.flat_map(leg => leg.weak_parts(link)) {
    if edit joined.last() is some(last) and last.1 == from {
      last.1 = to
    } else {
      joined.push((from, to))
    }
  }

  joined.filter_map(((from, to)) => to_millimeters(from, to))
}

// An end that's too far for Meters is at the horizon, and a stretch that's all that far is none.
fn to_millimeters(from: F64, to: F64) -> Stretch? {
  stretch = Stretch {
    from: Meters.from_float(from, :half_even),
    to: Meters.from_float(to, :half_even),
  }

  if (stretch.from is none and from > 0.0) or (stretch.to is none and to < 0.0) { return none }
  if stretch.from != stretch.to { return stretch }

  // However narrow it is, it mustn't be rounded away.
  Stretch { from: Meters.from_float(from, :floor), to: Meters.from_float(to, :ceiling) }
}
