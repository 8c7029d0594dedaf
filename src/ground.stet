// Works out where a tilted antenna's beams and gaps meet level ground.
//
// A depression is an angle below the horizon in front of the mast, so 90 degrees is straight down
// and 180 is the horizon behind. A distance behind the mast is negative.
import ./features { Beam, Bounds, Feature, Side }
import ./spans { Span }
import ./units { Degrees, Meters, direction, full_turn, half_turn, signed }

// The limit keeps the distance of a ray just below the horizon from overflowing.
pub type Height = Meters where 0 < it <= 100_000, "has to be above 0, and at most 100,000 meters"
pub type Tilt = Degrees where -90 <= it <= 90

// A stretch of ground. A missing end runs on to the horizon.
pub data Stretch { from: Meters?, to: Meters? }

pub data Landing { feature: Feature, distance: Meters? }

// What becomes of a beam's edge. One that's at the horizon is in the sky too.
pub type Edge = lands(Meters) | in_sky | unmeasured

// Where one tilt puts the main beam, its edges and the other features.
pub data Footprint {
  tilt: Tilt,
  peak: Meters?,
  upper_edge: Edge,
  lower_edge: Edge,
  landings: List<Landing>,
}

spec fn points_below_horizon(depression: Degrees) -> Bool {
  0 < depression.units.floor_mod(360_000_000) < 180_000_000
}

pub fn distance(height: Height, depression: Degrees) -> Meters? {
  claim (result is not none) == points_below_horizon(depression)

  angle = direction(depression)
  if angle == 0 or angle >= half_turn { return none }
  Meters.from_float(unrounded_distance(height, angle), :half_even)
    else panic("the limit on the height keeps a distance in range")
}

// The depression has to be between the horizons.
pub fn unrounded_distance(height: Height, depression: Degrees) -> F64 {
  radians = F64(depression).to_radians()
  F64(height) * radians.cos() / radians.sin()
}

// The stretch is the ground between where two rays land.
spec fn is_between(stretch: Stretch, height: Height, rays: (Degrees, Degrees)) -> Bool {
  (first, last) = rays
  0 <= first < last <= 180
    and stretch.from == distance(height, last)
    and stretch.to == distance(height, first)
}

// The ray at this depression, in millionths of a degree, is between those that land at the ends of
// a stretch.
spec fn is_lit(stretches: [Stretch], height: Height, depression: Int) -> Bool {
  any stretch in stretches {
    any rays: (Degrees, Degrees) {
      is_between(stretch, height, rays) and rays.0.units < depression < rays.1.units
    }
  }
}

// Every ray between those that land at the stretch's ends is in the tilted span.
spec fn comes_from(stretch: Stretch, span: Span, height: Height, tilt: Tilt) -> Bool {
  any rays: (Degrees, Degrees) {
    is_between(stretch, height, rays)
      and every depression in rays.0.units..=rays.1.units { span.holds(depression - tilt.units) }
  }
}

// The depression at which the antenna sees the ground at a distance.
pub fn depression_to(height: Height, meters: F64) -> Degrees {
  Degrees.from_float(F64(height).atan2(meters).to_degrees(), :half_even)
    else panic("an angle is at most half a turn")
}

spec fn is_edge_of(edge: Edge, bounds: Bounds, side: Side, tilt: Tilt) -> Bool {
  if bounds.unmeasured == side { return edge is :unmeasured }
  if points_below_horizon(depression_of(bounds.span, side, tilt)) {
    edge is :lands(_)
  } else {
    edge is :in_sky
  }
}

pub fn footprint(
  peak: Degrees,
  bounds: Bounds,
  features: [Feature],
  height: Height,
  tilt: Tilt,
) -> Footprint {
  // Whatever points at or above the horizon gets no distance, and all else that was measured
  // gets one.
  claim (result.peak is not none) == points_below_horizon(peak + tilt)
  claim is_edge_of(result.upper_edge, bounds, upper_and_lower(bounds.span, tilt).0, tilt)
  claim is_edge_of(result.lower_edge, bounds, upper_and_lower(bounds.span, tilt).1, tilt)
  claim result.landings.map(landing => landing.feature) == features
  claim every landing in result.landings {
    (landing.distance is not none) == points_below_horizon(landing.feature.direction + tilt)
  }

  // The lower edge is never in the sky while the upper one is on the ground.
  claim not (result.upper_edge is :lands(_) and result.lower_edge is :in_sky)

  // A distance only ever comes from an edge that was measured, and never from what stands in for
  // one.
  claim every edge in [result.upper_edge, result.lower_edge] {
    if edge is :lands(meters) {
      (bounds.unmeasured != :start and meters == distance(height, bounds.span.start + tilt))
        or (bounds.unmeasured != :end
          and meters == distance(height, bounds.span.start + bounds.span.width + tilt))
    }
  }

  (upper, lower) = upper_and_lower(bounds.span, tilt)
  Footprint {
    tilt,
    peak: distance(height, peak + tilt),
    upper_edge: edge_on(upper, bounds, height, tilt),
    lower_edge: edge_on(lower, bounds, height, tilt),
    landings: features.map(feature => Landing {
      feature,
      distance: distance(height, feature.direction + tilt),
    }),
  }
}

// The upper side of a tilted beam is the one that's further from straight down.
fn upper_and_lower(span: Span, tilt: Tilt) -> (Side, Side) {
  claim result.0 != result.1

  start = depression_of(span, :start, tilt)
  end = depression_of(span, :end, tilt)
  if signed(end - 90).abs() > signed(start - 90).abs() { (:end, :start) } else { (:start, :end) }
}

fn depression_of(span: Span, side: Side, tilt: Tilt) -> Degrees {
  claim result == span.start + tilt + if side == :end { span.width } else { 0 }

  match side {
    :start => span.start + tilt
    :end => span.start + span.width + tilt
  }
}

fn edge_on(side: Side, bounds: Bounds, height: Height, tilt: Tilt) -> Edge {
  if bounds.unmeasured == side { return :unmeasured }
  :lands(distance(height, depression_of(bounds.span, side, tilt)) else return :in_sky)
}

pub fn under_spans(spans: [Span], height: Height, tilt: Tilt) -> List<Stretch> {
  // The stretches are where the tilted spans meet the ground, with nothing left out or added.
  claim every depression in 1..180_000_000 {
    every span in spans {
      if span.surrounds(depression - tilt.units) { is_lit(result, height, depression) }
    }
  }

  claim every stretch in result {
    any span in spans { comes_from(stretch, span, height, tilt) }
  }

  spans.flat_map(span => under_span(span, height, tilt))
}

// A span that's wider than half a turn can leave the ground at one horizon and come back at the
// other, so there may be two stretches.
pub fn under_span(span: Span, height: Height, tilt: Tilt) -> List<Stretch> {
  claim every depression in 1..180_000_000 {
    if span.surrounds(depression - tilt.units) { is_lit(result, height, depression) }
  }

  claim every stretch in result { comes_from(stretch, span, height, tilt) }

  tilted = direction(span.start + tilt)
  starts: [Degrees; 2] = [tilted, tilted - full_turn]
  prove every depression in 0..=180_000_000 {
    span.past_start(depression - tilt.units)
      == depression - starts[if depression >= tilted.units { 0 } else { 1 }].units
  }

  starts.filter_map(start => stretch_below(start, start + span.width, height))
}

// The ground under the rays from one depression to another.
fn stretch_below(start: Degrees, end: Degrees, height: Height) -> Stretch? {
  spec rays = (max(start, 0), min(end, half_turn))
  claim (result is not none) == (rays.0 < rays.1)
  claim if result is some(stretch) { is_between(stretch, height, rays) }

  first = max(start, 0)
  last = min(end, half_turn)
  if first >= last { return none }
  Stretch { from: distance(height, last), to: distance(height, first) }
}
