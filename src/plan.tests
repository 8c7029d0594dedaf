import ./antennas { Angle, WholeTilt }
import ./cut { Level }
import ./features { Bounds }
import ./helpers { cut_of, without_link }
import ./spans { Span }
import ./turns { Kind }

type Width = Int where 1 <= it <= 360

// Without a link, a plan comes from the findings alone.
const unused = cut_of([(0, 0), (120, 0), (240, 0)])

fn plan_for(span: Span, tilts: List<Tilt>, range: Range?) -> Plan {
  findings = Findings {
    beam: Beam { direction: 0, bounds: Bounds { span } },
    features: [],
    spans: [span],
    variation: 30,
  }

  make(unused, findings, Site { height: 30, tilts, goal: without_link(range) })
    else panic("the beam has edges")
}

// The beam is 10 degrees wide, and points at the horizon until it's tilted.
fn best_tilt(tilts: List<Tilt>, range: Range?) -> Tilt? {
  plan = plan_for(Span { start: 355, width: 10 }, tilts, range)
  tilts[try plan.best]
}

test "the tilt that covers the most meters wins" {
  expect best_tilt([0, 5, 10, 15], Range { near: 100, far: 350 }) == 10
  expect best_tilt([0, 5, 10, 15], Range { near: 100, far: 3000 }) == 5
}

test "of tilts that cover it all, the one aimed at its middle wins, in any order" {
  range = Range { near: 300, far: 400 }
  expect best_tilt([2, 5, 8], range) == 5
  expect best_tilt([8, 2, 5], range) == 5
}

test "of tilts that are aimed equally well, the smaller wins, in any order" {
  // From 30 m up, the ends of this range are 90 and 45 degrees down, so its middle is at 67.5.
  planned =
    plan_for(Span { start: 320, width: 80 }, each([65, 70], [70, 65]), Range { near: 0, far: 30 })
  expect planned.best.map(at => planned.outcomes[at].footprint.tilt) == 65
}

test "a tie is settled the short way round when the peak is just above the horizon" {
  span = Span { start: 350, width: 16 }
  findings = Findings {
    beam: Beam { direction: 358, bounds: Bounds { span } },
    features: [],
    spans: [span],
    variation: 30,
  }

  site = Site { height: 30, tilts: [4, 7, 10], goal: Goal { range: Range { near: 300, far: 400 } } }
  expect make(unused, findings, site)?.best == 1
}

test "a tie may go to a side lobe's peak, but only if it's above half power" {
  (kind, level, best) =
    each((Kind.lobe, Level(-2.9), 2), (Kind.lobe, Level(-3), 5), (Kind.gap, Level(-2.9), 5))

  // The range's middle is 5 degrees down, which is where a tilt of 2 aims this feature.
  feature = Feature { kind, number: 1, direction: 3, level, nearby_peak: 0 }
  span = Span { start: 355, width: 10 }
  findings = Findings {
    beam: Beam { direction: 0.5, bounds: Bounds { span } },
    features: [feature],
    spans: [span],
    variation: 30,
  }

  site = Site { height: 30, tilts: [2, 5, 8], goal: Goal { range: Range { near: 300, far: 400 } } }
  expect make(unused, findings, site)?.best.map(at => site.tilts[at]) == Tilt(best)
}

test "no tilt wins if none reaches the range, or there's no range" {
  expect best_tilt([-10, 40], Range { near: 300, far: 400 }) is none
  expect best_tilt([5], none) is none
}

test "coverage agrees with walking the range and looking up at the mast" (
  start: Angle,
  width: Width,
  tilt: WholeTilt,
  near: u8,
) {
  range = Range { near: Meters(near), far: Meters(near) + 300 }
  plan = plan_for(Span { start: Degrees(start), width: Degrees(width) }, [Tilt(tilt)], range)
  var meters_lit = 0.0
  for step in 0..300 {
    depression = (30.0 / (F64(near) + F64(step) + 0.5)).atan().to_degrees()
    if (depression - F64(start + tilt)).floor_mod(360.0) <= F64(width) { meters_lit += 1.0 }
  }

  // The walk can be out by half a step at each of the beam's two edges.
  expect F64(covered(plan.outcomes[0].coverage, range)).is_near(meters_lit, 1.001)
}

test "ground that's in two stretches counts once" {
  stretches: List<Stretch> = [
    Stretch { from: 150, to: none },
    Stretch { from: none, to: 110 },
    Stretch { from: 105, to: 120 },
    Stretch { from: 160, to: 170 },
  ]
  expect covered(:by_half_power(stretches), Range { near: 100, far: 200 }) == 70
}
