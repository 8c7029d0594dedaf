// These tests go from readings to covered ground, and judge it by the pattern itself.
import ./antennas { Antenna, Beamed, Radio, WholeDepth, WholeTilt }
import ./ground { Tilt }
import ./helpers { cut_of, is_on, without_link }
import ./plan { Goal, covered }
import ./ranges { Range }
import ./units { Degrees, Meters }

// Returns none if tilting is refused.
fn plan_for(cut: Cut, depth: Depth, tilts: List<Tilt>, range: Range?) -> Plan? {
  pattern = Pattern { name: none, horizontal: cut, vertical: cut }
  survey = Survey(pattern, depth, Site { height: 30, tilts, goal: without_link(range) }) catch _ {
    return none
  }

  survey.plan
}

// The rule for one direction, with no thought of beams, lobes or edges.
fn is_covered(cut: Cut, depth: Depth, angle: Degrees) -> Bool {
  level = cut.level_at(angle) else return false
  if level > -3 { return true }
  whole = angle.to_int(:floor)
  level > -depth and comes_back(cut, depth, whole, -1) and comes_back(cut, depth, whole + 1, 1)
}

fn comes_back(cut: Cut, depth: Depth, from: Int, step: Int) -> Bool {
  for degrees in 0..360 {
    level = cut.level_at(Degrees(from + step * degrees)) else return false
    if level > -3 { return true }
    if level <= -depth { return false }
  }

  false
}

test "from horizon to horizon, covered ground counts once, and other ground never does" (
  antenna: Beamed,
  depth: WholeDepth,
  tilt: WholeTilt,
) {
  cut = antenna.cut()
  planned = plan_for(cut, Depth(depth), [Tilt(tilt)], none) else return
  for degrees in 0..180 {
    // No edge of such an antenna is within 0.02 degrees of this, so rounding can't matter.
    depression = Degrees(degrees) + 0.47
    meters = 30.0 / F64(depression).to_radians().tan()
    times = planned.outcomes[0].coverage.stretches().count(stretch => is_on(stretch, meters))
    expect times == if is_covered(cut, Depth(depth), depression - Degrees(tilt)) { 1 } else { 0 }
  }
}

test "a range's coverage is the meters of it that are covered" (
  antenna: Beamed,
  depth: WholeDepth,
  tilt: WholeTilt,
  near: u8,
) {
  cut = antenna.cut()
  range = Range { near: Meters(near), far: Meters(near) + 100 }
  planned = plan_for(cut, Depth(depth), [Tilt(tilt)], range) else return
  steps = List.filled_by(1000, step => {
    depression = ground.depression_to(30, F64(near) + (F64(step) + 0.5) / 10.0)
    is_covered(cut, Depth(depth), depression - Degrees(tilt))
  })

  // The walk can be out by half a step at each edge, and there's at most one for each reading.
  walked = F64(steps.count(step => step)) / 10.0
  expect F64(covered(planned.outcomes[0].coverage, range))
    .is_near(walked, 0.051 * F64(cut.samples.size))
}

test "a pattern that only touches half power between two lobes covers all of a range, once" {
  cut = cut_of([(-10, -30), (5, 0), (10, -3), (15, -1), (40, -30)])
  range = Range { near: 120, far: 300 }
  planned = plan_for(cut, each(1, 3, 6), [0], range) else panic("the beam has edges")
  expect covered(planned.outcomes[0].coverage, range) == 180
}

test "with a link, ground is covered just where the signal meets the need, whatever the depth" (
  antenna: Antenna,
  radio: Radio,
  depth: WholeDepth,
) {
  pattern = Pattern { name: none, horizontal: antenna.cut(), vertical: antenna.cut() }
  range = Range { near: 0, far: 100 }
  site = Site {
    height: radio.height(),
    tilts: [Tilt(radio.tilt)],
    goal: Goal { range, link: radio.link() },
  }

  survey = Survey(pattern, Depth(depth), site) catch _ { return }
  stretches = survey.plan?.outcomes[0].coverage.stretches() else panic("a site was given")
  model = antenna.model()
  for meters in radio.walk() {
    times = stretches.count(stretch => is_on(stretch, meters))

    // Ends are rounded to a millimeter.
    expect [-0.001, 0.0, 0.001].any(by => {
      times == if radio.state(model, meters + by) == :covered { 1 } else { 0 }
    })
  }
}
