import ./antennas { Antenna, Radio }
import ./cut { Strength }
import ./helpers { cut_of, plain_link }
import ./link { Power }
import ./units { Degrees }

// From 30 m up.
fn under(readings: [(Degrees, Strength)], need: Power, range: Range) -> Reception {
  find(cut_of(readings), plain_link(need), 30, 0, range)
}

test "an arc that ends just where the range does leaves none of it unmeasured" {
  expect under([(5, 0), (20, 0), (45, 0)], -100, Range { near: 30, far: 100 }).shortfalls == []
  expect under([(45, 0), (60, 0), (90, 0)], -100, Range { near: 0, far: 30 }).shortfalls == []
}

test "a range that only touches measured ground has no weakest signal" {
  range = Range { near: 30, far: 100 }
  expect under([(45, 0), (60, 0), (90, 0)], -100, range) == Reception {
    covered: [Stretch { from: 0, to: 30 }],
    weakest: none,
    shortfalls: [Shortfall { cause: :unmeasured, part: range }],
    reach: :at_least(30),
  }
}

test "the narrowest gap is listed, and is the weakest place" {
  readings: List<(Degrees, Strength)> = [(5, 0), (29.999999, 0), (30, -60), (30.000001, 0), (70, 0)]
  found = under(readings, -100, Range { near: 20, far: 100 })
  expect found.shortfalls
    == [Shortfall { cause: :too_weak, part: Range { near: 51.961, far: 51.962 } }]
  expect found.weakest is some(place) and place.distance == 51.962 and -128.1 < place.signal < -128
}

test "the reach is only given up to 100 km, and only in front" {
  range = Range { near: 0, far: 1 }
  even: List<(Degrees, Strength)> = [(0, 0), (120, 0), (240, 0)]
  expect under(even, -132.45, range).reach == :exactly(99_999.995)
  expect under(even, -132.450001, range).reach == :over_limit
  expect under([(90, 0), (120, 0), (150, 0)], -100, range).reach is none
}

test "the reach is a minimum if any ground beyond it is unmeasured, even past weak ground" {
  range = Range { near: 0, far: 1 }
  expect under([(1, 0), (20, 0), (45, 0)], -72.45, range).reach == :at_least(95.394)
  expect under([(0, 0), (20, 0), (45, 0)], -72.45, range).reach == :exactly(95.394)

  // Here the unmeasured ground runs from behind the mast to 172 m.
  far_side = List.filled_by(9, n => (Degrees(130 + 30 * n), Strength(0)))
  expect under(far_side, -92.45, range).shortfalls
    == [Shortfall { cause: :unmeasured, part: range }]
  expect under(far_side, -92.45, range).reach == :exactly(999.55)
}

test "the shortfalls, the weakest signal and the reach agree with a walk along the ground" (
  antenna: Antenna,
  radio: Radio,
  near: u8,
) {
  range = Range { near: Meters(near / 4), far: Meters(near / 4) + 100 }
  found = find(antenna.cut(), radio.link(), radio.height(), Tilt(radio.tilt), range)
  model = antenna.model()

  // Ends are rounded to a millimeter, so the model is asked on both sides too.
  around = [-0.001, 0.0, 0.001]
  for step in 0..1000 {
    meters = F64(range.near) + (F64(step) + 0.5) / 10.0
    causes = found.shortfalls
      .filter(each => F64(each.part.near) <= meters < F64(each.part.far))
      .map(each => each.cause.name)
    expect causes.size <= 1
    expect around.any(by => radio.state(model, meters + by).name == (causes.first() else "covered"))
    if radio.dbm(model, meters) is some(dbm) {
      expect found.weakest is some(lowest) and F64(lowest.signal) <= dbm + 0.01
    }
  }

  if found.weakest is some(lowest) {
    expect range.near <= lowest.distance <= range.far

    // From 1 m up, half a millimeter can be a quarter of a decibel.
    signals = around.filter_map(by => radio.dbm(model, F64(lowest.distance) + by))
    expect signals.any(dbm => dbm.is_near(F64(lowest.signal), 0.25))
  }

  end = match found.reach {
    some(:exactly(meters)) | some(:at_least(meters)) => F64(meters)
    some(:over_limit) => panic("no such link reaches 100 km")
    none => 0.0
  }

  beyond = List.filled_by(300, step => radio.state(model, end + 0.001 * 1.07.powi(step)))
  expect not beyond.has(:covered)
  if found.reach is not none {
    expect radio.state(model, end - 0.001) == :covered
    expect (found.reach is some(:at_least(_))) == beyond.has(:unmeasured)
  }
}
