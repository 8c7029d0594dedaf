import ./antennas { Antenna, Radio }
import ./cut { Strength }
import ./helpers { cut_of, is_on, plain_link }
import ./link { Power }

fn weak_under(readings: [(Degrees, Strength)], height: Height, need: Power) -> List<Stretch> {
  too_weak(along(cut_of(readings), height, 0), plain_link(need))
}

test "an even pattern is too weak from one distance on, in front and behind" {
  expect weak_under([(0, 0), (120, 0), (240, 0)], 60, -72.45)
    == [Stretch { from: none, to: -80 }, Stretch { from: 80, to: none }]
  expect weak_under([(0, 0), (120, 0), (240, 0)], 60, 0) == [Stretch { from: none, to: none }]
}

test "a step can be usable between two readings that are both too weak" {
  // The readings land at 52 m and at 572 m, with -92.01 and -87.62 dBm.
  expect weak_under([(1, 0), (3, 0), (30, -24)], 30, -85) is [near, far]
    and near.from == 51.962
    and near.to is some(to)
    and far.from is some(from)
    and to < 150 < from
}

test "a gap that's a millionth of a degree wide is still a weak stretch" {
  readings: List<(Degrees, Strength)> = [
    (20, 0),
    (44.999999, 0),
    (45, -1_000_000),
    (45.000001, 0),
    (70, 0),
  ]
  expect weak_under(readings, 30, -100) == [Stretch { from: 29.999, to: 30.001 }]
}

test "a gap whose signal equals the need isn't too weak" {
  readings: List<(Degrees, Strength)> = [(80, 0), (90, -20.3), (100, 0)]
  expect weak_under(readings, 100, -92.75) == []
  expect weak_under(readings, 100, -92.749999) == [Stretch { from: -0.001, to: 0.001 }]
}

test "a signal that only fails beyond the largest distance is never too weak" {
  legs = along(cut_of([(0, 0), (120, 0), (240, 0)]), 30, 0)

  // This fails at 9.5e15 m.
  expect too_weak(legs, Link { ..plain_link(-200), power: 152 }) == []
}

test "the legs follow the formula, and their weak stretches are where it's under the need" (
  antenna: Antenna,
  radio: Radio,
) {
  legs = along(antenna.cut(), radio.height(), Tilt(radio.tilt))
  weak = too_weak(legs, radio.link())
  model = antenna.model()
  for meters in radio.walk() {
    on = legs.filter(leg => leg.from <= meters < leg.to)
    is_weak = weak.any(stretch => is_on(stretch, meters))

    if radio.dbm(model, meters) is some(dbm) {
      expect on is [leg] and leg.dbm(radio.link(), meters).is_near(dbm, 1e-9)
      expect dbm <= on[0].dbm(radio.link(), on[0].top(radio.link())) + 1e-9
    } else {
      expect on.is_empty()
    }

    // Ends are rounded to a millimeter.
    expect [-0.001, 0.0, 0.001].any(by => is_weak == (radio.state(model, meters + by) == :too_weak))
  }
}
