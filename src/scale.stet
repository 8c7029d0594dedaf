// The decibel scale, which has the peak at a chart's rim and the weakest level at its center.
import ./cut { Level }
import ./units { Decibels }

pub type Fraction = Decimal(6)

// The decibels from the rim to the center.
pub type Scale = Decibels where 1 <= it <= 1_000_000, "has to be from 1 to 1,000,000 dB"

// How far up the scale a level is, from 0 at a polar chart's center to 1 at its rim.
pub fn fraction_of_scale(level: Level, scale: Scale) -> Fraction {
  claim 0 <= result <= 1
  claim if level <= -scale { result == 0 }
  claim if level == 0 { result == 1 }

  above_center = max(level + scale, 0)
  Fraction.units(above_center.units * 1_000_000 / scale.units)
}

// The levels of the grid's rings, which are at round numbers, from the rim inward.
pub fn rings(scale: Scale) -> List<Level> {
  step = ring_step(scale)
  List.filled_by(scale.units.ceil_div(step.units), n => -step * n)
}

fn ring_step(scale: Scale) -> Decibels {
  var unit: Decibels = 0.1
  loop {
    if [1, 2, 5].first_where(n => unit * n * 6 >= scale) is some(n) { return unit * n }
    unit = unit * 10
  }
}

expect fraction_of_scale(-10, 40) == 0.75
expect fraction_of_scale(each(-40, -40.000001, -80, -2_000_000), 40) == 0
expect rings(40) == [0, -10, -20, -30]
expect rings(22) == [0, -5, -10, -15, -20]
expect rings(1).size == 5
