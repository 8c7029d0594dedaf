// Antennas for generated tests, and a slow model of what they show. The model is written from
// NOTES.md, and calls none of the program's code.
import ./cut { Cut, Plane, Strength }
import ./ground { Height }
import ./helpers { cut_of }
import ./link { Exponent, Link, Power }
import ./units { Degrees }

pub type Angle = Int where 0 <= it < 360
pub type WholeTilt = Int where -90 <= it <= 90
pub type WholeDepth = Int where 1 <= it <= 8

// The antennas fall by up to 8 dB, so most of these scales leave something below them.
pub type SmallScale = Int where 1 <= it <= 9

// With so few levels, equal peaks and flat tops are common.
pub type Drop = Int where 0 <= it <= 8
pub type Stride = Int where 1 <= it <= 5
pub type Steps = List<(Stride, Drop)> where 3 <= it.size <= 12
pub type Extent = Int where 60 <= it <= 360

// Unevenly spaced readings at whole degrees, which may be an arc or a circle.
pub data Antenna { start: Angle, extent: Extent, steps: Steps }

fn Antenna.readings(self) -> List<(Int, Int)> {
  total = @steps.sum(((step, _)) => Int(step))
  List.filled_by(@steps.size, at => {
    angle = @start + @extent * @steps[..at].sum(((step, _)) => Int(step)) / total
    (angle, -@steps[at].1)
  })
}

pub type Spacing = Int where 1 <= it <= 12
pub type Count = Int where 0 <= it <= 12
pub type Lapses = List<(Count, Count, Drop)> where it.size <= 6

// Evenly spaced readings, with some left out. Each lapse skips one count of them, and then takes
// another. After the last, the sweep either stops or goes on round the circle.
pub data Sweep { start: Angle, spacing: Spacing, lapses: Lapses, goes_round: Bool }

fn Sweep.readings(self) -> List<(Int, Int)> {
  var strengths: List<Int?> = [-8, 0, -8]
  for (skipped, taken, drop) in @lapses {
    strengths.grow_by(skipped, none)
    strengths.grow_by(taken, -drop)
  }

  if @goes_round { strengths.grow_by(360, -8) }
  List
    .filled_by(360.ceil_div(@spacing), at => at)
    .filter_map(at => (@start + at * @spacing, try (try strengths.get(at))))
}

pub fn Antenna.cut(self) -> Cut { cut_from(@readings()) }

fn cut_from(readings: [(Int, Int)]) -> Cut {
  cut_of(readings.map(((angle, strength)) => (Degrees(angle % 360), Strength(strength))))
}

pub type Drops = List<Drop> where it.size <= 8
pub type BeamExtent = Int where 20 <= it <= 360

// An evenly spaced arc or circle that always has a beam somewhere among its readings. It can be
// narrower than an Antenna, and have more readings.
pub data Beamed { before: Drops, after: Drops, start: Angle, extent: BeamExtent }

pub fn Beamed.cut(self) -> Cut {
  drops: List<Drop> = @before + [8, 0, 8] + @after
  cut_of(List.filled_by(drops.size, at => {
    (Degrees(@start + @extent * at / drops.size), Strength(-drops[at]))
  }))
}

// The readings in order, from one end to the other if they're an arc. A position past either end of
// a circle goes round again, so zero degrees is nowhere special.
pub data Model { angles: List<Int>, levels: List<Int>, is_arc: Bool }

pub fn Antenna.model(self) -> Model { model_from(@readings()) }

// A sweep's holes stand out from its usual step, and an antenna's steps may all be wide.
pub type Spread = sweep(Sweep) | antenna(Antenna)

fn Spread.readings(self) -> List<(Int, Int)> {
  match self {
    :sweep(sweep) => sweep.readings()
    :antenna(antenna) => antenna.readings()
  }
}

pub fn Spread.cut(self) -> Cut { cut_from(@readings()) }
pub fn Spread.model(self) -> Model { model_from(@readings()) }

fn model_from(readings: [(Int, Int)]) -> Model {
  top = readings.map(((_, strength)) => strength).max() else panic("it has readings")
  circle = Model {
    angles: readings.map(((angle, _)) => angle),
    levels: readings.map(((_, strength)) => strength - top),
    is_arc: false,
  }

  count = readings.size
  steps = List.filled_by(count, at => circle.angle(at) - circle.angle(at - 1))
  for first, step in steps {
    if step > 90 and steps.count(other => 2 * other <= step) == count - 1 {
      angles = List.filled_by(count, at => circle.angle(first + at))
      return Model { angles, levels: circle.levels[first..] + circle.levels[..first], is_arc: true }
    }
  }

  circle
}

pub fn Model.angle(self, at: Int) -> Int {
  @angles[at.floor_mod(@angles.size)] + 360 * at.floor_div(@angles.size)
}

// Returns none past the end of an arc.
pub fn Model.level(self, at: Int) -> Int? {
  @levels.get(if @is_arc { at } else { at.floor_mod(@levels.size) })
}

// The first position after `at` whose level passes a test, going by `step` for at most a turn.
pub fn Model.seek(self, at: Int, step: Int, is_wanted: fn(Int) -> Bool) -> Int? {
  for n in 1..=@levels.size {
    if is_wanted(try @level(at + n * step)) { return at + n * step }
  }

  none
}

// The level toward any angle. Returns none where nothing was measured.
pub fn Model.level_toward(self, degrees: F64) -> F64? {
  angle = F64(@angles[0]) + (degrees - F64(@angles[0])).floor_mod(360.0)
  at = @angles.find_last_where(each => F64(each) <= angle) else panic("it's past the first")
  if angle == F64(@angles[at]) { return F64(@levels[at]) }
  part = (angle - F64(@angles[at])) / F64(@angle(at + 1) - @angles[at])
  F64(@levels[at]) + part * F64((try @level(at + 1)) - @levels[at])
}

// The angles at the ends of each hole. A step is over four times the median exactly when it's over
// four times most of the steps.
pub fn Model.holes(self, plane: Plane) -> List<(Int, Int)> {
  count = @angles.size - if @is_arc { 1 } else { 0 }
  steps = List.filled_by(count, at => (@angle(at), @angle(at + 1)))
  steps.filter(((from, to)) => {
    if plane == :vertical and to - from > 90 { return true }
    to - from > 10 and 2 * steps.count(other => to - from > 4 * (other.1 - other.0)) > count
  })
}

// How much of a chart's height or radius a level gets.
pub fn share_of_scale(level: F64, scale: Int) -> F64 { max(1.0 + level / F64(scale), 0.0) }

pub type WholeHeight = Int where 1 <= it <= 60
pub type WholeExponent = Int where 2 <= it <= 6
pub type Margin = Int where 0 <= it <= 40

// A mast and its link. The need is about `margin` dB under what the peak would give at the mast's
// foot, so that it's usually met on some ground and missed on the rest.
pub data Radio { meters_up: WholeHeight, tilt: WholeTilt, exponent: WholeExponent, margin: Margin }

pub type State = covered | too_weak | unmeasured

pub fn Radio.height(self) -> Height { Height(@meters_up) }

// Distances to try, from far behind the mast to far in front of it.
pub fn Radio.walk(self) -> List<F64> {
  List.filled_by(800, at => (F64(at - 400) / 50.0 + 0.003).sinh() * F64(@meters_up))
}

fn Radio.need(self) -> Int {
  loss = 10.0 * F64(@exponent) * F64(@meters_up).log10()
  -5 - @margin - loss.to_int_clamped(0, 200)
}

pub fn Radio.link(self) -> Link {
  Link {
    power: 15,
    need: Power(@need()),
    gain: 17.5,
    frequency: 1800,
    exponent: Exponent(@exponent),
  }
}

// The signal on the ground, as README.md gives it. Returns none where nothing was measured.
pub fn Radio.dbm(self, model: Model, meters: F64) -> F64? {
  height = F64(@meters_up)
  level = try model.level_toward(90.0 - (meters / height).atan().to_degrees() - F64(@tilt))
  straight = (height * height + meters * meters).sqrt()
  15.0 + 17.5 + level + 27.55 - 20.0 * 1800.0.log10() - 10.0 * F64(@exponent) * straight.log10()
}

pub fn Radio.state(self, model: Model, meters: F64) -> State {
  dbm = @dbm(model, meters) else return :unmeasured
  if dbm >= F64(@need()) { :covered } else { :too_weak }
}
