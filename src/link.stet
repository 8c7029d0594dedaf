// The radio link: what feeds the antenna, and how much of it is left at a distance.
import ./cut { Level }
import ./ground { Height }
import ./units { Decibels, Meters, Number }

pub type Power = Decibels where -200 <= it <= 200, "has to be from -200 to 200 dBm"
pub type Gain = Decibels where -200 <= it <= 200, "has to be from -200 to 200 dBi"
pub type Frequency = Number where 1 <= it <= 1_000_000, "has to be from 1 to 1,000,000 MHz"
pub type Exponent = Number where 2 <= it <= 6, "has to be from 2 to 6"

pub const free_space: Exponent = 2

// `need` is the least usable signal, and `gain` is at the vertical cut's peak.
pub data Link { power: Power, need: Power, gain: Gain, frequency: Frequency, exponent: Exponent }

// The signal in dBm on the ground, `meters` from the foot of the mast. `level` is the pattern's
// toward that ground.
pub fn Link.dbm(self, height: Height, level: F64, meters: F64) -> F64 {
  at_one_meter = F64(@power + @gain + 27.55) - 20.0 * F64(@frequency).log10()
  at_one_meter + level - 10.0 * F64(@exponent) * F64(height).hypot(meters).log10()
}

pub fn Link.signal(self, height: Height, level: Level, distance: Meters) -> Decibels {
  to_decibels(@dbm(height, F64(level), F64(distance)))
}

pub fn to_decibels(dbm: F64) -> Decibels {
  Decibels.from_float(dbm, :half_even) else panic("a signal's terms all have limits")
}
