import ./cut { Cut, Reading, Strength }
import ./ground { Stretch }
import ./link { Link, Power }
import ./plan { Goal }
import ./ranges { Range }
import ./units { Degrees }

pub fn cut_of(pairs: [(Degrees, Strength)]) -> Cut {
  readings = pairs.map(((angle, strength)) => Reading { angle, strength })
  Cut.from_readings(readings) else panic("a test's cut has three directions")
}

// Where the level is 0, the signal is -72.45 dBm at 100 m, and 20 dB less at ten times that.
pub fn plain_link(need: Power) -> Link {
  Link { power: 0, need, gain: 0, frequency: 1000, exponent: 2 }
}

pub fn without_link(range: Range?) -> Goal? { Goal { range: try range } }

// A stretch holds both of its ends.
pub fn is_on(stretch: Stretch, meters: F64) -> Bool {
  (stretch.from.map(from => F64(from) <= meters) else true)
    and (stretch.to.map(to => meters <= F64(to)) else true)
}
