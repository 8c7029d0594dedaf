import ./cut { Cut, Reading, Strength }
import ./units { Degrees }

pub fn cut_of(pairs: [(Degrees, Strength)]) -> Cut {
  readings = pairs.map(((angle, strength)) => Reading { angle, strength })
  Cut.from_readings(readings) else panic("a test's cut has three directions")
}
