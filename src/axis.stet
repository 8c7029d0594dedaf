// The ground chart's distance axis. It's linear at the foot of the mast and logarithmic further
// out, so that it can show zero, the ground behind the mast, and kilometers, all at once.
import ./units { Meters }

// The ground behind the mast matters less, so it gets less room.
const share_behind = 0.4
const tick_spacing = 64.0

// The pixels beyond the furthest distance at each end, for its label and an arrowhead.
const end_room = 60.0

// `mast` is the x of the mast's foot, and `unit` is how many pixels a factor of e takes far out.
pub type Axis { pub readonly width: F64, pub readonly mast: F64, height: F64, unit: F64 }

// Makes an axis from x = 0 to `width`, with every one of the distances well inside it.
pub fn Axis.new(distances: [Meters], height: Meters, width: F64) -> Axis {
  warped = distances.map(meters => warp(F64(meters) / F64(height))) + [0.0, 2.0]
  low = warped.min_by(each => each) else panic("it has the mast")
  high = warped.max_by(each => each) else panic("it has the mast")
  unit = (width - 2.0 * end_room) / (high - low)
  Axis { width, mast: end_room - low * unit, height: F64(height), unit }
}

fn warp(heights: F64) -> F64 {
  heights.asinh() * if heights < 0.0 { share_behind } else { 1.0 }
}

pub fn Axis.x(self, meters: Meters) -> F64 { @x_at(F64(meters)) }

pub fn Axis.x_at(self, meters: F64) -> F64 { @mast + warp(meters / @height) * @unit }

pub fn Axis.meters_at(self, x: F64) -> F64 {
  warped = (x - @mast) / @unit
  (if warped < 0.0 { warped / share_behind } else { warped }).sinh() * @height
}

// Round distances on both sides of the mast, far enough apart to be labeled.
pub fn Axis.ticks(self) -> List<Meters> {
  var ticks: List<Meters> = [0]
  for side in [-1, 1] {
    var last_x = @mast
    for power in 0..=14 {
      for digit in [1, 2, 5] {
        meters = Meters(side * digit * 10.pow(power))
        x = @x(meters)
        if 0.0 <= x <= @width and (x - last_x).abs() >= tick_spacing {
          ticks.push(meters)
          last_x = x
        }
      }
    }
  }

  ticks.sorted()
}
