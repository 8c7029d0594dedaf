// What differs between the ground chart's two kinds of row: those of level_curve.stet, and with a
// link those of signal_curve.stet.
//
// Every y is in a row's own coordinates, in which the ground is at the same place for both kinds.
// Taller curves push the row's top above y = 0.
import markup
import ./cut { Level }
import ./units { Meters }

pub const ground_y = 114.0
const bottom_y = 168.0

// The room above the curves, for the labels of the beam and the lobes.
const label_room = 56.0

// A line of labels. Each one's leader bends at `knee_y`, and ends at `leader_y`.
pub data Lane { label_y: F64, leader_y: F64, knee_y: F64 }

pub const gap_lane = Lane {
  label_y: ground_y + 26.0,
  leader_y: ground_y + 18.0,
  knee_y: ground_y + 6.0,
}

// `scale_width` is the room to the right of the axis, for the labels of a scale. Covered ground
// that ends further out than any `far_limit` is drawn as running on.
pub data Layout { curve_top_y: F64, scale_width: F64 = 0.0, far_limit: Meters? = none }

pub fn Layout.top_y(self) -> F64 { @curve_top_y - label_room }
pub fn Layout.height(self) -> F64 { bottom_y - @top_y() }
pub fn Layout.heading_y(self) -> F64 { @top_y() + 36.0 }

pub fn Layout.lobe_lane(self) -> Lane {
  Lane { label_y: @top_y() + 16.0, leader_y: @top_y() + 39.0, knee_y: @curve_top_y - 6.0 }
}

// A curve for each of a plan's tilts.
pub trait RowCurves {
  draw(self, row: Size) -> Html

  // Where the curve is, at a distance toward which the pattern has this level.
  mark_y(self, level: Level, distance: Meters) -> F64
}
