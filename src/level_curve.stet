// Draws the pattern's level toward the ground, for the rows of a ground chart that has no link.
import markup
import ./axis { Axis }
import ./cut { Cut, Level }
import ./ground { depression_to }
import ./plan { Site }
import ./row_layout { Layout, RowCurves, ground_y }
import ./scale { Scale, fraction_of_scale }
import ./svg { Point }
import ./units { Meters }

const peak_y = 56.0
const steps = 700

pub const layout = Layout { curve_top_y: peak_y }

// `marked` has the distances of each row's marks, so that its curve can go through them.
pub data Curves {
  site: read Site,
  cut: read Cut,
  scale: Scale,
  axis: Axis,
  marked: List<List<Meters>>,
}

pub Curves is RowCurves {
  fn draw(self, row: Size) -> Html {
    var shapes: Html = ""
    for run in @points(row).chunks_by(point => point is none) {
      curve = run.filter_map(point => point)
      [first, .., last] = curve else continue
      base = [Point { ..last, y: ground_y }, Point { ..first, y: ground_y }]
      shapes.add(svg.polygon("area", curve + base))
      shapes.add(svg.polyline("profile", curve))
    }

    shapes
  }

  fn mark_y(self, level: Level, _distance: Meters) -> F64 { @y(level) }
}

// A point is none where nothing was measured, and the curve breaks off there.
fn Curves.points(self, row: Size) -> List<Point?> {
  evenly = List.filled_by(steps + 1, step => @axis.width * F64(step) / F64(steps))
  (evenly + @marked[row].map(meters => @axis.x(meters))).sorted_by(x => x).map(x => {
    angle = depression_to(@site.height, @axis.meters_at(x)) - @site.tilts[row]
    @cut.level_at(angle).map(level => Point { x, y: @y(level) })
  })
}

fn Curves.y(self, level: Level) -> F64 {
  // Nothing is drawn under the ground, and what's below the scale is on it.
  claim peak_y <= result <= ground_y
  claim if level <= -@scale { result == ground_y }

  ground_y - (ground_y - peak_y) * F64(fraction_of_scale(level, @scale))
}
