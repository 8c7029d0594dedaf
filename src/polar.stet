// Draws one cut on a polar decibel grid, around the point (0, 0).
import markup
import ./cut { Level }
import ./pattern { Plane }
import ./scale { Scale, reach, rings }
import ./survey { View }
import ./svg { Point }
import ./units { Degrees }
import ./words

const rim = 220.0
const center = Point { x: 0.0, y: 0.0 }

type Grid { plane: Plane, scale: Scale }

pub fn draw(view: View, scale: Scale) -> Html {
  grid = Grid { plane: view.plane, scale }
  Html.join([grid.lines(), grid.curve(view), grid.numbers()])
}

// Angles run clockwise. Zero is at the top when seen from above, and at the right when seen from
// the side, so that down is down.
fn Grid.screen_angle(self, angle: F64) -> F64 {
  match @plane {
    :horizontal => angle - 90.0
    :vertical => angle
  }
}

fn Grid.point(self, angle: F64, radius: F64) -> Point {
  radians = @screen_angle(angle).to_radians()
  Point { x: radius * radians.cos(), y: radius * radians.sin() }
}

fn Grid.radius(self, level: Level) -> F64 { rim * F64(reach(level, @scale)) }

fn Grid.plot(self, angle: Degrees, level: Level) -> Point { @point(F64(angle), @radius(level)) }

fn Grid.lines(self) -> Html {
  var shapes = svg.circle("disc", center, rim)
  for level in rings(@scale)[1..] { shapes.add(svg.circle("grid", center, @radius(level))) }
  for angle in 0..360 by 10 {
    inner = if angle % 30 == 0 { 0.0 } else { rim - 6.0 }
    shapes.add(svg.line("grid", @point(F64(angle), inner), @point(F64(angle), rim)))
  }

  shapes
}

fn Grid.numbers(self) -> Html {
  var shapes: Html = ""
  for angle in 0..360 by 30 {
    at = @point(F64(angle), rim + 17.0)
    shapes.add(svg.text("tick middle", at, words.angle(@plane, Degrees(angle))))
  }

  // These go behind the antenna, where the curve is least likely to be.
  for level in rings(@scale) {
    shapes.add(svg.text("tick middle", @plot(225, level), "{words.exact(level)} dB"))
  }

  shapes
}

fn Grid.curve(self, view: View) -> Html {
  var points = view.cut.outline().map(sample => @plot(sample.angle, sample.level))
  curve = svg.polyline("curve", points)
  if not view.cut.is_full_circle { points.push(center) }
  Html.join([svg.polygon("area", points), curve])
}
