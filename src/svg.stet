// The few SVG shapes that the charts are made of. Their looks come from classes in style.html, and
// with a link from those in signal_style.html too.
import markup

pub data Point { x: F64, y: F64 }

fn pixels(value: F64) -> F64 { value.round_to(2) }

pub fn line(class: Str, from: Point, to: Point) -> Html { polyline(class, [from, to]) }

pub fn polyline(class: Str, points: [Point]) -> Html {
  "<polyline class='{class}' points='{point_list(points)}'/>\n"
}

pub fn polygon(class: Str, points: [Point]) -> Html {
  "<polygon class='{class}' points='{point_list(points)}'/>\n"
}

fn point_list(points: [Point]) -> Text {
  var pairs: List<Text> = points.map(point => "{pixels(point.x)},{pixels(point.y)}")
  pairs.dedup()
  pairs.join(" ")
}

pub fn circle(class: Str, center: Point, radius: F64) -> Html {
  "<circle class='{class}' cx='{pixels(center.x)}' cy='{pixels(center.y)}' r='{pixels(radius)}'/>\n"
}

pub fn rectangle(class: Str, top_left: Point, bottom_right: Point) -> Html {
  (x, y) = (pixels(top_left.x), pixels(top_left.y))
  width = pixels(bottom_right.x - top_left.x)
  height = pixels(bottom_right.y - top_left.y)
  "<rect class='{class}' x='{x}' y='{y}' width='{width}' height='{height}'/>\n"
}

// `at` is on the text's middle line. The classes "middle" and "end" align it.
pub fn text(class: Str, at: Point, words: Str) -> Html {
  "<text class='{class}' x='{pixels(at.x)}' y='{pixels(at.y)}' dy='.35em'>{words}</text>\n"
}

// Text that runs outward from `at` in a direction, clockwise from the right. It's turned round
// where it would be upside down.
pub fn outward_text(class: Str, at: Point, degrees: F64, words: Str) -> Html {
  is_leftward = degrees.to_radians().cos() < -1e-9
  turn = (if is_leftward { degrees + 180.0 } else { degrees }).round_to(2)
  label = text(if is_leftward { "{class} end" } else { "{class}" }, at, words)
  "<g transform='rotate({turn} {pixels(at.x)} {pixels(at.y)})'>{label}</g>\n"
}

pub fn moved(by: Point, shapes: Html) -> Html {
  "<g transform='translate({pixels(by.x)} {pixels(by.y)})'>\n{shapes}</g>\n"
}
