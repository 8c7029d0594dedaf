// The few SVG shapes that the charts are made of. Their looks come from classes in style.html.
import markup

pub data Point { x: F64, y: F64 }

fn pixels(value: F64) -> F64 { value.round_to(2) }

pub fn line(class: Str, from: Point, to: Point) -> Html { polyline(class, [from, to]) }

pub fn polyline(class: Str, points: [Point]) -> Html {
  "<polyline class='{class}' points='{point_list(points)}'/>\n"
}

pub fn polygon(class: Str, points: [Point]) -> Html {
  "<polygon class='{class}' points='{point_list(points)}'/>\n"
}

fn point_list(points: [Point]) -> Text {
  var pairs: List<Text> = points.map(point => "{pixels(point.x)},{pixels(point.y)}")
  pairs.dedup()
  pairs.join(" ")
}

pub fn circle(class: Str, center: Point, radius: F64) -> Html {
  "<circle class='{class}' cx='{pixels(center.x)}' cy='{pixels(center.y)}' r='{pixels(radius)}'/>\n"
}

// `at` is on the text's middle line. The classes "middle" and "end" align it.
pub fn text(class: Str, at: Point, words: Str) -> Html {
  "<text class='{class}' x='{pixels(at.x)}' y='{pixels(at.y)}' dy='.35em'>{words}</text>\n"
}

pub fn moved(by: Point, shapes: Html) -> Html {
  "<g transform='translate({pixels(by.x)} {pixels(by.y)})'>\n{shapes}</g>\n"
}
