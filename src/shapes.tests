// Reads a drawing back, so that tests can judge what's really in the picture.
import markup
import ./svg { Point }

// A circle or a text has one point, and a rectangle has two corners. They're relative to `origin`,
// which is how far the last group that was opened is moved.
pub data Shape { tag: Text, class: Text, points: List<Point>, words: Text, origin: Point }

pub fn read_shapes(drawing: Html) -> List<Shape> {
  var shapes = List<Shape>(), origin = Point { x: 0.0, y: 0.0 }
  for line in drawing.text().lines() {
    if line.strip_prefix("<g transform='translate(") is some(rest) {
      origin = pair(rest.cut(')').0, " ")
    }

    (before, some(element)) = line.cut_text(" class=") else continue
    tag = before.cut_last('<').1 else panic("a shape has a tag")
    shapes.push(Shape {
      tag,
      class: attribute(line, "class"),
      points: points_of(tag, line),
      words: element.cut('>').1?.cut('<').0 else "",
      origin,
    })
  }

  shapes
}

fn points_of(tag: Str, line: Str) -> List<Point> {
  match tag {
    "circle" => [point_at(line, "cx", "cy")]
    "text" => [point_at(line, "x", "y")]
    "rect" => {
      (corner, size) = (point_at(line, "x", "y"), point_at(line, "width", "height"))
      [corner, Point { x: corner.x + size.x, y: corner.y + size.y }]
    }
    else => attribute(line, "points").words().map(each => pair(each, ","))
  }
}

fn pair(text: Str, separator: AsciiSet) -> Point {
  [x, y] = text.split_in(separator).list() else panic("a point has two coordinates")
  Point { x: number(x), y: number(y) }
}

fn point_at(line: Str, x: Str, y: Str) -> Point {
  Point { x: number(attribute(line, x)), y: number(attribute(line, y)) }
}

fn attribute(line: Str, name: Str) -> Text {
  line.cut_text(" {name}='").1?.cut('\'').0 else panic("a shape has its attributes")
}

fn number(text: Str) -> F64 { text.to_float() else panic("a coordinate is a number") }

// The middle of the box around a shape, which is where a mark points to within half a pixel.
pub fn Shape.middle(self) -> Point {
  xs = @points.map(point => point.x).sorted_by(x => x)
  ys = @points.map(point => point.y).sorted_by(y => y)
  Point { x: (xs[0] + xs[xs.size - 1]) / 2.0, y: (ys[0] + ys[ys.size - 1]) / 2.0 }
}

pub fn is_within(a: Point, b: Point, pixels: F64) -> Bool { (a.x - b.x).hypot(a.y - b.y) <= pixels }
