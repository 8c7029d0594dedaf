// Draws the signal along the ground, for the ground chart's rows, on a scale that they all share.
import markup
import ./axis { Axis }
import ./cut { Level }
import ./ground { Height }
import ./legs { Leg }
import ./link { Link, to_decibels }
import ./plan { Site }
import ./reception { far_limit }
import ./row_layout { Layout, RowCurves }
import ./scale { Scale, fraction_of_scale, rings }
import ./survey { View }
import ./svg { Point }
import ./units { Decibels, Degrees, Meters }
import ./words

// The scale's ends, in a row. It stops short of the ground, so that no bar hides a deep gap's mark.
const top_y = 6.0
const bottom_y = 102.0

pub const layout = Layout { curve_top_y: top_y, scale_width: 90.0, far_limit }

const room_under_need: Decibels = 20
const point_spacing = 2.0
const label_height = 12.0

type Place { x: F64, dbm: F64 }

// A part of a curve that's all solid, or all across holes.
type Piece { is_hole: Bool, places: List<Place> }

// `rows` has a curve for each of the site's tilts. The scale runs `scale` dB down from `top` dBm.
pub type Curves {
  link: Link,
  height: Height,
  top: Decibels,
  scale: Scale,
  width: F64,
  rows: List<List<Piece>>,
}

pub fn Curves.new(
  site: Site,
  link: Link,
  vertical: View,
  least_scale: Scale,
  axis: Axis,
) -> Curves {
  hole_starts = Set.of(vertical.holes.map(hole => hole.from))
  rows = site.tilts.map(tilt => {
    pieces(legs.along(vertical.cut, site.height, tilt), hole_starts, link, axis)
  })

  var highest = F64(link.need)
  for piece in rows.flat_map(row => row) {
    for place in piece.places { highest = max(highest, place.dbm) }
  }

  top = to_decibels((highest / 10.0).floor() * 10.0 + 10.0)
  scale = max(least_scale, top - link.need + room_under_need)
  Curves { link, height: site.height, top, scale, width: axis.width, rows }
}

// A curve breaks off where nothing was measured.
fn pieces(all: [Leg], hole_starts: Set<Degrees>, link: Link, axis: Axis) -> List<Piece> {
  var found = List<Piece>(), reached: F64? = none
  for leg in all {
    from = max(leg.from, axis.meters_at(0.0))
    to = min(leg.to, axis.meters_at(axis.width))
    if from >= to { continue }

    is_hole = hole_starts.has(leg.untilted_angle)
    if reached != from or found.last()?.is_hole != is_hole {
      found.push(Piece { is_hole, places: [] })
    }

    found[found.size - 1].places.append(places_on(leg, from, to, link, axis))
    reached = to
  }

  found.map(piece => Piece { ..piece, places: thinned(piece.places) })
}

fn places_on(leg: Leg, from: F64, to: F64, link: Link, axis: Axis) -> List<Place> {
  var distances: List<F64> = [from, leg.top(link).clamp(from, to), to]
  var x = axis.x_at(from) + point_spacing
  while axis.meters_at(x) < to {
    distances.push(axis.meters_at(x))
    x += point_spacing
  }

  distances
    .sorted_by(meters => meters)
    .map(meters => { Place { x: axis.x_at(meters), dbm: leg.dbm(link, meters) } })
}

// Each column of pixels keeps its extremes, so a curve stays small and still shows every gap.
fn thinned(places: [Place]) -> List<Place> {
  places.chunks_by(place => place.x.floor()).flat_map(column => {
    lowest = column.find_min_by(place => place.dbm) else panic("a chunk isn't empty")
    highest = column.find_max_by(place => place.dbm) else panic("a chunk isn't empty")
    [0, lowest, highest, column.size - 1].sorted().map(at => column[at])
  })
}

fn Curves.y(self, signal: Decibels) -> F64 {
  // Nothing is drawn off the scale, and what's below it is at its bottom.
  claim top_y <= result <= bottom_y
  claim if signal <= @top - @scale { result == bottom_y }

  bottom_y - (bottom_y - top_y) * F64(fraction_of_scale((signal - @top).clamp(-@scale, 0), @scale))
}

pub Curves is RowCurves {
  fn draw(self, row: Size) -> Html {
    var shapes = @grid()
    for piece in @rows[row] {
      curve = piece.places.map(place => Point { x: place.x, y: @y(to_decibels(place.dbm)) })
      [first, .., last] = curve else panic("a piece has two ends")
      base = [Point { ..last, y: bottom_y }, Point { ..first, y: bottom_y }]
      shapes.add(svg.polygon("area", curve + base))
      shapes.add(svg.polyline(if piece.is_hole { "profile dashed" } else { "profile" }, curve))
    }

    shapes.add(@rule("need", @link.need))
    shapes.add(@label("need-label", @link.need, "need "))
    shapes
  }

  fn mark_y(self, level: Level, distance: Meters) -> F64 {
    @y(@link.signal(@height, level, distance))
  }
}

fn Curves.grid(self) -> Html {
  var shapes: Html = ""
  for ring in rings(@scale) {
    signal = @top + ring
    shapes.add(@rule("grid faint", signal))
    if (@y(signal) - @y(@link.need)).abs() >= label_height {
      shapes.add(@label("tick dbm", signal, ""))
    }
  }

  shapes
}

fn Curves.rule(self, class: Str, signal: Decibels) -> Html {
  svg.line(class, Point { x: 0.0, y: @y(signal) }, Point { x: @width, y: @y(signal) })
}

fn Curves.label(self, class: Str, signal: Decibels, name: Str) -> Html {
  svg.text(class, Point { x: @width + 7.0, y: @y(signal) }, "{name}{words.exact(signal)} dBm")
}
