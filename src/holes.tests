import ./helpers { cut_of }

fn holes_among(angles: [Degrees], plane: Plane = :horizontal) -> List<(Degrees, Degrees)> {
  find(plane, cut_of(angles.map(angle => (angle, 0)))).map(hole => (hole.from, hole.to))
}

test "a hole is wider than 10 degrees" {
  expect holes_among([0, 1, 2, 12]) == []
  expect holes_among([0, 1, 2, 12.000001]) == [(2, 12.000001)]
}

test "a hole is over four times the median step" {
  expect holes_among([0, 5, 10, 30]) == []
  expect holes_among([0, 5, 10, 30.000001]) == [(10, 30.000001)]
}

test "of two middle steps, the median is the wider" {
  expect holes_among([0, 1, 2, 7, 27]) == []
  expect holes_among([0, 1, 2, 7, 28]) == [(7, 28)]
}

test "the step that closes a circle can be a hole, and the open part of an arc can't" {
  expect holes_among(List.filled_by(28, n => Degrees(10 * n))) == [(270, 360)]
  expect holes_among(List.filled_by(27, n => Degrees(10 * n))) == []
}

test "any step of over 90 degrees is a hole in the vertical cut, and only there" {
  expect holes_among([0, 90, 180, 270], :vertical) == []
  expect holes_among([0, 90, 180.000001, 270], :vertical) == [(90, 180.000001)]
  expect holes_among([0, 120, 240], :vertical) == [(0, 120), (120, 240), (240, 360)]
  expect holes_among([0, 120, 240], :horizontal) == []
}

test "a vertical arc's open part is no hole, though a wide step inside it is" {
  expect holes_among([0, 50, 150], :vertical) == [(50, 150)]
}
