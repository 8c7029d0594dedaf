import ./helpers { cut_of }

fn holes_among(angles: [Degrees]) -> List<(Degrees, Degrees)> {
  find(cut_of(angles.map(angle => (angle, 0)))).map(hole => (hole.from, hole.to))
}

test "a hole is wider than 10 degrees" {
  expect holes_among([0, 1, 2, 12]) == []
  expect holes_among([0, 1, 2, 12.000001]) == [(2, 12.000001)]
}

test "a hole is over four times the median step" {
  expect holes_among([0, 5, 10, 30]) == []
  expect holes_among([0, 5, 10, 30.000001]) == [(10, 30.000001)]
}

test "of two middle steps, the median is the wider" {
  expect holes_among([0, 1, 2, 7, 27]) == []
  expect holes_among([0, 1, 2, 7, 28]) == [(7, 28)]
}

test "the step that closes a circle can be a hole, and the open part of an arc can't" {
  expect holes_among(List.filled_by(28, n => Degrees(10 * n))) == [(270, 360)]
  expect holes_among(List.filled_by(27, n => Degrees(10 * n))) == []
}
