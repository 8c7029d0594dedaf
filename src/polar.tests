import ./features
import ./helpers { cut_of }

test "zero is up from above and to the right from the side, and angles run clockwise" {
  above = Grid { plane: :horizontal, scale: 40 }
  side = Grid { plane: :vertical, scale: 40 }
  expect above.plot(0, 0).y == -220.0 and above.plot(90, -20).x == 110.0
  expect side.plot(0, 0).x == 220.0 and side.plot(90, -20).y == 110.0
}

test "the part of a curve that's below the scale stays at the center" {
  cut = cut_of([(0, 0), (1, -80), (180, -500), (359, -80)])
  view = View { plane: :vertical, cut, findings: features.find(cut, 3) }
  expect draw(view, 40).text().contains("<polyline class='curve' points='220,0 0,0 220,0'/>")
}
