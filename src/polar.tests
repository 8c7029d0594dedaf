import ./helpers { cut_of }
import ./units { Decibels }

test "zero is up from above and to the right from the side, and angles run clockwise" {
  above = Grid { plane: :horizontal, scale: 40 }
  side = Grid { plane: :vertical, scale: 40 }
  expect above.plot(0, 0).y == -220.0 and above.plot(90, -20).x == 110.0
  expect side.plot(0, 0).x == 220.0 and side.plot(90, -20).y == 110.0
}

test "the part of a curve that's below the scale stays at the center" {
  cut = cut_of([(0, 0), (1, -80), (180, -500), (359, -80)])
  view = View { plane: :vertical, cut, findings: features.find(cut, 3) }
  expect draw(view, 40).text().contains("<polyline class='curve' points='220,0 0,0 220,0'/>")
}

test "every feature is labeled with its angle and its true level, even below the scale" {
  cut = cut_of([(0, 0), (10, -6), (90, -55), (180, -20), (270, -30), (350, -6)])
  findings = features.find(cut, 3)
  picture = draw(View { plane: :vertical, cut, findings }, 40).into_text()
  label = each("Main: 0°, 10° wide", "G1: 90°, -55 dB", "S1: 180°, -20 dB", "G2: -90°, -30 dB")
  expect picture.contains(">{label}</text>")
  expect count_left_out(findings) == 0
}

test "a comb of lobes gets as many labels as fit, and the rest are counted" {
  cut = cut_of(List.filled_by(360, n => (Degrees(n), Decibels(-20 * (n % 2)))))
  findings = features.find(cut, 3)
  picture = draw(View { plane: :horizontal, cut, findings }, 40).into_text()
  expect picture.count("class='mark lobe'") == 40 and picture.count("class='mark gap'") == 40
  expect count_left_out(findings) == 179 + 180 - 80
}
