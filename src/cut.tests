import ./helpers { cut_of }

fn Cut.pairs(self) -> List<(Degrees, Decibels)> { @samples.map(each => (each.angle, each.level)) }

test "readings are sorted by direction, and made relative to the peak" {
  cut = cut_of([(-90, 2), (180, -8), (0, 17), (450, 3)])
  expect cut.pairs() == [(0, 0), (90, -14), (180, -25), (270, -15)]
  expect cut.peak_strength == 17 and cut.is_full_circle
}

test "the readings at 0 and 360 degrees are averaged" {
  cut = cut_of([(0, -1), (120, 0), (240, -9), (360, -2)])
  expect cut.pairs() == [(0, -1.5), (120, 0), (240, -9)]
}

test "a direction's readings disagree if its highest and lowest are more than 3 dB apart" {
  cut = cut_of([(0, -2), (360, 0), (720, -4), (120, 0), (480, -3), (240, 0), (-120, -3.000001)])
  expect cut.disagreements.map(each => (each.angle, each.difference)) == [(0, 4), (240, 3.000001)]
}

test "half a circle stays open, and runs from one end to the other" {
  cut = cut_of([(-90, -20), (-45, -9), (0, 0), (45, -8), (90, -30)])
  expect cut.pairs() == [(270, -20), (315, -9), (360, 0), (405, -8), (450, -30)]
  expect not cut.is_full_circle
}

test "a circle that's only coarse at the back is still a circle" {
  expect cut_of([(0, 0), (30, -3), (60, -9), (180, -20), (300, -9), (330, -3)]).is_full_circle
  expect cut_of([
    (0, 0),
    (90, -3),
    (135, -9),
    (180, -9),
    (225, -9),
    (270, -9),
    (315, -3),
  ]).is_full_circle
}

test "two directions aren't a cut" {
  angles: List<Degrees> = [0, 180, 360]
  expect Cut.from_readings(angles.map(angle => Reading { angle, strength: 0 })) is none
}

test "any cut rises through less than a turn, and peaks at 0 dB" (readings: List<Reading>) {
  cut = Cut.from_readings(readings) else return
  for at in 1..cut.samples.size {
    expect cut.samples[at - 1].angle < cut.samples[at].angle < cut.samples[0].angle + 360
  }

  expect cut.samples.any(sample => sample.level == 0)
}

test "an outline fills in between the samples, and closes a circle" {
  outline = cut_of([(0, 0), (120, -12), (240, -6)]).outline()
  expect outline.size == 721
  expect outline[120] == Sample { angle: 60, level: -6 }
  expect outline[720] == Sample { angle: 360, level: 0 }
}

test "a level is found between samples and across zero, but not outside an arc" {
  circle = cut_of([(10, 0), (130, -12), (250, -6)])
  expect circle.level_at(70) == -6 and circle.level_at(-10) == -1
  arc = cut_of([(-20, -8), (0, 0), (20, -4)])
  expect arc.level_at(350) == -4 and arc.level_at(20) == -4
  expect arc.level_at(each(20.1, 180, -20.1)) is none
}
