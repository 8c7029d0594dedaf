const plain = Link { power: 0, need: -90, gain: 0, frequency: 1, exponent: 2 }

test "each term of the signal counts" {
  expect plain.signal(1, 0, 0) == 27.55
  expect Link { ..plain, power: 15, gain: 17.5 }.signal(1, -3, 0) == 57.05
  expect Link { ..plain, frequency: 1000 }.signal(1, 0, 0) == -32.45
  expect Link { ..plain, exponent: 3.5 }.signal(100, 0, 0) == -42.45
}

test "the distance is a straight line from the antenna, in front or behind" {
  expect plain.signal(60, 0, each(80, -80)) == -12.45
}
