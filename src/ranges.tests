test "the ground outside some stretches is found, whatever their order and however they meet" {
  stretches: List<Stretch> = [
    Stretch { from: 150, to: 160 },
    Stretch { from: none, to: -10 },
    Stretch { from: 130, to: 130 },
    Stretch { from: 100, to: 120 },
    Stretch { from: 105, to: 110 },
    Stretch { from: 160, to: 170 },
  ]
  expect outside(stretches) == [
    Stretch { from: -10, to: 100 },
    Stretch { from: 120, to: 150 },
    Stretch { from: 170, to: none },
  ]
}

test "nothing is outside all the ground, and all of it is outside nothing" {
  expect outside([Stretch { from: none, to: none }]) == []
  expect outside([]) == [Stretch { from: none, to: none }]
}
