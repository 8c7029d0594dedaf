test "ticks are at round distances, and thin out behind the mast" {
  expect Axis([-300, 2000], 30, 1000.0).ticks() == [-200, -50, 0, 20, 50, 100, 200, 500, 1000, 2000]
}

test "every distance is on the axis, in order, and can be read back" (
  meters: List<i32>,
  height: u8,
) {
  distances = meters.sorted().map(each => Meters(Int(each)))
  axis = Axis(distances, Meters(height) + 1, 1000.0)
  expect distances.map(each => axis.x(each)).is_sorted()
  for distance in distances {
    expect 59.9 < axis.x(distance) < 940.1
    expect axis.meters_at(axis.x(distance)).is_near(F64(distance), 0.01)
  }
}
