import ./features
import ./helpers { cut_of }

type Places = List<u8> where it.size <= 30

fn sorted_floats(places: Places) -> List<F64> { places.sorted().map(place => F64(place)) }

test "crowded labels move apart evenly, and the others stay put" {
  expect spread([10.0, 50.0, 50.0, 50.0, 90.0], 10.0, 0.0, 100.0) == [10.0, 40.0, 50.0, 60.0, 90.0]
  expect spread([0.0, 0.0, 100.0, 100.0], 10.0, 0.0, 100.0) == [0.0, 10.0, 90.0, 100.0]
  expect spread_round([1.0, 180.0, 359.0], 10.0) == [5.0, 180.0, 355.0]
}

test "labels on a line never overlap or leave it" (wanted: Places) {
  places = spread(sorted_floats(wanted), 7.0, 20.0, 240.0)
  expect places.size == wanted.size and places.all(place => 20.0 <= place <= 240.0)
  for at in 1..places.size { expect places[at] - places[at - 1] > 6.999 }
}

test "labels round a circle never overlap, even across zero" (wanted: Places, turn: u8) {
  angles = wanted.map(place => F64((Int(place) + turn) % 360)).sorted_by(angle => angle)
  places = spread_round(angles, 11.0)
  expect places.size == wanted.size
  for at in 1..places.size { expect places[at] - places[at - 1] > 10.999 }
  if places.size > 0 { expect places[0] + 360.0 - places[places.size - 1] > 10.999 }
}

test "the strongest lobes and the gaps beside the main beam get the room" {
  cut = cut_of([(0, 0), (60, -30), (120, -20), (180, -40), (240, -10), (300, -25)])
  found = features.find(cut, 3).features
  expect most_important(found, 1).map(feature => feature.direction) == [240, 60]
  expect most_important(found, 2).map(feature => feature.direction) == [240, 120, 60, 300]
}
