type Drop = Int where 0 <= it <= 9
type SmallDepth = Int where 1 <= it <= 6

fn found(levels: [Level], depth: Depth) -> List<(Kind, Int)> {
  find_turns(levels, depth).map(turn => (turn.kind, Int(turn.at)))
}

test "a dip of exactly the depth counts, and anything less is a ripple" {
  expect found([0, -13.3, -10.3, -30], 3) == [(:gap, 1), (:lobe, 2)]
  expect found([0, -13.299999, -10.3, -30], 3) == []
}

test "a lobe with a rippled top is one lobe, at its highest point" {
  expect found([0, -30, -11, -12, -10, -12, -11, -30, 0], 3) == [(:gap, 1), (:lobe, 4), (:gap, 7)]
}

// This looks outward from one point, as a surveyor would for a hill's prominence.
fn is_summit(heights: [Int], at: Int, depth: Int) -> Bool {
  top = heights[at]
  left = heights[..at].last_where(height => height >= top or height <= top - depth)
  right = heights[at + 1..].first_where(height => height > top or height <= top - depth)
  left is some(a) and right is some(b) and a < top and b < top
}

test "the lobes and gaps are those that a slow search finds" (
  drops: List<Drop>,
  depth: SmallDepth,
) {
  depths: List<Int> = [0] + drops.map(drop => Int(drop))
  heights = depths.map(drop => -drop)
  var expected = List<(Kind, Int)>()
  for at in 0..heights.size {
    if is_summit(heights, at, depth) { expected.push((:lobe, at)) }
    if is_summit(depths, at, depth) { expected.push((:gap, at)) }
  }

  expect found(heights.map(height => Level(height)), Depth(depth)) == expected
}
