// Exact arithmetic on stretches of ground, a millimeter at a time.
import ./ground { Stretch }
import ./units { Meters }

// Distances in front of the mast.
pub data Range { near: Meters, far: Meters } where 0 <= near < far

// Whether the millimeter of ground that starts at this distance is in any of the stretches.
pub spec fn is_covered(stretches: [Stretch], millimeter: Int) -> Bool {
  any stretch in stretches {
    (if stretch.from is some(from) { from.units <= millimeter })
      and (if stretch.to is some(to) { millimeter < to.units })
  }
}

// The part of the range that's in a stretch.
pub fn overlap(stretch: Stretch, range: Range) -> Range? {
  near = max(stretch.from else range.near, range.near)
  far = min(stretch.to else range.far, range.far)
  if near < far { Range { near, far } } else { none }
}

// All the ground that's in none of the stretches, from behind the mast to in front of it.
pub fn outside(stretches: [Stretch]) -> List<Stretch> {
  sorted = stretches
    .filter(stretch => has_length(stretch))
    .sorted_by(stretch => (stretch.from is not none, stretch.from else 0))

  // `reached` is none until some ground has been passed.
  var rest = List<Stretch>(), reached: Meters? = none
  for stretch in sorted {
    between = Stretch { from: reached, to: stretch.from }
    if stretch.from is not none and has_length(between) { rest.push(between) }
    end = stretch.to else return rest
    reached = max(reached else end, end)
  }

  rest.push(Stretch { from: reached, to: none })
  rest
}

fn has_length(stretch: Stretch) -> Bool {
  (some(from), some(to)) = (stretch.from, stretch.to) else return true
  from < to
}
