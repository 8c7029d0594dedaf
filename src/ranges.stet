// Exact arithmetic on stretches of ground, a millimeter at a time.
import ./ground { Stretch }
import ./units { Meters }

// Distances in front of the mast.
pub data Range { near: Meters, far: Meters } where 0 <= near < far

// Whether the millimeter of ground that starts at this distance is in any of the stretches.
pub spec fn is_covered(stretches: [Stretch], millimeter: Int) -> Bool {
  any stretch in stretches {
    (if stretch.from is some(from) { from.units <= millimeter })
      and (if stretch.to is some(to) { millimeter < to.units })
  }
}

// The part of the range that's in a stretch.
pub fn overlap(stretch: Stretch, range: Range) -> Range? {
  near = max(stretch.from else range.near, range.near)
  far = min(stretch.to else range.far, range.far)
  if near < far { Range { near, far } } else { none }
}

// They're in order, none is empty, and there's ground between any two.
pub spec fn are_apart(stretches: [Stretch]) -> Bool {
  every n, stretch in stretches {
    has_length(stretch) and every before in stretches[..n] {
      before.to is some(to) and stretch.from is some(from) and to < from
    }
  }
}

// All the ground that's in none of the stretches, from behind the mast to in front of it.
pub fn outside(stretches: [Stretch]) -> List<Stretch> {
  claim every millimeter: Int {
    is_covered(result, millimeter) != is_covered(stretches, millimeter)
  }

  claim are_apart(result)

  sorted = stretches
    .filter(stretch => has_length(stretch))
    .sorted_by(stretch => (stretch.from is not none, stretch.from else 0))

  // `reached` is none until some ground has been passed.
  var rest = List<Stretch>(), reached: Meters? = none
  for at, stretch in sorted {
    invariant every done in sorted[..at] {
      done.to is some(to) and reached is some(end) and to <= end
    }

    invariant every millimeter: Int {
      is_covered(rest, millimeter)
        == (reached is some(end) and millimeter < end.units and not is_covered(sorted, millimeter))
    }

    invariant every found in rest { found.to is some(to) and reached is some(end) and to < end }

    between = Stretch { from: reached, to: stretch.from }
    if stretch.from is not none and has_length(between) { rest.push(between) }
    far_end = stretch.to else return rest
    reached = max(reached else far_end, far_end)
  }

  rest.push(Stretch { from: reached, to: none })
  rest
}

fn has_length(stretch: Stretch) -> Bool {
  (some(from), some(to)) = (stretch.from, stretch.to) else return true
  from < to
}
