// Exact arithmetic on stretches of ground, a millimeter at a time.
import ./ground { Stretch }
import ./units { Meters }

// Distances in front of the mast.
pub data Range { near: Meters, far: Meters } where 0 <= near < far

// Whether the millimeter of ground that starts at this distance is in any of the stretches.
pub spec fn is_covered(stretches: [Stretch], millimeter: Int) -> Bool {
  any stretch in stretches {
    (if stretch.from is some(from) { from.units <= millimeter })
      and (if stretch.to is some(to) { millimeter < to.units })
  }
}

// The part of the range that's in a stretch.
pub fn overlap(stretch: Stretch, range: Range) -> Range? {
  near = max(stretch.from else range.near, range.near)
  far = min(stretch.to else range.far, range.far)
  if near < far { Range { near, far } } else { none }
}
