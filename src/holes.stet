// Finds the steps between readings that are so wide that some must be missing.
import ./cut { Cut, Plane, Sample }
import ./units { Degrees }

// A step that's filled in. Its angles are the cut's own, so they rise, and may pass 360.
pub data Step { from: Degrees, to: Degrees }

pub fn Step.width(self) -> Degrees { @to - @from }

pub spec fn steps_along(walk: [Sample]) -> [Step] {
  range_list(0, walk.size - 1).map(at => Step { from: walk[at].angle, to: walk[at + 1].angle })
}

// A step is over four times the median exactly when it's over four times most of the steps.
spec fn is_unusually_wide(step: Step, steps: [Step]) -> Bool {
  width = step.to.units - step.from.units
  narrow = steps.count(other => 4 * (other.to.units - other.from.units) < width)
  width > 10_000_000 and 2 * narrow > steps.size
}

// The vertical cut decides what's covered, so a wide step in it counts even if most are as wide.
spec fn is_hole(plane: Plane, step: Step, steps: [Step]) -> Bool {
  is_unusually_wide(step, steps)
    or (plane == :vertical and step.to.units - step.from.units > 90_000_000)
}

// They're in the order of the cut's samples. The open part of an arc is no step, so it's no hole.
pub fn find(plane: Plane, cut: Cut) -> List<Step> {
  // No hole is missed, and nothing else is called one.
  spec all = steps_along(cut.walk_forward(0))
  claim every step in all {
    if is_hole(plane, step, all) { result.has(step) }
  }

  claim every hole in result { all.has(hole) and is_hole(plane, hole, all) }

  walk = cut.walk_forward(0)
  steps = List.filled_by(walk.size - 1, at => Step { from: walk[at].angle, to: walk[at + 1].angle })
  prove steps == all
  widths = steps.map(step => step.width())
  usual = median(widths)
  prove every step in steps {
    is_unusually_wide(step, steps)
      == (step.to.units - step.from.units > max(10_000_000, 4 * usual.units))
  } by {
    median_splits(widths, step.to.units - step.from.units)
  }

  steps.filter(step => {
    (step.width() > 10 and step.width() > usual * 4) or (plane == :vertical and step.width() > 90)
  })
}

// Of two middle widths, this is the wider.
fn median(widths: [Degrees]) -> Degrees { widths.sorted()[widths.size / 2] }

proof fn median_splits(widths: [Degrees], limit: Int) {
  require widths.size > 0
  claim (4 * widths.sorted()[widths.size / 2].units < limit)
    == (2 * widths.count(width => 4 * width.units < limit) > widths.size)

  // All the widths up to the median pass the test, or else none from the median on does.
  spec sorted = widths.sorted()
  spec at = if 4 * sorted[widths.size / 2].units < limit {
    widths.size / 2 + 1
  } else {
    widths.size / 2
  }

  prove if at > widths.size / 2 {
    sorted[..at].count(width => 4 * width.units < limit) == at
  } else {
    sorted[at..].count(width => 4 * width.units < limit) == 0
  }
}
