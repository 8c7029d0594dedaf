// Finds the steps between readings that are so wide that some must be missing.
import ./cut { Cut }
import ./units { Degrees }

// A step that's filled in. Its angles are the cut's own, so they rise, and may pass 360.
pub data Step { from: Degrees, to: Degrees }

pub fn Step.width(self) -> Degrees { @to - @from }

// They're in the order of the cut's samples. The open part of an arc is no step, so it's no hole.
pub fn find(cut: Cut) -> List<Step> {
  walk = cut.walk_forward(0)
  steps = List.filled_by(walk.size - 1, at => Step { from: walk[at].angle, to: walk[at + 1].angle })
  usual = median(steps.map(step => step.width()))
  steps.filter(step => step.width() > 10 and step.width() > usual * 4)
}

// Of two middle widths, this is the wider.
fn median(widths: [Degrees]) -> Degrees { widths.sorted()[widths.size / 2] }
