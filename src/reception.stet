// Judges the ground under one tilt by the signal that reaches it.
import ./cut { Cut }
import ./ground { Height, Stretch, Tilt }
import ./legs
import ./link { Link }
import ./ranges { outside }
import ./spans { Edges }

pub fn covered(cut: Cut, link: Link, height: Height, tilt: Tilt) -> List<Stretch> {
  weak = legs.too_weak(legs.along(cut, height, tilt), link)
  outside(weak + unmeasured(cut, height, tilt))
}

fn unmeasured(cut: Cut, height: Height, tilt: Tilt) -> List<Stretch> {
  if cut.is_full_circle { return [] }
  (first, last) = (cut.samples[0], cut.samples[cut.samples.size - 1])
  arc = Edges { start: first.angle, width: last.angle - first.angle }
  outside(ground.stretches(arc, height, tilt))
}
