// All that's worked out for one antenna. The picture and the text report only present it.
import ./cut { Cut, Plane }
import ./features { Findings }
import ./holes { Step }
import ./pattern { Pattern }
import ./plan { Plan, Site }
import ./turns { Depth }

pub data View { plane: Plane, cut: Cut, findings: Findings, holes: List<Step> }
pub data Survey { name: Text?, depth: Depth, horizontal: View, vertical: View, plan: Plan? }
pub type NoBeamToTilt {}

pub fn Survey.new(pattern: Pattern, depth: Depth, site: Site?) -> Survey {
  // Both cuts are judged by the stated depth, and it's the vertical one that's tilted.
  claim if succeeds {
    result.depth == depth
      and result.horizontal.cut == pattern.horizontal
      and result.horizontal.findings == features.find(pattern.horizontal, depth)
      and result.vertical.cut == pattern.vertical
      and result.vertical.findings == features.find(pattern.vertical, depth)
      and result.horizontal.holes == holes.find(:horizontal, pattern.horizontal)
      and result.vertical.holes == holes.find(:vertical, pattern.vertical)
      and if site is some(mast) {
        result.plan == plan.make(pattern.vertical, result.vertical.findings, mast)
      }
  }

  // However sparse the vertical cut is, no wide guess at the ground goes unmarked.
  claim if succeeds {
    every step in holes.steps_along(pattern.vertical.walk_forward(0)) {
      if step.to.units - step.from.units > 90_000_000 { result.vertical.holes.has(step) }
    }
  }

  claim fails == (site is not none and features.find(pattern.vertical, depth).beam?.bounds is none)

  vertical = View(:vertical, pattern.vertical, depth)
  var planned: Plan? = none
  if site is some(mast) {
    planned = plan.make(vertical.cut, vertical.findings, mast) else fail NoBeamToTilt {}
  }

  Survey {
    name: pattern.name,
    depth,
    horizontal: View(:horizontal, pattern.horizontal, depth),
    vertical,
    plan: planned,
  }
}

pub fn View.new(plane: Plane, cut: Cut, depth: Depth) -> View {
  View { plane, cut, findings: features.find(cut, depth), holes: holes.find(plane, cut) }
}
