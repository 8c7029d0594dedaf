// All that's worked out for one antenna. The picture and the text report only present it.
import ./cut { Cut }
import ./features { Findings }
import ./pattern { Pattern, Plane }
import ./plan { Plan, Site }
import ./turns { Depth }

pub data View { plane: Plane, cut: Cut, findings: Findings }
pub data Survey { name: Text?, depth: Depth, horizontal: View, vertical: View, plan: Plan? }
pub type NoBeamToTilt {}

pub fn Survey.new(pattern: Pattern, depth: Depth, site: Site?) -> Survey {
  vertical = view(:vertical, pattern.vertical, depth)
  var planned: Plan? = none
  if site is some(mast) {
    planned = plan.make(vertical.findings, mast) else fail NoBeamToTilt {}
  }

  Survey {
    name: pattern.name,
    depth,
    horizontal: view(:horizontal, pattern.horizontal, depth),
    vertical,
    plan: planned,
  }
}

fn view(plane: Plane, cut: Cut, depth: Depth) -> View {
  View { plane, cut, findings: features.find(cut, depth) }
}
