// All that's worked out for one antenna. The picture and the text report only present it.
import ./cut { Cut }
import ./features { Findings }
import ./pattern { Pattern, Plane }
import ./turns { Depth }

pub data View { plane: Plane, cut: Cut, findings: Findings }
pub data Survey { name: Text?, depth: Depth, horizontal: View, vertical: View }

pub fn Survey.new(pattern: Pattern, depth: Depth) -> Survey {
  Survey {
    name: pattern.name,
    depth,
    horizontal: view(:horizontal, pattern.horizontal, depth),
    vertical: view(:vertical, pattern.vertical, depth),
  }
}

fn view(plane: Plane, cut: Cut, depth: Depth) -> View {
  View { plane, cut, findings: features.find(cut, depth) }
}
