import ./cut { Reading }
import ./ground { Height, Tilt }
import ./pattern { Pattern }
import ./plan { Range, Site }
import ./report
import ./turns { Depth }

type Readings = List<Reading> where it.size <= 12
type Tilts = List<Tilt> where 1 <= it.size <= 2

test "any pattern and any options that are accepted can be drawn and reported" (
  readings: Readings,
  depth: Depth,
  scale: Scale,
  height: Height,
  tilts: Tilts,
  range: Range?,
) {
  cut = Cut.from_readings(readings) else return
  antenna = Pattern { name: none, horizontal: cut, vertical: cut }
  survey = Survey(antenna, depth, Site { height, tilts, range }) catch _ {
    Survey(antenna, depth, none)
  }

  picture = draw(survey, scale)
  expect not ["NaN", "nan", "inf", "Inf", "width='-"].any(broken => picture.contains(broken))
  expect report.write(survey).starts_with("Horizontal\n")
}
