import ./ground { Tilt }
import ./helpers { cut_of }
import ./plan { Site }
import ./units { Decibels }
import ./features

// The beam is 4 degrees wide, with a gap at 10 degrees and a side lobe at 20.
fn picture(tilts: List<Tilt>, range: Range?) -> Text {
  cut = cut_of([(-4, -6), (0, 0), (4, -6), (10, -30), (20, -13), (90, -40)])
  planned = plan.make(features.find(cut, 3), Site { height: 30, tilts, range })
    else panic("the beam has edges")
  draw(planned, cut, 40, 1560.0).into_text()
}

test "each feature is labeled with its distance" {
  label = each(
    "lower edge",
    "285 m",
    "Main",
    "429 m",
    "upper edge",
    "859 m",
    "G1",
    "120 m",
    "S1",
    "67.4 m",
  )
  expect picture([4], none).contains(">{label}</text>")
}

test "an edge at the horizon gets a note in place of a distance" {
  drawn = picture([2], none)
  expect drawn.count("class='mark edge'") == 1 and not drawn.contains(">upper edge</text>")
  expect drawn.contains(">upper edge at or</text>")
  expect picture([-2], none).contains(">both edges at or</text>")
}

test "only the best tilt's row is highlighted" {
  drawn = picture([2, 4, 6], Range { near: 200, far: 800 })
  expect drawn.count("class='best'") == 1 and drawn.count(">Best tilt<") == 1
  expect drawn.contains("<rect class='best' x='-150' y='{row_top(1)}'")
  expect drawn.cut_text("Tilt 4°").1?.cut_text("Tilt 6°").0.contains("Best tilt") == true
  expect not picture([-9, 60], Range { near: 200, far: 800 }).contains("class='best'")
}

test "a row counts the features that it has no room for" {
  comb = cut_of(List.filled_by(101, n => (Degrees(n - 2), Decibels(-20 * (n % 2)))))
  planned = plan.make(features.find(comb, 3), Site { height: 30, tilts: [0], range: none })
    else panic("the beam has edges")
  expect draw(planned, comb, 40, 1560.0).text().contains(">{49 + 48 - 20} more with --text<")
}

test "a bar to the horizon has room for its arrowhead, however long the axis is" {
  cut = cut_of([(0, 0), (-0.000001, 0), (180, 4.632607)])
  site = Site { height: 0.001, tilts: [0], range: Range { near: 0, far: 1055.361 } }
  planned = plan.make(features.find(cut, 3), site) else panic("the beam has edges")
  expect not draw(planned, cut, 1, 1560.0).text().contains("width='-")
}

test "the axis reaches both ends of a bar that's far from any labeled feature" {
  // The arc's strong end is no side lobe, and lands between 859 and 1,719 m behind the mast.
  cut = cut_of([(40, -6), (45, 0), (50, -6), (110, -30), (177, -4), (179, -2)])
  planned = plan.make(features.find(cut, 3), Site { height: 30, tilts: [0], range: none })
    else panic("the beam has edges")
  drawn = draw(planned, cut, 40, 1560.0).into_text()
  expect drawn.count("<rect class='beam'") == 2 and drawn.contains("<rect class='beam' x='60' ")
}

// The widths of the bars in one row.
fn bar_widths(cut: Cut) -> List<F64> {
  planned = plan.make(features.find(cut, 3), Site { height: 30, tilts: [0], range: none })
    else panic("the beam has edges")
  drawn = draw(planned, cut, 40, 1560.0).into_text()
  drawn.lines().filter(line => line.starts_with("<rect class='beam'")).map(line => {
    line.cut_text("width='").1?.cut('\'').0.to_float() else panic("a bar has a width")
  })
}

test "a lobe that's barely above half power has a bar that can be seen" {
  cut = cut_of([(10, -30), (20, 0), (30, -30), (40, -2.999), (50, -30)])
  expect bar_widths(cut) is [thin, wide] and thin == 1.0 and wide > 10.0
}

test "bars that would overlap are drawn as one" {
  comb = cut_of(List.filled_by(1001, n => {
    (45 + Degrees(n).div(1000, :half_even), Decibels(20 * (n % 2)))
  }))

  expect bar_widths(comb) is [width] and width > 10.0
}

test "an omni has a bar to each horizon" {
  cut = cut_of([
    (-90, -30),
    (-10, -12.1),
    (2, -0.1),
    (14, -12.1),
    (90, -30),
    (166, -12),
    (178, 0),
    (190, -12),
  ])
  planned = plan.make(features.find(cut, 3), Site { height: 35, tilts: [0], range: none })
    else panic("the beam has edges")
  drawn = draw(planned, cut, 40, 1560.0).into_text()
  expect drawn.count("<rect class='beam'") == 2 and drawn.count("<polygon class='beam'") == 2
}
