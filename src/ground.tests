// A beam that's 10 degrees wide, and points at the horizon until it's tilted.
const beam = Span { start: 355, width: 10 }

fn tilted(tilt: Tilt) -> Footprint {
  back_lobe = Feature { kind: :lobe, number: 1, direction: 180, level: -20, nearby_peak: -20 }
  footprint(0, Bounds { span: beam }, [back_lobe], 30, tilt)
}

test "a ray lands in front of the mast, under it or behind it" {
  expect distance(30, 45) == 30
  expect distance(30, 5) == 342.902
  expect distance(30, 365) == 342.902
  expect distance(30, 90) == 0
  expect distance(30, 135) == -30
  expect distance(30, each(0, -0.000001, -5, 180, 270, 360)) is none
}

test "the flattest rays from the tallest mast have a distance" {
  expect distance(100_000, 0.000001) is some(ahead) and ahead > 5_729_000_000_000
  expect distance(100_000, 179.999999) is some(behind) and behind < -5_729_000_000_000
}

test "a beam below the horizon lights the ground between its edges" {
  landed = tilted(10)
  expect (landed.lower_edge, landed.peak, landed.upper_edge)
    == (:lands(111.962), 170.138, :lands(342.902))
  expect under_spans([beam], 30, 10) == [Stretch { from: 111.962, to: 342.902 }]
}

test "an edge exactly at the horizon gets no distance" {
  expect tilted(5).upper_edge is :in_sky
  expect under_spans([beam], 30, 5) == [Stretch { from: 170.138, to: none }]
  expect tilted(-5).lower_edge is :in_sky
  expect under_spans([beam], 30, -5) == []
}

test "the back of the antenna dips as the front rises" {
  expect tilted(5).landings[0].distance is none
  expect tilted(-5).landings[0].distance == -342.902
}

test "a beam that points straight down lights both sides of the mast" {
  expect under_spans([beam], 30, 90) == [Stretch { from: -2.625, to: 2.625 }]
}

test "a beam that faces backward has its lower edge on the ground, behind the mast" {
  landed = footprint(180, Bounds { span: Span { start: 175, width: 10 } }, [], 30, 0)
  expect (landed.lower_edge, landed.upper_edge) == (:lands(-342.902), :in_sky)
}

test "the upper edge is the one that points higher" (start: u16, width: u16, tilt: Tilt) {
  span = Span { start: Degrees(start % 360), width: Degrees(1 + width % 359) }
  sides = upper_and_lower(span, tilt)
  (upper, lower) = (depression_of(span, sides.0, tilt), depression_of(span, sides.1, tilt))
  expect F64(upper).to_radians().sin() <= F64(lower).to_radians().sin() + 1e-9
}

test "at any tilt, the upper edge lands at least as far from the mast as the lower one" (
  start: u16,
  width: u16,
  tilt: Tilt,
) {
  span = Span { start: Degrees(start % 360), width: Degrees(1 + width % 360) }
  landed = footprint(span.start, Bounds { span }, [], 30, tilt)
  :lands(upper) = landed.upper_edge else return

  // Two edges that are equally steep may be rounded to different millimeters.
  expect landed.lower_edge is :lands(lower) and lower.abs() <= upper.abs() + 0.001
}

test "the end of the arc decides whether the missing edge is the upper one" {
  // This is symmetrical about straight down at a tilt of 80, where the first side is the upper.
  span = Span { start: 0, width: 20 }
  (side, tilt, upper, lower) = each(
    (Side.start, Tilt(25), Edge.unmeasured, Edge.lands(30)),
    (Side.start, Tilt(-20), Edge.unmeasured, Edge.in_sky),
    (Side.start, Tilt(80), Edge.unmeasured, Edge.lands(-5.29)),
    (Side.start, Tilt(90), Edge.lands(-10.919), Edge.unmeasured),
    (Side.end, Tilt(45), Edge.lands(30), Edge.unmeasured),
    (Side.end, Tilt(0), Edge.in_sky, Edge.unmeasured),
    (Side.end, Tilt(90), Edge.unmeasured, Edge.lands(0)),
  )
  landed = footprint(10, Bounds { span, unmeasured: side }, [], 30, tilt)
  expect (landed.upper_edge, landed.lower_edge) == (upper, lower)
}

test "a very wide beam meets the ground twice" {
  expect under_span(Span { start: 135, width: 270 }, 30, 0)
    == [Stretch { from: none, to: -30 }, Stretch { from: 30, to: none }]
}

test "the antenna sees a ray's landing place along that ray" (degrees: u8) {
  meters = distance(30, Degrees(degrees)) else return
  expect (depression_to(30, F64(meters)) - Degrees(degrees)).abs() < 0.001
}

// The claims about stretches name the rays at their ends, and rely on this for those in between.
test "a steeper ray never lands further ahead" (height: Height, millionths: u32, step: u16) {
  flatter = Degrees.units(1 + Int(millionths) % 179_999_998)
  steeper = min(flatter + Degrees.units(each(1, Int(step))), 179.999999)
  expect distance(height, steeper) is some(near)
    and distance(height, flatter) is some(far)
    and near <= far
}

test "a ray lands where a right triangle says, from any height" (height: Height, tenths: u16) {
  depression = Degrees.units((1 + Int(tenths) % 1799) * 100_000)
  expected = F64(height) * (90.0 - F64(depression)).to_radians().tan()
  expect distance(height, depression) is some(meters) and F64(meters).is_near(expected, 0.0006)
}
