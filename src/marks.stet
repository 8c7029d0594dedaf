// The marks for the main beam, side lobes and gaps, which are the same in every chart.
import markup
import ./features { Feature }
import ./svg { Point }

// A mark's name is also the class that gives it and its label their color.
pub type Mark = beam | edge | lobe | gap

pub fn of(feature: Feature) -> Mark {
  match feature.kind {
    :lobe => :lobe
    :gap => :gap
  }
}

// The shapes differ too, so that a chart can be read without its colors.
pub fn draw(mark: Mark, at: Point) -> Html {
  class = "mark {mark.name}"
  match mark {
    :beam => svg.circle(class, at, 5.5)
    :edge => svg.circle(class, at, 3.5)
    :lobe => svg.polygon(class, around(at, [(0.0, -5.0), (5.0, 0.0), (0.0, 5.0), (-5.0, 0.0)]))
    :gap => svg.polygon(class, around(at, [(-4.5, -3.5), (4.5, -3.5), (0.0, 4.5)]))
  }
}

fn around(center: Point, offsets: [(F64, F64)]) -> List<Point> {
  offsets.map(((x, y)) => Point { x: center.x + x, y: center.y + y })
}

// A row that says what each mark means. It starts at the point (0, 0).
pub fn legend() -> Html {
  Html.join(Mark.all.map(mark => {
    x = F64(Int(mark)) * 135.0
    meaning = match mark {
      :beam => "main beam"
      :edge => "half-power edge"
      :lobe => "side lobe (S)"
      :gap => "gap (G)"
    }

    Html.join([
      draw(mark, Point { x, y: 0.0 }),
      svg.text("note", Point { x: x + 12.0, y: 0.0 }, meaning),
    ])
  }))
}
