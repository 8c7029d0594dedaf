// Chooses which features get a label, and keeps the labels from overlapping.
import ./features { Feature }

// A noisy pattern can have more features than a chart has room for. This keeps the `room` strongest
// side lobes, and the `room` gaps that are beside the strongest lobes.
pub fn most_important(features: [Feature], room: Size) -> List<Feature> {
  ranked = features.sorted_by(feature => -feature.nearby_peak)
  lobes = ranked.filter(feature => feature.kind == :lobe)
  gaps = ranked.filter(feature => feature.kind == :gap)
  lobes.first_items(room) + gaps.first_items(room)
}

// Neighboring labels that touch, and so move together. `start` is the first one's place.
type Run { start: F64, count: Int }

// Moves labels along a line, as little as possible and without changing their order, until they're
// `spacing` apart and between `low` and `high`. `wanted` has to be sorted.
pub fn spread(wanted: [F64], spacing: F64, low: F64, high: F64) -> List<F64> {
  require F64(wanted.size - 1) * spacing <= high - low

  var runs = List<Run>()
  for place in wanted {
    var run = Run { start: place, count: 1 }
    while runs.last() is some(before) and before.start + F64(before.count) * spacing > run.start {
      run = before.joined(run, spacing)
      _ = runs.pop()
    }

    runs.push(run)
  }

  var places = List<F64>()
  for run in runs {
    for n in 0..run.count {
      earliest = low + F64(places.size) * spacing
      latest = high - F64(wanted.size - 1 - places.size) * spacing
      places.push(min(max(run.start + F64(n) * spacing, earliest), latest))
    }
  }

  places
}

// The joined run starts at the average of where its labels would have it start.
fn Run.joined(self, next: Run, spacing: F64) -> Run {
  count = @count + next.count
  pull = next.start - F64(@count) * spacing - @start
  Run { start: @start + pull * F64(next.count) / F64(count), count }
}

// The same round a circle, for sorted angles from 0 to 360. The circle is opened where it's
// emptiest.
pub fn spread_round(wanted: [F64], spacing: F64) -> List<F64> {
  count = wanted.size
  spaces = List.filled_by(count, at => {
    wanted[at] - if at == 0 { wanted[count - 1] - 360.0 } else { wanted[at - 1] }
  })

  first = spaces.find_max_by(space => space) else return []
  opening = wanted[first] - spaces[first] / 2.0
  line = wanted[first..] + wanted[..first].map(angle => angle + 360.0)
  places = spread(line, spacing, opening + spacing / 2.0, opening + 360.0 - spacing / 2.0)
  places[count - first..].map(angle => angle - 360.0) + places[..count - first]
}
