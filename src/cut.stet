// A cut is one slice through an antenna's pattern: its strength at each angle in one plane.
import ./units { Decibels, Degrees, direction, full_turn, signed }

pub type Plane = horizontal | vertical

// This is far beyond any measurement, and keeps the arithmetic from overflowing.
pub type Strength = Decibels where -1_000_000 <= it <= 1_000_000

// A strength relative to the cut's peak.
pub type Level = Decibels where -2_000_000 <= it <= 0

pub data Reading { angle: Degrees, strength: Strength }
pub data Sample { angle: Degrees, level: Level }

// A direction whose highest and lowest readings are more than 3 dB apart.
pub data Disagreement { angle: Degrees, difference: Decibels }

// All of one direction's readings. `difference` is between the highest and the lowest.
type Average { angle: Degrees, strength: Strength, difference: Decibels }

// The angles rise through less than one turn, and may pass 360. If only an arc was measured, they
// run from one end of it to the other. `peak_strength` is what the levels are relative to.
pub type Cut {
  pub readonly samples: List<Sample>,
  pub readonly peak_strength: Strength,
  pub readonly is_full_circle: Bool,
  pub readonly disagreements: List<Disagreement>,
}
  claim @samples.size >= 3 and is_rising(@samples)
  claim 0 <= @samples[0].angle < 360 and @samples[@samples.size - 1].angle < @samples[0].angle + 360
  claim any sample in @samples { sample.level == 0 }

pub spec fn is_rising(samples: [Sample]) -> Bool {
  every b in 0..samples.size {
    every a in 0..b { samples[a].angle < samples[b].angle }
  }
}

// Takes the readings in any order. Returns none if they point in fewer than three directions.
pub fn Cut.from_readings(readings: [Reading]) -> Cut? {
  merged = one_for_each_direction(readings)
  if merged.size < 3 { return none }
  peak = try merged.map(reading => reading.strength).max()
  samples = merged.map(reading => Sample { angle: reading.angle, level: reading.strength - peak })
  disagreements = merged
    .filter(average => average.difference > 3)
    .map(average => Disagreement { angle: average.angle, difference: average.difference })
  start = arc_start(samples)
    else return Cut { samples, peak_strength: peak, is_full_circle: true, disagreements }

  arc = samples[start..] + turned(samples[..start], full_turn)
  Cut { samples: arc, peak_strength: peak, is_full_circle: false, disagreements }
}

// A turntable often measures both 0 and 360 degrees, and gets slightly different answers, so the
// readings for one direction are averaged.
fn one_for_each_direction(readings: [Reading]) -> List<Average> {
  claim every reading in result { 0 <= reading.angle < 360 }
  claim every b in 0..result.size {
    every a in 0..b { result[a].angle < result[b].angle }
  }

  sorted = readings
    .map(reading => Reading { ..reading, angle: direction(reading.angle) })
    .sorted_by(reading => reading.angle)
  var merged = List<Average>()
  groups = sorted.chunks_by(reading => reading.angle)
  proof groups_rise(sorted)
  for at, same in groups {
    invariant merged.size == at and every n in 0..at { merged[n].angle == groups[n][0].angle }

    total = same.sum(reading => i128(reading.strength.units))
    strength = Decibels.units(Int(total / same.size))
    merged.push(Average { angle: same[0].angle, strength, difference: difference_among(same) })
  }

  merged
}

fn difference_among(readings: [Reading]) -> Decibels {
  highest = readings.max_by(reading => reading.strength) else panic("a direction has a reading")
  lowest = readings.min_by(reading => reading.strength) else panic("a direction has a reading")
  highest.strength - lowest.strength
}

proof fn groups_rise(sorted: [Reading]) {
  require every b in 0..sorted.size {
    every a in 0..b { sorted[a].angle <= sorted[b].angle }
  }

  decreases sorted.size

  spec groups = sorted.chunks_by(reading => reading.angle)
  claim every group in groups { sorted[0].angle <= group[0].angle }
  claim every b in 0..groups.size {
    every a in 0..b { groups[a][0].angle < groups[b][0].angle }
  }

  if sorted.size > 0 { groups_rise(sorted[groups[0].size..]) }
}

// Finds the sample that follows an unmeasured part of the circle, if there is one. Joining the ends
// of a cut from -90 to 90 degrees would invent a back for the antenna.
fn arc_start(samples: [Sample]) -> Size? {
  count = samples.size
  steps = List.filled_by(count, at => {
    direction(samples[at].angle - samples[(at + count - 1) % count].angle)
  })

  widest = try steps.find_max_by(step => step)
  stands_alone = steps.count(step => step * 2 > steps[widest]) == 1
  if steps[widest] > 90 and stands_alone { widest } else { none }
}

// The position of the strongest sample. Of several, it's the one that's nearest to 0 degrees, so
// that a dipole's main beam is its front.
pub fn Cut.peak(self) -> Size {
  claim result < @samples.size and @samples[result].level == 0

  @samples.find_min_by(
    sample => (-sample.level, signed(sample.angle).abs(), direction(sample.angle))
  ) else panic("a cut has samples")
}

// The samples from `start` on, as far as the end of an arc, or round a circle and back to `start`.
// Their angles carry on through 360 degrees, so a walk has no seam at zero.
pub fn Cut.walk_forward(self, start: Size) -> List<Sample> {
  claim result.size == if @is_full_circle { @samples.size + 1 } else { @samples.size - start }
  claim every n, sample in result { @has_at(start + n, sample) }
  claim is_rising(result)

  if not @is_full_circle { return @samples[start..] }
  @samples[start..] + turned(@samples[..start + 1], full_turn)
}

pub fn Cut.walk_backward(self, start: Size) -> List<Sample> {
  claim result.size == if @is_full_circle { @samples.size + 1 } else { start + 1 }
  claim every n, sample in result { @has_at(start - n, sample) }

  if not @is_full_circle { return @samples[..start + 1].reversed() }
  (turned(@samples[start..], -full_turn) + @samples[..start + 1]).reversed()
}

// A position past either end of the samples is a turn further round.
spec fn Cut.has_at(self, position: Int, sample: Sample) -> Bool {
  turns = if position < 0 { -1 } else if position < @samples.size { 0 } else { 1 }
  @samples.get(position - turns * @samples.size) is some(own)
    and sample.level == own.level
    and sample.angle.units == own.angle.units + turns * 360_000_000
}

fn turned(samples: [Sample], by: Degrees) -> List<Sample> {
  samples.map(sample => Sample { ..sample, angle: sample.angle + by })
}

// The samples in order, with more between them so that no step is over half a degree. A straight
// line in dB is a curve on a polar grid.
pub fn Cut.outline(self) -> List<Sample> {
  walk = @walk_forward(0)
  var outline: List<Sample> = [walk[0]]
  for at in 1..walk.size {
    var angle = walk[at - 1].angle + 0.5
    while angle < walk[at].angle {
      outline.push(Sample { angle, level: level_between(walk[at - 1], walk[at], angle) })
      angle += 0.5
    }

    outline.push(walk[at])
  }

  outline
}

fn level_between(before: Sample, after: Sample, angle: Degrees) -> Level {
  rise = (after.level - before.level).mul_div(
    (angle - before.angle).units,
    (after.angle - before.angle).units,
    :half_even,
  ) else panic("a part of a step is no larger than the step")
  before.level + rise
}

// Returns none in the part of the circle that wasn't measured.
pub fn Cut.level_at(self, angle: Degrees) -> Level? {
  first = @samples[0]
  wanted = first.angle + direction(angle - first.angle)
  next = @samples.partition_point(sample => sample.angle <= wanted)
  before = @samples[next - 1]
  if before.angle == wanted { return before.level }
  if next < @samples.size { return level_between(before, @samples[next], wanted) }
  if not @is_full_circle { return none }
  level_between(before, Sample { ..first, angle: first.angle + full_turn }, wanted)
}
