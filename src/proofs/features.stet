// The lemmas for features.stet.
part of features

proof fn numbers_do_not_matter(before: [Feature], after: [Feature], walk: [Sample], depth: Depth) {
  require after.size == before.size
  require every n, feature in after { feature == Feature { ..before[n], number: feature.number } }
  claim if misses_nothing(before, walk, depth) { misses_nothing(after, walk, depth) }
  claim every n, feature in after {
    if is_no_ripple(before[n], walk, depth) { is_no_ripple(feature, walk, depth) }
  }
}

// A feature's flat ends before any sample that has another level.
proof fn lies_between(feature: Feature, walk: [Sample], at: Int, next: Int) {
  require is_rising(walk),
    0 <= at < next < walk.size,
    walk[walk.size - 1].angle <= walk[0].angle + 360
  require is_at(feature, walk, at), walk[next].level != feature.level
  claim walk[at].angle.units
    <= walk[0].angle.units + past(walk[0].angle, feature)
    < walk[next].angle.units
}
