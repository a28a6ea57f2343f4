fn frontier_of(points: [(u8, u8)]) -> List<Way> {
  var frontier = List<Way>()
  for (time, fuel) in points.sorted_by(point => point.0) {
    add(edit frontier, Way { time, fuel, previous: 0, pace: 0 })
  }

  frontier
}

// The search would still be right if it kept more, but it would take exponential time.
test "a merge keeps just the ways that no other beats" (
  left: List<(u8, u8)>,
  right: List<(u8, u8)>,
) {
  points = left + right
  var unbeaten = points
    .filter(point => {
      not points.any(other => other != point and other.0 <= point.0 and other.1 <= point.1)
    })
    .sorted()
  unbeaten.dedup()

  merged = merge(frontier_of(left), frontier_of(right))
  expect merged.map(way => (u8(way.time), u8(way.fuel))) == unbeaten
}
