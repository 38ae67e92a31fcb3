type Small = Int where -3 <= it <= 3

// Each pair is a position and a height.
type Points = List<(Small, Small)> where it.size <= 3

test "the one-pass check agrees with testing every pair" (
  sources: Points,
  targets: Points,
  is_circle: Bool,
) {
  (from, to) = (sources.map(point => point.0 + 3), targets.map(point => point.0 + 3))
  track = if is_circle { Track.circle(from, to, 7) } else { Track { from, to } }
  expect track.check_drops(
    track.stops(),
    sources.map(point => i128(point.1)),
    targets.map(point => i128(point.1)),
  )
    == sources.all(
      ((x, high)) => targets.all(((y, low)) => high - low <= track.distance(x + 3, y + 3))
    )
}
