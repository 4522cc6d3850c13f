fn points_at(times: [Time], value: Int) -> List<Point> { times.map(time => Point { time, value }) }

test "an overlay keeps both lists' points in order, and the newer one wins a tie" {
  merged = overlay(points_at([1, 3, 5], 0), points_at([0, 3, 4], 9))
  expect merged.map(point => (Int(point.time), point.value))
    == [(0, 9), (1, 0), (3, 9), (4, 9), (5, 0)]
}

test "an overlay with an empty list changes nothing" {
  points = points_at([1, 2], 7)
  expect overlay(points, []) == points
  expect overlay([], points) == points
}

test "a patch clears from the start of its stretch up to, but not including, the end" {
  after = patched(points_at([1, 2, 3, 4, 5], 0), Span { start: 2, end: 5 }, points_at([3], 9))
  expect after.map(point => (Int(point.time), point.value)) == [(1, 0), (3, 9), (5, 0)]
}
