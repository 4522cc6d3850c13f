fn points_at(times: [Time], value: Int) -> List<Point> { times.map(time => Point { time, value }) }

test "an overlay keeps both lists' points in order, and the newer one wins a tie" {
  merged = overlay(points_at([1, 3, 5], 0), points_at([0, 3, 4], 9))
  expect merged.map(point => (Int(point.time), point.value))
    == [(0, 9), (1, 0), (3, 9), (4, 9), (5, 0)]
}

test "an overlay with an empty list changes nothing" {
  points = points_at([1, 2], 7)
  expect overlay(points, []) == points
  expect overlay([], points) == points
}
