fn readings(values: [Int]) -> List<Point> {
  List.filled_by(values.size, at => Point { time: at, value: values[at] })
}

fn summary_of(values: [Int]) -> Summary { summarize(readings(values)) else panic("no values") }

test "a summary has the count, the sum and the extremes" {
  summary = summary_of([4, -2, 9, 3])
  expect (summary.count, summary.sum, summary.min, summary.max) == (4, 14, -2, 9)
  expect summarize([]) is none
}

test "a sum is exact beyond 64 bits" {
  expect "{summary_of([Int.max_value(), Int.max_value()]).sum}" == "18446744073709551614"
  expect "{summary_of([Int.min_value(), Int.min_value()]).sum}" == "-18446744073709551616"
}

test "a counter that drops has restarted from zero" {
  expect summary_of([100]).increase == 0
  expect summary_of([100, 100, 130]).increase == 30
  expect summary_of([100, 130, 5, 12]).increase == 42
  expect summary_of([100, 0, 0]).increase == 0
  expect summary_of([100, -5]).increase == 0
  expect "{summary_of([Int.min_value(), Int.max_value()]).increase}" == "18446744073709551615"
}

test "it makes no difference how the points are split" (values: List<Int>, size: u8) {
  points = readings(values)
  parts = points.chunks(Int(size) % 5 + 1).filter_map(run => summarize(run))
  expect combine(parts) == summarize(points)
}
