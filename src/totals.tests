fn totals_of(previous: Int?, values: [Int]) -> Totals {
  points = List.filled_by(values.size, at => Point { time: at + 1, value: values[at] })
  whole = summary.summarize(points) else panic("no values")
  Totals.of(whole, previous.map(value => Point { time: 0, value }))
}

test "an increase is counted from the point before the bucket" {
  expect totals_of(none, [100, 110]).increase == 10
  expect totals_of(70, [100, 110]).increase == 40
  expect totals_of(500, [100, 110]).increase == 110
}

test "one counter's restart doesn't cancel another's growth" {
  both = totals_of(1_000, [2, 3]).plus(totals_of(10, [15]))
  expect Aggregate.all.map(aggregate => both.value(aggregate)) == [3, 20, 2, 15, 8, 6_667, 3]
}
