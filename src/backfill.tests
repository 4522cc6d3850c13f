fn replacing(start: Int, end: Int) -> Backfill {
  var backfill = Backfill()
  backfill.replace(labels.parse_series("cpu"), Span { start, end })
  backfill
}

fn at(time: Int) -> Point { Point { time, value: 1 } }

test "points have to lie in their stretch, and ascend from one line to the next" {
  var backfill = replacing(10, 20)
  expect backfill.add([at(9)]) fails :stretch
  expect backfill.add([at(10), at(20)]) fails :stretch
  backfill.add([at(10), at(15)])
  expect backfill.add([at(15)]) fails :order
  backfill.add([at(19)])
  expect backfill.finish()[0].points == [at(10), at(15), at(19)]
}

test "points need a stretch" {
  var backfill = Backfill()
  expect backfill.add([at(1)]) fails :stretch
}

test "a backfill has room for a million points and 10,000 stretches" {
  var backfill = replacing(0, 2_000_000)
  backfill.add(List.filled_by(1_000_000, time => at(time)))
  expect backfill.add([at(1_000_000)]) fails :large

  (series, span) = (labels.parse_series("cpu"), Span { start: 0, end: 1 })
  for _ in 1..10_000 { backfill.replace(series, span) }
  expect backfill.replace(series, span) fails :large
}
