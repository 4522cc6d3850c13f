test "a block gives back just its points" (points: List<Point>) {
  expect Block.of(points).unpack() == points
}

test "a block keeps values whose spread is at the edge of a width" {
  least = each(Int.min_value(), -1, Int.max_value() - (1 << 32))
  spread = (1 << each(8, 16, 32)) - each(0, 1)
  values = [least + spread, least, least + 1]
  points = List.filled_by(3, at => Point { time: at * at, value: values[at] })
  expect Block.of(points).unpack() == points
}

test "a block counts its points before a time" {
  block = Block.of([3, 5, 9].map(time => Point { time, value: 0 }))
  expect [0, 3, 4, 5, 9, 10].map(end => block.size_before(end)) == [0, 0, 1, 1, 2, 3]
}

test "an older data folder's block keeps its points" (points: List<Point>) {
  expect Block.upgrade(BlockV1 { points }).unpack() == points
}
