fn grid_of(start: Time, end: Time, step: Step, offset: Time = 0) -> Grid {
  Grid { range: Span { start, end }, step, offset }
}

fn Grid.bounds(self) -> List<(Int, Int)> {
  List.filled_by(@bucket_count(), at => (Int(@bucket(at).start), Int(@bucket(at).end)))
}

test "buckets are aligned, and cut off at the ends of the range" {
  expect grid_of(0, 20, 10).bounds() == [(0, 10), (10, 20)]
  expect grid_of(7, 21, 10).bounds() == [(7, 10), (10, 20), (20, 21)]
  expect grid_of(3, 4, 10).bounds() == [(3, 4)]
}

test "an offset moves the buckets' boundaries" {
  expect grid_of(0, 20, 10, offset: 3).bounds() == [(0, 3), (3, 13), (13, 20)]
  expect grid_of(0, 20, 10, offset: 43).bounds() == [(0, 3), (3, 13), (13, 20)]
}

test "the longest range works with the shortest and the longest step" {
  expect grid_of(0, end_of_time, 1).bucket_count() == end_of_time
  expect grid_of(0, end_of_time, end_of_time, offset: 5).bounds() == [(0, 5), (5, end_of_time)]
}

test "a run straddles if it crosses a boundary or an end of the range" {
  grid = grid_of(7, 25, 10)
  expect grid.place(0, 6) == :before
  expect grid.place(6, 7) == :straddles
  expect grid.place(10, 19) == :inside(1)
  expect grid.place(19, 20) == :straddles
  expect grid.place(24, 25) == :straddles
  expect grid.place(25, 26) == :after
}
