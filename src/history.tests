fn History.write(edit self, series: SeriesId, pairs: [(Int, Int)]) -> Rebuilt {
  points = pairs.map(((time, value)) => Point { time, value })
  @apply([Patch { series, points }])
}

// Whether the summaries are just those that the raw points give.
fn History.is_up_to_date(self) -> Bool {
  blocks = @blocks.all().to_list()
  hours = blocks.map(((key, block)) => (key, summarize(block.points)))
  days = blocks.chunks_by((((series, start), _)) => (series, start / day)).map(run => {
    (series, start) = run[0].0
    ((series, start / day * day), summarize(run.flat_map(((_, block)) => copy block.points)))
  })

  hours == @hours.all().to_list().map(((key, summary)) => (key, some(summary)))
    and days == @days.all().to_list().map(((key, summary)) => (key, some(summary)))
}

test "a correction rebuilds only its own hour and day" {
  var history = History()
  three_days = List.filled_by(3 * 48, at => (at * 1800, 10))
  expect history.write(1, three_days) == Rebuilt { hours: 72, days: 3 }
  expect history.write(2, three_days) == Rebuilt { hours: 72, days: 3 }

  expect history.write(1, [(day + 1800, 3)]) == Rebuilt { hours: 1, days: 1 }
  expect history.days.all().values().map(summary => summary.min) == [10, 3, 10, 10, 10, 10]
  expect history.is_up_to_date()
}

test "correcting an extreme forgets it" {
  var history = History()
  _ = history.write(1, [(0, 5), (10, 9_999), (hour, 7)])
  _ = history.write(1, [(10, 6)])
  expect history.days.get((1, 0))?.max == 7
}

test "writing the same points again rebuilds nothing" {
  var history = History()
  expect history.write(1, [(day - 1, 5), (day, 6)]) == Rebuilt { hours: 2, days: 2 }
  expect history.write(1, [(day - 1, 5), (day, 6)]) == Rebuilt { hours: 0, days: 0 }
}
