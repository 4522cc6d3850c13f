import random
import ./scan { Effort }

fn History.write(edit self, series: SeriesId, pairs: [(Int, Int)]) -> Rebuilt {
  points = pairs.map(((time, value)) => Point { time, value })
  @apply([Patch { series, points }])
}

// Whether the summaries are just those that the raw points give.
fn History.is_up_to_date(self) -> Bool {
  blocks = @blocks.all().to_list()
  hours = blocks.map(((key, block)) => (key, summarize(block.unpack())))
  days = blocks.chunks_by((((series, start), _)) => (series, start / day)).map(run => {
    (series, start) = run[0].0
    ((series, start / day * day), summarize(run.flat_map(((_, block)) => copy block.unpack())))
  })

  hours == @hours.all().to_list().map(((key, summary)) => (key, some(summary)))
    and days == @days.all().to_list().map(((key, summary)) => (key, some(summary)))
}

test "a correction rebuilds only its own hour and day" {
  var history = History()
  three_days = List.filled_by(3 * 48, at => (at * 1800, 10))
  expect history.write(1, three_days) == Rebuilt { hours: 72, days: 3 }
  expect history.write(2, three_days) == Rebuilt { hours: 72, days: 3 }

  expect history.write(1, [(day + 1800, 3)]) == Rebuilt { hours: 1, days: 1 }
  expect history.days.all().values().map(summary => summary.min) == [10, 3, 10, 10, 10, 10]
  expect history.is_up_to_date()
}

test "correcting an extreme forgets it" {
  var history = History()
  _ = history.write(1, [(0, 5), (10, 9_999), (hour, 7)])
  _ = history.write(1, [(10, 6)])
  expect history.days.get((1, 0))?.max == 7
}

test "writing the same points again rebuilds nothing" {
  var history = History()
  expect history.write(1, [(day - 1, 5), (day, 6)]) == Rebuilt { hours: 2, days: 2 }
  expect history.write(1, [(day - 1, 5), (day, 6)]) == Rebuilt { hours: 0, days: 0 }
}

fn clearing(start: Int, end: Int) -> Patch {
  Patch { series: 1, cleared: Span { start, end }, points: [] }
}

test "clearing a stretch rebuilds the hours at its ends, and removes those in between" {
  var history = History()
  for series in 0..=2 {
    _ = history.write(series, List.filled_by(4 * 48, at => (at * 1800, 1)))
  }

  expect history.apply([clearing(day - 1800, 2 * day + 1)]) == Rebuilt { hours: 26, days: 3 }
  expect history.days.all().values().map(summary => summary.count)
    == [48, 48, 48, 48, 47, 47, 48, 48, 48, 48, 48]
  expect history.is_up_to_date()
}

test "a later patch clears what an earlier one in the same write added" {
  var history = History()
  _ = history.apply([Patch { series: 1, points: [Point { time: 5, value: 1 }] }, clearing(0, day)])
  expect not history.has_points(1)
  expect history.is_up_to_date()
}

test "a write that's over its budget is refused, and never cut short" {
  var history = History()
  _ = history.write(1, [(0, 1), (1, 1), (hour, 1), (2 * hour, 1)])

  var draft = copy history
  expect draft.apply([clearing(0, day)], Budget { hours: 2 }) fails :large
  draft = copy history
  expect draft.apply([clearing(2, day)], Budget { points: 1 }) fails :large
  expect history.apply([clearing(2, day)], Budget { hours: 3, points: 2 }).hours == 2
}

test "clearing an empty span takes nothing from the budget, even in the middle of an hour" {
  var history = History()
  _ = history.write(1, [(0, 1), (1800, 1)])
  expect history.apply([clearing(1800, 1800)], Budget { hours: 0, points: 0 }).hours == 0
}

// Returns some of nine times, three in each of the first three hours.
fn some_times(edit rng: random.Rng) -> List<Int> {
  List.filled_by(9, at => at * 1200).filter(_ => rng.below(2) == 0)
}

test "a write needs each hour once, with the most points that a patch leaves there" (seed: u64) {
  var rng = random.new(seed), history = History()
  var times = some_times(edit rng)
  _ = history.write(1, times.map(time => (time, 0)))

  additions = List.filled_by(1 + rng.below(4), _ => some_times(edit rng)
    .map(time => Point { time, value: 1 }))
  var patches = List<Patch>(), fullest = Map<Int, Int>()
  for points in additions {
    start = rng.below(3) * hour
    cleared = Span { start, end: start + rng.below(3) * hour }
    patches.push(Patch { series: 1, cleared, points })

    added = points.map(point => Int(point.time))
    reached = times.filter(time => cleared.has(time)) + added
    times = times.filter(time => not reached.has(time)) + added
    for index in reached.map(time => time / hour) {
      fullest[index] = max(fullest.get(index) else 0, times.count(time => time / hour == index))
    }
  }

  (hours, points) = (fullest.size, fullest.values().sum())
  if hours > 0 {
    for too_small in [Budget { hours: hours - 1, points }, Budget { hours, points: points - 1 }] {
      var draft = copy history
      expect draft.apply(patches, too_small) fails :large
    }
  }

  _ = history.apply(patches, Budget { hours, points })
}

test "patches leave and rebuild just what they would one by one, however they overlap" (seed: u64) {
  var rng = random.new(seed), together = History()
  for series in 1..=2 {
    _ = together.write(series, some_edgy_times(edit rng).map(time => (time, 0)))
  }

  additions = List.filled_by(
    1 + rng.below(8),
    _ => some_edgy_times(edit rng)
      .filter(_ => rng.below(2) == 0)
      .map(time => Point { time, value: rng.below(2) }),
  )
  var in_turn = copy together, patches = List<Patch>(), changed = Set<Key>()
  for points in additions {
    (one, other) = (edgy_times[rng.below(9)], edgy_times[rng.below(9)])
    cleared = Span { start: min(one, other), end: max(one, other) }
    patch = Patch { series: 1 + rng.below(2), cleared, points }
    patches.push(patch)

    before = copy in_turn
    _ = in_turn.apply([patch])
    for key in before.blocks.all().keys() + in_turn.blocks.all().keys() {
      if before.raw_points(key) != in_turn.raw_points(key) { changed.add(key) }
    }
  }

  days = Set.of(changed.map(((series, start)) => (series, start / day)))
  expect together.apply(patches) == Rebuilt { hours: changed.size, days: days.size }
  expect together.blocks.all().to_list() == in_turn.blocks.all().to_list()
  expect together.is_up_to_date()
}

fn grid_of(start: Int, end: Int, step: Int) -> Grid {
  Grid { range: Span { start, end }, step, offset: 0 }
}

fn History.scan_now(self, series: SeriesId, grid: Grid) -> Scan { @scan(series, grid, @as_past()) }

test "a scan reads summaries, and raw points only at the edges" {
  var history = History()
  _ = history.write(1, List.filled_by(10 * 24 * 60, minute => (minute * 60, 1)))

  whole_days = history.scan_now(1, grid_of(day, 9 * day, 2 * day))
  expect whole_days.shares.map(share => share.summary.count) == [1440, 2880, 2880, 2880, 1440]
  expect whole_days.effort == Effort { summaries: 8, points: 0 }

  // Half an hour, 23 hours, 7 days, 2 hours and 10 minutes.
  ragged = history.scan_now(1, grid_of(day + 1800, 9 * day + 2 * hour + 600, 30 * day))
  expect ragged.shares.map(share => share.summary.count) == [30 + 23 * 60 + 7 * 1440 + 130]
  expect ragged.effort == Effort { summaries: 23 + 7 + 2, points: 2 * 60 }
}

test "a scan finds the point before its range, wherever that is" {
  start = 9 * day + hour + 30
  before = each(start - 1, start - 31, 9 * day, 9 * day - 1, 0)
  var history = History()
  _ = history.write(1, [(before, 5), (start, 6)])

  shares = history.scan_now(1, grid_of(start, start + 60, 60)).shares
  expect shares.map(share => share.previous) == [some(Point { time: before, value: 5 })]
}

test "a scan doesn't see its neighbors in the tables" {
  var history = History()
  for series in 1..=3 { _ = history.write(series, [(series * day, series)]) }

  shares = history.scan_now(2, grid_of(2 * day, 9 * day, 100 * day)).shares
  expect shares.map(share => (share.summary.count, share.previous is none)) == [(1, true)]
}

test "a scan of an earlier mark reads raw points only for the hours that have changed" {
  var history = History()
  _ = history.write(1, List.filled_by(3 * 48, at => (at * 1800, 1)))
  past = history.as_past()
  _ = history.write(1, [(day + hour, 5), (day + hour + 1, 5)])

  earlier = history.scan(1, grid_of(0, 3 * day, day), past)
  expect earlier.shares.map(share => share.summary.sum) == [48, 48, 48]
  expect earlier.effort == Effort { summaries: 2 + 23, points: 2 }
}

test "a scan of an earlier mark finds the point that was then before its range" {
  times = [0, 1, hour, day - 1, day, 2 * day]
  (before, late) = (each(times), each(times))
  var history = History()
  _ = history.write(1, [(before, 5), (2 * day + hour, 6)])
  past = history.as_past()
  if each(false, true) { _ = history.apply([clearing(0, 3 * day)]) }
  _ = history.write(1, [(late, 9)])

  shares = history.scan(1, grid_of(2 * day + hour, 3 * day, day), past).shares
  expect shares.map(share => share.previous) == [some(Point { time: before, value: 5 })]
}

// These are on and beside the edges of hours and days, and in the middle of an hour.
const edgy_times: List<Int> = [0, 1, 1800, hour - 1, hour, hour + 1, day - 1, day, 9 * day]

fn some_edgy_times(edit rng: random.Rng) -> List<Int> { edgy_times.filter(_ => rng.below(3) == 0) }

test "the first point in a span is the one that was there at the mark" (seed: u64) {
  var rng = random.new(seed), history = History()
  for neighbor in [0, 2] {
    _ = history.write(neighbor, edgy_times.map(time => (time, -1)))
  }

  points = some_edgy_times(edit rng).map(time => Point { time, value: time })
  _ = history.apply([Patch { series: 1, points }])
  past = history.as_past()
  if rng.below(2) == 0 {
    _ = history.apply([clearing(edgy_times[rng.below(9)], 9 * day)])
  }

  _ = history.write(1, some_edgy_times(edit rng).map(time => (time, -1)))

  for start in edgy_times {
    for end in edgy_times.filter(time => time >= start) + [end_of_time] {
      expect history.first_point_in(1, Span { start, end }, past)
        == points.first_where(point => start <= point.time < end)
    }
  }
}
