// Why the summaries match the raw points after each write, and why a scan reads each point once.
part of history

type Summaries = store.Table<Key, Summary, store.OnDisk>

// ## Writing

pub proof fn a_new_history_is_valid() {
  claim History().is_valid()

  undo.a_new_log_is_sound()
  blocks = History().blocks
  prove every key: Key { points_in_day(blocks, key).size == 0 } by {
    empty_hours_join_to_nothing(blocks, key, key.1 + day)
  }
}

spec fn differ_only_in(now: Blocks, earlier: Blocks, changed: Set<Key>) -> Bool {
  every key: Key {
    changed.has(key) or identical(now.row(key), earlier.row(key))
  }
}

spec fn is_patched(after: [Point], before: [Point], cleared: Span, added: [Point]) -> Bool {
  every point: Point {
    after.has(point)
      == (added.has(point)
        or (before.has(point) and not cleared.has(point.time) and not has_time(added, point.time)))
  }
}

// The point is among those that are added to its hour.
spec fn is_filed(touched: Map<Int, List<Point>>, point: Point) -> Bool {
  touched.get(point.time - point.time % hour) is some(added) and added.has(point)
}

// It has each stored hour that the patch clears any part of.
spec fn has_cleared_hours(touched: Map<Int, List<Point>>, blocks: Blocks, patch: Patch) -> Bool {
  every key: Key {
    if key.0 == patch.series
        and blocks.row(key) is not none
        and patch.cleared.start < patch.cleared.end
        and patch.cleared.start - patch.cleared.start % hour <= key.1 < patch.cleared.end {
      touched.has(key.1)
    }
  }
}

// `rows` are all of a series' rows from `first` up to `end`, in order.
spec fn are_rows_from(rows: [(Key, Summary)], summaries: Summaries, first: Key, end: Int) -> Bool {
  every row in rows {
    row.0.0 == first.0 and first.1 <= row.0.1 < end and summaries.row(row.0) == row.1
  }
    and every i in 0..rows.size {
      every j in i + 1..rows.size { rows[i].0.1 < rows[j].0.1 }
    }
    and every key: Key {
      if key.0 == first.0 and first.1 <= key.1 < end and summaries.row(key) is not none {
        rows.any(row => row.0 == key)
      }
    }
}

proof fn empty_hours_join_to_nothing(blocks: Blocks, first: Key, end: Int) {
  require every key: Key {
    if key.0 == first.0 and first.1 <= key.1 < end { blocks.row(key) is none }
  }

  decreases end - first.1
  claim points_in_hours(blocks, first, end).size == 0

  if end >= first.1 + hour { empty_hours_join_to_nothing(blocks, first, end - hour) }
}

proof fn unchanged_hours_join_alike(now: Blocks, earlier: Blocks, first: Key, end: Int) {
  require every key: Key {
    if key.0 == first.0 and 0 <= first.1 <= key.1 < end {
      identical(now.row(key), earlier.row(key))
    }
  }

  decreases end - first.1
  claim points_in_hours(now, first, end) == points_in_hours(earlier, first, end)

  if end >= first.1 + hour { unchanged_hours_join_alike(now, earlier, first, end - hour) }
}

proof fn joined_hours_ascend(blocks: Blocks, first: Key, end: Int) {
  spec points = points_in_hours(blocks, first, end)

  require are_sound(blocks)
  decreases end - first.1

  claim ascends(points) and points.size <= end_of_time
  claim every point in points { first.1 <= point.time < end }

  if end >= first.1 + hour { joined_hours_ascend(blocks, first, end - hour) }
  ascending_points_are_few(points)
}

proof fn joining_keeps_points(blocks: Blocks, first: Key, end: Int, point: Point) {
  require are_sound(blocks),
    0 <= first.1 <= end <= end_of_time,
    first.1 % hour == 0,
    end % hour == 0
  decreases end - first.1
  claim points_in_hours(blocks, first, end).has(point)
    == (first.1 <= point.time < end and is_stored(blocks, first.0, point))

  if end > first.1 { joining_keeps_points(blocks, first, end - hour, point) }
}

proof fn hours_describe_in_turn(history: History, rows: [(Key, Summary)], first: Key, end: Int) {
  require history.has_right_hours()
  require 0 <= first.1 <= end <= end_of_time, first.1 % hour == 0, end % hour == 0
  require are_rows_from(rows, history.hours, first, end)
  decreases end - first.1
  claim describe_in_turn(rows.map(row => row.1), points_in_hours(history.blocks, first, end))

  if end > first.1 {
    key = (first.0, end - hour)
    if history.hours.row(key) is some(summary) {
      prove rows.size > 0 and rows[rows.size - 1].0 == key
      hours_describe_in_turn(history, rows[..rows.size - 1], first, end - hour)
    } else {
      hours_describe_in_turn(history, rows, first, end - hour)
    }
  }
}

// ## Reading

spec fn has_no_rows(summaries: Summaries, series: SeriesId, start: Int, end: Int) -> Bool {
  every key: Key {
    if key.0 == series and start <= key.1 < end { summaries.row(key) is none }
  }
}

// A walk has just the series' rows from `start` up to `end` still to give.
spec fn are_left(
  left: SpecMap<Key, Summary>,
  summaries: Summaries,
  series: SeriesId,
  start: Int,
  end: Int,
) -> Bool {
  every key: Key {
    left.has(key) == (key.0 == series and start <= key.1 < end and summaries.row(key) is not none)
  }
}

proof fn splitting_hours(blocks: Blocks, middle: Key, end: Int) {
  require 0 <= middle.1 <= end <= end_of_time, middle.1 % hour == 0, end % hour == 0
  decreases end - middle.1
  claim points_before(blocks, middle.0, end)
    == points_before(blocks, middle.0, middle.1) + points_in_hours(blocks, middle, end)

  if end > middle.1 { splitting_hours(blocks, middle, end - hour) }
}

proof fn skipping_hours(history: History, series: SeriesId, start: Int, end: Int) {
  require history.is_valid(), has_no_rows(history.hours, series, start, end)
  require Int.min_value() <= series <= Int.max_value()
  require 0 <= start <= end <= end_of_time, start % hour == 0, end % hour == 0
  decreases end - start
  claim points_before(history.blocks, series, end) == points_before(history.blocks, series, start)

  if end > start { skipping_hours(history, series, start, end - hour) }
}

proof fn skipping_days(history: History, series: SeriesId, start: Int, end: Int) {
  require history.is_valid(), has_no_rows(history.days, series, start, end)
  require Int.min_value() <= series <= Int.max_value()
  require 0 <= start <= end <= end_of_time, start % day == 0, end % day == 0
  decreases end - start
  claim points_before(history.blocks, series, end) == points_before(history.blocks, series, start)

  if end > start {
    splitting_hours(history.blocks, (series, end - day), end)
    skipping_days(history, series, start, end - day)
  }
}

// The row describes just the points that come between `done` and `end`.
spec fn comes_next(
  blocks: Blocks,
  series: SeriesId,
  done: Int,
  end: Int,
  row: Summary?,
  run: [Point],
) -> Bool {
  seen = points_before(blocks, series, done)
  row is some(summary)
    and describes(summary, run)
    and points_before(blocks, series, end) == seen + run
    and ascends(seen + run)
    and (seen + run).size <= end_of_time
}

proof fn next_hour(history: History, done: Int, key: Key) {
  spec blocks = history.blocks

  require history.is_valid(), history.hours.row(key) is not none
  require 0 <= done <= key.1, done % hour == 0, has_no_rows(history.hours, key.0, done, key.1)

  claim key.1 % hour == 0 and key.1 + hour <= end_of_time
  claim comes_next(
    blocks,
    key.0,
    done,
    key.1 + hour,
    history.hours.row(key),
    points_in_hour(blocks, key),
  )

  skipping_hours(history, key.0, done, key.1)
  joined_hours_ascend(blocks, (key.0, 0), key.1 + hour)
}

proof fn next_day(history: History, done: Int, key: Key) {
  spec blocks = history.blocks

  require history.is_valid(), history.days.row(key) is not none
  require 0 <= done <= key.1, done % day == 0, has_no_rows(history.days, key.0, done, key.1)

  claim key.1 % day == 0 and key.1 + day <= end_of_time
  claim points_before(blocks, key.0, key.1) == points_before(blocks, key.0, done)
  claim comes_next(
    blocks,
    key.0,
    done,
    key.1 + day,
    history.days.row(key),
    points_in_day(blocks, key),
  )

  skipping_days(history, key.0, done, key.1)
  splitting_hours(blocks, key, key.1 + day)
  joined_hours_ascend(blocks, (key.0, 0), key.1 + day)
}

proof fn scan_is_complete(history: History, scan: Scan, series: SeriesId, done: Int) {
  spec range_end = scan.grid.range.end

  require history.is_valid(), scan.has_read(points_before(history.blocks, series, done))
  require Int.min_value() <= series <= Int.max_value()
  require 0 <= done < range_end + day,
    done % day == 0,
    has_no_rows(history.days, series, done, range_end)

  claim are_shares_of(scan.shares, scan.grid, history.points_of(series))

  end = (range_end + day - 1) / day * day

  skipping_days(history, series, done, end)
  splitting_hours(history.blocks, (series, end), end_of_time)
  joined_hours_ascend(history.blocks, (series, end), end_of_time)
  later_points_change_nothing(
    scan,
    points_before(history.blocks, series, done),
    points_in_hours(history.blocks, (series, end), end_of_time),
  )
}
