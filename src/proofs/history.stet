// Why the summaries match the raw points after each write, and why a scan reads each point once.
part of history

type Summaries = store.Table<Key, Summary, store.OnDisk>

// ## Writing

pub proof fn a_new_history_is_valid() {
  claim History().is_valid()

  blocks = History().blocks
  prove every key: Key { points_in_day(blocks, key).size == 0 } by {
    empty_hours_join_to_nothing(blocks, key, key.1 + day)
  }
}

spec fn differ_only_in(now: Blocks, earlier: Blocks, changed: Set<Key>) -> Bool {
  every key: Key {
    changed.has(key) or identical(now.row(key), earlier.row(key))
  }
}

// `rows` are all of a series' rows from `first` up to `end`, in order.
spec fn are_rows_from(rows: [(Key, Summary)], summaries: Summaries, first: Key, end: Int) -> Bool {
  every row in rows {
    row.0.0 == first.0 and first.1 <= row.0.1 < end and summaries.row(row.0) == row.1
  }
    and every i in 0..rows.size {
      every j in i + 1..rows.size { rows[i].0.1 < rows[j].0.1 }
    }
    and every key: Key {
      if key.0 == first.0 and first.1 <= key.1 < end and summaries.row(key) is not none {
        rows.any(row => row.0 == key)
      }
    }
}

proof fn empty_hours_join_to_nothing(blocks: Blocks, first: Key, end: Int) {
  require every key: Key {
    if key.0 == first.0 and first.1 <= key.1 < end { blocks.row(key) is none }
  }

  decreases end - first.1
  claim points_in_hours(blocks, first, end).size == 0

  if end >= first.1 + hour { empty_hours_join_to_nothing(blocks, first, end - hour) }
}

proof fn next_hour(
  history: History,
  before: Scan,
  after: Scan,
  opened: History,
  key: Key,
  done: Int,
  end: Int,
) {
  spec run = points_in_hour(history.blocks, key)

  require history.can_scan(before, opened, key.0, done, end), history.hours.row(key) is not none
  require done <= key.1 < end, has_no_rows(history.hours, key.0, done, key.1)
  require after.grid == before.grid
  require if summarizes(history.hours.row(key), run) { has_read_on(before, after, run) }

  claim has_no_rows(history.hours, key.0, key.1 + 1, key.1 + hour)
  claim history.can_scan(after, opened, key.0, key.1 + hour, end)

  stored_hour(history, key)
  passing_a_run(before, after, run, opened.points_of(key.0), done, key.1 + hour)
}

proof fn no_more_hours(
  history: History,
  scan: Scan,
  opened: History,
  series: SeriesId,
  done: Int,
  end: Int,
) {
  spec points = opened.points_of(series)

  require history.can_scan(scan, opened, series, done, end),
    has_no_rows(history.hours, series, done, end)

  claim scan.has_reached(points, end)

  skipping_a_gap(scan, points, done, end)
}

proof fn next_day(
  history: History,
  scan: Scan,
  opened: History,
  key: Key,
  unread: Int,
  start: Int,
  end: Int,
) {
  spec points = opened.points_of(key.0)

  require history.can_scan(scan, opened, key.0, max(start, unread), end),
    history.days.row(key) is not none
  require start - day < unread <= key.1 < end,
    unread % day == 0,
    has_no_rows(history.days, key.0, unread, key.1)

  claim key.1 % day == 0 and has_no_rows(history.days, key.0, key.1 + 1, key.1 + day)
  claim min(end, key.1 + day) % hour == 0
  claim history.can_scan(scan, opened, key.0, max(start, key.1), min(end, key.1 + day))

  skipping_days(history, key.0, unread, key.1)
  skipping_a_gap(scan, points, max(start, unread), max(start, key.1))
}

proof fn whole_day(
  history: History,
  before: Scan,
  after: Scan,
  opened: History,
  key: Key,
  summary: Summary,
) {
  require history.can_scan(before, opened, key.0, key.1, key.1 + day),
    history.days.row(key) == summary
  require every run: [Point] {
    if describes(summary, run) { has_read_on(before, after, run) }
  }

  claim after.has_reached(opened.points_of(key.0), key.1 + day)

  stored_day(history, key)
  run = points_in_day(history.blocks, key)
  passing_a_run(before, after, run, opened.points_of(key.0), key.1, key.1 + day)
}

proof fn no_more_days(
  history: History,
  scan: Scan,
  opened: History,
  unread: Key,
  start: Int,
  end: Int,
) {
  spec points = opened.points_of(unread.0)
  spec done = min(max(start, unread.1), end)

  require history.can_scan(scan, opened, unread.0, done, end), unread.1 % day == 0
  require has_no_rows(history.days, unread.0, unread.1, min(end, scan.grid.range.end))

  claim scan.has_reached(points, end)

  skipping_days(history, unread.0, unread.1, min(end, scan.grid.range.end))
  skipping_a_gap(scan, points, done, end)
}

proof fn unchanged_hours_join_alike(now: Blocks, earlier: Blocks, first: Key, end: Int) {
  require every key: Key {
    if key.0 == first.0 and 0 <= first.1 <= key.1 < end {
      identical(now.row(key), earlier.row(key))
    }
  }

  decreases end - first.1
  claim points_in_hours(now, first, end) == points_in_hours(earlier, first, end)

  if end >= first.1 + hour { unchanged_hours_join_alike(now, earlier, first, end - hour) }
}

proof fn joined_hours_ascend(blocks: Blocks, first: Key, end: Int) {
  spec points = points_in_hours(blocks, first, end)

  require are_sound(blocks)
  decreases end - first.1

  claim ascends(points) and points.size <= end_of_time
  claim every point in points { first.1 <= point.time < end }

  if end >= first.1 + hour { joined_hours_ascend(blocks, first, end - hour) }
  ascending_points_are_few(points)
}

proof fn joining_keeps_points(blocks: Blocks, first: Key, end: Int, point: Point) {
  require are_sound(blocks),
    0 <= first.1 <= end <= end_of_time,
    first.1 % hour == 0,
    end % hour == 0
  decreases end - first.1
  claim points_in_hours(blocks, first, end).has(point)
    == (first.1 <= point.time < end and is_stored(blocks, first.0, point))

  if end > first.1 { joining_keeps_points(blocks, first, end - hour, point) }
}

proof fn hours_describe_in_turn(history: History, rows: [(Key, Summary)], first: Key, end: Int) {
  require history.has_right_hours()
  require 0 <= first.1 <= end <= end_of_time, first.1 % hour == 0, end % hour == 0
  require are_rows_from(rows, history.hours, first, end)
  decreases end - first.1
  claim describe_in_turn(rows.map(row => row.1), points_in_hours(history.blocks, first, end))

  if end > first.1 {
    key = (first.0, end - hour)
    if history.hours.row(key) is some(summary) {
      prove rows.size > 0 and rows[rows.size - 1].0 == key
      hours_describe_in_turn(history, rows[..rows.size - 1], first, end - hour)
    } else {
      hours_describe_in_turn(history, rows, first, end - hour)
    }
  }
}

// ## Reading

spec fn has_no_rows(summaries: Summaries, series: SeriesId, start: Int, end: Int) -> Bool {
  every key: Key {
    if key.0 == series and start <= key.1 < end { summaries.row(key) is none }
  }
}

// A walk has just the series' rows from `start` up to `end` still to give.
spec fn are_left(
  left: SpecMap<Key, Summary>,
  summaries: Summaries,
  series: SeriesId,
  start: Int,
  end: Int,
) -> Bool {
  every key: Key {
    left.has(key) == (key.0 == series and start <= key.1 < end and summaries.row(key) is not none)
  }
}

spec fn is_after(point: Point, other: Point?) -> Bool {
  earlier = other else return true
  earlier.time < point.time
}

// Before `end`, the series had just the same points at `mark` as it has in `opened`.
spec fn History.had(self, opened: History, series: SeriesId, mark: Mark, end: Int) -> Bool {
  opaque

  @is_valid() and every point: Point {
    if point.time < end {
      opened.points_of(series).has(point) == @held_at(series, point, mark)
    }
  }
}

// From `start` up to `end`, the series' stored points are just these.
spec fn History.stores(self, points: [Point], series: SeriesId, start: Int, end: Int) -> Bool {
  every point: Point {
    if start <= point.time < end { points.has(point) == @holds(series, point) }
  }
}

// The scan has reached `start`, and the points that it's to read up to `end` are the stored ones.
spec fn History.can_scan(
  self,
  scan: Scan,
  opened: History,
  series: SeriesId,
  start: Int,
  end: Int,
) -> Bool {
  opaque

  claim if result { 0 <= start <= end and start % hour == 0 }

  @is_valid()
    and 0 <= start <= end
    and start % hour == 0
    and end % hour == 0
    and scan.has_reached(opened.points_of(series), start)
    and @stores(opened.points_of(series), series, start, min(end, scan.grid.range.end))
}

// Of the hours from `start` up to `end`, just those in `hours[..at]` come before `done`.
spec fn are_done(hours: [Int], at: Int, start: Int, done: Int, end: Int) -> Bool {
  every i, other in hours {
    if start <= other < end { (i < at) == (other < done) }
  }
}

// The row describes the run, which is all that the series stores from `key` up to `end`.
spec fn History.is_summed_up(self, row: Summary?, run: [Point], key: Key, end: Int) -> Bool {
  row is some(summary)
    and describes(summary, run)
    and ascends(run)
    and run.size <= end_of_time
    and every point in run { key.1 <= point.time < end }
    and @stores(run, key.0, key.1, end)
}

proof fn stored_hour(history: History, key: Key) {
  require history.is_valid(), history.hours.row(key) is not none
  claim key.1 % hour == 0
  claim history.is_summed_up(
    history.hours.row(key),
    points_in_hour(history.blocks, key),
    key,
    key.1 + hour,
  )

  ascending_points_are_few(points_in_hour(history.blocks, key))
}

proof fn stored_day(history: History, key: Key) {
  spec run = points_in_day(history.blocks, key)

  require history.is_valid(), history.days.row(key) is not none

  claim key.1 % day == 0
  claim history.is_summed_up(history.days.row(key), run, key, key.1 + day)

  joined_hours_ascend(history.blocks, key, key.1 + day)
  prove every point: Point {
    if key.1 <= point.time < key.1 + day { run.has(point) == history.holds(key.0, point) }
  } by {
    joining_keeps_points(history.blocks, key, key.1 + day, point)
  }
}

proof fn skipping_days(history: History, series: SeriesId, start: Int, end: Int) {
  require history.is_valid(), has_no_rows(history.days, series, start, end), start % day == 0
  claim history.stores([], series, start, end)

  prove every point: Point {
    if history.holds(series, point) {
      history.days.row((series, point.time - point.time % day)) is not none
    }
  } by {
    first = point.time - point.time % day
    joining_keeps_points(history.blocks, (series, first), first + day, point)
  }
}

proof fn unchanged_hours(history: History, changed: [Int], first: Key, end: Int, mark: Mark) {
  require history.log.has_changed_only(changed, first.0, mark), first.1 % hour == 0
  require every start in changed { not first.1 <= start < end }
  claim every point: Point {
    if first.1 <= point.time < end {
      history.held_at(first.0, point, mark) == history.holds(first.0, point)
    }
  }
}

proof fn unchanged_stretch(
  history: History,
  scan: Scan,
  opened: History,
  changed: [Int],
  first: Key,
  end: Int,
  mark: Mark,
) {
  spec points = opened.points_of(first.0)
  spec limit = scan.grid.range.end

  require history.had(opened, first.0, mark, limit), scan.has_reached(points, first.1)
  require 0 <= first.1 <= end, first.1 % hour == 0, end % hour == 0
  require history.log.has_changed_only(changed, first.0, mark)
  require every start in changed { not first.1 <= start < min(end, limit) }

  claim history.can_scan(scan, opened, first.0, first.1, end)

  unchanged_hours(history, changed, first, min(end, limit), mark)
}

// No hour has changed that reaches into the stretch from `first` up to `end`.
proof fn stored_stretch(
  history: History,
  opened: History,
  changed: [Int],
  first: Key,
  end: Int,
  limit: Int,
  mark: Mark,
) {
  require history.had(opened, first.0, mark, limit), 0 <= first.1, end <= limit
  require history.log.has_changed_only(changed, first.0, mark)
  require every start in changed { not first.1 - hour < start < end }

  claim history.stores(opened.points_of(first.0), first.0, first.1, end)
}
