// Reads a series into a grid's buckets, as it was when a cursor opened.
part of history

// Stands for a History as it once was. It holds none of its data, and is read through any later
// one.
pub type Past { pub readonly mark: Mark, pub readonly history: ProofOnly<History> }
  claim @mark == @history.log.mark

pub fn History.as_past(self) -> Past {
  claim identical(result.history, self)

  Past { mark: @log.mark, history: proof_only(self) }
}

// The series' points before `end` can be read as they were.
pub spec fn History.can_rewind(self, past: Past, series: SeriesId, end: Int) -> Bool {
  past.history.is_valid() and @recalls(past.history, series, end) and past.mark >= @log.oldest_mark
}

// Reads the series as it was. An hour that has changed since then is rewound from its raw points,
// and the stretches between such hours are read as they're stored. The log has to go back that far.
pub fn History.scan(self, series: SeriesId, grid: Grid, past: Past) -> Scan {
  spec wanted = past.history.points_of(series)
  spec is_ready = @can_rewind(past, series, grid.range.end)

  claim result.grid == grid and if is_ready { result.has_read(wanted) }

  mark = past.mark
  prove if is_ready {
    ascends(wanted) and @had(past.history, series, mark, grid.range.end)
  } by {
    held_points_are_listed(past.history, series)
  }

  first_day = start_of(day, grid.range.start)
  changed = @log.changed_hours(series, mark)
  latest = @last_point_before((series, first_day), changed, mark)
  var scan = Scan(grid, latest)
  var done = first_day  // The scan has read every point before this time, and no other.
  proof if is_ready { starting(scan, wanted, done, latest) }
  for at, start in changed {
    invariant if is_ready { done % hour == 0 and first_day <= done <= end_of_time }
    invariant if is_ready { are_done(changed, at, first_day, done, grid.range.end) }
    invariant if is_ready { scan.has_reached(wanted, done) }

    if not first_day <= start < grid.range.end { continue }

    proof if is_ready {
      unchanged_stretch(self, scan, past.history, changed, (series, done), start, mark)
    }

    @scan_days(edit scan, series, done, start, past.history)
    @scan_changed_hour(edit scan, (series, start), past)
    done = start + hour
  }

  proof if is_ready {
    unchanged_stretch(self, scan, past.history, changed, (series, done), end_of_time, mark)
  }

  @scan_days(edit scan, series, done, end_of_time, past.history)
  proof if is_ready { finishing(scan, wanted, end_of_time) }
  scan
}

fn History.scan_changed_hour(self, edit scan: Scan, key: Key, past: Past) {
  spec wanted = past.history.points_of(key.0)
  spec is_ready = @had(past.history, key.0, past.mark, (old scan).grid.range.end)
    and fit_hour([], key.1)
    and (old scan).has_reached(wanted, key.1)

  claim scan.grid == old scan.grid
  claim if is_ready { scan.has_reached(wanted, key.1 + hour) }

  rewound = @points_at(key, past.mark)
  prove if is_ready {
    is_run_of(rewound, wanted, key.1, key.1 + hour, scan.grid.range.end)
  }

  scan.add_points(rewound)
}

fn History.points_at(self, key: Key, mark: Mark) -> List<Point> {
  claim if @is_valid() and fit_hour([], key.1) {
    fit_hour(result, key.1) and every point: Point {
      if key.1 <= point.time < key.1 + hour { result.has(point) == @held_at(key.0, point, mark) }
    }
  }

  @log.rewind(key, @raw_points(key), mark)
}

// Adds the stored hours from `start` up to `end`. It uses each day's summary if its points all fall
// in one bucket, or else does the same for each of its hours. Raw points are only read for an hour
// that a bucket's edge runs through.
fn History.scan_days(
  self,
  edit scan: Scan,
  series: SeriesId,
  start: Int,
  end: Int,
  opened: ProofOnly<History>,
) {
  spec is_ready = @can_scan(old scan, opened, series, start, end)

  claim scan.grid == old scan.grid
  claim if is_ready { scan.has_reached(opened.points_of(series), end) }

  if start == end { return }

  first_day = start_of(day, start)
  limit = min(end, scan.grid.range.end)
  spec var unread = first_day
  for day_row in rows_between(@days, series, first_day, limit) {
    invariant if is_ready { unread % day == 0 and first_day <= unread }
    invariant if is_ready { are_left(_rest.rows_left(), @days, series, unread, limit) }
    invariant if is_ready {
      @can_scan(scan, opened, series, min(max(start, unread), end), end)
    }

    key = day_row.key()
    proof if is_ready { next_day(self, scan, opened, key, unread, start, end) }
    @scan_day(edit scan, key, day_row.value(), max(start, key.1), min(end, key.1 + day), opened)

    spec unread = key.1 + day
  }

  proof if is_ready {
    no_more_days(self, scan, opened, (series, unread), start, end)
  }
}

// Adds the part of a day from `start` up to `end`.
fn History.scan_day(
  self,
  edit scan: Scan,
  key: Key,
  summary: Summary,
  start: Int,
  end: Int,
  opened: ProofOnly<History>,
) {
  spec is_ready = @can_scan(old scan, opened, key.0, start, end) and @days.row(key) == summary

  claim scan.grid == old scan.grid
  claim if is_ready { scan.has_reached(opened.points_of(key.0), end) }

  if start == key.1 and end == key.1 + day and scan.add_summary(summary) {
    proof if is_ready { whole_day(self, old scan, scan, opened, key, summary) }
  } else {
    @scan_hours(edit scan, key.0, start, end, opened)
  }
}

fn History.scan_hours(
  self,
  edit scan: Scan,
  series: SeriesId,
  start: Int,
  end: Int,
  opened: ProofOnly<History>,
) {
  spec is_ready = @can_scan(old scan, opened, series, start, end)

  claim scan.grid == old scan.grid
  claim if is_ready { scan.has_reached(opened.points_of(series), end) }

  spec var done = start
  for hour_row in rows_between(@hours, series, start, end) {
    invariant if is_ready { are_left(_rest.rows_left(), @hours, series, done, end) }
    invariant if is_ready { @can_scan(scan, opened, series, done, end) }

    key = hour_row.key()
    spec before = scan
    @scan_hour(edit scan, key, hour_row.value())
    proof if is_ready { next_hour(self, before, scan, opened, key, done, end) }
    spec done = key.1 + hour
  }

  proof if is_ready { no_more_hours(self, scan, opened, series, done, end) }
}

fn History.scan_hour(self, edit scan: Scan, key: Key, summary: Summary) {
  spec run = points_in_hour(@blocks, key)

  claim scan.grid == old scan.grid
  claim if summarizes(summary, run) { has_read_on(old scan, scan, run) }

  if not scan.add_summary(summary) { scan.add_points(@raw_points(key)) }
}

// Returns the last point that the series had at `mark`, of those before this hour.
fn History.last_point_before(self, key: Key, changed: [Int], mark: Mark) -> Point? {
  spec is_ready = @is_valid() and key.1 % hour == 0 and @log.has_changed_only(changed, key.0, mark)

  claim if is_ready and result is some(last) { last.time < key.1 and @held_at(key.0, last, mark) }
  claim if is_ready {
    every point: Point {
      if is_after(point, result) and point.time < key.1 { not @held_at(key.0, point, mark) }
    }
  }

  (series, end) = key
  var gap = end  // It had no points from this time up to `end`.
  for at, start in reverse changed {
    invariant if is_ready { gap % hour == 0 and gap <= end }
    invariant if is_ready {
      every i, other in changed {
        if other < end { (i < at) == (other < gap) }
      }
    }

    invariant if is_ready {
      every point: Point {
        if gap <= point.time < end { not @held_at(series, point, mark) }
      }
    }

    if start >= end { continue }

    stored = @last_stored_before((series, gap))
    if stored is some(point) and point.time >= start + hour { return point }
    if @points_at((series, start), mark).last() is some(point) { return point }
    gap = start
  }

  @last_stored_before((series, gap))
}

fn History.last_stored_before(self, key: Key) -> Point? {
  spec is_ready = @is_valid() and key.1 % hour == 0

  claim if is_ready and result is some(last) { last.time < key.1 and @holds(key.0, last) }
  claim if is_ready {
    every point: Point {
      if is_after(point, result) and point.time < key.1 { not @holds(key.0, point) }
    }
  }

  if key.1 % day == 0 {
    latest = last_row_before(@days, key)
    proof if is_ready {
      if latest is some(row) { stored_day(self, row.0) }
      skipping_days(self, key.0, if latest is some(row) { row.0.1 + day } else { 0 }, key.1)
    }

    (try latest).1.last
  } else {
    latest = last_row_before(@hours, key)
    proof if is_ready {
      if latest is some(row) { stored_hour(self, row.0) }
    }

    (try latest).1.last
  }
}

// Returns the first point that the series had, of those in the span. The log has to go back that
// far.
pub fn History.first_point_in(self, series: SeriesId, span: Span, past: Past) -> Point? {
  spec wanted = past.history.points_of(series)
  spec is_ready = @can_rewind(past, series, span.end)

  claim if is_ready { is_first_in(result, wanted, span.start, span.end) }

  mark = past.mark
  prove if is_ready { @had(past.history, series, mark, span.end) } by {
    held_points_are_listed(past.history, series)
  }

  changed = @log.changed_hours(series, mark)
  var gap: Int = span.start  // It had no points from the span's start up to this time.
  for at, start in changed {
    invariant if is_ready { gap == span.start or (gap > span.start and gap % hour == 0) }
    invariant if is_ready {
      every i, other in changed {
        if span.start < other + hour and other < span.end { (i < at) == (other + hour <= gap) }
      }
    }

    invariant if is_ready { is_first_in(none, wanted, span.start, min(gap, span.end)) }

    if start + hour <= span.start or start >= span.end { continue }

    proof if is_ready and gap < start {
      stored_stretch(self, past.history, changed, (series, gap), start, span.end, mark)
    }

    if @first_stored_in(series, gap, start) is some(point) { return point }
    rewound = @points_at((series, start), mark)
    if rewound.first_where(point => span.has(point.time)) is some(point) { return point }
    gap = start + hour
  }

  proof if is_ready and gap < span.end {
    stored_stretch(self, past.history, changed, (series, gap), span.end, span.end, mark)
  }

  @first_stored_in(series, gap, span.end)
}

// Raw points are only read if `start` falls among an hour's points.
fn History.first_stored_in(self, series: SeriesId, start: Int, end: Int) -> Point? {
  spec is_ready = @is_valid() and start >= 0

  claim if is_ready and result is some(first) {
    start <= first.time < end and @holds(series, first)
  }

  claim if is_ready { @stores([], series, start, result?.time else end) }

  if start >= end { return none }

  spec var unread = start_of(hour, start)
  for row in rows_between(@hours, series, start_of(hour, start), end) {
    invariant if is_ready { unread % hour == 0 and unread > start - hour }
    invariant if is_ready { are_left(_rest.rows_left(), @hours, series, unread, end) }
    invariant if is_ready { @stores([], series, start, unread) }

    (key, summary) = (row.key(), row.value())
    proof if is_ready { stored_hour(self, key) }
    prove if is_ready { has_no_rows(@hours, series, unread, key.1) }
    spec unread = key.1 + hour
    if summary.last.time < start { continue }

    first = if summary.first.time >= start {
      summary.first
    } else {
      try @raw_points(key).first_where(point => point.time >= start)
    }

    return if first.time < end { first } else { none }
  }

  none
}

fn rows_between(
  summaries: Summaries,
  series: SeriesId,
  start: Int,
  end: Int,
) -> store.Iter<Key, Summary, store.OnDisk> {
  claim are_left(result.rows_left(), summaries, series, start, end)

  summaries.all().from((series, start)).before((series, end))
}

fn last_row_before(summaries: Summaries, key: Key) -> (Key, Summary)? {
  claim if result is some((found, summary)) {
    found.0 == key.0
      and found.1 < key.1
      and summaries.row(found) == summary
      and has_no_rows(summaries, key.0, found.1 + 1, key.1)
  } else {
    has_no_rows(summaries, key.0, 0, key.1)
  }

  var earlier = summaries.all().under(key.0).before(key).reversed()
  latest = try earlier.next()
  (latest.key(), latest.value())
}
