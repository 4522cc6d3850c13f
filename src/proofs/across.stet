// Why each aggregate's column stays right as each series is added.
part of across

spec fn are_columns_for(columns: [Tallies], aggregates: [Aggregate], grid: Grid) -> Bool {
  columns.size == aggregates.size and every at, column in columns {
    column.aggregate == aggregates[at] and column.size() == grid.bucket_count()
  }
}

spec fn is_column_of(column: Tallies, grid: Grid, fleet: Fleet) -> Bool {
  opaque

  column.size() == grid.bucket_count()
    and every bucket in 0..column.size() { is_bucket_of(column, bucket, grid, fleet) }
}

spec fn is_bucket_of(column: Tallies, bucket: Int, grid: Grid, fleet: Fleet) -> Bool {
  (start, end) = (grid.edge(bucket), grid.edge(bucket + 1))
  values = fleet.values(column.aggregate, start, end)
  column.has(bucket, values, fleet.count_measured(start, end), fleet.count_held(start, end))
}

// ## One series

// What `value_alone` returns.
spec fn is_value_of(value: i128, share: Share, aggregate: Aggregate) -> Bool {
  opaque

  every grid: Grid, points: [Point] {
    if ascends(points) and is_share_of(share, grid, points) {
      measured_value(points, aggregate, grid.edge(share.bucket), grid.edge(share.bucket + 1))
        == value
    }
  }
}

proof fn valuing(share: Share, totals: Totals, aggregate: Aggregate, value: i128) {
  require buckets.has_gained(none, totals, share), is_shown(value, aggregate, totals)
  claim is_value_of(value, share, aggregate)

  prove every grid: Grid, points: [Point] {
    if ascends(points) and is_share_of(share, grid, points) {
      measured_value(points, aggregate, grid.edge(share.bucket), grid.edge(share.bucket + 1))
        == value
    }
  } by {
    sharing_alone(totals, share, grid, points)
  }
}

// What `hold_in` does.
spec fn has_held(before: Tallies, after: Tallies, grid: Grid, gap: Gap, hold: Hold) -> Bool {
  after.aggregate == before.aggregate
    and after.size() == before.size()
    and every bucket in 0..min(after.size(), grid.bucket_count()) {
      if gap.start <= bucket < gap.end
          and gap.previous is some(point)
          and may_hold(hold, point, gap.next, grid.edge(bucket)) {
        has_gained(before, after, bucket, held_value(point, after.aggregate), is_held: true)
      } else {
        is_same(before, after, bucket)
      }
    }
}

// The bucket has been given what the series gives there.
spec fn has_taken(
  before: Tallies,
  after: Tallies,
  bucket: Int,
  grid: Grid,
  points: [Point],
  hold: Hold,
) -> Bool {
  (start, end) = (grid.edge(bucket), grid.edge(bucket + 1))
  has_gained(
    before,
    after,
    bucket,
    value_of(points, before.aggregate, hold, start, end),
    is_held: held_point(points, hold, start, end) is not none,
  )
}

// Just the buckets before `done` have.
spec fn have_taken(
  before: Tallies,
  after: Tallies,
  grid: Grid,
  points: [Point],
  hold: Hold,
  done: Int,
) -> Bool {
  opaque

  before.size() == grid.bucket_count()
    and after.size() == before.size()
    and after.aggregate == before.aggregate
    and every bucket in 0..after.size() {
      if bucket < done {
        has_taken(before, after, bucket, grid, points, hold)
      } else {
        is_same(before, after, bucket)
      }
    }
}

// The scan is of these points, and if BRIDGE needs it, `next` is the first of them after its range.
spec fn is_series(points: [Point], scan: Scan, next: Point?, hold: Hold) -> Bool {
  ascends(points) and scan.has_read(points) and is_next(next, points, scan.grid, hold)
}

spec fn is_next(next: Point?, points: [Point], grid: Grid, hold: Hold) -> Bool {
  opaque

  if hold is :bridge(_) { is_first_in(next, points, grid.range.end, end_of_time) }
}

spec fn has_added_up_to(
  before: Tallies,
  after: Tallies,
  scan: Scan,
  next: Point?,
  hold: Hold,
  done: Int,
) -> Bool {
  after.aggregate == before.aggregate and after.size() == before.size() and every points: [Point] {
    if is_series(points, scan, next, hold) and before.size() == scan.grid.bucket_count() {
      have_taken(before, after, scan.grid, points, hold, done)
    }
  }
}

spec fn has_added(before: Tallies, after: Tallies, scan: Scan, next: Point?, hold: Hold) -> Bool {
  has_added_up_to(before, after, scan, next, hold, scan.grid.bucket_count())
}

// ## Gaps
// A scan has a gap of any length before each share, and one after the last.

spec fn gap_start(scan: Scan, at: Int) -> Int {
  if scan.shares.get(at - 1) is some(share) { share.bucket + 1 } else { 0 }
}

spec fn gap_end(scan: Scan, at: Int) -> Int {
  scan.shares.get(at)?.bucket else scan.grid.bucket_count()
}

spec fn point_before_gap(scan: Scan, at: Int) -> Point? {
  if scan.shares.get(at) is some(share) { share.previous } else { scan.latest }
}

spec fn point_after_gap(scan: Scan, next: Point?, at: Int) -> Point? {
  if scan.shares.get(at) is some(share) { share.summary.first } else { next }
}

proof fn in_a_gap(scan: Scan, points: [Point], at: Int, bucket: Int) {
  spec start = scan.grid.edge(bucket)

  require scan.has_read(points),
    0 <= at <= scan.shares.size,
    gap_start(scan, at) <= bucket < gap_end(scan, at)

  claim between(points, start, scan.grid.edge(bucket + 1)).is_empty()
  claim between(points, 0, start).last() == point_before_gap(scan, at)

  end = scan.grid.edge(gap_end(scan, at))
  prove scan.grid.edge(scan.grid.bucket_count()) == scan.grid.range.end
  prove every point in points { not start <= point.time < end }
  prove between(points, 0, start) == between(points, 0, end)
}

proof fn after_a_gap(scan: Scan, points: [Point], next: Point?, at: Int, bucket: Int) {
  spec start = scan.grid.edge(bucket + 1)

  require ascends(points),
    scan.has_read(points),
    is_first_in(next, points, scan.grid.range.end, end_of_time)
  require 0 <= at <= scan.shares.size, gap_start(scan, at) <= bucket < gap_end(scan, at)

  claim between(points, start, end_of_time).first() == point_after_gap(scan, next, at)

  end = scan.grid.edge(gap_end(scan, at))
  if scan.shares.get(at) is some(share) {
    finding_the_first(share.summary.first, points, end, scan.grid.edge(share.bucket + 1))
  }
}

proof fn holding(
  first: Tallies,
  before: Tallies,
  after: Tallies,
  scan: Scan,
  next: Point?,
  hold: Hold,
  at: Int,
  gap: Gap,
) {
  spec start = gap_start(scan, at)
  spec end = gap_end(scan, at)

  require 0 <= at <= scan.shares.size, has_added_up_to(first, before, scan, next, hold, start)
  require gap.start == start, gap.end == end, has_held(before, after, scan.grid, gap, hold)
  require gap.previous == point_before_gap(scan, at), gap.next == point_after_gap(scan, next, at)

  claim has_added_up_to(first, after, scan, next, hold, end)

  prove every points: [Point] {
    if is_series(points, scan, next, hold) and first.size() == scan.grid.bucket_count() {
      have_taken(first, after, scan.grid, points, hold, end)
    }
  } by {
    prove every bucket in start..end {
      has_taken(first, after, bucket, scan.grid, points, hold)
    } by {
      in_a_gap(scan, points, at, bucket)
      if hold is :bridge(_) { after_a_gap(scan, points, next, at, bucket) }
    }
  }
}

proof fn measuring(
  first: Tallies,
  before: Tallies,
  after: Tallies,
  scan: Scan,
  next: Point?,
  hold: Hold,
  at: Int,
  value: i128,
) {
  require 0 <= at < scan.shares.size,
    has_added_up_to(first, before, scan, next, hold, scan.shares[at].bucket)
  require is_value_of(value, scan.shares[at], before.aggregate)
  require after.aggregate == before.aggregate, after.size() == before.size()
  require every bucket in 0..after.size() {
    has_gained(
      before,
      after,
      bucket,
      if bucket == scan.shares[at].bucket { value } else { none },
      is_held: false,
    )
  }

  claim has_added_up_to(first, after, scan, next, hold, scan.shares[at].bucket + 1)

  share = scan.shares[at]
  prove every points: [Point] {
    if is_series(points, scan, next, hold) and first.size() == scan.grid.bucket_count() {
      have_taken(first, after, scan.grid, points, hold, share.bucket + 1)
    }
  }
}

// ## A group

proof fn adding_to_each(
  before: [Tallies],
  after: [Tallies],
  scan: Scan,
  next: Point?,
  fleet: Fleet,
  at: Int,
) {
  require fleet.history.is_valid(),
    0 <= at < fleet.members.size,
    Int.min_value() <= fleet.members[at] <= Int.max_value()
  require scan.has_read(fleet.history.points_of(fleet.members[at]))
  require is_next(next, fleet.history.points_of(fleet.members[at]), scan.grid, fleet.hold)
  require every column in before { is_column_of(column, scan.grid, fleet.first(at)) }
  require after.size == before.size,
    every i in 0..after.size { has_added(before[i], after[i], scan, next, fleet.hold) }
  claim every i in 0..after.size { is_column_of(after[i], scan.grid, fleet.first(at + 1)) } by {
    held_points_are_listed(fleet.history, fleet.members[at])
    adding_a_series(before[i], after[i], scan, next, fleet, at)
  }
}

proof fn adding_a_series(
  before: Tallies,
  after: Tallies,
  scan: Scan,
  next: Point?,
  fleet: Fleet,
  at: Int,
) {
  spec grid = scan.grid
  spec points = fleet.history.points_of(fleet.members.get(at) else 0)

  require 0 <= at < fleet.members.size, is_series(points, scan, next, fleet.hold)
  require is_column_of(before, grid, fleet.first(at)),
    has_added(before, after, scan, next, fleet.hold)

  claim is_column_of(after, grid, fleet.first(at + 1))

  ascending_points_are_few(points)
  prove every bucket in 0..after.size() {
    is_bucket_of(after, bucket, grid, fleet.first(at + 1))
  } by {
    (start, end, others) = (grid.edge(bucket), grid.edge(bucket + 1), fleet.first(at))
    value = value_of(points, before.aggregate, fleet.hold, start, end)
    is_held = held_point(points, fleet.hold, start, end) is not none
    values = others.values(before.aggregate, start, end)
    (measured, held) = (others.count_measured(start, end), others.count_held(start, end))
    gaining(before, after, bucket, value, is_held, values, measured, held)
  }
}

// What `figures_of` returns.
spec fn are_read_from(figures: Figures, columns: [Tallies], bucket: Int, across: Across) -> Bool {
  opaque

  columns.size > 0
    and figures.turnout is some(turnout)
    and 0 <= bucket < columns[0].size()
    and turnout.measured == columns[0].measured_at(bucket)
    and turnout.held == columns[0].held_at(bucket)
    and if figures.values is some(values) {
      turnout.measured + turnout.held != 0
        and values.size == columns.size
        and every at, column in columns { column.comes_to(bucket, across, values[at]) }
    } else {
      turnout.measured + turnout.held == 0
    }
}

proof fn finishing(
  buckets: [Figures],
  columns: [Tallies],
  grid: Grid,
  fleet: Fleet,
  aggregates: [Aggregate],
  across: Across,
) {
  require are_columns_for(columns, aggregates, grid), buckets.size == grid.bucket_count()
  require every at, figures in buckets { are_read_from(figures, columns, at, across) }
  require every column in columns { is_column_of(column, grid, fleet) }
  claim every at in 0..buckets.size {
    are_combined_from(buckets[at], fleet, aggregates, across, grid.edge(at), grid.edge(at + 1))
  } by {
    finishing_a_bucket(buckets[at], columns, at, grid, fleet, aggregates, across)
  }
}

proof fn finishing_a_bucket(
  figures: Figures,
  columns: [Tallies],
  bucket: Int,
  grid: Grid,
  fleet: Fleet,
  aggregates: [Aggregate],
  across: Across,
) {
  spec start = grid.edge(bucket)
  spec end = grid.edge(bucket + 1)

  require are_columns_for(columns, aggregates, grid), 0 <= bucket < grid.bucket_count()
  require are_read_from(figures, columns, bucket, across)
  require every column in columns { is_column_of(column, grid, fleet) }

  claim are_combined_from(figures, fleet, aggregates, across, start, end)

  prove every at in 0..columns.size { is_bucket_of(columns[at], bucket, grid, fleet) }

  if figures.values is some(combined) {
    prove every at in 0..columns.size {
      is_combination(combined[at], fleet.values(aggregates[at], start, end), aggregates[at], across)
    }
  }
}
