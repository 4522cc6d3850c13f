// Charts each of a group's series alone, and combines their values in each bucket.
import ./buckets { read_series, sharing_alone, were_kept }
import ./cells { Figures, Hold, is_shown }
import ./fleet { Fleet, held_point, held_value, may_hold, measured_value, value_of }
import ./grid { Grid }
import ./history { Past, SeriesId, held_points_are_listed }
import ./lookahead { Lookahead }
import ./points {
  Point, ascending_points_are_few, ascends, between, end_of_time, finding_the_first, is_first_in,
}
import ./query { Formula }
import ./scan { Effort, Scan, Share, is_share_of }
import ./state { Group }
import ./tallies { Across, Tallies, gaining, has_gained, is_combination, is_same }
import ./totals { Aggregate, Totals }

part proofs/across

// With ACROSS, the figures are right for the bucket from `start` up to `end`.
pub spec fn are_combined_from(
  figures: Figures,
  fleet: Fleet,
  aggregates: [Aggregate],
  across: Across,
  start: Int,
  end: Int,
) -> Bool {
  figures.turnout is some(turnout)
    and turnout.measured == fleet.count_measured(start, end)
    and turnout.held == fleet.count_held(start, end)
    and if figures.values is some(values) {
      turnout.measured + turnout.held > 0 and fleet.comes_to(values, aggregates, across, start, end)
    } else {
      turnout.measured + turnout.held == 0
    }
}

// What's read for this grid is the fleet's own history. BRIDGE reads on past the grid's end.
pub spec fn can_read(fleet: Fleet, grid: Grid, lookahead: Lookahead) -> Bool {
  were_kept(fleet.history, fleet.members, grid.range.end)
    and if fleet.hold is :bridge(_) {
      grid.range.end <= lookahead.end
        and were_kept(fleet.history, fleet.members, lookahead.end)
        and lookahead.knows(fleet.history, fleet.members)
    }
}

// The formula has to have ACROSS, and an aggregate.
pub fn read_across(
  snapshot: Past,
  group: Group,
  grid: Grid,
  formula: Formula,
  lookahead: Lookahead,
  edit effort: Effort,
) -> List<Figures> {
  spec fleet = Fleet { history: snapshot.history, members: group.members, hold: formula.hold }

  claim if succeeds {
    result.size == grid.bucket_count()
      and every figures in result { figures.fits(formula.aggregates) }
  }

  claim if succeeds and can_read(fleet, grid, lookahead) {
    every at, figures in result {
      formula.across is some(across)
        and are_combined_from(
          figures,
          fleet,
          formula.aggregates,
          across,
          grid.edge(at),
          grid.edge(at + 1),
        )
    }
  }

  across = formula.across else panic("the formula has no ACROSS")
  (aggregates, hold) = (formula.aggregates, formula.hold)
  var columns = aggregates.map(aggregate => Tallies(aggregate, grid.bucket_count()))
  for at, series in group.members {
    invariant are_columns_for(columns, aggregates, grid)

    // The columns are right for the series so far.
    invariant if can_read(fleet, grid, lookahead) {
      every column in columns { is_column_of(column, grid, fleet.first(at)) }
    }

    scan = read_series(snapshot, series, grid)
    effort.add(scan.effort)
    next = if hold is :bridge(_) { lookahead.next(snapshot, series, grid.range.end) } else { none }
    spec before = columns
    add_to_each(edit columns, scan, next, hold)
    proof if can_read(fleet, grid, lookahead) {
      adding_to_each(before, columns, scan, next, fleet, at)
    }
  }

  buckets = List.filled_by(grid.bucket_count(), bucket => figures_of(columns, bucket, across))
  proof if can_read(fleet, grid, lookahead) {
    finishing(buckets, columns, grid, fleet, aggregates, across)
  }

  buckets
}

// `next` is the series' first point after the scan's range, which only BRIDGE needs.
fn add_to_each(edit columns: List<Tallies>, scan: Scan, next: Point?, hold: Hold) {
  claim columns.size == old columns.size
  claim every i in 0..columns.size { has_added((old columns)[i], columns[i], scan, next, hold) }

  for edit column in columns { add_series(edit column, scan, next, hold) }
}

fn add_series(edit column: Tallies, scan: Scan, next: Point?, hold: Hold) {
  claim has_added(old column, column, scan, next, hold)

  var done = 0  // It has been added to the buckets before this one.
  for at, share in scan.shares {
    invariant done == gap_start(scan, at)

    // The buckets so far have just what the series gives in each, and the rest are untouched.
    invariant has_added_up_to(old column, column, scan, next, hold, done)

    spec before = column
    gap = Gap {
      start: done,
      end: share.bucket,
      previous: share.previous,
      next: share.summary.first,
    }

    hold_in(edit column, scan.grid, gap, hold)
    proof holding(old column, before, column, scan, next, hold, at, gap)
    spec bridged = column
    value = value_alone(share, column.aggregate)
    column.add_measured(share.bucket, value)
    proof measuring(old column, bridged, column, scan, next, hold, at, value)
    done = share.bucket + 1
  }

  spec before = column
  gap = Gap { start: done, end: scan.grid.bucket_count(), previous: scan.latest, next }
  hold_in(edit column, scan.grid, gap, hold)
  proof holding(old column, before, column, scan, next, hold, scan.shares.size, gap)
}

fn value_alone(share: Share, aggregate: Aggregate) -> i128 {
  claim is_value_of(result, share, aggregate)

  totals = Totals.of(share.summary, share.previous)
  value = totals.value(aggregate)
  proof valuing(share, totals, aggregate, value)
  value
}

// A series has no points in the buckets from `start` up to `end`. It has these on either side.
data Gap { start: Int, end: Int, previous: Point?, next: Point? }

// Holds the previous point in as much of the gap as it may be held in.
fn hold_in(edit column: Tallies, grid: Grid, gap: Gap, hold: Hold) {
  claim has_held(old column, column, grid, gap, hold)

  point = gap.previous else return
  end = match hold {
    :recent(max_age) => min(gap.end, grid.count_started(point.time + max_age))
    :bridge(max_gap) if gap.next is some(next) and next.time - point.time <= max_gap => gap.end
    :bridge(_) | :off => return
  }

  value = if column.aggregate is :avg { 1000 * i128(point.value) } else { point.value }
  column.add_held(gap.start, end, value)
}

fn figures_of(columns: [Tallies], bucket: Int, across: Across) -> Figures {
  claim if result.values is some(values) { values.size == columns.size }
  claim are_read_from(result, columns, bucket, across)

  turnout = columns[0].turnout(bucket)  // The same series are in every column.
  if turnout.measured + turnout.held == 0 { return Figures { values: none, turnout } }
  Figures { values: columns.map(column => column.combined(bucket, across)), turnout }
}
