// Charts each of a group's series alone, and combines their values in each bucket.
import ./buckets { read_series, sharing_alone, were_kept }
import ./cells { Figures, is_shown }
import ./fleet { Fleet, held_point, held_value, measured_value, value_of }
import ./grid { Grid }
import ./history { Past, SeriesId, held_points_are_listed }
import ./points { Point, Time, ascending_points_are_few, ascends, between }
import ./scan { Effort, Scan, Share, is_share_of }
import ./state { Group }
import ./tallies { Across, Tallies, gaining, has_gained, is_combination, is_same }
import ./totals { Aggregate, Totals }

part proofs/across

// The figures are right for the bucket from `start` up to `end`.
pub spec fn are_figures_of(
  figures: Figures,
  fleet: Fleet,
  aggregates: [Aggregate],
  across: Across,
  start: Int,
  end: Int,
) -> Bool {
  figures.turnout is some(turnout)
    and turnout.measured == fleet.count_measured(start, end)
    and turnout.held == fleet.count_held(start, end)
    and if figures.values is some(values) {
      turnout.measured + turnout.held > 0 and fleet.comes_to(values, aggregates, across, start, end)
    } else {
      turnout.measured + turnout.held == 0
    }
}

// There has to be an aggregate. A point is held for up to `hold` seconds.
pub fn read_across(
  snapshot: Past,
  group: Group,
  grid: Grid,
  aggregates: [Aggregate],
  across: Across,
  hold: Time,
  edit effort: Effort,
) -> List<Figures> {
  spec fleet = Fleet { history: snapshot.history, members: group.members, hold }

  claim if succeeds {
    result.size == grid.bucket_count() and every figures in result { figures.fits(aggregates) }
  }

  claim if succeeds and were_kept(fleet.history, group.members, grid.range.end) {
    every at, figures in result {
      are_figures_of(figures, fleet, aggregates, across, grid.edge(at), grid.edge(at + 1))
    }
  }

  var columns = aggregates.map(aggregate => Tallies(aggregate, grid.bucket_count()))
  for at, series in group.members {
    invariant are_columns_for(columns, aggregates, grid)

    // The columns are right for the series so far.
    invariant if were_kept(fleet.history, group.members, grid.range.end) {
      every column in columns { is_column_of(column, grid, fleet.first(at)) }
    }

    scan = read_series(snapshot, series, grid)
    effort.add(scan.effort)
    spec before = columns
    add_to_each(edit columns, scan, hold)
    proof if were_kept(fleet.history, group.members, grid.range.end) {
      adding_to_each(before, columns, scan, fleet, at)
    }
  }

  buckets = List.filled_by(grid.bucket_count(), bucket => figures_of(columns, bucket, across))
  proof if were_kept(fleet.history, group.members, grid.range.end) {
    finishing(buckets, columns, grid, fleet, aggregates, across)
  }

  buckets
}

fn add_to_each(edit columns: List<Tallies>, scan: Scan, hold: Time) {
  claim columns.size == old columns.size
  claim every i in 0..columns.size { has_added((old columns)[i], columns[i], scan, hold) }

  for edit column in columns { add_series(edit column, scan, hold) }
}

fn add_series(edit column: Tallies, scan: Scan, hold: Time) {
  claim has_added(old column, column, scan, hold)

  var done = 0  // It has been added to the buckets before this one.
  for at, share in scan.shares {
    // The buckets so far have just what the series gives in each, and the rest are untouched.
    invariant done == gap_start(scan, at)
    invariant has_added_up_to(old column, column, scan, hold, done)

    spec before = column
    bridge(edit column, scan.grid, done, share.bucket, share.previous, hold)
    proof bridging(old column, before, column, scan, hold, at)
    spec bridged = column
    value = value_alone(share, column.aggregate)
    column.add_measured(share.bucket, value)
    proof measuring(old column, bridged, column, scan, hold, at, value)
    done = share.bucket + 1
  }

  spec before = column
  bridge(edit column, scan.grid, done, scan.grid.bucket_count(), scan.latest, hold)
  proof bridging(old column, before, column, scan, hold, scan.shares.size)
}

fn value_alone(share: Share, aggregate: Aggregate) -> i128 {
  claim is_value_of(result, share, aggregate)

  totals = Totals.of(share.summary, share.previous)
  value = totals.value(aggregate)
  proof valuing(share, totals, aggregate, value)
  value
}

// The series has no points in the buckets from `start` up to `end`. This holds its `previous` point
// in those that start soon enough after it.
fn bridge(edit column: Tallies, grid: Grid, start: Int, end: Int, previous: Point?, hold: Time) {
  claim has_bridged(old column, column, grid, start, end, previous, hold)

  point = previous else return
  value = if column.aggregate is :avg { 1000 * i128(point.value) } else { point.value }
  column.add_held(start, min(end, grid.count_started(point.time + hold)), value)
}

fn figures_of(columns: [Tallies], bucket: Int, across: Across) -> Figures {
  claim if result.values is some(values) { values.size == columns.size }
  claim are_read_from(result, columns, bucket, across)

  turnout = columns[0].turnout(bucket)  // The same series are in every column.
  if turnout.measured + turnout.held == 0 { return Figures { values: none, turnout } }
  Figures { values: columns.map(column => column.combined(bucket, across)), turnout }
}
