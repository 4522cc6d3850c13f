// Charts each of a group's series alone, and combines their values in each bucket.
import ./buckets { read_series }
import ./cells { Figures }
import ./grid { Grid }
import ./history { Past }
import ./points { Point, Time }
import ./scan { Effort, Scan }
import ./state { Group }
import ./tallies { Across, Tallies }
import ./totals { Aggregate, Totals }

// There has to be an aggregate. A point is held for up to `hold` seconds.
pub fn read_across(
  snapshot: Past,
  group: Group,
  grid: Grid,
  aggregates: [Aggregate],
  across: Across,
  hold: Time,
  edit effort: Effort,
) -> List<Figures> {
  var columns = aggregates.map(aggregate => Tallies(aggregate, grid.bucket_count()))
  for series in group.members {
    scan = read_series(snapshot, series, grid)
    effort.add(scan.effort)
    for edit column in columns { add_series(edit column, scan, hold) }
  }

  List.filled_by(grid.bucket_count(), bucket => figures_of(columns, bucket, across))
}

fn add_series(edit column: Tallies, scan: Scan, hold: Time) {
  var done = 0  // It has been added to the buckets before this one.
  for share in scan.shares {
    bridge(edit column, scan.grid, done, share.bucket, share.previous, hold)
    value = Totals.of(share.summary, share.previous).value(column.aggregate)
    column.add_measured(share.bucket, value)
    done = share.bucket + 1
  }

  bridge(edit column, scan.grid, done, scan.grid.bucket_count(), scan.latest, hold)
}

// The series has no points in the buckets from `start` up to `end`. This holds its `previous` point
// in those that start soon enough after it.
fn bridge(edit column: Tallies, grid: Grid, start: Int, end: Int, previous: Point?, hold: Time) {
  point = previous else return
  value = if column.aggregate is :avg { 1000 * i128(point.value) } else { point.value }
  column.add_held(start, min(end, grid.count_started(point.time + hold)), value)
}

fn figures_of(columns: [Tallies], bucket: Int, across: Across) -> Figures {
  turnout = columns[0].turnout(bucket)  // The same series are in every column.
  if turnout.measured + turnout.held == 0 { return Figures { values: none, turnout } }
  Figures { values: columns.map(column => column.combined(bucket, across)), turnout }
}
