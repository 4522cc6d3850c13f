// Charts each of a group's series alone, and combines their values in each bucket.
import ./buckets { read_series }
import ./cells { Figures }
import ./grid { Grid }
import ./history { Past }
import ./scan { Effort, Scan }
import ./state { Group }
import ./tallies { Across, Tallies }
import ./totals { Aggregate, Totals }

// There has to be an aggregate.
pub fn read_across(
  snapshot: Past,
  group: Group,
  grid: Grid,
  aggregates: [Aggregate],
  across: Across,
  edit effort: Effort,
) -> List<Figures> {
  var columns = aggregates.map(aggregate => Tallies(aggregate, grid.bucket_count()))
  for series in group.members {
    scan = read_series(snapshot, series, grid)
    effort.add(scan.effort)
    for edit column in columns { add_series(edit column, scan) }
  }

  List.filled_by(grid.bucket_count(), bucket => figures_of(columns, bucket, across))
}

fn add_series(edit column: Tallies, scan: Scan) {
  for share in scan.shares {
    value = Totals.of(share.summary, share.previous).value(column.aggregate)
    column.add_measured(share.bucket, value)
  }
}

fn figures_of(columns: [Tallies], bucket: Int, across: Across) -> Figures {
  turnout = columns[0].turnout(bucket)  // The same series are in every column.
  if turnout.measured + turnout.held == 0 { return Figures { values: none, turnout } }
  Figures { values: columns.map(column => column.combined(bucket, across)), turnout }
}
