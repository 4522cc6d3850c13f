// Adds up a group's series in each bucket of a grid.
import ./grid { Grid }
import ./history { History, Past, SeriesId, held_points_are_listed }
import ./points { Point, ascends, between }
import ./scan { Effort, Scan, Share, are_shares_of, is_share_of }
import ./state { Group }
import ./storage
import ./summary { counted, counted_across, counted_since }
import ./totals { Totals, adds_up, is_latest, later }

part proofs/buckets

// ## What a bucket means

// The raw points that these series have from `start` up to `end`.
pub spec fn group_points(history: History, members: [SeriesId], start: Int, end: Int) -> [Point] {
  members.flat_map(series => between(history.points_of(series), start, end))
}

// How much more these counters had counted by `end` than by `start`.
pub spec fn group_increase(history: History, members: [SeriesId], start: Int, end: Int) -> Int {
  members.sum(series => counted_between(history.points_of(series), start, end))
}

pub spec fn counted_between(points: [Point], start: Int, end: Int) -> Int {
  counted(between(points, 0, end)) - counted(between(points, 0, start))
}

pub spec fn are_totals_of(totals: Totals?, points: [Point], increase: Int) -> Bool {
  opaque

  found = totals else return points.size == 0 and increase == 0
  adds_up(found, points) and is_latest(found.last, points) and found.increase == increase
}

pub spec fn is_bucket_of(
  totals: Totals?,
  history: History,
  members: [SeriesId],
  start: Int,
  end: Int,
) -> Bool {
  are_totals_of(
    totals,
    group_points(history, members, start, end),
    group_increase(history, members, start, end),
  )
}

pub spec fn are_buckets_of(
  buckets: [Totals?],
  grid: Grid,
  history: History,
  members: [SeriesId],
) -> Bool {
  every index, totals in buckets {
    is_bucket_of(totals, history, members, grid.edge(index), grid.edge(index + 1))
  }
}

// ## Reading

// Each state that has been read had kept what takes these series' points before `end` back to
// `opened`.
pub spec fn were_kept(opened: History, members: [SeriesId], end: Int) -> Bool {
  opened.is_valid() and every storage.Latest.state returned latest {
    every series in members { latest.history.recalls(opened, series, end) }
  }
}

// Returns each bucket's totals, or none if it has no points.
pub fn read_group(snapshot: Past, group: Group, grid: Grid, edit effort: Effort) -> List<Totals?> {
  spec history = snapshot.history

  claim if succeeds { result.size == grid.bucket_count() }
  claim if succeeds and were_kept(history, group.members, grid.range.end) {
    are_buckets_of(result, grid, history, group.members)
  }

  var buckets: List<Totals?> = List.filled(grid.bucket_count(), none)
  for at, series in group.members {
    // The buckets are right for the series so far.
    invariant if were_kept(history, group.members, grid.range.end) {
      are_buckets_of(buckets, grid, history, group.members[..at])
    }

    scan = read_series(snapshot, series, grid)
    effort.add(scan.effort)
    spec before = buckets
    add_shares(edit buckets, scan.shares)
    proof if were_kept(history, group.members, grid.range.end) {
      adding_a_series(before, buckets, scan.shares, grid, history, group.members[..at], series)
    }
  }

  buckets
}

pub fn read_series(snapshot: Past, series: SeriesId, grid: Grid) -> Scan {
  claim if succeeds and were_kept(snapshot.history, [series], grid.range.end) {
    result.grid == grid and result.has_read(snapshot.history.points_of(series))
  }

  scan = storage.read_snapshot(snapshot, history => history.scan(series, grid, snapshot))
  prove scan.grid == grid
  scan
}

fn add_shares(edit buckets: List<Totals?>, shares: [Share]) {
  claim buckets.size == old buckets.size
  claim if are_in_order(shares) { have_gained(old buckets, buckets, shares) }

  for share in shares {
    own = Totals.of(share.summary, share.previous)
    buckets[share.bucket] = if buckets[share.bucket] is some(others) {
      others.plus(own)
    } else {
      own
    }
  }
}
