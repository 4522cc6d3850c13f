// Why a scan stays right as each run of points is added.
part of scan

// What `add_to_bucket` does.
spec fn has_added(before: Scan, after: Scan, bucket: Int, summary: Summary) -> Bool {
  last = after.shares.size - 1
  after.grid == before.grid
    and after.latest == summary.last
    and last >= 0
    and after.shares[last].bucket == bucket
    and if before.shares.last() is some(share) and share.bucket == bucket {
      after.shares.size == before.shares.size
        and after.shares[..last] == before.shares[..last]
        and after.shares[last].previous == share.previous
        and is_join(after.shares[last].summary, share.summary, summary)
    } else {
      after.shares[..last] == before.shares
        and after.shares[last].previous == before.latest
        and after.shares[last].summary == summary
    }
}

// What's done with a run in each place.
spec fn has_placed(before: Scan, after: Scan, summary: Summary, place: Place) -> Bool {
  grid = before.grid
  after.grid == grid and match place {
    :before => summary.last.time < grid.range.start
      and after.shares == before.shares
      and after.latest == summary.last
    :inside(bucket) => 0 <= bucket < grid.bucket_count()
      and grid.edge(bucket) <= summary.first.time
      and summary.last.time < grid.edge(bucket + 1)
      and has_added(before, after, bucket, summary)
    :after => summary.first.time >= grid.range.end
      and after.shares == before.shares
      and after.latest == before.latest
    :straddles => false
  }
}

proof fn placing(
  before: Scan,
  after: Scan,
  summary: Summary,
  place: Place,
  seen: [Point],
  run: [Point],
) {
  require before.has_read(seen), describes(summary, run), ascends(seen + run)
  require has_placed(before, after, summary, place)
  claim after.has_read(seen + run)

  match place {
    :before => skipping_earlier(before, after, seen, run)
    :inside(bucket) => adding(before, after, bucket, summary, seen, run)
    else => skipping_later(before, after, seen, run)
  }
}

proof fn between_joined(seen: [Point], run: [Point], start: Int, end: Int) {
  claim if run.all(point => start <= point.time < end) {
    between(seen + run, start, end) == between(seen, start, end) + run
  }

  claim if run.all(point => point.time < start or end <= point.time) {
    between(seen + run, start, end) == between(seen, start, end)
  }
}

// A run that comes after a bucket doesn't change its share.
proof fn sharing_is_kept(share: Share, grid: Grid, seen: [Point], run: [Point]) {
  require is_share_of(share, grid, seen),
    run.all(point => point.time >= grid.edge(share.bucket + 1))
  claim is_share_of(share, grid, seen + run)
}

proof fn share_has_a_point(share: Share, grid: Grid, points: [Point]) {
  require is_share_of(share, grid, points)
  claim any point in points {
    grid.edge(share.bucket) <= point.time < grid.edge(share.bucket + 1)
  }
}

proof fn skipping_earlier(before: Scan, after: Scan, seen: [Point], run: [Point]) {
  require before.has_read(seen), run.size > 0
  require (seen + run).all(point => point.time < before.grid.range.start)
  require after.grid == before.grid, after.shares == before.shares, after.latest == run.last()
  claim after.has_read(seen + run)

  if before.shares.size > 0 { share_has_a_point(before.shares[0], before.grid, seen) }
}

proof fn skipping_later(before: Scan, after: Scan, seen: [Point], run: [Point]) {
  require before.has_read(seen), run.all(point => point.time >= before.grid.range.end)
  require after.grid == before.grid, after.shares == before.shares, after.latest == before.latest
  claim after.has_read(seen + run)

  prove every share in before.shares { is_share_of(share, before.grid, seen + run) } by {
    sharing_is_kept(share, before.grid, seen, run)
  }
}

proof fn adding(
  before: Scan,
  after: Scan,
  bucket: Int,
  summary: Summary,
  seen: [Point],
  run: [Point],
) {
  spec grid = before.grid

  require before.has_read(seen), describes(summary, run), 0 <= bucket < grid.bucket_count()
  require seen.all(point => point.time < grid.edge(bucket + 1))
  require run.all(point => grid.edge(bucket) <= point.time < grid.edge(bucket + 1))
  require has_added(before, after, bucket, summary)

  claim after.has_read(seen + run)

  (start, end) = (grid.edge(bucket), grid.edge(bucket + 1))
  last = after.shares.size - 1

  prove every i in 0..last {
    after.shares[i] == before.shares[i] and after.shares[i].bucket < bucket
  }

  prove every i in 0..last { is_share_of(after.shares[i], grid, seen + run) }

  between_joined(seen, run, start, end)
  between_joined(seen, run, 0, start)
  between_joined(seen, run, 0, grid.range.end)
  if before.shares.last() is some(share) and share.bucket == bucket {
    join_describes(
      after.shares[last].summary,
      share.summary,
      between(seen, start, end),
      summary,
      run,
    )
  } else {
    prove seen.all(point => point.time < start)
    prove between(seen, start, end).size == 0
    prove between(seen, 0, start) == between(seen, 0, grid.range.end)
  }

  prove every point in seen + run {
    if grid.range.has(point.time) {
      after.shares.any(share => grid.edge(share.bucket) <= point.time < grid.edge(share.bucket + 1))
    }
  }
}
