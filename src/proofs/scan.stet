// Why a scan stays right as each run of points is added.
part of scan

// What `add_to_bucket` does.
spec fn has_added(before: Scan, after: Scan, bucket: Int, summary: Summary) -> Bool {
  last = after.shares.size - 1
  after.grid == before.grid
    and after.latest == summary.last
    and last >= 0
    and after.shares[last].bucket == bucket
    and if before.shares.last() is some(share) and share.bucket == bucket {
      after.shares.size == before.shares.size
        and after.shares[..last] == before.shares[..last]
        and after.shares[last].previous == share.previous
        and is_join(after.shares[last].summary, share.summary, summary)
    } else {
      after.shares[..last] == before.shares
        and after.shares[last].previous == before.latest
        and after.shares[last].summary == summary
    }
}

// What's done with a run in each place.
spec fn has_placed(before: Scan, after: Scan, summary: Summary, place: Place) -> Bool {
  grid = before.grid
  after.grid == grid and match place {
    :before => summary.last.time < grid.range.start
      and after.shares == before.shares
      and after.latest == summary.last
    :inside(bucket) => 0 <= bucket < grid.bucket_count()
      and grid.edge(bucket) <= summary.first.time
      and summary.last.time < grid.edge(bucket + 1)
      and has_added(before, after, bucket, summary)
    :after => summary.first.time >= grid.range.end
      and after.shares == before.shares
      and after.latest == before.latest
    :straddles => false
  }
}

proof fn placing(
  before: Scan,
  after: Scan,
  summary: Summary,
  place: Place,
  seen: [Point],
  run: [Point],
) {
  require before.has_read(seen), describes(summary, run), ascends(seen + run)
  require has_placed(before, after, summary, place)
  claim after.has_read(seen + run)

  match place {
    :before => skipping_earlier(before, after, seen, run)
    :inside(bucket) => adding(before, after, bucket, summary, seen, run)
    else => skipping_later(before, after, seen, run)
  }
}

proof fn between_joined(seen: [Point], run: [Point], start: Int, end: Int) {
  claim if run.all(point => start <= point.time < end) {
    between(seen + run, start, end) == between(seen, start, end) + run
  }

  claim if run.all(point => point.time < start or end <= point.time) {
    between(seen + run, start, end) == between(seen, start, end)
  }
}

// A run that comes after a bucket doesn't change its share.
proof fn sharing_is_kept(share: Share, grid: Grid, seen: [Point], run: [Point]) {
  require is_share_of(share, grid, seen),
    run.all(point => point.time >= grid.edge(share.bucket + 1))
  claim is_share_of(share, grid, seen + run)
}

proof fn share_has_a_point(share: Share, grid: Grid, points: [Point]) {
  require is_share_of(share, grid, points)
  claim any point in points {
    grid.edge(share.bucket) <= point.time < grid.edge(share.bucket + 1)
  }
}

proof fn skipping_earlier(before: Scan, after: Scan, seen: [Point], run: [Point]) {
  require before.has_read(seen), run.size > 0
  require (seen + run).all(point => point.time < before.grid.range.start)
  require after.grid == before.grid, after.shares == before.shares, after.latest == run.last()
  claim after.has_read(seen + run)

  if before.shares.size > 0 { share_has_a_point(before.shares[0], before.grid, seen) }
}

proof fn skipping_later(before: Scan, after: Scan, seen: [Point], run: [Point]) {
  require before.has_read(seen), run.all(point => point.time >= before.grid.range.end)
  require after.grid == before.grid, after.shares == before.shares, after.latest == before.latest
  claim after.has_read(seen + run)

  prove every share in before.shares { is_share_of(share, before.grid, seen + run) } by {
    sharing_is_kept(share, before.grid, seen, run)
  }
}

proof fn adding(
  before: Scan,
  after: Scan,
  bucket: Int,
  summary: Summary,
  seen: [Point],
  run: [Point],
) {
  spec grid = before.grid

  require before.has_read(seen), describes(summary, run), 0 <= bucket < grid.bucket_count()
  require seen.all(point => point.time < grid.edge(bucket + 1))
  require run.all(point => grid.edge(bucket) <= point.time < grid.edge(bucket + 1))
  require has_added(before, after, bucket, summary)

  claim after.has_read(seen + run)

  (start, end) = (grid.edge(bucket), grid.edge(bucket + 1))
  last = after.shares.size - 1

  prove every i in 0..last {
    after.shares[i] == before.shares[i] and after.shares[i].bucket < bucket
  }

  prove every i in 0..last { is_share_of(after.shares[i], grid, seen + run) }

  between_joined(seen, run, start, end)
  between_joined(seen, run, 0, start)
  between_joined(seen, run, 0, grid.range.end)
  if before.shares.last() is some(share) and share.bucket == bucket {
    join_describes(
      after.shares[last].summary,
      share.summary,
      between(seen, start, end),
      summary,
      run,
    )
  } else {
    prove seen.all(point => point.time < start)
    prove between(seen, start, end).size == 0
    prove between(seen, 0, start) == between(seen, 0, grid.range.end)
  }

  prove every point in seen + run {
    if grid.range.has(point.time) {
      after.shares.any(share => grid.edge(share.bucket) <= point.time < grid.edge(share.bucket + 1))
    }
  }
}

// ## Reaching the end of the range

pub proof fn starting(scan: Scan, points: [Point], start: Int, latest: Point?) {
  require ascends(points), is_last_before(latest, points, start), start <= scan.grid.range.start
  require identical(scan, Scan(scan.grid, latest))
  claim scan.has_reached(points, start)

  earlier = between(points, 0, start)
  prove ascends(earlier)
}

proof fn reading_on(before: Scan, after: Scan, run: [Point]) {
  spec limit = before.grid.range.end

  require after.grid == before.grid
  require every seen: [Point] {
    if before.has_read(seen) and ascends(seen + run) { after.has_read(seen + run) }
  }

  claim has_read_on(before, after, run)

  prove every points: [Point], start: Int, end: Int {
    if before.has_reached(points, start) and is_run_of(run, points, start, end, limit) {
      after.has_reached(points, end)
    }
  } by {
    earlier = between(points, 0, min(start, limit))
    joining_a_run(points, start, end, limit, run)
    ignoring_later(after, earlier + run)
  }
}

pub proof fn passing_a_run(
  before: Scan,
  after: Scan,
  run: [Point],
  points: [Point],
  start: Int,
  end: Int,
) {
  require has_read_on(before, after, run), before.has_reached(points, start)
  require is_run_of(run, points, start, end, before.grid.range.end)
  claim after.has_reached(points, end)
}

pub proof fn skipping_a_gap(scan: Scan, points: [Point], start: Int, end: Int) {
  require scan.has_reached(points, start), start <= end
  require every point in points { not start <= point.time < min(end, scan.grid.range.end) }
  claim scan.has_reached(points, end)

  reading_on(scan, scan, [])
  prove is_run_of([], points, start, end, scan.grid.range.end)
}

pub proof fn finishing(scan: Scan, points: [Point], end: Int) {
  require scan.has_reached(points, end), end >= scan.grid.range.end
  claim scan.has_read(points)

  ignoring_later(scan, points)
}

proof fn joining_a_run(points: [Point], start: Int, end: Int, limit: Int, run: [Point]) {
  spec joined = between(points, 0, min(start, limit)) + run
  spec reached = between(points, 0, min(end, limit))

  require ascends(points), ascends(joined), is_run_of(run, points, start, end, limit)

  claim between(joined, 0, limit) == reached

  same_points(between(joined, 0, limit), reached)
}

proof fn same_points(one: [Point], other: [Point]) {
  require ascends(one), ascends(other), every point: Point { one.has(point) == other.has(point) }
  claim one == other
}

proof fn ignoring_later(scan: Scan, points: [Point]) {
  spec limit = scan.grid.range.end

  claim scan.has_read(points) == scan.has_read(between(points, 0, limit))

  prove every start: Int, end: Int {
    if end <= limit {
      between(between(points, 0, limit), start, end) == between(points, start, end)
    }
  } by {
    narrowing_twice(points, start, end, limit)
  }
}

proof fn narrowing_twice(points: [Point], start: Int, end: Int, limit: Int) {
  claim if end <= limit {
    between(between(points, 0, limit), start, end) == between(points, start, end)
  }

  if points.size > 0 {
    narrowing_twice(points[..points.size - 1], start, end, limit)
  }
}
