// Sorts one series' summaries and points into a grid's buckets, as they're read in order of time.
import ./grid { Grid, Place }
import ./points { Point, ascending_points_are_few, ascends, between, end_of_time }
import ./summary { Summary, describes, is_join, join_describes }

part proofs/scan

// A series' points in one bucket. `previous` is its last point before them, however long ago.
pub data Share { bucket: Int, summary: Summary, previous: Point? }

// How many stored summaries went into an answer, and how many raw points were read for it.
pub data Effort { summaries: Int = 0, points: Int = 0 }

pub fn Effort.add(edit self, other: Effort) {
  @summaries += other.summaries
  @points += other.points
}

pub type Scan {
  pub readonly grid: Grid,
  // One for each bucket in which the series has points.
  pub readonly shares: List<Share> = [],
  pub readonly effort: Effort = Effort {},
  // The last point that has been read, of those before the range's end.
  pub readonly latest: Point?,
}

// ## What a scan means

// The share is of just the points in its bucket, and has the point just before them.
pub spec fn is_share_of(share: Share, grid: Grid, points: [Point]) -> Bool {
  0 <= share.bucket < grid.bucket_count()
    and describes(
      share.summary,
      between(points, grid.edge(share.bucket), grid.edge(share.bucket + 1)),
    )
    and share.previous == between(points, 0, grid.edge(share.bucket)).last()
}

// Each bucket that has any of the points has exactly one share, and there are no others.
pub spec fn are_shares_of(shares: [Share], grid: Grid, points: [Point]) -> Bool {
  every share in shares { is_share_of(share, grid, points) }
    and every i in 0..shares.size {
      every j in i + 1..shares.size { shares[i].bucket < shares[j].bucket }
    }
    and every point in points {
      if grid.range.has(point.time) {
        any share in shares {
          grid.edge(share.bucket) <= point.time < grid.edge(share.bucket + 1)
        }
      }
    }
}

// The scan is right for a series that has just these points.
pub spec fn Scan.has_read(self, points: [Point]) -> Bool {
  opaque
  are_shares_of(@shares, @grid, points) and @latest == between(points, 0, @grid.range.end).last()
}

// The scan has read just those of the points that come before `time`, or its range's end if that's
// sooner.
pub spec fn Scan.has_reached(self, points: [Point], time: Int) -> Bool {
  opaque

  claim if result { points.size <= end_of_time } by {
    if result { ascending_points_are_few(points) }
  }

  ascends(points) and @has_read(between(points, 0, min(time, @grid.range.end)))
}

// The run has just those of the points from `start` up to `end`, though from `limit` on it may have
// any.
pub spec fn is_run_of(run: [Point], points: [Point], start: Int, end: Int, limit: Int) -> Bool {
  opaque

  start <= end
    and ascends(run)
    and every point in run { start <= point.time < end }
    and every point: Point {
      if start <= point.time < min(end, limit) { run.has(point) == points.has(point) }
    }
}

// If the run is what came next, the scan has reached its end.
pub spec fn has_read_on(before: Scan, after: Scan, run: [Point]) -> Bool {
  opaque

  every points: [Point], start: Int, end: Int {
    if before.has_reached(points, start)
        and is_run_of(run, points, start, end, before.grid.range.end) {
      after.has_reached(points, end)
    }
  }
}

// This is the last of the points that come before `end`, or none if none does.
pub spec fn is_last_before(last: Point?, points: [Point], end: Int) -> Bool {
  found = last else return every point in points { point.time >= end }
  points.has(found)
    and found.time < end
    and every point in points { not found.time < point.time < end }
}

// ## Scanning

// `latest` is the last point before all of those that the scan will be given.
pub fn Scan.new(grid: Grid, latest: Point?) -> Scan {
  claim result.grid == grid
  claim every points: [Point] {
    if points.all(point => point.time < grid.range.start) and latest == points.last() {
      result.has_read(points)
    }
  }

  Scan { grid, latest }
}

// Returns false, and adds nothing, if the summary straddles buckets. Its parts then have to be
// added in its place.
pub fn Scan.add_summary(edit self, summary: Summary) -> Bool {
  claim if not result { identical(self, old self) }
  claim @grid == old @grid
  claim every run: [Point] {
    if result and describes(summary, run) { has_read_on(old self, self, run) }
  } by {
    if result and describes(summary, run) { reading_on(old self, self, run) }
  }

  place = @grid.place(summary.first.time, summary.last.time)
  match place {
    :before => @latest = summary.last
    :inside(bucket) => {
      @add_to_bucket(bucket, summary)
      @effort.summaries += 1
    }
    :after => {}
    :straddles => return false
  }

  prove every seen: [Point], run: [Point] {
    if (old self).has_read(seen) and describes(summary, run) and ascends(seen + run) {
      @has_read(seen + run)
    }
  } by {
    placing(old self, self, summary, place, seen, run)
  }

  true
}

pub fn Scan.add_points(edit self, points: [Point]) {
  claim @grid == old @grid
  claim has_read_on(old self, self, points) by { reading_on(old self, self, points) }

  @effort.points += points.size
  for at, point in points {
    invariant every seen: [Point] {
      if (old self).has_read(seen) and ascends(seen + points) { @has_read(seen + points[..at]) }
    }

    spec before = self
    place = @grid.place(point.time, point.time)
    match place {
      :before => @latest = point
      :inside(bucket) => @add_to_bucket(bucket, Summary.of_point(point))
      :after => {
        prove every seen: [Point] {
          if (old self).has_read(seen) and ascends(seen + points) { @has_read(seen + points) }
        } by {
          skipping_later(self, self, seen + points[..at], points[at..])
        }

        return
      }
      :straddles => panic("a single point can't straddle buckets")
    }

    prove every seen: [Point] {
      if (old self).has_read(seen) and ascends(seen + points) { @has_read(seen + points[..at + 1]) }
    } by {
      placing(before, self, Summary.of_point(point), place, seen + points[..at], [point])
    }
  }
}

fn Scan.add_to_bucket(edit self, bucket: Int, summary: Summary) {
  claim has_added(old self, self, bucket, summary)

  if edit @shares.last() is some(share) and share.bucket == bucket {
    share.summary = share.summary.then(summary)
  } else {
    @shares.push(Share { bucket, summary, previous: @latest })
  }

  @latest = summary.last
}
