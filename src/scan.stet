// Sorts one series' summaries and points into a grid's buckets, as they're read in order of time.
import ./grid { Grid }
import ./points { Point }
import ./summary { Summary }

// A series' points in one bucket. `previous` is its last point before them, however long ago.
pub data Share { bucket: Int, summary: Summary, previous: Point? }

// How many stored summaries went into an answer, and how many raw points were read for it.
pub data Effort { summaries: Int = 0, points: Int = 0 }

pub type Scan {
  pub readonly grid: Grid,
  // One for each bucket in which the series has points.
  pub readonly shares: List<Share> = [],
  pub readonly effort: Effort = Effort {},
  latest: Point?,
}

// `latest` is the last point before all of those that the scan will be given.
pub fn Scan.new(grid: Grid, latest: Point?) -> Scan { Scan { grid, latest } }

// Returns false, and adds nothing, if the summary straddles buckets. Its parts then have to be
// added in its place.
pub fn Scan.add_summary(edit self, summary: Summary) -> Bool {
  claim if not result { identical(self, old self) }

  match @grid.place(summary.first.time, summary.last.time) {
    :before => @latest = summary.last
    :inside(bucket) => {
      @add_to_bucket(bucket, summary)
      @effort.summaries += 1
    }
    :after => {}
    :straddles => return false
  }

  true
}

pub fn Scan.add_points(edit self, points: [Point]) {
  @effort.points += points.size
  for point in points {
    match @grid.place(point.time, point.time) {
      :before => @latest = point
      :inside(bucket) => @add_to_bucket(bucket, Summary.of_point(point))
      :after => return
      :straddles => panic("a single point can't straddle buckets")
    }
  }
}

fn Scan.add_to_bucket(edit self, bucket: Int, summary: Summary) {
  if edit @shares.last() is some(share) and share.bucket == bucket {
    share.summary = share.summary.then(summary)
  } else {
    @shares.push(Share { bucket, summary, previous: @latest })
  }

  @latest = summary.last
}
