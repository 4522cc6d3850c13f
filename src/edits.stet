// What a write or a backfill does to one series.
import ./labels { Series }
import ./points { Point, Span, ascends, no_time }

// Removes a series' points in `cleared`, and then writes `points`.
pub type Edit {
  pub readonly series: Series,
  pub readonly cleared: Span,
  pub readonly points: List<Point>,
}
  // Merging them into the stored points relies on this.
  claim ascends(@points)

pub fn Edit.new(
  take series: Series,
  cleared: Span = no_time,
  take points: List<Point> = [],
) -> Edit {
  proved require ascends(points)
  claim result.series == series and result.cleared == cleared and result.points == points

  Edit { series, cleared, points }
}

// Whether these ascending points all come after the edit's own.
pub fn Edit.ends_before(self, points: [Point]) -> Bool {
  claim if ascends(points) { result == ascends(@points + points) }

  last = @points.last() else return true
  next = points.first() else return true
  last.time < next.time
}

pub fn Edit.extend(edit self, points: [Point]) {
  proved require ascends(@points + points)
  claim @series == old @series and @cleared == old @cleared and @points == old @points + points

  @points.extend(points)
}
