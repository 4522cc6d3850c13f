// Finds a series' next point after a page, which is the far end of a gap that BRIDGE may hold.
import ./history { Past, SeriesId }
import ./points { Point, Span, Time, end_of_time }
import ./rejection { Rejection }
import ./storage

// Each series' first point from `end` on, where a cursor's range ends. They're read as it opens, so
// that nothing has to be kept for it from later writes there, and none of those can end it.
pub type Lookahead { pub readonly end: Time, beyond: Map<SeriesId, Point> }

pub fn Lookahead.new(snapshot: Past, members: [SeriesId], end: Time) -> Lookahead {
  var beyond = Map<SeriesId, Point>()
  for series in members {
    if read_first(snapshot, series, Span { start: end, end: end_of_time }) is some(point) {
      beyond[series] = point
    }
  }

  Lookahead { end, beyond }
}

// Returns the series' first point from `start` on, which can't be after the range's end.
pub fn Lookahead.next(self, snapshot: Past, series: SeriesId, start: Time) -> Point? {
  if start < @end and read_first(snapshot, series, Span { start, end: @end }) is some(point) {
    return point
  }

  @beyond.get(series)
}

// Like `read_series`, this reads through the latest state, and again if that's dropped meanwhile.
fn read_first(snapshot: Past, series: SeriesId, span: Span) -> Point? {
  mark = snapshot.mark
  loop {
    latest = storage.Latest.state()
    if mark < latest.history.log.oldest_mark { fail Rejection.cursor }

    return storage.read(
      latest,
      state => state.history.first_point_in(series, span, mark),
    ) catch reason {
      if storage.has_dropped(latest) { continue }
      fail reason
    }
  }
}
