// Finds a series' next point after a page, which is the far end of a gap that BRIDGE may hold.
import ./buckets { were_kept }
import ./history { History, Past, SeriesId }
import ./points { Point, Span, Time, end_of_time, is_first_in }
import ./storage

// Each series' first point from `end` on, where a cursor's range ends. They're read as it opens, so
// that nothing has to be kept for it from later writes there, and none of those can end it.
pub type Lookahead { pub readonly end: Time, beyond: Map<SeriesId, Point> }

// It's right for these series.
pub spec fn Lookahead.knows(self, history: History, members: [SeriesId]) -> Bool {
  every series in members {
    is_first_in(@beyond.get(series), history.points_of(series), @end, end_of_time)
  }
}

pub fn Lookahead.new(snapshot: Past, members: [SeriesId], end: Time) -> Lookahead {
  spec history = snapshot.history

  claim if succeeds { result.end == end }
  claim if succeeds and were_kept(history, members, end_of_time) { result.knows(history, members) }

  var beyond = Map<SeriesId, Point>()
  for at, series in members {
    invariant if were_kept(history, members, end_of_time) {
      every other: SeriesId {
        if beyond.has(other) or members[..at].has(other) {
          is_first_in(beyond.get(other), history.points_of(other), end, end_of_time)
        }
      }
    }

    if read_first(snapshot, series, Span { start: end, end: end_of_time }) is some(point) {
      beyond[series] = point
    }
  }

  Lookahead { end, beyond }
}

// Returns the series' first point from `start` on, which can't be after the range's end.
pub fn Lookahead.next(self, snapshot: Past, series: SeriesId, start: Time) -> Point? {
  spec history = snapshot.history

  claim if succeeds
      and start <= @end
      and @knows(history, [series])
      and were_kept(history, [series], @end) {
    is_first_in(result, history.points_of(series), start, end_of_time)
  }

  if start < @end and read_first(snapshot, series, Span { start, end: @end }) is some(point) {
    return point
  }

  @beyond.get(series)
}

fn read_first(snapshot: Past, series: SeriesId, span: Span) -> Point? {
  claim if succeeds and were_kept(snapshot.history, [series], span.end) {
    is_first_in(result, snapshot.history.points_of(series), span.start, span.end)
  }

  storage.read_snapshot(snapshot, history => {
    first = history.first_point_in(series, span, snapshot)
    prove if history.can_rewind(snapshot, series, span.end) {
      is_first_in(first, snapshot.history.points_of(series), span.start, span.end)
    }

    first
  })
}
