// A transaction that replaces stretches of history. It's staged in memory until it's committed.
import ./labels { Series }
import ./points { Point, Span }
import ./rejection { Rejection }
import ./state { Edit }

const max_stretches = 10_000
const max_points = 1_000_000

pub type Backfill {
  pub readonly edits: List<Edit> = [],
  pub readonly is_spoiled: Bool = false,
  point_count: Int = 0,
}
  // A backfill never writes outside the stretches that it replaces.
  claim every stretch in @edits {
    every point in stretch.points { stretch.cleared.has(point.time) }
  }

  // Once it's spoiled, it stays so.
  claim every method {
    if old @is_spoiled { @is_spoiled }
  }

pub fn Backfill.new() -> Backfill { Backfill {} }

// Begins a stretch. It's left empty unless points are added.
pub fn Backfill.replace(edit self, series: Series, span: Span) {
  if @edits.size >= max_stretches { fail Rejection.large }
  @edits.push(Edit { series, cleared: span, points: [] })
}

// Adds ascending points to the latest stretch.
pub fn Backfill.add(edit self, points: [Point]) {
  edit stretch = @edits.last() else fail Rejection.stretch
  if not points.all(point => stretch.cleared.has(point.time)) { fail Rejection.stretch }
  if stretch.points.last() is some(last)
      and points.first() is some(next)
      and next.time <= last.time {
    fail Rejection.order
  }

  if points.size > max_points - @point_count { fail Rejection.large }
  stretch.points.extend(points)
  @point_count += points.size
}

// Call this when a request is rejected. A client may send COMMIT without waiting for its replies,
// and would otherwise replace good history with only part of what it sent.
pub fn Backfill.spoil(edit self) {
  claim @is_spoiled

  @is_spoiled = true
}

// Returns what to commit.
pub fn Backfill.finish(take self) -> List<Edit> {
  claim fails == old @is_spoiled
  claim if succeeds { result == old @edits }

  if @is_spoiled { fail Rejection.spoiled }
  @edits
}
