// A transaction that replaces stretches of history. It's staged in memory until it's committed.
import ./edits { Edit }
import ./labels { Series }
import ./points { Point, Span, ascends }
import ./rejection { Rejection }

const max_stretches = 10_000
const max_points = 1_000_000

pub type Backfill {
  pub readonly edits: List<Edit> = [],
  pub readonly is_spoiled: Bool = false,
  point_count: Int = 0,
}
  // A backfill never writes outside the stretches that it replaces.
  claim every stretch in @edits {
    every point in stretch.points { stretch.cleared.has(point.time) }
  }

  claim @point_count == @edits.sum(stretch => stretch.points.size)

  // Once it's spoiled, it stays so.
  claim every method {
    if old @is_spoiled { @is_spoiled }
  }

pub fn Backfill.new() -> Backfill {
  claim result.edits.is_empty() and not result.is_spoiled

  Backfill {}
}

// `after` is `before` and then this stretch, with no points.
pub spec fn begins_stretch(before: [Edit], after: [Edit], series: Series, span: Span) -> Bool {
  after.size == before.size + 1
    and after[..before.size] == before
    and after[before.size].series == series
    and after[before.size].cleared == span
    and after[before.size].points.is_empty()
}

// `after` is `before`, with all of these points at the end of its latest stretch.
pub spec fn adds_points(before: [Edit], after: [Edit], points: [Point]) -> Bool {
  latest = before.size - 1
  after.size == before.size
    and latest >= 0
    and after[..latest] == before[..latest]
    and after[latest].series == before[latest].series
    and after[latest].cleared == before[latest].cleared
    and after[latest].points == before[latest].points + points
}

// Begins a stretch. It's left empty unless points are added.
pub fn Backfill.replace(edit self, series: Series, span: Span) {
  claim fails == (old @edits.size >= 10_000)
  claim @is_spoiled == old @is_spoiled
  claim if succeeds {
    begins_stretch(old @edits, @edits, series, span)
  } else {
    @edits == old @edits
  }

  if @edits.size >= max_stretches { fail Rejection.large }
  @edits.push(Edit(series, span))
}

// Adds ascending points to the latest stretch.
pub fn Backfill.add(edit self, points: [Point]) {
  proved require ascends(points)
  claim @is_spoiled == old @is_spoiled
  claim if succeeds { adds_points(old @edits, @edits, points) } else { @edits == old @edits }

  // Points are accepted just if they fit the stretch, follow those before them, and are in the
  // limit.
  claim succeeds
    == ((old @edits).last() is some(latest)
      and points.all(point => latest.cleared.start <= point.time < latest.cleared.end)
      and ascends(latest.points + points)
      and (old @edits).sum(staged => staged.points.size) + points.size <= 1_000_000)

  edit stretch = @edits.last() else fail Rejection.stretch
  if not points.all(point => stretch.cleared.has(point.time)) { fail Rejection.stretch }
  if not stretch.ends_before(points) { fail Rejection.order }
  if points.size > max_points - @point_count { fail Rejection.large }
  stretch.extend(points)
  @point_count += points.size
}

// The most that staging this many more points, or a stretch, could add to its memory, in bytes. A
// list that's full doubles.
pub fn Backfill.most_growth(self, added: Int) -> Int {
  16 * (@point_count + 2 * added) + 128 * @edits.size
}

// Call this when a request is rejected. A client may send COMMIT without waiting for its replies,
// and would otherwise replace good history with only part of what it sent.
pub fn Backfill.spoil(edit self) {
  claim @is_spoiled

  @is_spoiled = true
}

// Returns what to commit.
pub fn Backfill.finish(take self) -> List<Edit> {
  claim fails == old @is_spoiled
  claim if succeeds { result == old @edits }

  if @is_spoiled { fail Rejection.spoiled }
  @edits
}
