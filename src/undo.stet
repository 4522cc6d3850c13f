// What recent writes replaced, so that an hour can be read as it was when a cursor opened. It's
// kept in memory and not saved, since no cursor outlives the process.
import server/store
import ./block { Block }
import ./history { Key, SeriesId, fit_hour }
import ./points { Point, Time, ascends, has_time, in_order, put_points }
import ./series_set { SeriesSet }

part proofs/undo

// A moment in the history: how many points had been added, changed or removed by then.
pub type Mark = Int

// Takes back one change to one hour of a series.
data Undo {
  replaced: Frozen<Block>?,  // The points that it overwrote or removed. Most changes have none.
  added: List<Time>,         // The times that had no point before it.
}

fn Undo.new(replaced: [Point], take added: List<Time>) -> Undo {
  claim result.points() == replaced and result.added == added

  Undo { replaced: if replaced.is_empty() { none } else { Frozen.of(Block.of(replaced)) }, added }
}

spec fn Undo.points(self) -> [Point] {
  if @replaced is some(block) { block.points() } else { [] }
}

// The series and the hour that were changed, and the mark just before that.
type UndoKey = (SeriesId, Int, Mark)

// Finds a series' undos since a mark, without passing those that are kept for older cursors.
data UndoIndexes { by_mark: store.Index<(SeriesId, Mark)> }

UndoIndexes is store.Indexes<UndoKey, Undo> {
  fn add_keys(edit self, key: UndoKey, _undo: Undo) { @by_mark.add((key.0, key.2)) }
}

pub type UndoLog {
  pub readonly mark: Mark = 0,
  pub readonly oldest_mark: Mark = 0,  // Nothing can be rewound further than this.
  undos: store.Table<UndoKey, Undo, store.Unsaved, UndoIndexes> = store.Table(),
}

pub UndoLog is store.Tables

pub fn UndoLog.new() -> UndoLog { UndoLog {} }

// ## What the log means

pub spec fn UndoLog.is_sound(self) -> Bool {
  opaque

  @oldest_mark <= @mark and every key: UndoKey {
    if @undos.row(key) is some(undo) { key.2 < @mark and fit_hour(undo.points(), key.1) }
  }
}

// Whether an hour had this point at `mark`, or none if that time hasn't changed since.
pub spec fn UndoLog.recall(self, key: Key, point: Point, mark: Mark) -> Bool? {
  opaque

  claim if mark >= @mark { result is none }

  @first_verdict(key, point, mark, @mark)
}

// The hour went from `before` to `after`, and the log makes up for that at every earlier mark.
pub spec fn has_recorded(
  was: UndoLog,
  now: UndoLog,
  key: Key,
  before: [Point],
  after: [Point],
) -> Bool {
  now.is_sound() and now.mark >= was.mark and every other: Key, point: Point, mark: Mark {
    if other != key {
      now.recall(other, point, mark) == was.recall(other, point, mark)
    } else if mark <= was.mark {
      (now.recall(key, point, mark) else after.has(point))
        == (was.recall(key, point, mark) else before.has(point))
    } else {
      true
    }
  }
}

// These are starts of hours, in order, and none of the series' others has changed since `mark`.
pub spec fn UndoLog.has_changed_only(self, hours: [Int], series: SeriesId, mark: Mark) -> Bool {
  every i in 0..hours.size {
    every j in i + 1..hours.size { hours[i] < hours[j] }
  }
    and every start in hours { fit_hour([], start) }
    and every key: Key, point: Point {
      if key.0 == series and not hours.has(key.1) { @recall(key, point, mark) is none }
    }
}

// ## Recording

pub fn UndoLog.record_change(edit self, key: Key, before: [Point], after: [Point]) {
  claim if (old self).is_sound() and fit_hour(before, key.1) and ascends(after) {
    has_recorded(old self, self, key, before, after)
  }

  @record(key, difference(before, after))
}

pub fn UndoLog.record_removal(edit self, key: Key, take removed: Frozen<Block>) {
  claim if (old self).is_sound() and fit_hour((old removed).points(), key.1) {
    has_recorded(old self, self, key, (old removed).points(), [])
  }

  @record(key, Undo { replaced: removed, added: [] })
}

fn UndoLog.record(edit self, key: Key, take undo: Undo) {
  require undo.size() > 0
  claim if (old self).is_sound() and fit_hour((old undo).points(), key.1) {
    has_appended(old self, self, key, old undo)
  }

  mark = @mark
  @mark += undo.size()
  @undos.put((key.0, key.1, mark), undo)
  proof if (old self).is_sound() and fit_hour((old undo).points(), key.1) {
    appending(old self, self, key, old undo)
  }
}

fn Undo.size(self) -> Int { (@replaced?.size() else 0) + @added.size }

fn Undo.unpack(self) -> List<Point> {
  claim result == @points()

  block = @replaced else return []
  block.unpack()
}

// Compares two ascending lists.
fn difference(before: [Point], after: [Point]) -> Undo {
  spec are_in_order = ascends(before) and ascends(after)

  claim if are_in_order { ascends(result.points()) }
  claim every point in result.points() { before.has(point) }
  claim if are_in_order {
    every point: Point {
      (result.verdict(point) else after.has(point)) == before.has(point)
    }
  }

  var replaced = List<Point>(), added = List<Time>(), old_at = 0, new_at = 0
  while old_at < before.size or new_at < after.size {
    invariant if are_in_order {
      ascends(replaced) and are_level(before, old_at, after, new_at)
    }

    invariant every point in before[..old_at] { replaced.has(point) or after.has(point) }
    invariant every point in after[..new_at] {
      before.has(point) or added.has(point.time) or has_time(replaced, point.time)
    }

    if new_at == after.size or (old_at < before.size and before[old_at].time < after[new_at].time) {
      replaced.push(before[old_at])
      old_at += 1
    } else if old_at == before.size or after[new_at].time < before[old_at].time {
      added.push(after[new_at].time)
      new_at += 1
    } else {
      if before[old_at] != after[new_at] { replaced.push(before[old_at]) }
      old_at += 1
      new_at += 1
    }
  }

  Undo(replaced, added)
}

// ## Reading

// Returns the start of each of a series' hours that has changed since `mark`, in order.
pub fn UndoLog.changed_hours(self, series: SeriesId, mark: Mark) -> List<Int> {
  claim if @is_sound() { @has_changed_only(result, series, mark) }

  var hours = List<Int>()
  if mark < @mark {
    hours = @keys_since(series, mark).map(key => key.1)
    hours.sort()
    hours.dedup()
  }

  prove every key: Key, point: Point {
    if key.0 == series and not hours.has(key.1) { @recall(key, point, mark) is none }
  } by {
    unchanged_hour(self, key, point, mark)
  }

  hours
}

fn UndoLog.keys_since(self, series: SeriesId, mark: Mark) -> List<UndoKey> {
  claim every key in result { @undos.row(key) is not none }
  claim every key: UndoKey {
    if @undos.row(key) is not none and key.0 == series and key.2 >= mark { result.has(key) }
  }

  @undos.all_by(it => it.by_mark).under(series).from((series, mark)).keys()
}

// Returns the points that an hour had at `mark`, given those that it has now.
pub fn UndoLog.rewind(self, key: Key, now: [Point], mark: Mark) -> List<Point> {
  spec is_ready = @is_sound() and fit_hour(now, key.1)

  claim if is_ready { fit_hour(result, key.1) }
  claim if is_ready {
    every point: Point {
      result.has(point) == (@recall(key, point, mark) else now.has(point))
    }
  }

  var points = Map<Int, Point>()
  put_points(edit points, now)
  spec var reached = max(mark, @mark)  // The points are now those of this mark.
  for row in @undos.all().under(key).reversed() {
    invariant if is_ready { mark <= reached and are_filed(points, key.1) }
    invariant if is_ready { are_undos_before(_rest.rows_left(), self, key, reached) }
    invariant if is_ready {
      every point: Point {
        (points.get(point.time) == point) == (@recall(key, point, reached) else now.has(point))
      }
    }

    made_at = row.key().2
    if made_at < mark { break }
    proof if is_ready { rewinding(self, key, made_at, reached, row.value()) }
    row.value().apply(edit points)
    spec reached = made_at
  }

  proof if is_ready { skipping_marks(self, key, mark, reached) }
  in_order(points)
}

fn Undo.apply(self, edit points: Map<Int, Point>) {
  claim every time, point in points {
    (old points).get(time) == point or (time == point.time and @points().has(point))
  }

  claim if ascends(@points()) {
    every point: Point {
      (points.get(point.time) == point)
        == (@verdict(point) else ((old points).get(point.time) == point))
    }
  }

  for at, time in @added {
    invariant every other: Int {
      points.get(other)
        == if @added[..at].any(gone => gone == other) { none } else { (old points).get(other) }
    }

    points.swap_remove(time)
  }

  put_points(edit points, @unpack())
}

// ## Freeing

// A cursor needs its series' points before `end`, as they were at `mark`. Until it has selected its
// series, it may need any.
pub data Need { mark: Mark, end: Time, series: Frozen<SeriesSet>? = none }

pub fn Need.may_read(self, id: SeriesId) -> Bool {
  series = @series else return true
  series.has(id)
}

// Roughly how many bytes it takes.
pub fn Need.weight(self) -> Int { 8 * (@series?.size() else 0) }

// Cuts an undo down to the times before `end`.
pub type Trim { key: UndoKey, end: Time }

// No trim takes away an undo of this series since `mark`, at a time before `end`.
pub spec fn spare(trims: [Trim], series: SeriesId, mark: Mark, end: Int) -> Bool {
  every trim in trims {
    if trim.key.0 == series and trim.key.2 >= mark { trim.end >= end }
  }
}

pub fn UndoLog.size(self) -> Int { @undos.size() }

// Roughly how many bytes it takes.
pub fn UndoLog.weight(self) -> Int {
  var bytes = 0
  for row in @undos.all() { bytes += 128 + 8 * row.value().size() }
  bytes
}

fn Undo.size_before(self, end: Int) -> Int {
  (@replaced?.size_before(end) else 0) + @added.partition_point(time => time < end)
}

// Returns how often the points that each is known to need have been added, changed or removed.
pub fn UndoLog.count_changes(self, needs: [Need]) -> List<Int> {
  var counts = List.filled(needs.size, 0)
  var series: SeriesId? = none, readers = List<Int>()
  for row in @undos.all() {
    key = row.key()
    if series != key.0 {
      series = key.0
      readers =
        List.filled_by(needs.size, at => at).filter(at => needs[at].series?.has(key.0) == true)
    }

    if readers.is_empty() { continue }

    undo = row.value()
    for at in readers {
      if needs[at].mark <= key.2 { counts[at] += undo.size_before(needs[at].end) }
    }
  }

  counts
}

// Returns the trims that would leave just what's needed, in order. It gives at most `limit`, and
// goes on from an earlier call's `last`.
pub fn UndoLog.unneeded(self, needs: [Need], limit: Int, last: Trim? = none) -> List<Trim> {
  claim every need in needs {
    every series: SeriesId {
      if need.may_read(series) { spare(result, series, need.mark, need.end) }
    }
  }

  // Nor do they take anything from a cursor that opens later.
  claim every series: SeriesId, mark: Mark, end: Int {
    if @is_sound() and mark >= @mark { spare(result, series, mark, end) }
  }

  var trims = List<Trim>(), series: SeriesId? = none, readers = List<Need>()
  for row in @undos.all().after(last?.key else (Int.min_value(), 0, 0)) {
    invariant every trim in trims { @is_safe(trim, needs) }
    invariant if series is some(id) { readers == needs.filter(need => need.may_read(id)) }

    if trims.size >= limit { break }

    key = row.key()
    if series != key.0 {
      series = key.0
      readers = needs.filter(need => need.may_read(key.0))
    }

    (undo, end) = (row.value(), needed_until(readers, key.2))
    if undo.size_before(end) < undo.size() { trims.push(Trim { key, end }) }
  }

  trims
}

// Returns the time from which nobody needs to undo a change that was made at `mark`.
fn needed_until(needs: [Need], mark: Mark) -> Time {
  claim every need in needs {
    if need.mark <= mark { need.end <= result }
  }

  var end: Time = 0
  for need in needs {
    if need.mark <= mark { end = max(end, need.end) }
  }

  end
}

pub fn UndoLog.trim(edit self, trims: [Trim]) {
  claim if (old self).is_sound() { @is_sound() }
  claim every key: Key, point: Point, mark: Mark {
    if spare(trims, key.0, mark, point.time + 1) {
      @recall(key, point, mark) == (old self).recall(key, point, mark)
    }
  }

  for trim in trims {
    // Each undo still says the same of the times that are spared.
    invariant every key: Key, point: Point, mark: Mark {
      if spare(trims, key.0, mark, point.time + 1) {
        @verdict(key, point, mark) == (old self).verdict(key, point, mark)
      }
    }

    kept = @undos.read(trim.key, undo => undo.before(trim.end)) else continue
    if kept.size() == 0 { @undos.remove(trim.key) } else { @undos.put(trim.key, kept) }
  }
}

// Drops what was recorded since `mark`, which leaves no way back from the present.
pub fn UndoLog.abandon(edit self, mark: Mark) {
  claim if (old self).is_sound() { @is_sound() }
  claim @oldest_mark == @mark == old @mark

  var recorded = List<UndoKey>()
  for row in @undos.all() {
    if row.key().2 >= mark { recorded.push(row.key()) }
  }

  for key in recorded { @undos.remove(key) }
  @oldest_mark = @mark
}

fn Undo.before(self, end: Int) -> Undo {
  claim every point: Point {
    if point.time < end { result.verdict(point) == @verdict(point) }
  }

  claim every start: Int {
    if fit_hour(@points(), start) { fit_hour(result.points(), start) }
  }

  Undo(@unpack().filter(point => point.time < end), @added.filter(time => time < end))
}
