// What recent writes replaced, so that an hour can be read as it was when a cursor opened. It's
// kept in memory and not saved, since no cursor outlives the process.
import server/store
import ./history { Block, Key, SeriesId }
import ./points { Point, Time }

// A moment in the history: how many points had been added, changed or removed by then.
pub type Mark = Int

// Takes back one change to one hour of a series.
data Undo {
  replaced: Frozen<Block>,  // The points that it overwrote or removed.
  added: List<Time>,        // The times that had no point before it.
}

// The series and the hour that were changed, and the mark just before that.
type UndoKey = (SeriesId, Int, Mark)

pub type UndoLog {
  pub readonly mark: Mark = 0,
  pub readonly oldest_mark: Mark = 0,  // Nothing can be rewound further than this.
  undos: store.Table<UndoKey, Undo, store.Unsaved> = store.Table(),
}

pub UndoLog is store.Tables

pub fn UndoLog.new() -> UndoLog { UndoLog {} }

// ## Recording

pub fn UndoLog.record_change(edit self, key: Key, before: [Point], after: [Point]) {
  @record(key, difference(before, after))
}

pub fn UndoLog.record_removal(edit self, key: Key, take removed: Frozen<Block>) {
  @record(key, Undo { replaced: removed, added: [] })
}

fn UndoLog.record(edit self, key: Key, take undo: Undo) {
  require undo.size() > 0

  mark = @mark
  @mark += undo.size()
  @undos.put((key.0, key.1, mark), undo)
}

fn Undo.size(self) -> Int { @replaced.points.size + @added.size }

// Compares two ascending lists.
fn difference(before: [Point], after: [Point]) -> Undo {
  var replaced = List<Point>(), added = List<Time>(), old_at = 0, new_at = 0
  while old_at < before.size or new_at < after.size {
    if new_at == after.size or (old_at < before.size and before[old_at].time < after[new_at].time) {
      replaced.push(before[old_at])
      old_at += 1
    } else if old_at == before.size or after[new_at].time < before[old_at].time {
      added.push(after[new_at].time)
      new_at += 1
    } else {
      if before[old_at] != after[new_at] { replaced.push(before[old_at]) }
      old_at += 1
      new_at += 1
    }
  }

  Undo { replaced: Frozen.of(Block { points: replaced }), added }
}

// ## Reading

// Returns the start of each of a series' hours that has changed since `mark`, in order, from
// `start` up to `end`.
pub fn UndoLog.changed_hours(
  self,
  series: SeriesId,
  start: Int,
  end: Int,
  mark: Mark,
) -> List<Int> {
  if mark == @mark { return [] }

  keys = @undos.all().from((series, start)).before((series, end)).keys()
  var hours = keys.filter(key => key.2 >= mark).map(key => key.1)
  hours.dedup()
  hours
}

// Returns the start of the series' last hour before `end` that has changed since `mark`.
pub fn UndoLog.last_changed_hour(self, series: SeriesId, end: Int, mark: Mark) -> Int? {
  if mark == @mark { return none }

  for row in @undos.all().under(series).before((series, end)).reversed() {
    (_, start, made) = row.key()
    if made >= mark { return start }
  }

  none
}

// Returns the points that an hour had at `mark`, given those that it has now.
pub fn UndoLog.rewind(self, key: Key, now: [Point], mark: Mark) -> List<Point> {
  var points = Map.of(now, point => (Int(point.time), point))
  for undo in reverse @undos.all().under(key).from((key.0, key.1, mark)).values() {
    for time in undo.added { points.swap_remove(time) }
    for point in undo.replaced.points { points[point.time] = point }
  }

  points.keys().sorted().map(time => points[time])
}

// ## Freeing

// A cursor needs its series' points before `end`, as they were at `mark`. Until it has selected its
// series, it may need any.
pub data Need { mark: Mark, end: Time, series: Frozen<Set<SeriesId>>? = none }

fn Need.may_read(self, id: SeriesId) -> Bool {
  series = @series else return true
  series.has(id)
}

// Cuts an undo down to the times before `end`.
pub type Trim { key: UndoKey, end: Time }

pub fn UndoLog.size(self) -> Int { @undos.size() }

fn Undo.size_before(self, end: Int) -> Int {
  @replaced.points.partition_point(point => point.time < end)
    + @added.partition_point(time => time < end)
}

// Returns how often the points that each is known to need have been added, changed or removed.
pub fn UndoLog.count_changes(self, needs: [Need]) -> List<Int> {
  var counts = List.filled(needs.size, 0)
  keys = @undos.all().keys()
  for run in keys.chunks_by(key => key.0) {
    readers =
      List.filled_by(needs.size, at => at).filter(at => needs[at].series?.has(run[0].0) == true)
    if readers.is_empty() { continue }

    for key in run {
      _ = @undos.read(key, undo => {
        for at in readers {
          if needs[at].mark <= key.2 { counts[at] += undo.size_before(needs[at].end) }
        }
      })
    }
  }

  counts
}

// Returns the trims that would leave just what's needed.
pub fn UndoLog.unneeded(self, needs: [Need]) -> List<Trim> {
  var trims = List<Trim>()
  keys = @undos.all().keys()
  for run in keys.chunks_by(key => key.0) {
    readers = needs.filter(need => need.may_read(run[0].0))
    for key in run {
      end = needed_until(readers, key.2)
      if @undos.read(key, undo => undo.size_before(end) < undo.size()) == true {
        trims.push(Trim { key, end })
      }
    }
  }

  trims
}

// Returns the time from which nobody needs to undo a change that was made at `mark`.
fn needed_until(needs: [Need], mark: Mark) -> Time {
  var end: Time = 0
  for need in needs {
    if need.mark <= mark { end = max(end, need.end) }
  }

  end
}

pub fn UndoLog.trim(edit self, trims: [Trim]) {
  for trim in trims {
    kept = @undos.read(trim.key, undo => undo.before(trim.end)) else continue
    if kept.size() == 0 { @undos.remove(trim.key) } else { @undos.put(trim.key, kept) }
  }
}

// Drops what was recorded since `mark`, which leaves no way back from the present.
pub fn UndoLog.abandon(edit self, mark: Mark) {
  for key in @undos.all().keys() {
    if key.2 >= mark { @undos.remove(key) }
  }

  @oldest_mark = @mark
}

fn Undo.before(self, end: Int) -> Undo {
  Undo {
    replaced: Frozen.of(Block { points: @replaced.points.filter(point => point.time < end) }),
    added: @added.filter(time => time < end),
  }
}
