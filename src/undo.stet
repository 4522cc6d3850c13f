// What recent writes replaced, so that an hour can be read as it was when a cursor opened. It's
// kept in memory and not saved, since no cursor outlives the process.
import server/store
import ./history { Block, Key, SeriesId }
import ./points { Point, Time }

// A moment in the history: how many points had been added, changed or removed by then.
pub type Mark = Int

// Takes back one change to one hour of a series.
data Undo {
  replaced: Frozen<Block>,  // The points that it overwrote or removed.
  added: List<Time>,        // The times that had no point before it.
}

// The series and the hour that were changed, and the mark just before that.
type UndoKey = (SeriesId, Int, Mark)

pub type UndoLog {
  pub readonly mark: Mark = 0,
  undos: store.Table<UndoKey, Undo, store.Unsaved> = store.Table(),
}

pub UndoLog is store.Tables

pub fn UndoLog.new() -> UndoLog { UndoLog {} }

// ## Recording

pub fn UndoLog.record_change(edit self, key: Key, before: [Point], after: [Point]) {
  @record(key, difference(before, after))
}

pub fn UndoLog.record_removal(edit self, key: Key, take removed: Frozen<Block>) {
  @record(key, Undo { replaced: removed, added: [] })
}

fn UndoLog.record(edit self, key: Key, take undo: Undo) {
  require undo.size() > 0

  mark = @mark
  @mark += undo.size()
  @undos.put((key.0, key.1, mark), undo)
}

fn Undo.size(self) -> Int { @replaced.points.size + @added.size }

// Compares two ascending lists.
fn difference(before: [Point], after: [Point]) -> Undo {
  var replaced = List<Point>(), added = List<Time>(), old_at = 0, new_at = 0
  while old_at < before.size or new_at < after.size {
    if new_at == after.size or (old_at < before.size and before[old_at].time < after[new_at].time) {
      replaced.push(before[old_at])
      old_at += 1
    } else if old_at == before.size or after[new_at].time < before[old_at].time {
      added.push(after[new_at].time)
      new_at += 1
    } else {
      if before[old_at] != after[new_at] { replaced.push(before[old_at]) }
      old_at += 1
      new_at += 1
    }
  }

  Undo { replaced: Frozen.of(Block { points: replaced }), added }
}

// ## Reading

// Returns the start of each of a series' hours that has changed since `mark`, in order, from
// `start` up to `end`.
pub fn UndoLog.changed_hours(
  self,
  series: SeriesId,
  start: Int,
  end: Int,
  mark: Mark,
) -> List<Int> {
  if mark == @mark { return [] }

  keys = @undos.all().from((series, start)).before((series, end)).keys()
  var hours = keys.filter(key => key.2 >= mark).map(key => key.1)
  hours.dedup()
  hours
}

// Returns the start of the series' last hour before `end` that has changed since `mark`.
pub fn UndoLog.last_changed_hour(self, series: SeriesId, end: Int, mark: Mark) -> Int? {
  if mark == @mark { return none }

  for row in @undos.all().under(series).before((series, end)).reversed() {
    (_, start, made) = row.key()
    if made >= mark { return start }
  }

  none
}

// Returns the points that an hour had at `mark`, given those that it has now.
pub fn UndoLog.rewind(self, key: Key, now: [Point], mark: Mark) -> List<Point> {
  var points = Map.of(now, point => (Int(point.time), point))
  for undo in reverse @undos.all().under(key).from((key.0, key.1, mark)).values() {
    for time in undo.added { points.swap_remove(time) }
    for point in undo.replaced.points { points[point.time] = point }
  }

  points.keys().sorted().map(time => points[time])
}
