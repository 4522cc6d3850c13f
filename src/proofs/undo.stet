// Why the log recalls the same past as it's added to and trimmed, and why rewinding gives that
// past.
part of undo

// Whether the point was there before the change, or none if that left its time alone.
spec fn Undo.verdict(self, point: Point) -> Bool? {
  if has_time(@points(), point.time) or @added.has(point.time) {
    @points().has(point)
  } else {
    none
  }
}

spec fn UndoLog.verdict(self, key: Key, point: Point, mark: Int) -> Bool? {
  if not Int.min_value() <= mark <= Int.max_value() { return none }
  undo = @undos.row((key.0, key.1, mark)) else return none
  undo.verdict(point)
}

// The earliest verdict, of those from the mark `start` up to `end`.
spec fn UndoLog.first_verdict(self, key: Key, point: Point, start: Int, end: Int) -> Bool? {
  decreases end - start

  if start >= end { return none }
  @verdict(key, point, start) else @first_verdict(key, point, start + 1, end)
}

proof fn same_verdicts(one: UndoLog, other: UndoLog, key: Key, point: Point, start: Int, end: Int) {
  require every mark in start..end {
    one.verdict(key, point, mark) == other.verdict(key, point, mark)
  }

  decreases end - start
  claim one.first_verdict(key, point, start, end) == other.first_verdict(key, point, start, end)

  if start < end { same_verdicts(one, other, key, point, start + 1, end) }
}

proof fn no_verdicts(log: UndoLog, key: Key, point: Point, start: Int, end: Int) {
  require every mark in start..end { log.verdict(key, point, mark) is none }
  decreases end - start
  claim log.first_verdict(key, point, start, end) is none

  if start < end { no_verdicts(log, key, point, start + 1, end) }
}

proof fn splitting_verdicts(log: UndoLog, key: Key, point: Point, start: Int, middle: Int) {
  require start <= middle <= log.mark
  decreases middle - start
  claim log.first_verdict(key, point, start, log.mark)
    == (log.first_verdict(key, point, start, middle)
      else log.first_verdict(key, point, middle, log.mark))

  if start < middle { splitting_verdicts(log, key, point, start + 1, middle) }
}

// ## Recording

// What has been passed in each list is earlier than what's left of the other.
spec fn are_level(one: [Point], one_at: Int, other: [Point], other_at: Int) -> Bool {
  0 <= one_at <= one.size
    and 0 <= other_at <= other.size
    and (other_at == other.size or every i in 0..one_at { one[i].time < other[other_at].time })
    and (one_at == one.size or every i in 0..other_at { other[i].time < one[one_at].time })
}

// What `record` does.
spec fn has_appended(was: UndoLog, now: UndoLog, key: Key, undo: Undo) -> Bool {
  now.is_sound() and now.mark >= was.mark and every other: Key, point: Point, mark: Mark {
    now.recall(other, point, mark)
      == if other == key and mark <= was.mark {
        was.recall(other, point, mark) else undo.verdict(point)
      } else {
        was.recall(other, point, mark)
      }
  }
}

proof fn appending(was: UndoLog, now: UndoLog, key: Key, undo: Undo) {
  require was.is_sound(), fit_hour(undo.points(), key.1), now.mark > was.mark
  require now.oldest_mark == was.oldest_mark
  require now.undos.differs_only_at(was.undos, (key.0, key.1, was.mark))
  require identical(now.undos.row((key.0, key.1, was.mark)), some(undo))
  claim has_appended(was, now, key, undo)

  prove every other: Key, point: Point, mark: Mark {
    now.recall(other, point, mark)
      == if other == key and mark <= was.mark {
        was.recall(other, point, mark) else undo.verdict(point)
      } else {
        was.recall(other, point, mark)
      }
  } by {
    no_verdicts(now, other, point, max(mark, was.mark + 1), now.mark)
    if mark <= was.mark {
      splitting_verdicts(now, other, point, mark, was.mark)
      same_verdicts(now, was, other, point, mark, was.mark)
    }
  }
}

// ## Reading

spec fn UndoLog.has_no_undos(self, key: Key, mark: Int) -> Bool {
  every other: UndoKey {
    if other.0 == key.0 and other.1 == key.1 and other.2 >= mark { @undos.row(other) is none }
  }
}

proof fn unchanged_hour(log: UndoLog, key: Key, point: Point, mark: Int) {
  claim if log.has_no_undos(key, mark) { log.recall(key, point, mark) is none }
}

// Each point is under its own time, which is in the hour that begins at `start`.
spec fn are_filed(points: Map<Int, Point>, start: Int) -> Bool {
  every time, point in points { point.time == time and start <= time < start + 3600 }
}

// `left` has just the hour's undos from before `mark`.
spec fn are_undos_before(left: SpecMap<UndoKey, Undo>, log: UndoLog, key: Key, mark: Int) -> Bool {
  every other: UndoKey {
    left.has(other)
      == (other.0 == key.0
        and other.1 == key.1
        and other.2 < mark
        and log.undos.row(other) is not none)
  }
}

spec fn UndoLog.has_none_between(self, key: Key, start: Int, end: Int) -> Bool {
  every other: UndoKey {
    if other.0 == key.0 and other.1 == key.1 and start <= other.2 < end {
      @undos.row(other) is none
    }
  }
}

proof fn skipping_marks(log: UndoLog, key: Key, start: Int, end: Int) {
  require start <= end, log.has_none_between(key, start, end)
  claim every point: Point { log.recall(key, point, start) == log.recall(key, point, end) } by {
    if end <= log.mark { splitting_verdicts(log, key, point, start, end) }
  }
}

// The undo at `start` is the hour's last before `end`.
proof fn rewinding(log: UndoLog, key: Key, start: Mark, end: Int, undo: Undo) {
  require log.is_sound(), start < end, log.has_none_between(key, start + 1, end)
  require identical(log.undos.row((key.0, key.1, start)), some(undo))
  claim fit_hour(undo.points(), key.1)
  claim every point: Point {
    log.recall(key, point, start) == (undo.verdict(point) else log.recall(key, point, end))
  }
}

// ## Freeing

// The trim is of an undo that's in the log already, and leaves whatever is needed of it.
spec fn UndoLog.is_safe(self, trim: Trim, needs: [Need]) -> Bool {
  @undos.row(trim.key) is not none and every need in needs {
    if need.may_read(trim.key.0) and need.mark <= trim.key.2 { need.end <= trim.end }
  }
}
