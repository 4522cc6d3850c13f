// Every series' raw points, and their summaries by hour and by day. Only this module can write the
// tables, and it rebuilds the summaries above a block whenever the block changes.
import server/store
import ./block { Block }
import ./grid { Grid }
import ./hour_set { HourSet }
import ./points {
  Point, Span, ascending_points_are_few, ascends, end_of_time, has_time, is_first_in, no_time,
  patched,
}
import ./rejection { Rejection }
import ./scan {
  Scan, are_shares_of, finishing, has_read_on, is_last_before, is_run_of, passing_a_run,
  skipping_a_gap, starting,
}
import ./summary { Summary, combine, describe_in_turn, describes, summarize }
import ./undo { Mark, Trim, UndoLog, spare }

part planning, reading, proofs/history, proofs/planning

const hour = 3600
const day = 24 * hour

pub type SeriesId = Int

// A series, and the start of an hour or a day.
pub type Key = (SeriesId, Int)

// An hour or a day with no points has no row in any table.
pub type History {
  blocks: store.Table<Key, Block, store.OnDisk> = store.Table(),
  hours: store.Table<Key, Summary, store.OnDisk> = store.Table(),
  days: store.Table<Key, Summary, store.OnDisk> = store.Table(),
  pub readonly log: UndoLog = UndoLog(),
}

pub History is store.Tables

pub fn History.new() -> History { History {} }

fn start_of(period: Int, time: Int) -> Int { time - time % period }

fn History.raw_points(self, key: Key) -> List<Point> {
  claim result == points_in_hour(@blocks, key)

  block = @blocks.get(key) else return []
  block.unpack()
}

// ## What the tables mean

type Blocks = store.Table<Key, Block, store.OnDisk>

// Every block is in order and in its own hour, and the summaries are just those of the raw points.
pub spec fn History.is_valid(self) -> Bool {
  @log.is_sound()
    and @has_right_hours()
    and every key: Key { summarizes(@days.row(key), points_in_day(@blocks, key)) }
}

// All of a series' raw points.
pub spec fn History.points_of(self, series: SeriesId) -> [Point] {
  opaque

  points_before(@blocks, series, end_of_time)
}

// Whether the series has this point.
pub spec fn History.holds(self, series: SeriesId, point: Point) -> Bool {
  is_stored(@blocks, series, point)
}

// So the claims on writing, which use `holds`, are about the points that a scan reads.
pub proof fn held_points_are_listed(history: History, series: SeriesId) {
  require history.is_valid(), Int.min_value() <= series <= Int.max_value()
  claim ascends(history.points_of(series))
  claim every point: Point {
    history.points_of(series).has(point) == history.holds(series, point)
  } by {
    joining_keeps_points(history.blocks, (series, 0), end_of_time, point)
  }

  joined_hours_ascend(history.blocks, (series, 0), end_of_time)
}

// Whether the series had this point at `mark`, going by the log.
spec fn History.held_at(self, series: SeriesId, point: Point, mark: Mark) -> Bool {
  @log.recall((series, point.time - point.time % hour), point, mark) else @holds(series, point)
}

// The log takes the series' points before `end` back to just what they were in `earlier`, or else
// says that it doesn't go back that far.
pub spec fn History.recalls(self, earlier: History, series: SeriesId, end: Int) -> Bool {
  opaque

  mark = earlier.log.mark
  @is_valid()
    and mark <= @log.mark
    and (mark < @log.oldest_mark or every point: Point {
      if point.time < end {
        @held_at(series, point, mark) == earlier.holds(series, point)
      }
    })
}

pub proof fn a_history_recalls_itself(history: History, series: SeriesId, end: Int) {
  require history.is_valid()
  claim history.recalls(history, series, end)
}

// Each mark up to `before`'s still stands for the same points.
pub spec fn keeps_the_past(before: History, after: History) -> Bool {
  after.log.is_sound()
    and after.log.mark >= before.log.mark
    and after.log.oldest_mark == before.log.oldest_mark
    and every series: SeriesId, point: Point, mark: Mark {
      if mark <= before.log.mark {
        after.held_at(series, point, mark) == before.held_at(series, point, mark)
      }
    }
}

spec fn is_stored(blocks: Blocks, series: SeriesId, point: Point) -> Bool {
  Int.min_value() <= series <= Int.max_value()
    and points_in_hour(blocks, (series, point.time - point.time % hour)).has(point)
}

spec fn History.has_right_hours(self) -> Bool {
  are_sound(@blocks)
    and every key: Key { summarizes(@hours.row(key), points_in_hour(@blocks, key)) }
}

spec fn are_sound(blocks: Blocks) -> Bool {
  every key: Key {
    if blocks.row(key) is some(block) {
      block.points().size > 0 and fit_hour(block.points(), key.1)
    }
  }
}

pub spec fn fit_hour(points: [Point], start: Int) -> Bool {
  0 <= start < end_of_time
    and start % hour == 0
    and ascends(points)
    and every point in points { start <= point.time < start + hour }
}

spec fn summarizes(row: Summary?, points: [Point]) -> Bool {
  opaque

  claim if result { (row is none) == (points.size == 0) }

  if row is some(summary) { describes(summary, points) } else { points.size == 0 }
}

spec fn points_in_hour(blocks: Blocks, key: Key) -> [Point] {
  if blocks.row(key) is some(block) { block.points() } else { [] }
}

spec fn points_in_day(blocks: Blocks, key: Key) -> [Point] {
  if key.1 % day == 0 { points_in_hours(blocks, key, key.1 + day) } else { [] }
}

spec fn points_before(blocks: Blocks, series: SeriesId, end: Int) -> [Point] {
  if not Int.min_value() <= series <= Int.max_value() { return [] }
  points_in_hours(blocks, (series, 0), end)
}

// A series' blocks, joined, from the hour `first` up to the one that starts at `end`.
spec fn points_in_hours(blocks: Blocks, first: Key, end: Int) -> [Point] {
  decreases end - first.1

  if first.1 < 0 or end < first.1 + hour or end > end_of_time { return [] }
  points_in_hours(blocks, first, end - hour) + points_in_hour(blocks, (first.0, end - hour))
}

// ## Writing

// Removes a series' points in `cleared`, and then writes `points`, which are in order of time.
pub data Patch { series: SeriesId, cleared: Span = no_time, points: [Point] }

// Whether the patch clears or writes this time in this series.
pub spec fn Patch.covers(self, series: SeriesId, time: Int) -> Bool {
  @series == series and (@cleared.start <= time < @cleared.end or has_time(@points, time))
}

// The last patch that covers a time says what's there. If none does, it's left as it was.
pub spec fn are_applied(patches: [Patch], before: History, after: History) -> Bool {
  every series: SeriesId, point: Point {
    after.holds(series, point)
      == if patches.last_where(patch => patch.covers(series, point.time)) is some(last) {
        last.points.has(point)
      } else {
        before.holds(series, point)
      }
  }
}

// How many summaries a write had to rebuild or remove.
pub data Rebuilt { hours: Int, days: Int }

// How much one write may do, since other writers wait for it. Each hour that it touches counts
// once, with the most points that any patch leaves there.
pub data Budget { hours: Size = 50_000, points: Int = 4_000_000 }

// Applies the patches in order. If this fails, discard the History.
pub fn History.apply(edit self, patches: [Patch], allowed: Budget = Budget {}) -> Rebuilt {
  proved require every patch in patches { ascends(patch.points) }
  claim if succeeds and (old self).is_valid() { @is_valid() }
  claim if succeeds and (old self).is_valid() { are_applied(patches, old self, self) }
  claim if succeeds and (old self).is_valid() { keeps_the_past(old self, self) }

  var changed_hours = Set<Key>(), point_count = 0
  plan = @plan(patches, allowed.hours)
  for key, steps in plan {
    invariant if (old self).is_valid() { are_sound(@blocks) and keeps_the_past(old self, self) }
    invariant differ_only_in(@blocks, old @blocks, changed_hours)
    invariant every other: Key {
      if plan.has(other) and not _rest.has(other) {
        if (old self).is_valid() {
          are_left_by(
            points_in_hour(@blocks, other),
            plan[other],
            patches,
            other,
            points_in_hour(old @blocks, other),
          )
        }
      } else {
        identical(@blocks.row(other), (old @blocks).row(other))
      }
    }

    before = @raw_points(key)
    outcome = patch_hour(before, key, patches, steps)
    point_count += outcome.most_points
    if point_count > allowed.points { fail Rejection.large }

    if outcome.has_changed { changed_hours.add(key) }
    if outcome.points != before { @replace_block(key, before, outcome.points) }
  }

  @rebuild(changed_hours, proof_only(old self))
}

// What some patches make of an hour.
data Outcome {
  points: List<Point>,
  most_points: Int = 0,       // that any of the patches left
  has_changed: Bool = false,  // even if a later patch changed it back
}

// Applies the patches at these positions to an hour's points.
fn patch_hour(before: [Point], key: Key, patches: [Patch], steps: [Int]) -> Outcome {
  spec is_ready = fit_hour(before, key.1)
    and every patch in patches { ascends(patch.points) }
    and every step in steps { 0 <= step < patches.size and patches[step].series == key.0 }

  claim result.has_changed or result.points == before
  claim if is_ready {
    fit_hour(result.points, key.1) and are_left_by(result.points, steps, patches, key, before)
  }

  var outcome = Outcome { points: before }
  for at, step in steps {
    invariant if is_ready {
      fit_hour(outcome.points, key.1)
        and are_left_by(outcome.points, steps[..at], patches, key, before)
    }

    points = patched(outcome.points, patches[step].cleared, patches[step].points_in(key.1))
    outcome = Outcome {
      most_points: max(outcome.most_points, points.size),
      has_changed: outcome.has_changed or points != outcome.points,
      points,
    }
  }

  outcome
}

fn History.replace_block(edit self, key: Key, before: [Point], after: [Point]) {
  proved require before == points_in_hour(@blocks, key)
  claim every other: Key {
    other == key or identical(@blocks.row(other), (old @blocks).row(other))
  }

  claim points_in_hour(@blocks, key) == after and (@blocks.row(key) is none) == after.is_empty()
  claim if (old @log).is_sound() and fit_hour(before, key.1) and ascends(after) {
    keeps_the_past(old self, self)
  }

  if after.is_empty() {
    removed = @remove_block(key, before)
    @log.record_removal(key, removed)
  } else {
    @log.record_change(key, before, after)
    @blocks.put(key, Block.of(after))
  }
}

// Returns the store's own copy of the block, which it holds until the change ends. Another copy
// would double the memory that a large removal takes.
fn History.remove_block(edit self, key: Key, points: [Point]) -> Frozen<Block> {
  claim every other: Key {
    other == key or identical(@blocks.row(other), (old @blocks).row(other))
  }

  claim @blocks.row(key) is none

  rows = @blocks.remove_range(:exactly(key))
  if rows.size != 1 or rows[0].1.unpack() != points {
    panic("the block isn't the one that was read")
  }

  rows[0].1
}

// Rebuilds the summaries above the blocks that have changed since `earlier`.
fn History.rebuild(edit self, changed_hours: Set<Key>, earlier: ProofOnly<History>) -> Rebuilt {
  spec was_valid = earlier.is_valid() and are_sound(old @blocks) and (old @log).is_sound()

  proved require identical(@hours, earlier.hours) and identical(@days, earlier.days)
  proved require differ_only_in(@blocks, earlier.blocks, changed_hours)
  claim if was_valid { @is_valid() }

  changed_days = Set.of(changed_hours.map(((series, start)) => (series, start_of(day, start))))
  prove every key in changed_hours { changed_days.has((key.0, start_of(day, key.1))) }
  prove every key in changed_days { key.1 % day == 0 }
  for key in changed_hours {
    invariant if was_valid {
      every other: Key {
        _rest.has(other) or summarizes(@hours.row(other), points_in_hour(@blocks, other))
      }
    }

    @rebuild_hour(key)
  }

  // No other day's summary has gone out of date.
  prove every key: Key {
    if not changed_days.has(key) {
      points_in_day(@blocks, key) == points_in_day(earlier.blocks, key)
    }
  } by {
    if key.1 % day == 0 {
      unchanged_hours_join_alike(@blocks, earlier.blocks, key, key.1 + day)
    }
  }

  for key in changed_days {
    invariant if was_valid {
      every other: Key {
        _rest.has(other) or summarizes(@days.row(other), points_in_day(@blocks, other))
      }
    }

    @rebuild_day(key)
  }

  Rebuilt { hours: changed_hours.size, days: changed_days.size }
}

fn History.rebuild_hour(edit self, key: Key) {
  claim @hours.differs_only_at(old @hours, key)
  claim summarizes(@hours.row(key), points_in_hour(@blocks, key))

  match summarize(@raw_points(key)) {
    some(summary) => @hours.put(key, summary)
    none => @hours.remove(key)
  }
}

fn History.rebuild_day(edit self, key: Key) {
  spec hours_are_right = (old self).has_right_hours()

  claim @days.differs_only_at(old @days, key)
  claim if hours_are_right and key.1 % day == 0 {
    summarizes(@days.row(key), points_in_day(@blocks, key))
  }

  rows = @hours.all().from(key).before((key.0, key.1 + day)).to_list()
  prove are_rows_from(rows, @hours, key, key.1 + day)
  prove if hours_are_right and key.1 % day == 0 {
    describe_in_turn(rows.map(row => row.1), points_in_day(@blocks, key))
      and points_in_day(@blocks, key).size <= end_of_time
  } by {
    if 0 <= key.1 < end_of_time { hours_describe_in_turn(self, rows, key, key.1 + day) }
    joined_hours_ascend(@blocks, key, key.1 + day)
  }

  match combine(rows.map(row => row.1)) {
    some(summary) => @days.put(key, summary)
    none => @days.remove(key)
  }
}

pub fn History.trim_log(edit self, trims: [Trim]) {
  claim if (old self).is_valid() { @is_valid() }
  claim every earlier: History, series: SeriesId, end: Int {
    if (old self).recalls(earlier, series, end) and spare(trims, series, earlier.log.mark, end) {
      @recalls(earlier, series, end)
    }
  }

  @log.trim(trims)
}

pub fn History.abandon_log(edit self, mark: Mark) {
  claim if (old self).is_valid() { @is_valid() }
  claim every earlier: History, series: SeriesId, end: Int {
    if (old self).recalls(earlier, series, end) { @recalls(earlier, series, end) }
  }

  @log.abandon(mark)
}

// ## Reading

pub fn History.has_points(self, series: SeriesId) -> Bool {
  claim if @is_valid() and not result {
    every point: Point { not @holds(series, point) }
  }

  prove every point: Point {
    if @is_valid() and @holds(series, point) {
      @days.row((series, point.time - point.time % day)) is not none
    }
  } by {
    start = point.time - point.time % day
    joining_keeps_points(@blocks, (series, start), start + day, point)
  }

  not @days.all().under(series).limit(1).keys().is_empty()
}
