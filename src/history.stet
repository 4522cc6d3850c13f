// Every series' raw points, and their summaries by hour and by day. Only this module can write the
// tables, and it rebuilds the summaries above a block whenever the block changes.
import server/store
import ./grid { Grid }
import ./points { Point, Span, no_time, patched }
import ./rejection { Rejection }
import ./scan { Scan }
import ./summary { Summary, combine, summarize }

const hour = 3600
const day = 24 * hour

pub type SeriesId = Int

// A series, and the start of an hour or a day.
type Key = (SeriesId, Int)

// One hour of a series' raw points, in order of time.
data Block { points: List<Point> }

// An hour or a day with no points has no row in any table.
pub type History {
  blocks: store.Table<Key, Block, store.OnDisk> = store.Table(),
  hours: store.Table<Key, Summary, store.OnDisk> = store.Table(),
  days: store.Table<Key, Summary, store.OnDisk> = store.Table(),
}

pub History is store.Tables

pub fn History.new() -> History { History {} }

fn start_of(period: Int, time: Int) -> Int { time - time % period }

fn History.raw_points(self, key: Key) -> List<Point> {
  block = @blocks.get(key) else return []
  block.points
}

fn History.hours_of_day(self, key: Key) -> store.Iter<Key, Summary, store.OnDisk> {
  (series, start) = key
  @hours.all().from(key).before((series, start + day))
}

// ## Writing

// Removes a series' points in `cleared`, and then writes `points`, which are in order of time.
pub data Patch { series: SeriesId, cleared: Span = no_time, points: [Point] }

// How many summaries a write had to rebuild or remove.
pub data Rebuilt { hours: Int, days: Int }

// How much one write may do, since other writers wait for it. `points` counts all that are left in
// the hours that it touches.
pub data Budget { hours: Int = 50_000, points: Int = 4_000_000 }

fn Budget.spend_on_block(edit self, point_count: Int) {
  if @hours == 0 or point_count > @points { fail Rejection.large }
  @hours -= 1
  @points -= point_count
}

// Applies the patches in order. If this fails, discard the History.
pub fn History.apply(edit self, patches: [Patch], allowed: Budget = Budget {}) -> Rebuilt {
  var changed_hours = Set<Key>(), budget = allowed
  for patch in patches {
    for start, added in @touched_hours(patch, budget.hours) {
      key = (patch.series, start)
      before = @raw_points(key)
      after = patched(before, patch.cleared, added)
      budget.spend_on_block(after.size)
      if after == before { continue }

      changed_hours.add(key)
      if after.is_empty() { @blocks.remove(key) } else { @blocks.put(key, Block { points: after }) }
    }
  }

  changed_days = Set.of(changed_hours.map(((series, start)) => (series, start_of(day, start))))
  for key in changed_hours { @rebuild_hour(key) }
  for key in changed_days { @rebuild_day(key) }
  Rebuilt { hours: changed_hours.size, days: changed_days.size }
}

// Returns the start of each hour that a patch may change, with the points that it adds there. If
// there are more than `limit` hours, it returns more than `limit`, but maybe not all.
fn History.touched_hours(self, patch: Patch, limit: Int) -> Map<Int, List<Point>> {
  var touched = Map<Int, List<Point>>()
  if patch.cleared.start < patch.cleared.end {
    first = (patch.series, start_of(hour, patch.cleared.start))
    stored = @blocks.all().from(first).before((patch.series, patch.cleared.end))
    for (_, start) in stored.limit(limit + 1).keys() { touched[start] = [] }
  }

  for run in patch.points.chunks_by(point => start_of(hour, point.time)) {
    touched[start_of(hour, run[0].time)] = run
  }

  touched
}

fn History.rebuild_hour(edit self, key: Key) {
  match summarize(@raw_points(key)) {
    some(summary) => @hours.put(key, summary)
    none => @hours.remove(key)
  }
}

fn History.rebuild_day(edit self, key: Key) {
  match combine(@hours_of_day(key).values()) {
    some(summary) => @days.put(key, summary)
    none => @days.remove(key)
  }
}

// ## Reading

pub fn History.has_points(self, series: SeriesId) -> Bool {
  not @days.all().under(series).limit(1).keys().is_empty()
}

// Uses each day's summary if its points all fall in one bucket, or else does the same for each of
// its hours. Raw points are only read for an hour that a bucket's edge runs through.
pub fn History.scan(self, series: SeriesId, grid: Grid) -> Scan {
  first_day = (series, start_of(day, grid.range.start))
  var scan = Scan(grid, @last_point_before(first_day))
  for day_row in @days.all().from(first_day).before((series, grid.range.end)) {
    if scan.add_summary(day_row.value()) { continue }

    for hour_row in @hours_of_day(day_row.key()) {
      if not scan.add_summary(hour_row.value()) { scan.add_points(@raw_points(hour_row.key())) }
    }
  }

  scan
}

fn History.last_point_before(self, day_key: Key) -> Point? {
  var earlier_days = @days.all().under(day_key.0).before(day_key).reversed()
  latest = try earlier_days.next()
  latest.value().last
}
