// Divides a query's range into buckets.
import ./points { Span, Time, end_of_time }

// A bucket's length, in seconds.
pub type Step = Int where 1 <= it <= end_of_time

// Buckets begin at `offset` plus each multiple of `step`, whatever the range is, so that they don't
// shift as a chart scrolls. The first and the last are cut off at the ends of the range.
pub data Grid { range: Span, step: Step, offset: Time } where range.start < range.end

// Where the first bucket would begin if it weren't cut off.
fn Grid.origin(self) -> Int { @range.start - (@range.start - @offset).floor_mod(@step) }

pub fn Grid.bucket_count(self) -> Int { @index_of(@range.end - 1) + 1 }

fn Grid.index_of(self, time: Int) -> Int { (time - @origin()).floor_div(@step) }

// Where the bucket with this index starts, and the one before it ends.
pub spec fn Grid.edge(self, index: Int) -> Int {
  opaque

  claim @range.start <= result <= @range.end

  min(max(@origin() + index * @step, @range.start), @range.end)
}

pub proof fn edges_ascend(grid: Grid, early: Int, late: Int) {
  about grid.edge(early), grid.edge(late)
  claim if early <= late { grid.edge(early) <= grid.edge(late) }
}

pub fn Grid.bucket(self, index: Int) -> Span {
  require 0 <= index < @bucket_count()
  claim result.start == @edge(index) and result.end == @edge(index + 1)

  // A bucket is a whole step and is aligned, except where the range cuts it off.
  claim @range.start <= result.start < result.end <= @range.end
  claim result.end - result.start <= @step
  claim result.start == @range.start or (result.start - @offset).floor_mod(@step) == 0
  claim result.end == @range.end or (result.end - @offset).floor_mod(@step) == 0

  start = @origin() + index * @step
  Span { start: max(start, @range.start), end: min(start + @step, @range.end) }
}

// How many buckets start at this time or before it.
pub fn Grid.count_started(self, time: Int) -> Int {
  claim 0 <= result <= @bucket_count()
  claim every index in 0..@bucket_count() { (index < result) == (@edge(index) <= time) }

  if time < @range.start { 0 } else { @index_of(min(time, @range.end - 1)) + 1 }
}

// Every time in the range is in exactly one bucket, and no other time is in any.
pub proof fn buckets_tile_the_range(grid: Grid, time: Time, index: Int) {
  claim if grid.range.has(time) { 0 <= grid.index_of(time) < grid.bucket_count() }
  claim if 0 <= index < grid.bucket_count() {
    grid.bucket(index).has(time) == (grid.range.has(time) and index == grid.index_of(time))
  }
}

// Returns the grid of at most `count` buckets, beginning with the one that starts at `start`.
pub fn Grid.part(self, start: Time, count: Int) -> Grid {
  require @range.has(start), count > 0
  claim result.step == @step and result.offset == @offset
  claim result.range.start == start and result.range.end <= @range.end
  claim result.bucket_count() <= count

  // It never ends partway through a bucket.
  claim result.range.end == @range.end or (result.range.end - @offset).floor_mod(@step) == 0

  rest = Grid { ..self, range: Span { start, end: @range.end } }
  last = rest.bucket(min(count, rest.bucket_count()) - 1)
  Grid { ..self, range: Span { start, end: last.end } }
}

// Where the bucket that has this time ends: at the next aligned time, or the end of the range.
pub spec fn Grid.end_of_bucket(self, time: Int) -> Int {
  opaque

  min(time - (time - @offset).floor_mod(@step) + @step, @range.end)
}

// A part's buckets are those of the whole grid, so paging doesn't move their edges.
pub proof fn parts_keep_the_buckets(whole: Grid, part: Grid, index: Int) {
  require part.step == whole.step, part.offset == whole.offset, part.range.end <= whole.range.end
  require part.range.end == whole.range.end
    or (part.range.end - whole.offset).floor_mod(whole.step) == 0
  require 0 <= index < part.bucket_count()
  claim part.edge(index + 1) == whole.end_of_bucket(part.edge(index))
  claim part.edge(0) == part.range.start
  claim (part.edge(index + 1) == part.range.end) == (index + 1 == part.bucket_count())
}

// Where a run of points lies.
pub type Place = before | inside(index: Int) | after | straddles

pub fn Grid.place(self, first: Time, last: Time) -> Place {
  require first <= last

  // A run is counted whole only if all of it is in one bucket, and skipped only if it's all outside
  // the range. A single point is always one or the other.
  claim match result {
    :before => last < @range.start
    :after => first >= @range.end
    :inside(index) =>
      0 <= index < @bucket_count() and @bucket(index).has(first) and @bucket(index).has(last)
    :straddles => first < last
  }

  claim if result is :inside(index) { @edge(index) <= first and last < @edge(index + 1) }

  if last < @range.start { return :before }
  if first >= @range.end { return :after }

  index = @index_of(first)
  is_inside = @range.has(first) and @range.has(last) and @index_of(last) == index
  if is_inside { :inside(index) } else { :straddles }
}
