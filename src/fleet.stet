// What ACROSS, HOLD and BRIDGE mean, in terms of raw points. Only claims use this.
import ./averages { rounded }
import ./buckets { are_totals_of, counted_between, group_increase, group_points }
import ./cells { Hold, is_shown }
import ./history { History, SeriesId, held_points_are_listed }
import ./points { Point, Time, ascends, between, end_of_time }
import ./tallies { Across, is_combination }
import ./totals { Aggregate, Totals }

// ## One series

// What one series gives from `start` up to `end`, or none if it has no point there.
pub spec fn measured_value(points: [Point], aggregate: Aggregate, start: Int, end: Int) -> Int? {
  opaque

  claim (result is none) == between(points, start, end).is_empty()

  inside = between(points, start, end)
  last = inside.last() else return none
  match aggregate {
    :count => inside.size
    :sum => inside.sum(point => point.value)
    :min => least(inside)
    :max => greatest(inside)
    :increase => counted_between(points, start, end)
    :avg => rounded(1000 * inside.sum(point => point.value), inside.size)
    :last => last.value
  }
}

spec fn least(points: [Point]) -> Int {
  claim every point in points { result <= point.value }
  claim points.is_empty() or any point in points { point.value == result }

  last = points.last() else return Int.max_value()
  min(least(points[..points.size - 1]), last.value)
}

spec fn greatest(points: [Point]) -> Int {
  claim every point in points { result >= point.value }
  claim points.is_empty() or any point in points { point.value == result }

  last = points.last() else return Int.min_value()
  max(greatest(points[..points.size - 1]), last.value)
}

// The point that stands for a series in a bucket where it has none, if it may be held there.
pub spec fn held_point(points: [Point], hold: Hold, start: Int, end: Int) -> Point? {
  opaque

  if not between(points, start, end).is_empty() { return none }
  latest = between(points, 0, start).last() else return none
  next = between(points, end, end_of_time).first()
  if may_hold(hold, latest, next, start) { latest } else { none }
}

// `previous` and `next` are the points either side of a bucket that begins at `start`.
pub spec fn may_hold(hold: Hold, previous: Point, next: Point?, start: Int) -> Bool {
  match hold {
    :off => false
    :recent(max_age) => start - previous.time <= max_age
    :bridge(max_gap) => next is some(point) and point.time - previous.time <= max_gap
  }
}

// What one series gives in a bucket, whether it's measured or held.
pub spec fn value_of(
  points: [Point],
  aggregate: Aggregate,
  hold: Hold,
  start: Int,
  end: Int,
) -> Int? {
  if held_point(points, hold, start, end) is some(point) { return held_value(point, aggregate) }
  measured_value(points, aggregate, start, end)
}

pub spec fn held_value(point: Point, aggregate: Aggregate) -> Int {
  if aggregate is :avg { 1000 * point.value } else { point.value }
}

// ## A group

// A group's series, and where their points are held.
pub spec data Fleet { history: History, members: List<SeriesId>, hold: Hold }

pub spec fn Fleet.first(self, count: Int) -> Fleet {
  Fleet { ..self, members: @members[..min(max(count, 0), @members.size)] }
}

pub spec fn Fleet.values(self, aggregate: Aggregate, start: Int, end: Int) -> [Int] {
  @members.filter_map(series => value_of(@history.points_of(series), aggregate, @hold, start, end))
}

pub spec fn Fleet.count_measured(self, start: Int, end: Int) -> Int {
  @members.count(series => not between(@history.points_of(series), start, end).is_empty())
}

pub spec fn Fleet.count_held(self, start: Int, end: Int) -> Int {
  @members.count(series => held_point(@history.points_of(series), @hold, start, end) is not none)
}

// For each aggregate, this is what the series' values come to.
pub spec fn Fleet.comes_to(
  self,
  combined: [i128],
  aggregates: [Aggregate],
  across: Across,
  start: Int,
  end: Int,
) -> Bool {
  opaque

  combined.size == aggregates.size and every at, aggregate in aggregates {
    is_combination(combined[at], @values(aggregate, start, end), aggregate, across)
  }
}

// ## What follows

// A series with points in a bucket takes part with just the value that it shows when it's charted
// alone.
pub proof fn a_series_gives_what_it_shows_alone(
  alone: Fleet,
  totals: Totals,
  shown: i128,
  aggregate: Aggregate,
  start: Int,
  end: Int,
) {
  spec points = group_points(alone.history, alone.members, start, end)
  spec increase = group_increase(alone.history, alone.members, start, end)

  require alone.history.is_valid(),
    alone.members.size == 1,
    Int.min_value() <= alone.members[0] <= Int.max_value()
  require are_totals_of(totals, points, increase), is_shown(shown, aggregate, totals)

  claim alone.values(aggregate, start, end) == [shown]

  series = alone.members[0]
  prove alone.members == [series]
  held_points_are_listed(alone.history, series)
  showing(alone.history.points_of(series), start, end, totals, aggregate, shown)
}

proof fn showing(
  points: [Point],
  start: Int,
  end: Int,
  totals: Totals,
  aggregate: Aggregate,
  shown: i128,
) {
  require ascends(points), is_shown(shown, aggregate, totals)
  require are_totals_of(totals, between(points, start, end), counted_between(points, start, end))
  claim measured_value(points, aggregate, start, end) == shown

  prove ascends(between(points, start, end))
}

// If a series has no point in a bucket, whatever it gives there is a value that it really had, at
// most the allowed time before the bucket, and that no later point had replaced.
pub proof fn nothing_stale_is_held(
  points: [Point],
  aggregate: Aggregate,
  hold: Hold,
  start: Int,
  end: Int,
) {
  spec allowed = match hold {
    :off => 0
    :recent(seconds) | :bridge(seconds) => seconds
  }

  require ascends(points), every point in points { not start <= point.time < end }
  require if hold is :bridge(_) { start < end }

  claim if value_of(points, aggregate, hold, start, end) is some(value) {
    any point in points {
      value == (if aggregate is :avg { 1000 } else { 1 }) * point.value
        and start - allowed <= point.time < start
        and every other in points { not point.time < other.time < end }
    }
  }
}

// BRIDGE gives a series a value in a bucket where it has none only if it has a point on each side,
// and those are no further apart than was allowed. Then it always does.
pub proof fn only_short_gaps_are_bridged(
  points: [Point],
  aggregate: Aggregate,
  max_gap: Time,
  start: Int,
  end: Int,
) {
  require ascends(points), start < end, every point in points { not start <= point.time < end }
  claim (value_of(points, aggregate, :bridge(max_gap), start, end) is not none)
    == any earlier in points {
      any later in points {
        earlier.time < start and end <= later.time and later.time - earlier.time <= max_gap
      }
    }

  prove ascends(between(points, 0, start)) and ascends(between(points, end, end_of_time))
}
