// What a group of series adds up to in one bucket.
import ./averages { average, rounded }
import ./points { Point, ascends }
import ./summary { Increase, Summary, counted_since, describes, rise }

pub type Aggregate = count | sum | min | max | increase | avg | last

// Totals always stand for at least one point.
pub data Totals { count: Int, sum: i128, min: Int, max: Int, increase: Increase, last: Point }

pub spec fn adds_up(totals: Totals, points: [Point]) -> Bool {
  totals.count == points.size
    and totals.sum == points.sum(point => point.value)
    and every point in points { totals.min <= point.value <= totals.max }
    and any point in points { point.value == totals.min }
    and any point in points { point.value == totals.max }
}

// None of the points is later, and none at the same time is greater.
pub spec fn is_latest(last: Point, points: [Point]) -> Bool {
  points.has(last) and every point in points {
    point.time < last.time or (point.time == last.time and point.value <= last.value)
  }
}

// The totals of one series. What it counted since its `previous` point belongs to this bucket, so
// that nothing is lost between buckets.
pub fn Totals.of(summary: Summary, previous: Point?) -> Totals {
  claim every points: [Point] {
    if describes(summary, points) { adds_up(result, points) }
  }

  claim every points: [Point] {
    if describes(summary, points) and ascends(points) { is_latest(result.last, points) }
  }

  claim result.increase >= summary.increase
  claim result.increase == summary.increase + counted_since(previous, summary.first)

  carried = if previous is some(point) { rise(point.value, summary.first.value) } else { 0 }
  Totals {
    count: summary.count,
    sum: summary.sum,
    min: summary.min,
    max: summary.max,
    increase: summary.increase + carried,
    last: summary.last,
  }
}

// Adds other series' totals. Their increases are already worked out, so that one counter's restart
// can't cancel another's growth.
pub fn Totals.plus(self, other: Totals) -> Totals {
  claim every mine: [Point], theirs: [Point] {
    if adds_up(self, mine) and adds_up(other, theirs) { adds_up(result, mine + theirs) }
  }

  claim every mine: [Point], theirs: [Point] {
    if is_latest(@last, mine) and is_latest(other.last, theirs) {
      is_latest(result.last, mine + theirs)
    }
  }

  claim result.increase == @increase + other.increase

  Totals {
    count: @count + other.count,
    sum: @sum + other.sum,
    min: min(@min, other.min),
    max: max(@max, other.max),
    increase: @increase + other.increase,
    last: later(@last, other.last),
  }
}

// Of two points at one time, it returns the greater.
pub fn later(one: Point, other: Point) -> Point {
  if (one.time, one.value) < (other.time, other.value) { other } else { one }
}

// An average is in thousandths.
pub fn Totals.value(self, aggregate: Aggregate) -> i128 {
  // Each aggregate means what its name says of the raw points.
  claim every points: [Point] {
    if adds_up(self, points) {
      match aggregate {
        :count => result == points.size
        :sum => result == points.sum(point => point.value)
        :min =>
          points.all(point => point.value >= result) and points.any(point => point.value == result)
        :max =>
          points.all(point => point.value <= result) and points.any(point => point.value == result)
        :increase => result == @increase
        :avg => result == rounded(1000 * points.sum(point => point.value), points.size)
        :last => result == @last.value
      }
    }
  }

  claim if aggregate is :increase { result >= 0 }

  match aggregate {
    :count => @count
    :sum => @sum
    :min => @min
    :max => @max
    :increase => @increase
    :avg => average(1000 * @sum, @count)
    :last => @last.value
  }
}

// Splitting a counter's points between two buckets neither loses nor adds any increase.
pub proof fn increases_add_up(early: Summary, late: Summary, previous: Point?) {
  claim Totals.of(early, previous).increase + Totals.of(late, early.last).increase
    == Totals.of(early.then(late), previous).increase
}
