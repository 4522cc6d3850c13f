// What's kept about a run of one series' points, so that a query needn't read the points.
import ./points { Point }

pub type Increase = i128 where it >= 0

// A summary always stands for at least one point. Sums are wider than values, so they're exact.
pub data Summary {
  count: Int,
  sum: i128,
  min: Int,
  max: Int,
  increase: Increase,  // From the first point to the last, if the series is a counter.
  first: Point,
  last: Point,
}

// ## What a summary means

pub spec fn describes(summary: Summary, points: [Point]) -> Bool {
  points.size > 0
    and summary.count == points.size
    and summary.sum == points.sum(point => point.value)
    and every point in points { summary.min <= point.value <= summary.max }
    and any point in points { point.value == summary.min }
    and any point in points { point.value == summary.max }
    and summary.increase == counted(points)
    and summary.first == points[0]
    and summary.last == points[points.size - 1]
}

// What a counter with these readings has counted since the first of them.
pub spec fn counted(points: [Point]) -> Int {
  if points.size < 2 { return 0 }
  counted(points[..points.size - 1])
    + counted_since(points[points.size - 2], points[points.size - 1])
}

// What a counter has counted at `point`, since the reading just before it.
pub spec fn counted_since(previous: Point?, point: Point) -> Int {
  before = previous else return 0
  if point.value < before.value { max(point.value, 0) } else { point.value - before.value }
}

// The parts describe runs of the points, one after another, and leave none out.
pub spec fn describe_in_turn(parts: [Summary], points: [Point]) -> Bool {
  last = parts.last() else return points.size == 0
  split = points.size - last.count
  0 <= split <= points.size
    and describes(last, points[split..])
    and describe_in_turn(parts[..parts.size - 1], points[..split])
}

// Joining two summaries gives just what summarizing all of their points would.
pub proof fn joining_is_exact(early: Summary, earlier: [Point], late: Summary, later: [Point]) {
  require describes(early, earlier), describes(late, later)
  claim describes(early.then(late), earlier + later)

  counted_across(earlier, later)
}

// `whole` is `early.then(late)`. Unlike that call, this can't overflow, so any proof may use it.
pub spec fn is_join(whole: Summary, early: Summary, late: Summary) -> Bool {
  whole.count == early.count + late.count
    and whole.sum == early.sum + late.sum
    and whole.min == min(early.min, late.min)
    and whole.max == max(early.max, late.max)
    and whole.increase == early.increase + counted_since(early.last, late.first) + late.increase
    and whole.first == early.first
    and whole.last == late.last
}

pub proof fn join_describes(
  whole: Summary,
  early: Summary,
  earlier: [Point],
  late: Summary,
  later: [Point],
) {
  require is_join(whole, early, late), describes(early, earlier), describes(late, later)
  claim describes(whole, earlier + later)

  counted_across(earlier, later)
}

pub proof fn counted_across(earlier: [Point], later: [Point]) {
  require earlier.size > 0, later.size > 0
  claim counted(earlier + later)
    == counted(earlier) + rise(earlier[earlier.size - 1].value, later[0].value) + counted(later)

  shorter = later[..later.size - 1]
  if shorter.size > 0 { counted_across(earlier, shorter) }
}

// ## Making summaries

// How much a counter counted between two readings. One that dropped has restarted from zero.
pub fn rise(from: Int, to: Int) -> Increase {
  claim never panics  // So the result always fits its type, and is never negative.
  claim if from <= to { result == to - from }
  claim if 0 <= to < from { result == to }

  if to >= from { i128(to) - from } else { max(to, 0) }
}

pub fn Summary.of_point(point: Point) -> Summary {
  value = point.value
  Summary { count: 1, sum: value, min: value, max: value, increase: 0, first: point, last: point }
}

// Returns the summary of this one's points followed by those of `later`.
pub fn Summary.then(self, later: Summary) -> Summary {
  Summary {
    count: @count + later.count,
    sum: @sum + later.sum,
    min: min(@min, later.min),
    max: max(@max, later.max),
    increase: @increase + rise(@last.value, later.first.value) + later.increase,
    first: @first,
    last: later.last,
  }
}

pub fn summarize(points: [Point]) -> Summary? {
  claim if result is some(summary) { describes(summary, points) } else { points.is_empty() }

  var summary = Summary.of_point(try points.first())
  for at in 1..points.size {
    // The summary so far is exact for the points so far.
    invariant describes(summary, points[..at])

    summary = summary.then(Summary.of_point(points[at]))
  }

  summary
}

// Joins the summaries of consecutive runs.
pub fn combine(parts: [Summary]) -> Summary? {
  claim every points: [Point] {
    if describe_in_turn(parts, points) {
      if result is some(summary) { describes(summary, points) } else { points.is_empty() }
    }
  }

  var whole = try parts.first()
  for at in 1..parts.size {
    invariant every points: [Point] {
      if describe_in_turn(parts[..at], points) { describes(whole, points) }
    }

    whole = whole.then(parts[at])
  }

  whole
}
