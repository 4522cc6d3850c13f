// Times, stretches of time, and the raw measurements.

// The start of the year 10000. A time in milliseconds is far past it, so that mistake is refused.
pub const end_of_time = 253_402_300_800

// Whole seconds since 1970 began, in UTC.
pub type Time = Int where 0 <= it <= end_of_time

// The times from `start` up to, but not including, `end`.
pub data Span { start: Time, end: Time } where start <= end

pub fn Span.has(self, time: Int) -> Bool { @start <= time < @end }

pub const no_time = Span { start: 0, end: 0 }

pub data Point { time: Time, value: Int } where time < end_of_time

// The points are in order of time, and no two share a time.
pub spec fn ascends(points: [Point]) -> Bool {
  every i in 0..points.size {
    every j in i + 1..points.size { points[i].time < points[j].time }
  }
}

// A series has at most a point a second, so its points would fit in a list.
pub proof fn ascending_points_are_few(points: [Point]) {
  require ascends(points)
  claim points.size <= end_of_time

  prove every i in 0..points.size { points[i].time >= i }
}

// The points from `start` up to, but not including, `end`.
pub spec fn between(points: [Point], start: Int, end: Int) -> [Point] {
  points.filter(point => start <= point.time < end)
}

// This is the first of the points from `start` up to `end`, or none if there's none there.
pub spec fn is_first_in(first: Point?, points: [Point], start: Int, end: Int) -> Bool {
  found = first else return every point in points { not start <= point.time < end }
  points.has(found)
    and start <= found.time < end
    and every point in points { not start <= point.time < found.time }
}

pub proof fn finding_the_first(first: Point?, points: [Point], start: Int, end: Int) {
  require ascends(points)
  claim is_first_in(first, points, start, end) == (between(points, start, end).first() == first)
}

// Returns the points that are left when those in `cleared` are removed, and `added` are written.
pub fn patched(before: [Point], cleared: Span, added: [Point]) -> List<Point> {
  spec are_in_order = ascends(before) and ascends(added)

  claim if are_in_order { ascends(result) }

  // Every new point is written, and an old one is only lost if it's cleared or overwritten.
  claim every point in added { result.has(point) }
  claim every point in before {
    result.has(point) or cleared.has(point.time) or has_time(added, point.time)
  }

  // Nothing else is left.
  claim every point in result {
    added.has(point) or (before.has(point) and not cleared.has(point.time))
  }

  overlay(before.filter(point => not cleared.has(point.time)), added)
}

pub spec fn has_time(points: [Point], time: Int) -> Bool {
  any point in points { point.time == time }
}

// Puts the points in order of time. Of those that share a time, it keeps the last.
pub fn last_at_each_time(points: [Point]) -> List<Point> {
  claim ascends(result)
  claim every point: Point {
    result.has(point) == (points.last_where(other => other.time == point.time) == point)
  }

  var latest = Map<Int, Point>()
  put_points(edit latest, points)
  in_order(latest)
}

// Files each point under its time, in place of any that's there.
pub fn put_points(edit filed: Map<Int, Point>, points: [Point]) {
  claim every time: Int {
    filed.get(time) == (points.last_where(point => point.time == time) else (old filed).get(time))
  }

  for point in points { filed[point.time] = point }
}

pub fn in_order(filed: Map<Int, Point>) -> List<Point> {
  claim if every time, point in filed { point.time == time } {
    ascends(result) and every point: Point { result.has(point) == (filed.get(point.time) == point) }
  }

  filed.keys().sorted().map(time => filed[time])
}

// Merges two ascending lists. Where both have a point at one time, the newer one wins.
fn overlay(older: [Point], newer: [Point]) -> List<Point> {
  spec are_in_order = ascends(older) and ascends(newer)

  claim if are_in_order { ascends(result) }
  claim every point in newer { result.has(point) }
  claim every point in older { result.has(point) or has_time(newer, point.time) }
  claim every point in result { newer.has(point) or older.has(point) }

  var merged = List<Point>(), old_at = 0, new_at = 0
  while old_at < older.size and new_at < newer.size {
    invariant if are_in_order {
      every point in merged {
        (old_at == older.size or point.time < older[old_at].time)
          and (new_at == newer.size or point.time < newer[new_at].time)
      }
    }

    invariant every point in newer[..new_at] { merged.has(point) }

    if older[old_at].time < newer[new_at].time {
      merged.push(older[old_at])
      old_at += 1
    } else {
      if older[old_at].time == newer[new_at].time { old_at += 1 }
      merged.push(newer[new_at])
      new_at += 1
    }
  }

  merged.extend(older[old_at..])
  merged.extend(newer[new_at..])
  merged
}
