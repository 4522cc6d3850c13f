// Times, stretches of time, and the raw measurements.

// The start of the year 10000. A time in milliseconds is far past it, so that mistake is refused.
pub const end_of_time = 253_402_300_800

// Whole seconds since 1970 began, in UTC.
pub type Time = Int where 0 <= it <= end_of_time

// The times from `start` up to, but not including, `end`.
pub data Span { start: Time, end: Time } where start <= end

pub fn Span.has(self, time: Int) -> Bool { @start <= time < @end }

pub data Point { time: Time, value: Int } where time < end_of_time

// The points are in order of time, and no two share a time.
pub spec fn ascends(points: [Point]) -> Bool {
  every i in 0..points.size {
    every j in i + 1..points.size { points[i].time < points[j].time }
  }
}

// Merges two ascending lists. Where both have a point at one time, the newer one wins.
pub fn overlay(older: [Point], newer: [Point]) -> List<Point> {
  var merged = List<Point>(), old_at = 0, new_at = 0
  while old_at < older.size and new_at < newer.size {
    if older[old_at].time < newer[new_at].time {
      merged.push(older[old_at])
      old_at += 1
    } else {
      if older[old_at].time == newer[new_at].time { old_at += 1 }
      merged.push(newer[new_at])
      new_at += 1
    }
  }

  merged.extend(older[old_at..])
  merged.extend(newer[new_at..])
  merged
}
