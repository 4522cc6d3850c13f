// Why patching each hour by its plan does what the patches would, one by one.
part of history

spec fn is_in_hour(point: Point, key: Key) -> Bool { point.time - point.time % hour == key.1 }

// Whether the series has the point after these patches, given whether it `had` it before.
spec fn is_left(patches: [Patch], series: SeriesId, point: Point, had: Bool) -> Bool {
  last = patches.last_where(patch => patch.covers(series, point.time)) else return had
  last.points.has(point)
}

// The same, after just the patches at these positions.
spec fn is_left_by(
  steps: [Int],
  patches: [Patch],
  series: SeriesId,
  point: Point,
  had: Bool,
) -> Bool {
  step = steps.last() else return had
  if patches.get(step) is some(patch) and patch.covers(series, point.time) {
    return patch.points.has(point)
  }

  is_left_by(steps[..steps.size - 1], patches, series, point, had)
}

// `after` is what the steps make of an hour that had `before`.
spec fn are_left_by(
  after: [Point],
  steps: [Int],
  patches: [Patch],
  key: Key,
  before: [Point],
) -> Bool {
  every point: Point {
    if is_in_hour(point, key) {
      after.has(point) == is_left_by(steps, patches, key.0, point, before.has(point))
    }
  }
}

spec fn steps_of(plan: Plan, key: Key) -> [Int] { plan.get(key) else [] }

// Each step is a patch of that series, and each key is an hour.
spec fn is_well_formed(plan: Plan, patches: [Patch]) -> Bool {
  every key, steps in plan {
    fit_hour([], key.1)
      and every step in steps { 0 <= step < patches.size and patches[step].series == key.0 }
  }
}

// In every hour, the plan's steps leave what the first `count` patches do.
spec fn stands_for(plan: Plan, patches: [Patch], count: Int, blocks: Blocks) -> Bool {
  0 <= count <= patches.size and every key: Key, point: Point {
    if is_in_hour(point, key) {
      had = points_in_hour(blocks, key).has(point)
      is_left_by(steps_of(plan, key), patches, key.0, point, had)
        == is_left(patches[..count], key.0, point, had)
    }
  }
}

spec fn Reach.has(self, key: Key) -> Bool { key.0 == @series and @start <= key.1 < @end }

spec fn are_hours(set: HourSet) -> Bool {
  every key: Key {
    if set.has(key) { fit_hour([], key.1) }
  }
}

// The set has each stored hour that's within reach.
spec fn has_stored(set: HourSet, blocks: Blocks, reach: Reach) -> Bool {
  every key: Key {
    if reach.has(key) and blocks.row(key) is not none { set.has(key) }
  }
}

// Of the hours that any patch clears, the set has each that the first `count` leave a point in.
spec fn has_occupied(set: HourSet, patches: [Patch], count: Int, blocks: Blocks) -> Bool {
  0 <= count <= patches.size and every key: Key, point: Point {
    if is_in_hour(point, key)
        and is_left(patches[..count], key.0, point, points_in_hour(blocks, key).has(point))
        and patches.any(patch => patch.reach().has(key)) {
      set.has(key)
    }
  }
}
