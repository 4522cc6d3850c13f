// Finds the hours that a write's patches touch, so that each is read and written once, however many
// of the patches overlap there.
part of history

// For each hour, the positions of the patches that may change it, in order. A patch is left out
// where it only clears an hour that's known to be empty by then.
type Plan = Map<Key, List<Int>>

// Fails if the patches touch more than `limit` hours.
fn History.plan(self, patches: [Patch], limit: Int) -> Plan {
  claim if succeeds and are_sound(@blocks) {
    is_well_formed(result, patches) and stands_for(result, patches, patches.size, @blocks)
  }

  var plan: Plan = Map()
  var occupied = @cleared_hours(patches, limit)
  for at, patch in patches {
    invariant if are_sound(@blocks) {
      is_well_formed(plan, patches) and stands_for(plan, patches, at, @blocks)
    }

    invariant if are_sound(@blocks) {
      are_hours(occupied) and has_occupied(occupied, patches, at, @blocks)
    }

    add_step(edit plan, patch.touch(edit occupied), at)
    if plan.size > limit { fail Rejection.large }
  }

  plan
}

fn add_step(edit plan: Plan, hours: Set<Key>, step: Int) {
  claim every key: Key {
    plan.has(key) == (hours.has(key) or (old plan).has(key))
      and steps_of(plan, key)
        == if hours.has(key) { steps_of(old plan, key) + [step] } else { steps_of(old plan, key) }
  }

  for key in hours { plan.get_or_insert(key, []).push(step) }
}

// Returns the stored hours that any patch clears a part of, and fails if there are more than
// `limit`. No part of the table is walked twice.
fn History.cleared_hours(self, patches: [Patch], limit: Int) -> HourSet {
  claim if succeeds and are_sound(@blocks) { are_hours(result) }
  claim if succeeds {
    every patch in patches { has_stored(result, @blocks, patch.reach()) }
  }

  var found = HourSet()
  var walked = Reach { series: 0, start: 0, end: 0 }
  reaches = patches.map(patch => patch.reach()).sorted_by(it => (it.series, it.start))
  for at, reach in reaches {
    invariant if are_sound(@blocks) { are_hours(found) }
    invariant has_stored(found, @blocks, walked)
    invariant every done in reaches[..at] { has_stored(found, @blocks, done) }

    if not (reach.series == walked.series and walked.start <= reach.start <= walked.end) {
      walked = Reach { ..reach, end: reach.start }
    }

    if reach.end <= walked.end { continue }

    stored = @blocks.all().from((reach.series, walked.end)).before((reach.series, reach.end))
    keys = stored.limit(limit + 1).keys()
    if keys.size > limit - found.size() { fail Rejection.large }
    prove every key: Key {
      if key.0 == reach.series
          and walked.end <= key.1 < reach.end
          and @blocks.row(key) is not none {
        keys.has(key)
      }
    }

    found.add_all(keys)
    walked.end = reach.end
  }

  found
}

// A series' hours that begin from `start` up to `end`.
data Reach { series: SeriesId, start: Int, end: Int }

// The hours that the patch clears any part of.
fn Patch.reach(self) -> Reach {
  // An empty span clears nothing. Rounding its start down would have it reach the hour that it lies
  // in, which would then count toward the write's limits.
  start = if @cleared.start < @cleared.end { start_of(hour, @cleared.start) } else { @cleared.end }
  Reach { series: @series, start, end: @cleared.end }
}

// Returns the hours that the patch may change. `occupied` has those that may have points, and is
// brought up to date.
fn Patch.touch(self, edit occupied: HourSet) -> Set<Key> {
  claim if are_hours(old occupied) {
    are_hours(occupied) and every key in result { key.0 == @series and fit_hour([], key.1) }
  }

  // It touches each hour that it writes in, and each occupied one that it clears a part of.
  claim every point in @points {
    key = (@series, start_of(hour, point.time))
    result.has(key) and occupied.has(key)
  }

  claim every key: Key {
    if (old occupied).has(key) and @reach().has(key) { result.has(key) }
  }

  // An hour only stops being occupied if all of it is cleared.
  claim every key: Key {
    if (old occupied).has(key) and not occupied.has(key) {
      key.0 == @series and @cleared.start <= key.1 and key.1 + hour <= @cleared.end
    }
  }

  reach = @reach()
  var touched = Set<Key>()
  for key in occupied.between(@series, reach.start, reach.end) {
    touched.add(key)
    if @cleared.start <= key.1 and key.1 + hour <= @cleared.end { occupied.remove(key) }
  }

  written = @written_hours()
  touched.extend(written)
  occupied.add_all(written)
  touched
}

fn Patch.written_hours(self) -> List<Key> {
  claim every key: Key {
    result.has(key)
      == (key.0 == @series and @points.any(point => start_of(hour, point.time) == key.1))
  }

  runs = @points.chunks_by(point => start_of(hour, point.time))

  prove every point in @points {
    any run in runs { run.has(point) }
  }

  runs.map(run => (@series, start_of(hour, run[0].time)))
}

// The points that the patch writes in the hour that begins at `start`.
fn Patch.points_in(self, start: Int) -> [Point] {
  claim if ascends(@points) {
    ascends(result) and every point: Point {
      result.has(point) == (@points.has(point) and start <= point.time < start + hour)
    }
  }

  later = @points[@points.partition_point(point => point.time < start)..]
  later[..later.partition_point(point => point.time < start + hour)]
}
