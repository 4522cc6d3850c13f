// Finds the hours that a write's patches touch, so that each is read and written once, however many
// of the patches overlap there.
part of history

// For each hour, the positions of the patches that may change it, in order. A patch is left out
// where it only clears an hour that's known to be empty by then.
type Plan = Map<Key, List<Int>>

// Fails if the patches touch more than `limit` hours.
fn History.plan(self, patches: [Patch], limit: Int) -> Plan {
  var plan: Plan = Map()
  var occupied = @cleared_hours(patches, limit)
  for at, patch in patches {
    for key in patch.touch(edit occupied) { plan.get_or_insert(key, []).push(at) }
    if plan.size > limit { fail Rejection.large }
  }

  plan
}

// Returns the stored hours that any patch clears a part of, and fails if there are more than
// `limit`. No part of the table is walked twice.
fn History.cleared_hours(self, patches: [Patch], limit: Int) -> HourSet {
  var found = HourSet()
  var walked = Reach { series: 0, start: 0, end: 0 }
  for reach in patches.map(patch => patch.reach()).sorted_by(it => (it.series, it.start)) {
    if not (reach.series == walked.series and walked.start <= reach.start <= walked.end) {
      walked = Reach { ..reach, end: reach.start }
    }

    if reach.end <= walked.end { continue }

    stored = @blocks.all().from((reach.series, walked.end)).before((reach.series, reach.end))
    keys = stored.limit(limit + 1).keys()
    if keys.size > limit - found.size() { fail Rejection.large }
    for key in keys { found.add(key) }
    walked.end = reach.end
  }

  found
}

// A series' hours that begin from `start` up to `end`.
data Reach { series: SeriesId, start: Int, end: Int }

// The hours that the patch clears any part of.
fn Patch.reach(self) -> Reach {
  start = if @cleared.start < @cleared.end { start_of(hour, @cleared.start) } else { @cleared.end }
  Reach { series: @series, start, end: @cleared.end }
}

// Returns the hours that the patch may change. `occupied` has those that may have points, and is
// brought up to date.
fn Patch.touch(self, edit occupied: HourSet) -> Set<Key> {
  reach = @reach()
  var touched = Set<Key>()
  for key in occupied.between(@series, reach.start, reach.end) {
    touched.add(key)
    if @cleared.start <= key.1 and key.1 + hour <= @cleared.end { occupied.remove(key) }
  }

  for run in @points.chunks_by(point => start_of(hour, point.time)) {
    key = (@series, start_of(hour, run[0].time))
    touched.add(key)
    occupied.add(key)
  }

  touched
}

// The points that the patch writes in the hour that begins at `start`.
fn Patch.points_in(self, start: Int) -> [Point] {
  later = @points[@points.partition_point(point => point.time < start)..]
  later[..later.partition_point(point => point.time < start + hour)]
}
