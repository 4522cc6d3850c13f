import random

fn points_of(pairs: [(Int, Int)]) -> List<Point> {
  pairs.map(((time, value)) => Point { time, value })
}

test "only the points that changed are kept, and each counts once" {
  undo = difference(points_of([(0, 1), (1, 1), (2, 1)]), points_of([(0, 1), (1, 5), (3, 5)]))
  expect undo.unpack() == points_of([(1, 1), (2, 1)])
  expect undo.added == [3]
  expect undo.size() == 3
}

test "an hour can be rewound to any earlier mark" (seed: u64) {
  var rng = random.new(seed), log = UndoLog(), now = List<Point>()
  var earlier = List<(Mark, List<Point>)>()
  for _ in 0..8 {
    earlier.push((log.mark, now))
    next = points_of(List.filled_by(4, time => (time, rng.below(3))).filter(pair => pair.1 > 0))
    if next != now { log.record_change((1, 0), now, next) }
    log.record_change((rng.below(3), 3600), [], points_of([(3600, 1)]))
    now = next
  }

  for (mark, points) in earlier { expect log.rewind((1, 0), now, mark) == points }
}

test "the hours that changed since a mark are listed once each, in order" {
  var log = UndoLog()
  for key in [(1, 3600), (1, 7200), (2, 3600), (1, 0), (1, 7200), (1, 10_800)] {
    log.record_change(key, [], points_of([(key.1, 1)]))
  }

  expect log.changed_hours(1, 1) == [0, 7200, 10_800]
  expect log.changed_hours(1, 0) == [0, 3600, 7200, 10_800]
  expect log.changed_hours(1, log.mark).is_empty()
}

test "a need that hasn't selected its series keeps them all, and none counts against it" {
  var log = UndoLog()
  log.record_change((1, 0), [], points_of([(0, 1)]))
  needs = [Need { mark: 0, end: 9 }]
  expect log.count_changes(needs) == [0]
  expect log.unneeded(needs, 9).is_empty()
}

test "an undo is cut off at the latest end of those that need it" {
  var log = UndoLog()
  log.record_change((1, 0), points_of([(0, 1), (2, 1)]), points_of([(1, 1), (3, 1)]))
  log.trim(
    log.unneeded(
      [Need { mark: 0, end: 2 }, Need { mark: 0, end: 1 }, Need { mark: log.mark, end: 9 }],
      9,
    )
  )
  expect log.undos.all().values().map(undo => undo.size()) == [2]
}
