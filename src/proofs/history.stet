// Why the summaries match the raw points after each write.
part of history

type Summaries = store.Table<Key, Summary, store.OnDisk>

pub proof fn a_new_history_is_valid() {
  claim History().is_valid()

  blocks = History().blocks
  prove every key: Key { points_in_day(blocks, key).size == 0 } by {
    empty_hours_join_to_nothing(blocks, key, key.1 + day)
  }
}

spec fn differ_only_in(now: Blocks, earlier: Blocks, changed: Set<Key>) -> Bool {
  every key: Key {
    changed.has(key) or identical(now.row(key), earlier.row(key))
  }
}

// `rows` are all of a series' rows from `first` up to `end`, in order.
spec fn are_rows_from(rows: [(Key, Summary)], summaries: Summaries, first: Key, end: Int) -> Bool {
  every row in rows {
    row.0.0 == first.0 and first.1 <= row.0.1 < end and summaries.row(row.0) == row.1
  }
    and every i in 0..rows.size {
      every j in i + 1..rows.size { rows[i].0.1 < rows[j].0.1 }
    }
    and every key: Key {
      if key.0 == first.0 and first.1 <= key.1 < end and summaries.row(key) is not none {
        rows.any(row => row.0 == key)
      }
    }
}

proof fn empty_hours_join_to_nothing(blocks: Blocks, first: Key, end: Int) {
  require every key: Key {
    if key.0 == first.0 and first.1 <= key.1 < end { blocks.row(key) is none }
  }

  decreases end - first.1
  claim points_in_hours(blocks, first, end).size == 0

  if end >= first.1 + hour { empty_hours_join_to_nothing(blocks, first, end - hour) }
}

proof fn unchanged_hours_join_alike(now: Blocks, earlier: Blocks, first: Key, end: Int) {
  require every key: Key {
    if key.0 == first.0 and 0 <= first.1 <= key.1 < end {
      identical(now.row(key), earlier.row(key))
    }
  }

  decreases end - first.1
  claim points_in_hours(now, first, end) == points_in_hours(earlier, first, end)

  if end >= first.1 + hour { unchanged_hours_join_alike(now, earlier, first, end - hour) }
}

proof fn joined_hours_ascend(blocks: Blocks, first: Key, end: Int) {
  spec points = points_in_hours(blocks, first, end)

  require are_sound(blocks)
  decreases end - first.1

  claim ascends(points) and points.size <= end_of_time
  claim every point in points { first.1 <= point.time < end }

  if end >= first.1 + hour { joined_hours_ascend(blocks, first, end - hour) }
  ascending_points_are_few(points)
}

proof fn hours_describe_in_turn(history: History, rows: [(Key, Summary)], first: Key, end: Int) {
  require history.has_right_hours()
  require 0 <= first.1 <= end <= end_of_time, first.1 % hour == 0, end % hour == 0
  require are_rows_from(rows, history.hours, first, end)
  decreases end - first.1
  claim describe_in_turn(rows.map(row => row.1), points_in_hours(history.blocks, first, end))

  if end > first.1 {
    key = (first.0, end - hour)
    if history.hours.row(key) is some(summary) {
      prove rows.size > 0 and rows[rows.size - 1].0 == key
      hours_describe_in_turn(history, rows[..rows.size - 1], first, end - hour)
    } else {
      hours_describe_in_turn(history, rows, first, end - hour)
    }
  }
}
