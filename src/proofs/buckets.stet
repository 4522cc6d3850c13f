// Why a group's buckets stay right as each series is added.
part of buckets

spec fn are_in_order(shares: [Share]) -> Bool {
  every i in 0..shares.size {
    every j in i + 1..shares.size { shares[i].bucket < shares[j].bucket }
  }
}

// What `add_shares` does.
spec fn have_gained(before: [Totals?], after: [Totals?], shares: [Share]) -> Bool {
  after.size == before.size
    and every share in shares {
      0 <= share.bucket < after.size
        and has_gained(before[share.bucket], after[share.bucket], share)
    }
    and every index in 0..after.size {
      after[index] == before[index] or shares.any(share => share.bucket == index)
    }
}

pub spec fn has_gained(before: Totals?, after: Totals?, share: Share) -> Bool {
  own = share.summary
  after is some(totals)
    and totals.count == (before?.count else 0) + own.count
    and totals.sum == (before?.sum else 0) + own.sum
    and totals.min == min(before?.min else own.min, own.min)
    and totals.max == max(before?.max else own.max, own.max)
    and totals.last == later(before?.last else own.last, own.last)
    and totals.increase
      == (before?.increase else 0) + counted_since(share.previous, own.first) + own.increase
}

proof fn splitting_points(points: [Point], start: Int, end: Int) {
  require ascends(points), 0 <= start <= end
  claim between(points, 0, end) == between(points, 0, start) + between(points, start, end)

  if points.size > 0 { splitting_points(points[..points.size - 1], start, end) }
}

proof fn adding_a_share(
  before: Totals?,
  after: Totals?,
  others: [Point],
  increase: Int,
  share: Share,
  grid: Grid,
  points: [Point],
) {
  spec start = grid.edge(share.bucket)
  spec end = grid.edge(share.bucket + 1)

  require ascends(points), is_share_of(share, grid, points)
  require are_totals_of(before, others, increase), has_gained(before, after, share)

  claim are_totals_of(
    after,
    others + between(points, start, end),
    increase + counted_between(points, start, end),
  )

  splitting_points(points, start, end)
  if between(points, 0, start).size > 0 {
    counted_across(between(points, 0, start), between(points, start, end))
  }
}

// A share's own totals are those of its series alone.
pub proof fn sharing_alone(totals: Totals, share: Share, grid: Grid, points: [Point]) {
  spec start = grid.edge(share.bucket)
  spec end = grid.edge(share.bucket + 1)

  require ascends(points), is_share_of(share, grid, points), has_gained(none, totals, share)

  claim are_totals_of(totals, between(points, start, end), counted_between(points, start, end))

  adding_a_share(none, totals, [], 0, share, grid, points)
}

proof fn adding_a_series(
  before: [Totals?],
  after: [Totals?],
  shares: [Share],
  grid: Grid,
  history: History,
  members: [SeriesId],
  series: SeriesId,
) {
  spec points = history.points_of(series)

  require history.is_valid(), Int.min_value() <= series <= Int.max_value()
  require are_buckets_of(before, grid, history, members),
    are_shares_of(shares, grid, points),
    have_gained(before, after, shares)

  claim are_buckets_of(after, grid, history, members + [series])

  held_points_are_listed(history, series)
  prove every index in 0..after.size {
    is_bucket_of(after[index], history, members + [series], grid.edge(index), grid.edge(index + 1))
  } by {
    (start, end) = (grid.edge(index), grid.edge(index + 1))
    (others, increase) =
      (group_points(history, members, start, end), group_increase(history, members, start, end))
    if shares.first_where(share => share.bucket == index) is some(share) {
      adding_a_share(before[index], after[index], others, increase, share, grid, points)
    } else {
      prove every point in points { not start <= point.time < end }
      prove between(points, start, end).size == 0
      splitting_points(points, start, end)
    }
  }
}
