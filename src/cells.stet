// Decides what's reported for a bucket, whether or not it has points.
import ./averages { rounded }
import ./totals { Aggregate, Totals }

// What the caller wants in place of an empty bucket.
pub type Fill = zero | previous

// The values are in the order of the query's aggregates.
pub type Cell = empty | measured(List<i128>) | filled(List<i128>)

// `own` is none if the bucket has no points. `earlier` is from the group's latest bucket that had
// some.
pub fn Cell.new(aggregates: [Aggregate], own: Totals?, fill: Fill?, earlier: Totals?) -> Cell {
  // A bucket is reported as measured exactly when it has points, so no filled value passes for one.
  claim (result is :measured(_)) == (own is not none)
  claim if own is some(totals) {
    result is :measured(values) and shows(values, aggregates, totals)
  }

  // Nothing is filled unless the caller asked, and then a bucket is only left empty if there's
  // nothing to fill it with.
  claim if own is none {
    match (fill, earlier) {
      (none, _) | (some(:previous), none) => result is :empty
      (some(:previous), some(totals)) =>
        result is :filled(values) and shows(values, aggregates, totals)
      (some(:zero), _) => result is :filled(values)
        and values.size == aggregates.size
        and values.all(value => value == 0)
    }
  }

  if own is some(totals) { return :measured(values_of(aggregates, totals)) }

  match fill {
    none => :empty
    some(:zero) => :filled(List.filled(aggregates.size, i128(0)))
    some(:previous) => if earlier is some(totals) {
      :filled(values_of(aggregates, totals))
    } else {
      :empty
    }
  }
}

// This doesn't call `Totals.value`, or a slip there would be in the claims too.
pub spec fn shows(values: [i128], aggregates: [Aggregate], totals: Totals) -> Bool {
  values.size == aggregates.size and every at, aggregate in aggregates {
    match aggregate {
      :count => values[at] == totals.count
      :sum => values[at] == totals.sum
      :min => values[at] == totals.min
      :max => values[at] == totals.max
      :increase => values[at] == totals.increase
      :avg => values[at] == rounded(1000 * totals.sum, totals.count)
      :last => values[at] == totals.last.value
    }
  }
}

fn values_of(aggregates: [Aggregate], totals: Totals) -> List<i128> {
  aggregates.map(aggregate => totals.value(aggregate))
}
