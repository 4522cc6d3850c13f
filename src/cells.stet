// Decides what's reported for a bucket, whether or not it has points.
import ./averages { rounded }
import ./points { Time }
import ./totals { Aggregate, Totals }

// What the caller wants in place of an empty bucket.
pub type Fill = zero | previous

// Where a series' latest point stands for it, in a bucket where it has none. The limits are in
// seconds.
pub type Hold =
  | off
  | recent(max_age: Time)  // HOLD
  | bridge(max_gap: Time)  // BRIDGE

// The values are in the order of the query's aggregates.
pub type Cell = empty | measured(List<i128>) | filled(List<i128>)

// How many of a group's series had a point in a bucket, and how many were held there.
pub data Turnout { measured: Int, held: Int }

// What a group's series give in a bucket, before any filling. Only ACROSS has a turnout.
pub data Figures { values: List<i128>?, turnout: Turnout? = none }

pub spec fn Figures.fits(self, aggregates: [Aggregate]) -> Bool {
  if @values is some(values) { values.size == aggregates.size }
}

pub fn Figures.has_held(self) -> Bool { @turnout is some(turnout) and turnout.held > 0 }

// `totals` is none if the bucket has no points.
pub fn Figures.of(aggregates: [Aggregate], totals: Totals?) -> Figures {
  claim result.turnout is none
  claim if totals is some(found) {
    result.values is some(values) and shows(values, aggregates, found)
  } else {
    result.values is none
  }

  Figures { values: totals.map(found => aggregates.map(aggregate => found.value(aggregate))) }
}

// `width` is the number of aggregates. `earlier` is from the group's latest bucket that had values.
pub fn Cell.new(take own: Figures, width: Size, fill: Fill?, earlier: List<i128>?) -> Cell {
  // A bucket is reported as measured exactly when its values are all from its own points, so no
  // held or filled value passes for one.
  claim (result is :measured(_)) == (own.values is not none and not own.has_held())
  claim if own.values is some(values) { result == :measured(values) or result == :filled(values) }

  // Nothing else is filled unless the caller asked, and then a bucket is only left empty if there's
  // nothing to fill it with.
  claim if own.values is none {
    match (fill, earlier) {
      (none, _) | (some(:previous), none) => result is :empty
      (some(:previous), some(values)) => result == :filled(values)
      (some(:zero), _) =>
        result is :filled(values) and values.size == width and values.all(value => value == 0)
    }
  }

  has_held = own.has_held()
  if take own.values is some(values) {
    return if has_held { :filled(values) } else { :measured(values) }
  }

  match fill {
    none => :empty
    some(:zero) => :filled(List.filled(width, i128(0)))
    some(:previous) => if earlier is some(values) { :filled(values) } else { :empty }
  }
}

pub spec fn shows(values: [i128], aggregates: [Aggregate], totals: Totals) -> Bool {
  values.size == aggregates.size
    and every at, aggregate in aggregates { is_shown(values[at], aggregate, totals) }
}

// This doesn't call `Totals.value`, or a slip there would be in the claims too.
pub spec fn is_shown(value: i128, aggregate: Aggregate, totals: Totals) -> Bool {
  match aggregate {
    :count => value == totals.count
    :sum => value == totals.sum
    :min => value == totals.min
    :max => value == totals.max
    :increase => value == totals.increase
    :avg => value == rounded(1000 * totals.sum, totals.count)
    :last => value == totals.last.value
  }
}
