// Combines one aggregate's values over a group's series, in each bucket of a grid.
import ./averages { average, rounded }
import ./cells { Turnout }
import ./totals { Aggregate }

part proofs/tallies

// How the series' values are combined.
pub type Across = sum | avg | min | max

// Whether a query's values for this aggregate are in thousandths, and not whole.
pub fn is_in_thousandths(aggregate: Aggregate, across: Across?) -> Bool {
  aggregate is :avg or across is some(:avg)
}

// By default it's of no values, and adding it changes nothing.
data Tally {
  measured: Int = 0,
  held: Int = 0,
  sum: i128 = 0,
  min: i128 = i128.max_value(),
  max: i128 = i128.min_value(),
}

fn Tally.plus(self, other: Tally) -> Tally {
  Tally {
    measured: @measured + other.measured,
    held: @held + other.held,
    sum: @sum + other.sum,
    min: min(@min, other.min),
    max: max(@max, other.max),
  }
}

// The square root of the largest page, which makes for the fewest steps.
const block_size = 100

// A value that's held through a whole block of buckets is added just once, to the block.
pub type Tallies { pub readonly aggregate: Aggregate, buckets: List<Tally>, blocks: List<Tally> }
  claim @blocks.size == @buckets.size.ceil_div(block_size)
  claim every method {
    @aggregate == old @aggregate and @size() == (old self).size()
  }

pub spec fn Tallies.size(self) -> Int { @buckets.size }

// ## What a tally means

// The bucket has been given just these values, and this many were measured and held.
pub spec fn Tallies.has(self, bucket: Int, values: [Int], measured: Int, held: Int) -> Bool {
  opaque

  if not 0 <= bucket < @size() { return false }
  (least, most) = (@min_at(bucket), @max_at(bucket))
  @measured_at(bucket) == measured
    and @held_at(bucket) == held
    and values.size == measured + held
    and @sum_at(bucket) == values.sum(value => value)
    and every value in values { least <= value <= most }
    and if values.is_empty() {
      least == i128.max_value() and most == i128.min_value()
    } else {
      values.has(least) and values.has(most)
    }
}

// What the values come to. Unless they're already in thousandths, their average is made so.
pub spec fn is_combination(
  combined: Int,
  values: [Int],
  aggregate: Aggregate,
  across: Across,
) -> Bool {
  opaque

  sum = values.sum(value => value)
  match across {
    :sum => combined == sum
    :avg => combined == rounded(if aggregate is :avg { sum } else { 1000 * sum }, values.size)
    :min => values.has(combined) and values.all(value => value >= combined)
    :max => values.has(combined) and values.all(value => value <= combined)
  }
}

// ## Tallying

pub fn Tallies.new(aggregate: Aggregate, size: Size) -> Tallies {
  claim result.aggregate == aggregate and result.size() == size
  claim every bucket in 0..size { result.has(bucket, [], 0, 0) }

  Tallies {
    aggregate,
    buckets: List.filled(size, Tally {}),
    blocks: List.filled(size.ceil_div(block_size), Tally {}),
  }
}

pub fn Tallies.add_measured(edit self, bucket: Int, value: i128) {
  claim every other in 0..@size() {
    has_gained(old self, self, other, if other == bucket { value } else { none }, is_held: false)
  }

  @add(bucket, bucket + 1, Tally { measured: 1, sum: value, min: value, max: value })
}

// Adds the value to each bucket from `start` up to `end`.
pub fn Tallies.add_held(edit self, start: Int, end: Int, value: i128) {
  claim every bucket in 0..@size() {
    has_gained(
      old self,
      self,
      bucket,
      if start <= bucket < end { value } else { none },
      is_held: true,
    )
  }

  @add(start, end, Tally { held: 1, sum: value, min: value, max: value })
}

fn Tallies.add(edit self, start: Int, end: Int, tally: Tally) {
  claim every bucket in 0..@size() {
    if start <= bucket < end {
      has_added(old self, self, bucket, tally)
    } else {
      is_same(old self, self, bucket)
    }
  }

  var next = start
  while next < end {
    // Each bucket so far has gained it once, either itself or through its block.
    invariant every bucket in 0..@size() {
      if start <= bucket < next {
        has_added(old self, self, bucket, tally)
      } else {
        is_same(old self, self, bucket)
      }
    }

    if next % block_size == 0 and next + block_size <= end {
      @blocks[next / block_size] = @blocks[next / block_size].plus(tally)
      next += block_size
    } else {
      @buckets[next] = @buckets[next].plus(tally)
      next += 1
    }
  }
}

fn Tallies.tally(self, bucket: Int) -> Tally { @buckets[bucket].plus(@blocks[bucket / block_size]) }

pub fn Tallies.turnout(self, bucket: Int) -> Turnout {
  claim result.measured == @measured_at(bucket) and result.held == @held_at(bucket)

  tally = @tally(bucket)
  Turnout { measured: tally.measured, held: tally.held }
}

// The bucket has to have a value.
pub fn Tallies.combined(self, bucket: Int, across: Across) -> i128 {
  claim @comes_to(bucket, across, result)

  tally = @tally(bucket)
  count = tally.measured + tally.held
  match across {
    :sum => tally.sum
    :avg => average(if @aggregate is :avg { tally.sum } else { 1000 * tally.sum }, count)
    :min => tally.min
    :max => tally.max
  }
}
