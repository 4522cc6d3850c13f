// Combines one aggregate's values over a group's series, in each bucket of a grid.
import ./averages { average }
import ./cells { Turnout }
import ./totals { Aggregate }

// How the series' values are combined.
pub type Across = sum | avg | min | max

// Whether a query's values for this aggregate are in thousandths, and not whole.
pub fn is_in_thousandths(aggregate: Aggregate, across: Across?) -> Bool {
  aggregate is :avg or across is some(:avg)
}

// By default it's of no values, and adding it changes nothing.
data Tally {
  measured: Int = 0,
  held: Int = 0,
  sum: i128 = 0,
  min: i128 = i128.max_value(),
  max: i128 = i128.min_value(),
}

fn Tally.plus(self, other: Tally) -> Tally {
  Tally {
    measured: @measured + other.measured,
    held: @held + other.held,
    sum: @sum + other.sum,
    min: min(@min, other.min),
    max: max(@max, other.max),
  }
}

// The square root of the largest page, which makes for the fewest steps.
const block_size = 100

// A value that's held through a whole block of buckets is added just once, to the block.
pub type Tallies { pub readonly aggregate: Aggregate, buckets: List<Tally>, blocks: List<Tally> }

pub fn Tallies.new(aggregate: Aggregate, size: Size) -> Tallies {
  Tallies {
    aggregate,
    buckets: List.filled(size, Tally {}),
    blocks: List.filled(size.ceil_div(block_size), Tally {}),
  }
}

pub fn Tallies.add_measured(edit self, bucket: Int, value: i128) {
  @add(bucket, bucket + 1, Tally { measured: 1, sum: value, min: value, max: value })
}

// Adds the value to each bucket from `start` up to `end`.
pub fn Tallies.add_held(edit self, start: Int, end: Int, value: i128) {
  @add(start, end, Tally { held: 1, sum: value, min: value, max: value })
}

fn Tallies.add(edit self, start: Int, end: Int, tally: Tally) {
  var next = start
  while next < end {
    if next % block_size == 0 and next + block_size <= end {
      @blocks[next / block_size] = @blocks[next / block_size].plus(tally)
      next += block_size
    } else {
      @buckets[next] = @buckets[next].plus(tally)
      next += 1
    }
  }
}

fn Tallies.tally(self, bucket: Int) -> Tally { @buckets[bucket].plus(@blocks[bucket / block_size]) }

pub fn Tallies.turnout(self, bucket: Int) -> Turnout {
  tally = @tally(bucket)
  Turnout { measured: tally.measured, held: tally.held }
}

// The bucket has to have a value.
pub fn Tallies.combined(self, bucket: Int, across: Across) -> i128 {
  tally = @tally(bucket)
  count = tally.measured + tally.held
  match across {
    :sum => tally.sum
    :avg => average(if @aggregate is :avg { tally.sum } else { 1000 * tally.sum }, count)
    :min => tally.min
    :max => tally.max
  }
}
