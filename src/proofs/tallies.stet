// What a bucket's own tally and its block's come to, and how adding a value changes that.
part of tallies

pub spec fn Tallies.measured_at(self, bucket: Int) -> Int {
  @buckets[bucket].measured + @blocks[bucket / block_size].measured
}

pub spec fn Tallies.held_at(self, bucket: Int) -> Int {
  @buckets[bucket].held + @blocks[bucket / block_size].held
}

spec fn Tallies.sum_at(self, bucket: Int) -> Int {
  @buckets[bucket].sum + @blocks[bucket / block_size].sum
}

spec fn Tallies.min_at(self, bucket: Int) -> i128 {
  min(@buckets[bucket].min, @blocks[bucket / block_size].min)
}

spec fn Tallies.max_at(self, bucket: Int) -> i128 {
  max(@buckets[bucket].max, @blocks[bucket / block_size].max)
}

spec fn has_added(before: Tallies, after: Tallies, bucket: Int, tally: Tally) -> Bool {
  after.measured_at(bucket) == before.measured_at(bucket) + tally.measured
    and after.held_at(bucket) == before.held_at(bucket) + tally.held
    and after.sum_at(bucket) == before.sum_at(bucket) + tally.sum
    and after.min_at(bucket) == min(before.min_at(bucket), tally.min)
    and after.max_at(bucket) == max(before.max_at(bucket), tally.max)
}

pub spec fn is_same(before: Tallies, after: Tallies, bucket: Int) -> Bool {
  has_added(before, after, bucket, Tally {})
}

// The bucket has been given this value, or none.
pub spec fn has_gained(
  before: Tallies,
  after: Tallies,
  bucket: Int,
  value: Int?,
  is_held: Bool,
) -> Bool {
  gained = value else return is_same(before, after, bucket)
  i128.min_value() <= gained <= i128.max_value()
    and after.measured_at(bucket) == before.measured_at(bucket) + if is_held { 0 } else { 1 }
    and after.held_at(bucket) == before.held_at(bucket) + if is_held { 1 } else { 0 }
    and after.sum_at(bucket) == before.sum_at(bucket) + gained
    and after.min_at(bucket) == min(before.min_at(bucket), gained)
    and after.max_at(bucket) == max(before.max_at(bucket), gained)
}

pub proof fn gaining(
  before: Tallies,
  after: Tallies,
  bucket: Int,
  value: Int?,
  is_held: Bool,
  values: [Int],
  measured: Int,
  held: Int,
) {
  require 0 <= bucket < before.size(), after.size() == before.size()
  require before.has(bucket, values, measured, held),
    has_gained(before, after, bucket, value, is_held)
  claim match (value, is_held) {
    (none, _) => after.has(bucket, values, measured, held)
    (some(gained), false) => after.has(bucket, values + [gained], measured + 1, held)
    (some(gained), true) => after.has(bucket, values + [gained], measured, held + 1)
  }
}

// What `combined` returns.
pub spec fn Tallies.comes_to(self, bucket: Int, across: Across, combined: i128) -> Bool {
  opaque

  sum = @sum_at(bucket)
  0 <= bucket < @size()
    and combined == match across {
      :sum => sum
      :avg => rounded(
        if @aggregate is :avg { sum } else { 1000 * sum },
        @measured_at(bucket) + @held_at(bucket),
      )
      :min => @min_at(bucket)
      :max => @max_at(bucket)
    }
}
