// A set of hours, from which those in a stretch of a series can be listed without passing others.
import sorted { SortedMap }
import ./history { Key, SeriesId }

pub type HourSet { keys: SortedMap<Key, ()> = SortedMap() }
  claim @keys.is_valid()

pub spec fn HourSet.has(self, key: Key) -> Bool {
  opaque

  @keys.entries().any(entry => entry.key == key)
}

pub fn HourSet.new() -> HourSet { HourSet {} }

pub fn HourSet.size(self) -> Int { @keys.size }

pub fn HourSet.add_all(edit self, keys: [Key]) {
  claim every key: Key { @has(key) == (keys.has(key) or (old self).has(key)) }

  for added in keys { _ = @keys.put(added, ()) }
}

pub fn HourSet.remove(edit self, key: Key) {
  claim every other: Key { @has(other) == (other != key and (old self).has(other)) }

  _ = @keys.remove(key)
}

// Returns the series' hours that begin from `start` up to `end`.
pub fn HourSet.between(self, series: SeriesId, start: Int, end: Int) -> List<Key> {
  claim every key: Key {
    result.has(key) == (@has(key) and key.0 == series and start <= key.1 < end)
  }

  @keys.iter().at_least((series, start)).less_than((series, end)).map((key, _) => key)
}
