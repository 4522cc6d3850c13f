// One hour of a series' raw points, as it's stored. It's packed, because the store holds each row
// that a write replaces or removes in memory, along with the new one, until the write is saved.
import server/store
import ./numbers { Numbers }
import ./points { Point, end_of_time }

pub type Block { times: Numbers, values: Numbers }

pub Block is store.Row {
  version = 2
  fn upgrade(take old: BlockV1) -> Block { Block.of(old.points) }
}

// Older data folders have these.
data BlockV1 { points: List<Point> }

// The points that it stands for. Any block that `Block.of` makes passes the test.
pub spec fn Block.points(self) -> [Point] {
  opaque

  // So they fit wherever a list of points is expected.
  claim result.size <= Size.max_items() and every point in result {
    0 <= point.time < end_of_time and Int.min_value() <= point.value <= Int.max_value()
  }

  size = @times.size()
  if size <= min(@values.size(), Size.max_items())
      and every at in 0..size { 0 <= @times.at(at) < end_of_time } {
    range_list(0, size).map(at => Point { time: @times.at(at), value: @values.at(at) })
  } else {
    []
  }
}

pub fn Block.of(points: [Point]) -> Block {
  claim result.points() == points

  Block {
    times: Numbers.of(points.map(point => Int(point.time))),
    values: Numbers.of(points.map(point => point.value)),
  }
}

pub fn Block.unpack(self) -> List<Point> {
  claim result == @points()

  (times, values) = (@times.list(), @values.list())
  List.filled_by(times.size, at => Point { time: times[at], value: values[at] })
}

pub fn Block.size(self) -> Size { @times.size() }

// How many of its points are before `end`, given that they're in order of time.
pub fn Block.size_before(self, end: Int) -> Int {
  var low = 0, high: Int = @size()
  while low < high {
    middle = (low + high) / 2
    if @times.at(middle) < end { low = middle + 1 } else { high = middle }
  }

  low
}
