// A list of integers that takes only as much memory as their spread needs.

// The first case takes none for each number, and the next three keep each one's excess over the
// least. The last has eight bytes for each, where the store would save an Int in up to ten.
pub type Numbers =
  | steady(first: Int, step: Int, size: Size)
  | narrow(least: Int, excess: List<u8>)
  | medium(least: Int, excess: List<u16>)
  | wide(least: Int, excess: List<u32>)
  | whole(List<u8>)

pub fn Numbers.of(numbers: [Int]) -> Numbers {
  claim never panics
  claim result.size() == numbers.size and every at, number in numbers { result.at(at) == number }

  first = numbers.first() else 0
  step = (numbers.get(1) else first) -% first
  if every at, number in numbers { number == nth(first, step, at) } {
    return :steady(first, step, numbers.size)
  }

  (some(least), some(most)) = (numbers.min(), numbers.max()) else return :whole([])
  spread = i128(most) - least
  if spread < 1 << 8 {
    return :narrow(least, numbers.map(number => u8(number - least)))
  }

  if spread < 1 << 16 {
    return :medium(least, numbers.map(number => u16(number - least)))
  }

  if spread < 1 << 32 {
    return :wide(least, numbers.map(number => u32(number - least)))
  }

  :whole(bytes_of(numbers))
}

fn bytes_of(numbers: [Int]) -> List<u8> {
  claim result.size == 8 * numbers.size
  claim every at, number in numbers { Int.wrap(result.load_le64(8 * at)) == number }

  var bytes = List.filled(8 * numbers.size, u8(0))
  for at, number in numbers { bytes.store_le64(8 * at, u64.wrap(number)) }
  bytes
}

// It wraps, so that any list can be tested against it.
fn nth(first: Int, step: Int, at: Int) -> Int { first +% step *% at }

pub fn Numbers.size(self) -> Size {
  match self {
    :steady(_, _, size) => size
    :narrow(_, excess) => excess.size
    :medium(_, excess) => excess.size
    :wide(_, excess) => excess.size
    :whole(bytes) => bytes.size / 8
  }
}

pub fn Numbers.at(self, at: Int) -> Int {
  require 0 <= at < @size()
  claim never panics

  match self {
    :steady(first, step, _) => nth(first, step, at)
    :narrow(least, excess) => least +% Int(excess[at])
    :medium(least, excess) => least +% Int(excess[at])
    :wide(least, excess) => least +% Int(excess[at])
    :whole(bytes) => Int.wrap(bytes.load_le64(8 * at))
  }
}

// This is faster than calling `at` for each.
pub fn Numbers.list(self) -> List<Int> {
  claim result.size == @size() and every at, number in result { number == @at(at) }

  match self {
    :steady(first, step, size) => List.filled_by(size, at => nth(first, step, at))
    :narrow(least, excess) => excess.map(it => least +% Int(it))
    :medium(least, excess) => excess.map(it => least +% Int(it))
    :wide(least, excess) => excess.map(it => least +% Int(it))
    :whole(bytes) => List.filled_by(bytes.size / 8, at => Int.wrap(bytes.load_le64(8 * at)))
  }
}
