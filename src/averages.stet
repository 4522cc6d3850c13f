// Averages, which are kept as whole numbers of thousandths so that they stay exact.

// `total / count` to the nearest whole number, with halves away from zero.
pub spec fn rounded(total: Int, count: Int) -> Int {
  opaque

  if count < 1 { return 0 }
  if total >= 0 { (2 * total + count) / (2 * count) } else { -((count - 2 * total) / (2 * count)) }
}

// The average has the same unit as the total.
pub fn average(total: i128, count: Int) -> i128 {
  require count >= 1
  claim result == rounded(total, count)

  // It's never off by more than a half.
  claim -count <= 2 * (result * count - total) <= count

  total.div_round(count, :half_up) else never
}

pub fn thousandths_text(thousandths: i128) -> Text {
  size = thousandths.abs()
  "{if thousandths < 0 { "-" } else { "" }}{size / 1000}.{Int(size % 1000).zero_pad(3)}"
}
