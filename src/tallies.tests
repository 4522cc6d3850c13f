test "a held value goes to just the buckets in its run, wherever that meets a block" {
  edges = [0, 1, 99, 100, 101, 199, 200, 250]
  (start, end) = (each(edges), each(edges))
  var column = Tallies(:last, 250)
  column.add_held(0, 250, 5)
  column.add_held(start, end, -2)
  column.add_measured(150, 9)

  for bucket in 0..250 {
    held: List<Int> = if start <= bucket < end { [5, -2] } else { [5] }
    measured: List<Int> = if bucket == 150 { [9] } else { [] }
    values = held + measured
    expect column.turnout(bucket) == Turnout { measured: measured.size, held: held.size }
    expect column.combined(bucket, :sum) == values.sum()
    expect Int(column.combined(bucket, :min)) == values.min()
    expect Int(column.combined(bucket, :max)) == values.max()
  }
}
