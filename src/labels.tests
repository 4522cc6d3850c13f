test "the order of labels doesn't matter" {
  series = parse_series("cpu.user,host=a-1,dc=zürich")
  expect series == parse_series("cpu.user,dc=zürich,host=a-1")
  expect series.metric == "cpu.user"
  expect suffix(series.labels) == ",dc=zürich,host=a-1"
}

test "a name that's malformed or ambiguous is rejected" {
  text = each(
    "",
    "9cpu",
    "cpu,",
    "cpu,host",
    "cpu,host=",
    "cpu,=a",
    "cpu,host=a=b",
    "cpu,host=a|b",
    "cpu,host=a\r",
    "cpu,host=a,dc=x,host=b",
  )
  expect parse_series(text) fails :name
}

test "a series' name has at most 512 bytes" {
  expect parse_series("a".repeat(512)).labels.is_empty()
  expect parse_series("a".repeat(513)) fails :name
}
