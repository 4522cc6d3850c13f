test "the order of labels doesn't matter" {
  series = parse_series("cpu.user,host=a-1,dc=zürich")
  expect series == parse_series("cpu.user,dc=zürich,host=a-1")
  expect series.metric == "cpu.user"
  expect series.suffix == ",dc=zürich,host=a-1"
}

// Data folders have their series under these names.
test "labels are sorted by key, and not by their whole text" {
  expect parse_series("cpu,a1=x,a.b=y,a=z").suffix == ",a=z,a.b=y,a1=x"
}

test "a name that's malformed or ambiguous is rejected" {
  text = each(
    "",
    "9cpu",
    "cpu,",
    "cpu,host",
    "cpu,host=",
    "cpu,=a",
    "cpu,host=a=b",
    "cpu,host=a|b",
    "cpu,host=a\r",
    "cpu,host=a,dc=x,host=b",
  )
  expect parse_series(text) fails :name
}

test "a series' name has at most 512 bytes" {
  expect parse_series("a".repeat(512)).suffix.is_empty()
  expect parse_series("a".repeat(513)) fails :name
}

test "a selector accepts a series that passes all of its tests" {
  suffix = parse_series("cpu,dc=east,host=a").suffix
  for (selector, expected) in [
    ("cpu", true),
    ("cpu,host=a,dc=east", true),
    ("cpu,host=a,dc=west", false),
    ("cpu,dc=west|east", true),
    ("cpu,dc!=west|east", false),
    ("cpu,dc!=west", true),
    ("cpu,dc=a", false),
    ("cpu,d=east", false),
    ("cpu,rack=1", false),
    ("cpu,rack!=1", true),
  ] {
    expect (selector, parse_selector(selector).accepts(suffix)) == (selector, expected)
  }
}

test "a malformed selector is rejected" {
  expect parse_selector(each(",dc=a", "cpu,dc", "cpu,dc=a|", "cpu,dc!!=a", "cpu,!=a")) fails :name
}

test "a suffix is cut down to whole keys" {
  expect keep_keys(",dc=east,dcs=2,host=dc", ["rack", "dc"]) == ",dc=east"
}
