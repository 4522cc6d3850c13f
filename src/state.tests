import ./points { Span }
import ./protocol

fn State.write(edit self, arguments: Str) {
  :write(edits) = protocol.parse("WRITE {arguments}") else panic("it isn't a write")
  _ = @commit(edits)
}

test "a series is listed once, however its labels are ordered" {
  var state = State {}
  state.write("cpu,dc=east,host=a 10:1 cpu,dc=east 10:1")
  state.write("cpu,host=a,dc=east 20:2")
  expect state.catalog.all().keys() == [("cpu", ",dc=east"), ("cpu", ",dc=east,host=a")]
}

fn State.group_sizes(self, selector: Str, keys: [Name]) -> List<Text> {
  @groups(labels.parse_selector(selector), keys).map(group => "{group.name} {group.members.size}")
}

test "selected series are grouped by the labels that they have" {
  var state = State {}
  for series in ["cpu,dc=west,host=c", "cpu,dc=east,host=a", "cpu,dc=east,host=b", "cpu", "cpu2"] {
    state.write("{series} 10:1")
  }

  expect state.group_sizes("cpu", []) == ["cpu 4"]
  expect state.group_sizes("cpu", ["dc"]) == ["cpu 1", "cpu,dc=east 2", "cpu,dc=west 1"]
  expect state.group_sizes("cpu,dc=east", ["host", "dc"])
    == ["cpu,dc=east,host=a 1", "cpu,dc=east,host=b 1"]
}

test "a selector that matches nothing gives one empty group, unless it's grouped by a label" {
  expect State {}.group_sizes("cpu", []) == ["cpu 0"]
  expect State {}.group_sizes("cpu", ["dc"]).is_empty()
}

test "a series is forgotten when its last point is cleared" {
  var state = State {}
  state.write("cpu,host=a 10:1 20:1")
  series = labels.parse_series("cpu,host=a")

  _ = state.commit([Edit(series, Span { start: 0, end: 20 })])
  expect state.group_sizes("cpu", ["host"]) == ["cpu,host=a 1"]
  _ = state.commit([Edit(series, Span { start: 20, end: 21 })])
  expect state.group_sizes("cpu", ["host"]).is_empty()
}

test "series outgrow their memory only in a change that adds to it" {
  var before = State {}
  before.write("cpu,host=aa 10:1")
  (written, cleared, is_more) = each(
    ("cpu,host=b", "cpu,host=c", true),
    ("cpu,host=aaa", "cpu,host=aa", true),
    ("cpu,host=bb", "cpu,host=aa", false),
    ("cpu,host=aa", "cpu,host=c", false),
  )

  var after = copy before
  after.write("{written} 20:1")
  _ = after.commit([Edit(labels.parse_series(cleared), Span { start: 0, end: 99 })])
  expect after.has_outgrown(before, 0) == is_more
  expect not after.has_outgrown(before, 1000)
}
