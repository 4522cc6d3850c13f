import ./protocol

fn State.write(edit self, arguments: Str) {
  :write(edits) = protocol.parse("WRITE {arguments}")
  _ = @commit(edits)
}

test "a series is listed once, however its labels are ordered" {
  var state = State {}
  state.write("cpu,dc=east,host=a 10:1 cpu,dc=east 10:1")
  state.write("cpu,host=a,dc=east 20:2")
  expect state.catalog.all().keys() == [("cpu", ",dc=east"), ("cpu", ",dc=east,host=a")]
}
