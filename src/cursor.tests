import ./labels
import ./model { Fixed }
import ./protocol
import ./storage { Latest }

fn snapshot_of(arguments: Str) -> Frozen<State> {
  :write(edits) = protocol.parse("WRITE {arguments}") else panic("it isn't a write")
  var state = State.new()
  _ = state.commit(edits)
  Frozen.of(state)
}

fn sums_by_host() -> Cursor {
  query = Query {
    selector: labels.parse_selector("m"),
    keys: ["host"],
    step: 10,
    formula: Formula { aggregates: [:sum] },
  }

  Cursor(Latest.state(), query, Span { start: 5, end: 25 })
}

test "a cursor gives the same rows whatever the size of its pages"
    with Latest = Fixed { held: snapshot_of("m,host=b 10:1 19:2 25:9 m,host=a 4:9 5:4 24:5") } {
  size = each(1..8)
  var cursor = sums_by_host()
  var rows = List<Row>()
  while not cursor.is_done() {
    page = cursor.fetch(size)
    expect page.rows.size == min(size, 6 - rows.size)
    rows.append(page.rows)
  }

  expect rows.map(row => (row.group, Int(row.bucket.start), row.cell)) == [
    ("m,host=a", 5, :measured([4])),
    ("m,host=a", 10, :empty),
    ("m,host=a", 20, :measured([5])),
    ("m,host=b", 5, :empty),
    ("m,host=b", 10, :measured([3])),
    ("m,host=b", 20, :empty),
  ]
}

test "a cursor with no groups is done at once"
    with Latest = Fixed { held: snapshot_of("other 10:1") } {
  var cursor = sums_by_host()
  expect cursor.is_done()
  expect cursor.fetch(5).rows.is_empty()
}
