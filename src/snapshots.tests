// A cursor keeps giving the data that it was opened on. These tests use the store directly, to have
// it replace its files, which would otherwise take heavy writes.
import random
import system { FakeDisk }
import tasks
import server/saved_state
import server/saved_state_disk
import ./model { Model, pick, some_change, some_question }
import ./session { Session }
import ./state { database }
import ./storage

with Fs, Disk, FileInfo, FileControl = FakeDisk.new()
with saved_state.Store = saved_state_disk.open_in(database, "data")
with storage.Latest = storage.FromStore {}

fn Session.accept(edit self, requests: Str) {
  for line in requests.lines() { _ = @respond(line) }
}

// Returns the rows of a reply to FETCH.
fn Session.rows(edit self, cursor_and_size: Str) -> List<Text> {
  @respond("FETCH {cursor_and_size}").lines()[1..].map(line => copy line)
}

// Does to the store what heavy writes to another metric do: it replaces its files, and deletes the
// old ones.
fn heavy_writes() {
  var writer = Session()
  writer.accept("WRITE other 0:{database.state().version}")
  database.erase_removed_data()
  _ = tasks.sleep(70s)
}

// ## Examples

const hits_rows: List<Text> = [
  "hits,host=a 60 120 measured 130 30",
  "hits,host=a 120 180 measured 4 4",
  "hits,host=a 180 240 empty",
  "hits,host=a 240 300 measured 10 6",
  "hits,host=b 60 120 measured 7 0",
  "hits,host=b 120 180 empty",
  "hits,host=b 180 240 measured 9 2",
  "hits,host=b 240 300 empty",
]

// Returns a session whose first cursor is to give `hits_rows`.
fn reading_hits() -> Session {
  // If a write meets a damaged file, the store stops its task, which is the test.
  run_as_written()
  var client = Session()
  client.accept("WRITE hits,host=a 0:100 60:130 120:4 240:10 hits,host=b 60:7 180:9")
  heavy_writes()
  client.accept("PREPARE q sum,increase hits STEP 1m BY host\nOPEN q 60 300")
  client
}

test "a cursor outlasts heavy writes to another metric" {
  var client = reading_hits()
  heavy_writes()
  reply = client.respond("FETCH 1 100")
  expect reply.starts_with("OK rows=8 done ")
  expect reply.lines()[1..].map(line => copy line) == hits_rows
}

test "a cursor outlasts a correction, a late point and a new series" {
  var client = reading_hits()
  expect client.rows("1 2") == hits_rows[..2]
  client.accept("WRITE hits,host=a 120:140 200:150 hits,host=c 60:1")
  heavy_writes()
  expect client.rows("1 100") == hits_rows[2..]
  expect client.respond("OPEN q 60 300").contains(" groups=3 ")
  expect client.rows("2 3")[2] == "hits,host=a 180 240 measured 150 10"
}

test "a cursor's first increase ignores a late point before its range" {
  var client = reading_hits()
  client.accept("WRITE hits,host=a 30:120")
  heavy_writes()
  expect client.rows("1 100") == hits_rows
  client.accept("OPEN q 60 300")
  expect client.rows("2 1") == ["hits,host=a 60 120 measured 130 10"]
}

test "a cursor keeps a series that's removed and started again" {
  var client = reading_hits()
  client.accept("BEGIN\nREPLACE hits,host=b 0 1000\nCOMMIT\nWRITE hits,host=b 60:500")
  heavy_writes()
  expect client.rows("1 100") == hits_rows
}

test "cursors that were opened between corrections each keep their own value" {
  var client = reading_hits()
  client.accept("WRITE hits,host=a 60:131\nOPEN q 60 300\nWRITE hits,host=a 60:132")
  heavy_writes()
  expect client.rows("1 1") == ["hits,host=a 60 120 measured 130 30"]
  expect client.rows("2 1") == ["hits,host=a 60 120 measured 131 31"]
  heavy_writes()
  expect client.rows("1 100") == hits_rows[1..]
  expect client.rows("2 100") == hits_rows[1..]
}

test "a cursor doesn't use a summary that was rebuilt after it opened" {
  var client = reading_hits()
  client.accept("PREPARE d count,sum,max hits STEP 1d\nOPEN d 0 86400\nWRITE hits,host=a 0:999")
  heavy_writes()
  expect client.rows("2 100") == ["hits 0 86400 measured 6 260 130"]
  client.accept("OPEN d 0 86400")
  expect client.rows("3 100") == ["hits 0 86400 measured 6 1159 999"]
}

test "a cursor of a billion buckets is streamed through heavy writes" {
  var client = reading_hits()
  client.accept("PREPARE s sum hits STEP 1s")
  expect client.respond("OPEN s 0 1000000000").ends_with(" buckets=1000000000\n")
  heavy_writes()
  reply = client.respond("FETCH 2 2")
  expect reply.starts_with("OK rows=2 more ")
  expect reply.ends_with("\nhits 0 1 measured 100\nhits 1 2 empty\n")
}

test "a FETCH goes on if the state that it's reading is dropped" {
  var client = reading_hits()
  dropped = database.state()
  heavy_writes()
  storage.Latest.state.answer_next(dropped)
  expect client.rows("1 100") == hits_rows
}

// ## Against the model

fn change_at_random(edit rng: random.Rng, edit model: Model) {
  var writer = Session()
  is_backfill = rng.below(2) == 0
  if is_backfill { writer.accept("BEGIN") }
  for _ in 0..=rng.below(6) {
    change = some_change(edit rng, is_backfill)
    points = change.pairs.map(((time, value)) => "{time}:{value}").join(" ")
    if change.cleared is some((start, end)) {
      writer.accept("REPLACE {change.series()} {start} {end}")
      if not points.is_empty() { writer.accept("POINTS {points}") }
    } else {
      writer.accept("WRITE {change.series()} {points}")
    }

    model.apply(change)
  }

  if is_backfill { writer.accept("COMMIT") }
}

test "whatever is written, and whenever files are replaced, a cursor gives all of its rows" {
  set_time_limit(120s)
  run_as_written()
  var rng = random.new(u64(each(0..40))), model = Model(), client = Session()
  var held = Map<Int, List<Text>>()  // The rows that each cursor has yet to give.
  for id in 1..=10 {
    question = some_question(edit rng)
    client.accept("PREPARE q {question.query()}\nOPEN q {question.start} {question.end}")
    held[id] = model.rows(question)

    change_at_random(edit rng, edit model)
    if rng.below(3) == 0 { heavy_writes() }

    size = if id == 10 { 10_000 } else { pick(edit rng, [1, 1, 3, 20]) }
    for open, rows in copy held {
      expect client.rows("{open} {size}") == rows.first_items(size)
      if rows.size <= size { held.swap_remove(open) } else { held[open] = copy rows[size..] }
    }
  }
}
