// A cursor keeps giving the data that it was opened on. These tests use the store directly, to do
// what no request can be sure to, such as having it replace its files.
import random
import runtime
import sim
import system { FakeDisk }
import tasks
import server/saved_state
import server/saved_state_disk
import ./labels
import ./model { Model, pick, some_question }
import ./pins { Board, Pins }
import ./requests { backfill_at_random, write_at_random }
import ./storage
import ./sweeper

with Fs, Disk, FileInfo, FileControl = FakeDisk.new()
with saved_state.Store = saved_state_disk.open_in(database, "data")
with storage.Latest = storage.FromStore {}, Pins = Board()

fn Session.accept(edit self, requests: Str) {
  for line in requests.lines() { _ = @respond(line) }
}

fn Session.reply_to(edit self, request: Str) -> Text {
  @respond(request) catch reason { replies.error(reason) }
}

// Returns the rows of a reply to FETCH.
fn Session.rows(edit self, cursor_and_size: Str) -> List<Text> {
  @respond("FETCH {cursor_and_size}").lines()[1..].map(line => copy line)
}

// Has the store replace its files, and delete the old ones.
fn replace_files() {
  database.erase_removed_data()
  _ = tasks.sleep(70s)
}

// Does all that heavy writes to another metric do.
fn heavy_writes() {
  Session().accept("WRITE other 0:{database.state().version}")
  sweeper.sweep()
  replace_files()
}

// ## The store's files

test "a cursor outlasts the files that it was opened on" {
  var client = Session()
  client.accept("WRITE cpu 0:1")
  replace_files()
  client.accept("PREPARE q sum cpu STEP 1s\nOPEN q 0 9\nWRITE cpu 0:2")
  replace_files()
  expect client.rows("1 1") == ["cpu 0 1 measured 1"]
}

test "on a sound disk, a FETCH gives its snapshot's next row" {
  set_time_limit(120s)

  // If a write meets a damaged file, the store stops its task, which is this test.
  run_as_written()
  seed = u64(each(0..20))
  var rng = random.new(seed), session = Session(), value = 0
  var held = Map<Int, (Int, Int)>()  // Each cursor's value, and the time of its next row.
  session.accept("WRITE gone 0:0 cpu 0:0\nPREPARE q sum cpu STEP 1s FILL previous")
  session.accept("BEGIN\nREPLACE gone 0 1\nCOMMIT")
  for _ in 0..12 {
    match rng.below(3) {
      0 => replace_files()
      1 => {
        value += 1
        session.accept("WRITE cpu 0:{value}")
      }
      else => {
        session.accept("OPEN q 0 99")
        held[session.last_cursor_id] = (value, 0)
      }
    }

    for id, (seen, time) in copy held {
      reply = session.respond("FETCH {id} 1")
      expect reply.contains("\ncpu {time} ") and reply.ends_with(" {seen}\n")
      held[id] = (seen, time + 1)
    }

    expect session.leases.keys().sorted() == held.keys().sorted()
  }
}

test "a cursor stays open while the disk can't be read" {
  with saved_state.Store = saved_state_disk.open_in(database, "unreadable"),
      storage.Latest = storage.FromStore {} {
    Session().accept("WRITE cpu 0:1")
    replace_files()
    saved_state_disk.close_engine()
  }

  var opened = saved_state_disk.open_in(database, "unreadable")
  opened.fail_reads("\u{0}")  // Every key here has a zero byte.
  with saved_state.Store = edit opened, storage.Latest = storage.FromStore {} {
    var session = Session()
    session.accept("PREPARE q sum cpu STEP 1s\nOPEN q 0 9")
    expect session.respond("FETCH 1 1") fails :down
    session.accept("CLOSE 1")

    // BRIDGE reads as it opens.
    session.accept("PREPARE q last cpu STEP 1s ACROSS sum BRIDGE 1m")
    expect session.respond("OPEN q 0 9") fails :down
  }
}

// ## Examples

const hits_rows: List<Text> = [
  "hits,host=a 60 120 measured 130 30",
  "hits,host=a 120 180 measured 4 4",
  "hits,host=a 180 240 empty",
  "hits,host=a 240 300 measured 10 6",
  "hits,host=b 60 120 measured 7 0",
  "hits,host=b 120 180 empty",
  "hits,host=b 180 240 measured 9 2",
  "hits,host=b 240 300 empty",
]

// Returns a session whose first cursor is to give `hits_rows`.
fn reading_hits() -> Session {
  // If a write meets a damaged file, the store stops its task, which is the test.
  run_as_written()
  var client = Session()
  client.accept("WRITE hits,host=a 0:100 60:130 120:4 240:10 hits,host=b 60:7 180:9")
  heavy_writes()
  client.accept("PREPARE q sum,increase hits STEP 1m BY host\nOPEN q 60 300")
  client
}

test "a FETCH goes on after heavy writes, even if the state that it's reading is dropped" {
  var client = reading_hits()
  dropped = database.state()
  heavy_writes()
  if each(false, true) { storage.Latest.state.answer_next(dropped) }
  reply = client.respond("FETCH 1 100")
  expect reply.starts_with("OK rows=8 done ")
  expect reply.lines()[1..].map(line => copy line) == hits_rows
}

test "a cursor outlasts a correction, a late point and a new series" {
  var client = reading_hits()
  expect client.rows("1 2") == hits_rows[..2]
  client.accept("WRITE hits,host=a 120:140 200:150 hits,host=c 60:1")
  heavy_writes()
  expect client.rows("1 100") == hits_rows[2..]
  expect client.respond("OPEN q 60 300").contains(" groups=3 ")
  expect client.rows("2 3")[2] == "hits,host=a 180 240 measured 150 10"
}

test "a cursor's first increase ignores a late point before its range" {
  var client = reading_hits()
  client.accept("WRITE hits,host=a 30:120")
  heavy_writes()
  expect client.rows("1 100") == hits_rows
  client.accept("OPEN q 60 300")
  expect client.rows("2 1") == ["hits,host=a 60 120 measured 130 10"]
}

test "a cursor keeps a series that's removed and started again" {
  var client = reading_hits()
  client.accept("BEGIN\nREPLACE hits,host=b 0 1000\nCOMMIT\nWRITE hits,host=b 60:500")
  heavy_writes()
  expect client.rows("1 100") == hits_rows
}

test "cursors that were opened between corrections each keep their own value" {
  var client = reading_hits()
  client.accept("WRITE hits,host=a 60:131\nOPEN q 60 300\nWRITE hits,host=a 60:132")
  heavy_writes()
  expect client.rows("1 1") == ["hits,host=a 60 120 measured 130 30"]
  expect client.rows("2 1") == ["hits,host=a 60 120 measured 131 31"]
  heavy_writes()
  expect client.rows("1 100") == hits_rows[1..]
  expect client.rows("2 100") == hits_rows[1..]
}

test "a cursor doesn't use a summary that was rebuilt after it opened" {
  var client = reading_hits()
  client.accept("PREPARE d count,sum,max hits STEP 1d\nOPEN d 0 86400\nWRITE hits,host=a 0:999")
  heavy_writes()
  expect client.rows("2 100") == ["hits 0 86400 measured 6 260 130"]
  client.accept("OPEN d 0 86400")
  expect client.rows("3 100") == ["hits 0 86400 measured 6 1159 999"]
}

test "a cursor of a billion buckets is streamed through heavy writes" {
  var client = reading_hits()
  client.accept("PREPARE s sum hits STEP 1s")
  expect client.respond("OPEN s 0 1000000000").ends_with(" buckets=1000000000\n")
  heavy_writes()
  reply = client.respond("FETCH 2 2")
  expect reply.starts_with("OK rows=2 more ")
  expect reply.ends_with("\nhits 0 1 measured 100\nhits 1 2 empty\n")
}

test "an OPEN goes on if its state is dropped while it selects its series" {
  _ = reading_hits()
  dropped = database.state()
  heavy_writes()
  groups = storage.read(dropped, state => state.groups(labels.parse_selector("hits"), ["host"]))
  expect groups.size == 2
}

test "cursors keep their rows while others write and the log is swept, all at once" {
  set_time_limit(120s)
  _ = reading_hits()
  _ = simulate(
    only: [],
    () => tasks.all(
      () => tasks.map_index(2, n => {
        var writer = Session()
        for round in 0..3 {
          // Each write leaves the hosts' total as it was.
          moved = 1 + 10 * n + round
          writer.accept("WRITE hits,host=a 60:{130 - moved} hits,host=b 180:{9 + moved}")
        }
      }),
      () => tasks.map_index(3, _ => {
        var reader = Session()
        reader.accept("PREPARE d sum hits STEP 1d")
        for id in 1..=6 {
          reader.accept("OPEN d 0 86400")
          expect reader.rows("{id} 1") == ["hits 0 86400 measured 260"]
        }
      }),
      () => for _ in 0..12 {
        sweeper.sweep()
        _ = tasks.yield_now()
      },
    ),
  )
}

// ## What's kept

// Sweeps, and returns how many changes to an hour are left in the log.
fn kept(allowed: Int = 100) -> Int {
  sweeper.sweep(allowed)
  database.state().history.log.size()
}

test "nothing is kept for other series, or from the end of the range on, and they don't count" {
  var client = reading_hits()
  client.accept("WRITE other 0:-1 hits,host=c 60:1 hits,host=a 300:1 301:1 9000:1")
  expect kept(allowed: 0) == 0
  expect client.rows("1 100") == hits_rows
}

test "what's kept is freed once its cursor is done, closed, dropped or expired" {
  var client = reading_hits()
  client.accept("WRITE hits,host=a 60:1\nOPEN q 60 300")
  expect kept() == 1
  match each(0..4) {
    0 => client.accept("FETCH 1 100")
    1 => client.accept("CLOSE 1")
    2 => client = Session()
    else => _ = tasks.sleep(30m)
  }

  expect kept() == 0
  expect client.respond("FETCH 1 1") fails :cursor
}

test "a sweep frees the same in batches of any size" {
  var client = reading_hits()
  client.accept("WRITE hits,host=a 60:1 3600:1 7200:1 hits,host=b 60:1 300:1 3600:1 other 1:1")
  sweeper.sweep(largest_batch: each(1..=6))
  expect database.state().history.log.size() == 2
  expect client.rows("1 100") == hits_rows
}

test "what's kept is freed even when memory is nearly full, or the disk is" {
  var client = reading_hits()
  client.accept("WRITE hits,host=a 60:1 300:1 other 1:1")
  if each(false, true) { runtime.simulate_memory_shortage(true) } else { Fs.fullness = :full }
  expect kept() == 1
  expect client.rows("1 100") == hits_rows
}

test "a cursor ends once too many of its points have changed, and a later one goes on" {
  var client = reading_hits()
  client.accept("BEGIN\nREPLACE hits,host=a 0 1000\nPOINTS 0:100 30:1 60:1 240:10 300:1\nCOMMIT")
  expect kept(allowed: 3) == 1
  expect client.rows("1 2") == hits_rows[..2]

  client.accept("OPEN q 60 300\nWRITE hits,host=a 60:2")
  expect kept(allowed: 3) == 1
  expect client.respond("FETCH 1 1") fails :cursor
  expect client.respond("CLOSE 1") fails :cursor
  expect client.rows("2 1") == ["hits,host=a 60 120 measured 1 0"]
}

test "a cursor that's ended in the middle of a FETCH gives no rows from newer data" {
  var client = Session()
  client.accept("WRITE" + List.filled_by(200, host => " m,h={host.zero_pad(3)} 0:1").join(""))
  client.accept("PREPARE q max m STEP 2h OFFSET 1s BY h\nOPEN q 0 320000")
  Session().accept("WRITE m,h=199 0:2")

  // The FETCH gives way before each series, so the sweep is over before it comes to the last.
  _ = tasks.all(
    () => { expect client.rows("1 10000") fails :cursor },
    () => {
      while storage.Latest.state.calls.is_empty() { _ = tasks.yield_now() }
      expect kept(allowed: 0) == 0
      expect storage.Latest.state.calls.size < 200
    },
  )
}

test "when memory is nearly full, a write is still saved, and the cursors that were open end" {
  var client = reading_hits()
  client.accept("WRITE hits,host=a 60:131")
  runtime.simulate_memory_shortage(true)
  expect client.rows("1 1") == hits_rows[..1]
  expect client.respond("WRITE hits,host=new 60:1") fails :full
  expect client.rows("1 1") == hits_rows[1..2]

  expect client.respond("WRITE hits,host=a 60:132") == "OK version=4 hours=1 days=1\n"
  if each(false, true) { expect kept() == 0 }
  expect client.respond("FETCH 1 1") fails :cursor
  expect client.respond("CLOSE 1") fails :cursor

  runtime.simulate_memory_shortage(false)
  client.accept("OPEN q 60 300\nWRITE hits,host=a 60:133")
  expect client.rows("2 1") == ["hits,host=a 60 120 measured 132 32"]
}

test "when memory is nearly full, a request that adds no series is still carried out" {
  var client = reading_hits()
  runtime.simulate_memory_shortage(true)
  client.accept(
    each(
      "WRITE hits,host=b 60:1",
      "BEGIN\nREPLACE hits,host=b 0 1000\nCOMMIT",
      "BEGIN\nREPLACE hits,host=b 0 1000\nPOINTS 60:1\nCOMMIT",
    )
  )
  client.accept("PREPARE a sum hits,host=a STEP 1d\nOPEN a 0 86400")
  expect client.rows("2 1") == ["hits 0 86400 measured 244"]
}

// ## Bridging

// Host a's gap ends after the range, host b never comes back, and host c comes back too late.
const bridged_rows: List<Text> = [
  "mem 60 120 filled 1001 series=0 held=2",
  "mem 120 180 filled 2001 series=1 held=1",
  "mem 180 240 filled 1 series=0 held=1",
]

// Returns a session whose `OPEN q 60 240` is to give `bridged_rows`.
fn ready_to_bridge() -> Session {
  run_as_written()
  var client = Session()
  client.accept("WRITE mem,host=a 0:1 7000:2 mem,host=b 0:10 mem,host=c 0:100 7201:200")
  client.accept("WRITE mem,host=d 0:1000 130:2000")
  client.accept("PREPARE q last mem STEP 1m ACROSS sum BRIDGE 2h")
  client
}

test "writes after its range don't change a BRIDGE cursor, and nothing is kept or counted for them" {
  var client = ready_to_bridge()
  client.accept("OPEN q 60 240")
  client.accept(
    "WRITE mem,host=b 240:20 mem,host=c 3600:300\nBEGIN\nREPLACE mem,host=a 240 9000\nCOMMIT"
  )
  expect kept(allowed: 0) == 0
  heavy_writes()
  for row in bridged_rows { expect client.rows("1 1") == [row] }

  client.accept("OPEN q 180 240")
  expect client.rows("2 1") == ["mem 180 240 filled 110 series=0 held=2"]
}

test "a BRIDGE cursor's page ignores later writes to the rest of its range" {
  var client = ready_to_bridge()
  client.accept("OPEN q 60 240")
  client.accept("WRITE mem,host=b 239:20 240:20\nBEGIN\nREPLACE mem,host=d 60 240\nCOMMIT")
  heavy_writes()
  for row in bridged_rows { expect client.rows("1 1") == [row] }
}

test "an OPEN with BRIDGE goes on if the state that it's reading is dropped" {
  var client = ready_to_bridge()
  heavy_writes()
  dropped = database.state()
  heavy_writes()
  storage.Latest.state.answer_next(dropped)
  client.accept("OPEN q 60 240")
  expect client.rows("1 100") == bridged_rows
}

const slow_count = 400

// Runs `OPEN q 0 120`, on many series with one point each. `meanwhile` runs after that has taken
// its snapshot, and before it comes to the last series.
fn Session.open_slowly(edit self, meanwhile: fn()) -> Text {
  sim.set_max_delay(0ms)  // Reading takes no simulated time, so it would be over before any write.
  @accept("WRITE" + List.filled_by(slow_count, host => " m,h={host.zero_pad(3)} 0:1").join(""))
  @accept("PREPARE q last m STEP 1m ACROSS sum BRIDGE 1h")
  (reply, _) = tasks.all(
    () => @reply_to("OPEN q 0 120"),
    () => {
      while storage.Latest.state.calls.is_empty() { _ = tasks.yield_now() }
      meanwhile()
      expect storage.Latest.state.calls.size < slow_count
    },
  )
  reply
}

test "a write and a sweep in the middle of an OPEN don't end a gap for its cursor" {
  run_as_written()
  var client = Session()
  reply = client.open_slowly(() => {
    Session().accept("WRITE m,h={slow_count - 1} 200:1")
    expect kept(allowed: 0) == 1
  })

  expect reply.starts_with("OK cursor=1 version=1 ")
  expect kept(allowed: 0) == 0
  expect client.rows("1 2")[1] == "m 60 120 empty"
}

test "an OPEN with BRIDGE is refused if a write ends the open cursors meanwhile" {
  run_as_written()
  var client = Session()
  reply = client.open_slowly(() => {
    runtime.simulate_memory_shortage(true)
    Session().accept("WRITE m,h={slow_count - 1} 200:1")
  })

  expect reply == replies.error(:full)
  expect Pins.unexpired(Clock.monotonic()).is_empty()
}

// ## Against the model

fn change_at_random(edit rng: random.Rng, edit model: Model) {
  var writer = Session()
  backfill_at_random(edit rng, edit model, request => writer.reply_to(request))
  for _ in 0..rng.below(7) {
    write_at_random(edit rng, edit model, request => writer.reply_to(request))
  }
}

test "whatever is written, and whenever files are replaced, a cursor gives all of its rows" {
  set_time_limit(120s)
  run_as_written()
  var rng = random.new(u64(each(0..40))), model = Model(), client = Session()
  var held = Map<Int, List<Text>>()  // The rows that each cursor has yet to give.
  for id in 1..=10 {
    question = some_question(edit rng)
    client.accept("PREPARE q {question.query()}\nOPEN q {question.start} {question.end}")
    held[id] = model.rows(question)

    change_at_random(edit rng, edit model)
    if rng.below(3) == 0 { heavy_writes() }

    size = if id == 10 { 10_000 } else { pick(edit rng, [1, 1, 3, 20]) }
    for open, rows in copy held {
      expect client.rows("{open} {size}") == rows.first_items(size)
      if rows.size <= size { held.swap_remove(open) } else { held[open] = copy rows[size..] }
    }
  }
}
