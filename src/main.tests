// These tests run the real main on a simulated network, disk and clock.
import random
import tasks
import server/scenarios {
  close, power_loss, send_sigterm, set_disk_fault, start, wait, write_bytes,
}
import ./model { Change, Model, pick, some_change, some_question }
import ./rejection { Rejection }

with scenarios

fn with_server(scenario: fn()) {
  scenarios.run(main, settings: ["--listen", "127.0.0.1:8090"], scenario)
}

// Sends requests on the named connection, which stays open. Returns the replies, which are empty if
// there weren't any.
fn send(connection: Str, requests: Str) -> Text {
  write_bytes(connection, "{requests}\n", 10s).bytes().utf8_lossy().trim_end()
}

// Sends a request that has to be accepted.
fn run(connection: Str, request: Str) { expect send(connection, request).starts_with("OK") }

// Returns the rows of a reply to FETCH.
fn fetch(connection: Str, cursor_and_size: Str) -> List<Text> {
  lines = send(connection, "FETCH {cursor_and_size}").lines().map(line => copy line)
  expect lines[0].starts_with("OK rows={lines.size - 1} ")
  copy lines[1..]
}

// Returns the id of a new cursor.
fn open(connection: Str, query: Str, range: Str) -> Text {
  run(connection, "PREPARE chart {query}")
  opened = send(connection, "OPEN chart {range}")
  opened.words().get(1)?.strip_prefix("cursor=") else panic("OPEN gave {opened}")
}

// Returns all of a query's rows.
fn chart(connection: Str, query: Str, range: Str) -> List<Text> {
  fetch(connection, "{open(connection, query, range)} 10000")
}

// ## Queries

test "a prepared query is streamed through a cursor, which ends with its last row" {
  with_server(() => {
    run("a", "WRITE cpu,dc=east,host=a 0:5 30:7 cpu,dc=east,host=b 59:1 cpu,dc=west,host=c 60:9")
    expect send("a", "PREPARE load count,sum,min,max cpu STEP 1m BY dc") == "OK"
    expect send("a", "OPEN load 0 100") == "OK cursor=1 version=1 groups=2 buckets=2"
    expect send("a", "FETCH 1 3") == """
      OK rows=3 more summaries=2 points=0
      cpu,dc=east 0 60 measured 3 13 1 7
      cpu,dc=east 60 100 empty
      cpu,dc=west 0 60 empty
      """
    expect send("a", "FETCH 1 3")
      == "OK rows=1 done summaries=1 points=0\ncpu,dc=west 60 100 measured 1 9 9 9"
    expect send("a", "FETCH 1 3").starts_with("ERR cursor ")
  })
}

test "counters are followed through restarts and gaps, each on its own" {
  with_server(() => {
    run("a", "WRITE hits,host=a 0:100 10:130 20:4 40:10 hits,host=b 0:7 20:9")
    expect chart("a", "increase hits STEP 10s", "10 50") == [
      "hits 10 20 measured 30",
      "hits 20 30 measured 6",
      "hits 30 40 empty",
      "hits 40 50 measured 6",
    ]
  })
}

test "a counter that dips by one has restarted, and a drop below zero adds nothing" {
  with_server(() => {
    run("a", "WRITE c 0:1000000 60:1000010 120:1000009 180:-5 240:3")
    expect chart("a", "increase c STEP 1m", "0 300") == [
      "c 0 60 measured 0",
      "c 60 120 measured 10",
      "c 120 180 measured 1000009",
      "c 180 240 measured 0",
      "c 240 300 measured 8",
    ]
  })
}

test "the largest value can be followed by the least" {
  with_server(() => {
    run("a", "WRITE w 0:9223372036854775806 1:9223372036854775807 2:-9223372036854775808")
    expect chart("a", "sum,min,max,increase w STEP 2s", "0 4") == [
      "w 0 2 measured 18446744073709551613 9223372036854775806 9223372036854775807 1",
      "w 2 4 measured -9223372036854775808 -9223372036854775808 -9223372036854775808 0",
    ]
  })
}

test "names that begin alike aren't confused" {
  with_server(() => {
    run("a", "WRITE m,h=1,host=a 0:1 m,host=1 0:10 m,ho=1 0:100 m2,h=1 0:1000")
    expect chart("a", "sum m STEP 1m BY h", "0 60")
      == ["m 0 60 measured 110", "m,h=1 0 60 measured 1"]
    expect chart("a", "sum m,h!=1 STEP 1m", "0 60") == ["m 0 60 measured 110"]
    expect chart("a", "sum m,host=1 STEP 1m", "0 60") == ["m 0 60 measured 10"]
  })
}

test "an empty bucket is filled only on request, and is then marked" {
  with_server(() => {
    run("a", "WRITE cpu 10:0 11:7")
    expect chart("a", "min,max cpu STEP 10s", "0 30")
      == ["cpu 0 10 empty", "cpu 10 20 measured 0 7", "cpu 20 30 empty"]
    expect chart("a", "min,max cpu STEP 10s FILL zero", "0 30")
      == ["cpu 0 10 filled 0 0", "cpu 10 20 measured 0 7", "cpu 20 30 filled 0 0"]
    expect chart("a", "min,max cpu STEP 10s FILL previous", "0 30")
      == ["cpu 0 10 empty", "cpu 10 20 measured 0 7", "cpu 20 30 filled 0 7"]
  })
}

test "a previous value is carried from page to page, but not from group to group" {
  with_server(() => {
    run("a", "WRITE cpu,host=a 0:4 cpu,host=b 20:5")
    run("a", "PREPARE q sum cpu STEP 10s BY host FILL previous\nOPEN q 0 30")
    expect fetch("a", "1 2") == ["cpu,host=a 0 10 measured 4", "cpu,host=a 10 20 filled 4"]
    expect fetch("a", "1 2") == ["cpu,host=a 20 30 filled 4", "cpu,host=b 0 10 empty"]
  })
}

test "a cursor doesn't see what's written after it was opened" {
  with_server(() => {
    run("writer", "WRITE cpu,host=a 0:1 10:2")
    run("reader", "PREPARE q sum cpu STEP 10s\nOPEN q 0 30")
    expect fetch("reader", "1 1") == ["cpu 0 10 measured 1"]

    run("writer", "WRITE cpu,host=a 10:5 cpu,host=b 20:6")
    expect chart("reader", "sum cpu STEP 10s", "10 30")
      == ["cpu 10 20 measured 5", "cpu 20 30 measured 6"]
    expect fetch("reader", "1 9") == ["cpu 10 20 measured 2", "cpu 20 30 empty"]
  })
}

test "queries and cursors belong to their connection" {
  with_server(() => {
    run("a", "PREPARE q sum cpu STEP 10s\nOPEN q 0 30")
    expect send("b", "OPEN q 0 30").starts_with("ERR query ")
    expect send("b", "CLOSE 1").starts_with("ERR cursor ")
    expect send("a", "CLOSE 1") == "OK"
    expect send("a", "FETCH 1 1").starts_with("ERR cursor ")
  })
}

test "a connection has at most 100 queries and 16 cursors" {
  with_server(() => {
    for n in 0..100 { run("a", "PREPARE q{n} sum cpu STEP 1s") }
    expect send("a", "PREPARE extra sum cpu STEP 1s").starts_with("ERR many ")
    run("a", "PREPARE q0 max cpu STEP 1s")

    for _ in 0..16 { run("a", "OPEN q0 0 1") }
    expect send("a", "OPEN q0 0 1").starts_with("ERR many ")
    run("a", "CLOSE 3")
    run("a", "OPEN q0 0 1")
  })
}

test "a cursor expires after half an hour, even if it's in use" {
  with_server(() => {
    run("a", "PREPARE q sum cpu STEP 1s\nOPEN q 0 99")
    for _ in 0..7 {
      wait(4m, jumps: 2)
      run("a", "FETCH 1 1")
    }

    wait(3m, jumps: 2)
    expect send("a", "FETCH 1 1").starts_with("ERR cursor ")
  })
}

// Holds a cursor for 28 minutes, while each point that it has yet to give is corrected.
fn hold_through_corrections(round: Int) {
  (reader, writer) = ("reader-{round}", "writer-{round}")
  run(writer, "WRITE cpu {words_of(List.filled_by(7, time => (time, round)))}")
  id = open(reader, "sum cpu STEP 1s", "0 7")
  for time in 0..7 {
    run(writer, "WRITE cpu {time}:-1")
    wait(4m, jumps: 2)
    expect fetch(reader, "{id} 1") == ["cpu {time} {time + 1} measured {round}"]
  }
}

test "a cursor outlasts the end of the server's seventh hour" {
  set_time_limit(120s)
  with_server(() => {
    hold_through_corrections(0)
    wait(6h + 15m, jumps: 10)
    hold_through_corrections(1)
  })
}

test "on a quiet server, a cursor outlasts its corrections at any time of day" {
  set_time_limit(120s)
  with_server(() => {
    for round in 0..52 { hold_through_corrections(round) }
  })
}

// ## Gauges

fn with_fleet(scenario: fn()) {
  with_server(() => {
    east =
      "mem,dc=e,host=a 0:100 15:100 30:100 45:104 60:110 200:120 mem,dc=e,host=b 10:200 130:210"
    run("a", "WRITE {east} mem,dc=w,host=c 45:50 50:51 55:51")
    scenario()
  })
}

// Returns all of a query's rows, which have to be the same when they're fetched one at a time.
fn gauges(query: Str, range: Str) -> List<Text> {
  rows = chart("a", query, range)
  id = open("a", query, range)
  for row in rows { expect fetch("a", "{id} 1") == [row] }
  rows
}

test "the last value is the latest point's, or the greatest of those that tie" {
  with_fleet(() => {
    expect gauges("last mem STEP 1m", "0 60") == ["mem 0 60 measured 51"]
    expect gauges("last mem STEP 1m", "0 46") == ["mem 0 46 measured 104"]
    run("a", "WRITE mem,dc=w,host=c 45:105")
    expect gauges("last mem STEP 1m", "0 46") == ["mem 0 46 measured 105"]
  })
}

test "an average covers all of a group's points, and has three decimals even when it's filled" {
  with_fleet(() => {
    expect gauges("avg,last,count mem STEP 1m", "0 60") == ["mem 0 60 measured 94.500 51 8"]
    expect gauges("avg,last mem STEP 1m FILL zero", "240 300") == ["mem 240 300 filled 0.000 0"]
    expect gauges("avg,last mem STEP 1m FILL previous", "180 300")
      == ["mem 180 240 measured 120.000 120", "mem 240 300 filled 120.000 120"]
  })
}

test "an average's half rounds away from zero, it's never -0.000, and it comes from summaries" {
  with_server(() => {
    run("a", "WRITE z 0:-1 {words_of(List.filled_by(3599, at => (at + 1, 0)))}")
    expect gauges("avg z STEP 1h", "0 16") == ["z 0 16 measured -0.063"]
    expect send("a", "FETCH {open("a", "avg z STEP 1h", "0 3600")} 1")
      == "OK rows=1 done summaries=1 points=0\nz 0 3600 measured 0.000"
  })
}

test "ACROSS combines what each series gives alone, and a series with no point takes no part" {
  with_fleet(() => {
    expect gauges("avg,last,count mem STEP 1m ACROSS sum", "0 300") == [
      "mem 0 60 measured 351.667 355 8 series=3 held=0",
      "mem 60 120 measured 110.000 110 1 series=1 held=0",
      "mem 120 180 measured 210.000 210 1 series=1 held=0",
      "mem 180 240 measured 120.000 120 1 series=1 held=0",
      "mem 240 300 empty",
    ]
    for (across, values) in [
      ("avg", "117.222 118.333"),
      ("min", "50.667 51"),
      ("max", "200.000 200"),
    ] {
      expect gauges("avg,max mem STEP 1m ACROSS {across}", "0 60")
        == ["mem 0 60 measured {values} series=3 held=0"]
    }
  })
}

test "ACROSS combines values that are already rounded, and stays exact beyond 64 bits" {
  most = Int.max_value()
  with_server(() => {
    run("a", "WRITE t,h=a 0:1 1:0 2:0 t,h=b 0:1 1:0 2:0 r,h=a 0:-1 1:0 2:0 r,h=b 0:0")
    run("a", "WRITE big,h=a 0:{most} 1:{most - 1} big,h=b 0:{most}")
    run("a", "WRITE hits,h=a 0:100 30:130 40:4 hits,h=b 0:7 50:9")
    for (aggregates, metric, across, values) in [
      ("avg", "t", "sum", "0.666"),
      ("avg", "r", "avg", "-0.167"),
      ("avg,last", "big", "sum", "18446744073709551613.500 18446744073709551613"),
      ("increase", "hits", "max", "34"),
    ] {
      expect gauges("{aggregates} {metric} STEP 1m ACROSS {across}", "0 60")
        == ["{metric} 0 60 measured {values} series=2 held=0"]
    }
  })
}

test "with ACROSS, a row from FILL counts no series" {
  with_fleet(() => {
    expect gauges("avg,last mem STEP 1m ACROSS sum FILL zero", "240 300")
      == ["mem 240 300 filled 0.000 0 series=0 held=0"]
    expect gauges("last mem STEP 1m ACROSS avg FILL zero", "240 300")
      == ["mem 240 300 filled 0.000 series=0 held=0"]
    expect gauges("last mem STEP 1m ACROSS sum FILL previous", "180 300")
      == ["mem 180 240 measured 120 series=1 held=0", "mem 240 300 filled 120 series=0 held=0"]
  })
}

test "HOLD bridges a gap for just as long as it was asked to, and marks the row" {
  with_fleet(() => {
    (fill, blank) = each(("", "empty"), ("FILL zero", "filled 0 series=0 held=0"))
    expect gauges("last mem STEP 1m HOLD 50s BY dc ACROSS sum {fill}", "0 360") == [
      "mem,dc=e 0 60 measured 304 series=2 held=0",
      "mem,dc=e 60 120 filled 310 series=1 held=1",
      "mem,dc=e 120 180 measured 210 series=1 held=0",
      "mem,dc=e 180 240 filled 330 series=1 held=1",
      "mem,dc=e 240 300 filled 120 series=0 held=1",
      "mem,dc=e 300 360 {blank}",
      "mem,dc=w 0 60 measured 51 series=1 held=0",
      "mem,dc=w 60 120 filled 51 series=0 held=1",
      "mem,dc=w 120 180 {blank}",
      "mem,dc=w 180 240 {blank}",
      "mem,dc=w 240 300 {blank}",
      "mem,dc=w 300 360 {blank}",
    ]
  })
}

test "a held point may be before the range, and its age is counted to the row's start" {
  with_fleet(() => {
    expect gauges("last mem STEP 1m ACROSS sum HOLD 50s", "61 120")
      == ["mem 61 120 filled 161 series=0 held=2"]
    expect gauges("last mem STEP 1m ACROSS sum HOLD 0s", "61 120") == ["mem 61 120 empty"]
    expect gauges("avg,last mem STEP 1m ACROSS avg HOLD 1d", "240 300")
      == ["mem 240 300 filled 127.000 127.000 series=0 held=3"]

    // This is as far as times and durations go.
    expect gauges("min mem STEP 1m ACROSS sum HOLD 253402300800s", "253402300799 253402300800")
      == ["mem 253402300799 253402300800 filled 381 series=0 held=3"]
  })
}

test "a row is marked even if its held value makes no difference" {
  with_fleet(() => {
    expect gauges("max mem STEP 1m ACROSS max HOLD 5m", "120 180")
      == ["mem 120 180 filled 210 series=1 held=2"]
  })
}

test "a cursor holds the points that there were when it opened" {
  with_fleet(() => {
    query = "last mem STEP 1m ACROSS sum HOLD 5m"
    id = open("reader", query, "120 240")
    run("a", "WRITE mem,dc=w,host=c 100:70 mem,dc=e,host=a 60:111")
    for request in ["BEGIN", "REPLACE mem,dc=e,host=b 0 1000", "COMMIT"] { run("a", request) }

    expect fetch("reader", "{id} 1") == ["mem 120 180 filled 371 series=1 held=2"]
    wait(10s)  // for a sweep
    expect fetch("reader", "{id} 1") == ["mem 180 240 filled 381 series=1 held=2"]
    expect gauges(query, "120 240")
      == ["mem 120 180 filled 181 series=0 held=2", "mem 180 240 filled 190 series=1 held=1"]
  })
}

test "a chart of gauges reads just what one of sums does, however long its HOLD or BRIDGE" {
  with_server(() => {
    run("a", "WRITE mem {words_of(List.filled_by(480, at => (1800 * at, at)))}")
    holds = ["HOLD 1s", "HOLD 999d", "BRIDGE 1s", "BRIDGE 999d"]
    options = ["", "ACROSS avg"] + holds.map(it => "ACROSS sum {it}")
    for query in ["sum mem STEP 1d"] + options.map(it => "avg,last mem STEP 1d {it}") {
      reply = send("a", "FETCH {open("a", query, "691200 950400")} 3")
      expect reply.lines()[0] == "OK rows=3 done summaries=2 points=0"
    }
  })
}

// ## Bridging

// Host c replaces host b.
fn with_turnover(scenario: fn()) {
  with_server(() => {
    first_hosts = "mem,host=a 0:100 60:110 200:120 mem,host=b 10:200 70:210"
    run("a", "WRITE {first_hosts} mem,host=c 130:50 190:60 310:70")
    scenario()
  })
}

test "BRIDGE holds a series between two of its points, and not after its last as HOLD does" {
  with_turnover(() => {
    expect gauges("last mem STEP 1m ACROSS sum BRIDGE 5m", "0 420") == [
      "mem 0 60 measured 300 series=2 held=0",
      "mem 60 120 measured 320 series=2 held=0",
      "mem 120 180 filled 160 series=1 held=1",
      "mem 180 240 measured 180 series=2 held=0",
      "mem 240 300 filled 60 series=0 held=1",
      "mem 300 360 measured 70 series=1 held=0",
      "mem 360 420 empty",
    ]
    expect gauges("last mem STEP 1m ACROSS sum HOLD 5m", "0 420")[2]
      == "mem 120 180 filled 370 series=1 held=2"
  })
}

test "a gap is bridged only if it's no longer than allowed" {
  with_turnover(() => {
    for (allowed, cell) in [
      ("253402300800s", "filled 160 series=1 held=1"),
      ("140s", "filled 160 series=1 held=1"),
      ("139s", "measured 50 series=1 held=0"),
      ("0s", "measured 50 series=1 held=0"),
    ] {
      expect gauges("last mem STEP 1m ACROSS sum BRIDGE {allowed}", "120 180")
        == ["mem 120 180 {cell}"]
    }
  })
}

test "either end of a gap may be in the part of a bucket that's cut off" {
  with_turnover(() => {
    expect gauges("last mem STEP 1m ACROSS sum BRIDGE 5m", "61 200") == [
      "mem 61 120 filled 320 series=1 held=1",
      "mem 120 180 filled 160 series=1 held=1",
      "mem 180 200 filled 170 series=1 held=1",
    ]
  })
}

test "with BRIDGE, FILL zero applies only where no series is measured or held" {
  with_turnover(() => {
    expect gauges("avg,max mem,host!=b STEP 1m BRIDGE 2m FILL zero BY host ACROSS sum", "120 300")
      == [
        "mem,host=a 120 180 filled 0.000 0 series=0 held=0",
        "mem,host=a 180 240 measured 120.000 120 series=1 held=0",
        "mem,host=a 240 300 filled 0.000 0 series=0 held=0",
        "mem,host=c 120 180 measured 50.000 50 series=1 held=0",
        "mem,host=c 180 240 measured 60.000 60 series=1 held=0",
        "mem,host=c 240 300 filled 60.000 60 series=0 held=1",
      ]
  })
}

test "a gap of a year is bridged from summaries" {
  with_turnover(() => {
    run("a", "WRITE far 0:5 31536000:9")
    for (allowed, cell) in [("365d", "filled 5 series=0 held=1"), ("364d", "empty")] {
      query = "last far STEP 1d ACROSS sum BRIDGE {allowed}"
      expect gauges(query, "86400 259200")
        == ["far 86400 172800 {cell}", "far 172800 259200 {cell}"]
      expect send("a", "FETCH {open("a", query, "86400 259200")} 2")
        .starts_with("OK rows=2 done summaries=0 points=0\n")
    }
  })
}

// ## Writes

test "a confirmed write survives a power failure" {
  with_server(() => {
    expect send("before", "WRITE cpu 10:1") == "OK version=1 hours=1 days=1"
    power_loss()
    start([])
    expect chart("after", "sum cpu STEP 1d", "0 86400") == ["cpu 0 86400 measured 1"]
    expect send("after", "WRITE cpu 20:1") == "OK version=2 hours=1 days=1"
  })
}

test "an hour fits in a write that names its series before each point" {
  set_time_limit(120s)
  with_server(() => {
    readings = List.filled_by(3600, time => "cpu {time}:1").join(" ")
    expect send("writer", "WRITE {readings}") == "OK version=1 hours=1 days=1"
    expect chart("reader", "count cpu STEP 1h", "0 3600") == ["cpu 0 3600 measured 3600"]
  })
}

test "a write is refused while the disk is full" {
  with_server(() => {
    set_disk_fault(:full)
    expect send("writer", "WRITE cpu 10:1").starts_with("ERR full ")
    set_disk_fault(:ok)
    expect send("writer", "WRITE cpu 10:1") == "OK version=1 hours=1 days=1"
  })
}

test "a write whose sync fails is neither confirmed nor said to have changed nothing" {
  with_server(() => {
    run("writer", "WRITE cpu 10:1")
    set_disk_fault(:error)
    expect send("writer", "WRITE cpu 20:1").starts_with("ERR unsure ")
  })
}

test "a shutdown waits for a write that has begun" {
  with_server(() => {
    run("writer", "WRITE cpu 10:1")
    set_disk_fault(:slow(1s))
    (reply, _) = tasks.all(
      () => send("writer", "WRITE cpu 20:1"),
      () => {
        wait(100ms)
        send_sigterm()
      },
    )
    expect reply == "OK version=2 hours=1 days=1"
  })
}

test "a line that isn't a command closes the connection, and the lines after it aren't run" {
  with_server(() => {
    reply = write_bytes("stranger", "HELLO\nWRITE cpu 10:1\n", 1s)
    expect reply.bytes() == "ERR unknown there is no such command\n"
    expect reply.is_closed()
    expect send("writer", "WRITE cpu 10:1") == "OK version=1 hours=1 days=1"
  })
}

test "a line may have 1 MiB, however it ends and however it arrives" {
  set_time_limit(120s)
  (extra, ending) = (each(0, 1), each("\n", "\r\n"))
  line = "WRITE cpu 10:1".pad_end((1 << 20) + extra - 5) + " 20:2" + ending
  cut = line.size - each(1, 2, 500_000)
  with_server(() => {
    early = write_bytes("a", line[..cut], 1s).bytes().utf8_lossy()
    reply = if early.is_empty() { send("a", line[cut..] + "ABORT") } else { early }
    if extra == 0 {
      expect reply == "OK version=1 hours=1 days=1\nERR unbegun no transaction is open"
      expect chart("b", "sum cpu STEP 1m", "0 60") == ["cpu 0 60 measured 3"]
    } else {
      expect reply.trim_end() == "ERR long the line is too long"
    }
  })
}

test "a long line that takes over a minute to arrive isn't run" {
  with_server(() => {
    _ = write_bytes("a", "WRITE cpu 10:1" + " ".repeat(9000), 1s)
    expect not write_bytes("a", " ".repeat(9000), 40s).is_closed()
    expect write_bytes("a", " ".repeat(9000), 40s).is_closed()
    expect chart("b", "sum cpu STEP 1m", "0 60") == ["cpu 0 60 empty"]
  })
}

// ## Backfills

const old_days: List<Text> = ["cpu 0 86400 measured 2 2", "cpu 86400 172800 measured 2 2"]
const new_days: List<Text> = ["cpu 0 86400 measured 2 8", "cpu 86400 172800 measured 1 1"]

fn write_old_days() {
  run("setup", "WRITE cpu,host=a 0:1 50000:1 90000:1 cpu,host=b 90000:1")
}

// Stages what turns `old_days` into `new_days`.
fn stage_new_days(connection: Str) -> Text {
  send(connection, "BEGIN\nREPLACE cpu,host=a 1 86400\nPOINTS 60000:7\nREPLACE cpu,host=b 0 172800")
}

fn two_days(connection: Str) -> List<Text> {
  chart(connection, "count,sum cpu STEP 1d", "0 172800")
}

test "a backfill replaces its stretches, all at once when it's committed" {
  with_server(() => {
    write_old_days()
    expect stage_new_days("a") == "OK\nOK\nOK\nOK"
    expect two_days("a") == old_days
    run("reader", "PREPARE q count,sum cpu STEP 1d\nOPEN q 0 172800")

    expect send("a", "COMMIT") == "OK version=2 hours=3 days=2"
    expect two_days("reader") == new_days
    expect fetch("reader", "1 9") == old_days
  })
}

test "an hour fits in a backfill that replaces many stretches of it" {
  set_time_limit(120s)
  with_server(() => {
    run("a", "WRITE cpu {words_of(List.filled_by(3600, time => (time, 1)))}")
    stretches = List.filled_by(1800, n => "REPLACE cpu {2 * n} {2 * n + 1}").join("\n")
    run("a", "BEGIN\n{stretches}")
    expect send("a", "COMMIT") == "OK version=2 hours=1 days=1"
    expect chart("reader", "count cpu STEP 1h", "0 3600") == ["cpu 0 3600 measured 1800"]
  })
}

test "where a backfill's stretches overlap, the later wins, and each hour counts once" {
  with_server(() => {
    run("a", "WRITE s 0:1 3600:2 7200:3 10800:4 14400:5")
    run("a", "BEGIN\nREPLACE s 0 14400\nPOINTS 10:10 7210:11")
    run("a", "REPLACE s 3600 14400\nPOINTS 3610:20 10810:21\nREPLACE s 3605 3615")
    expect send("a", "COMMIT") == "OK version=2 hours=4 days=1"
    expect chart("a", "count,sum s STEP 1h", "0 18000") == [
      "s 0 3600 measured 1 10",
      "s 3600 7200 empty",
      "s 7200 10800 empty",
      "s 10800 14400 measured 1 21",
      "s 14400 18000 measured 1 5",
    ]
  })
}

test "a backfill that changes a point and changes it back leaves a cursor its summary" {
  with_server(() => {
    run("a", "WRITE s 10:1\nPREPARE q sum s STEP 1h\nOPEN q 0 3600")
    run("a", "BEGIN\nREPLACE s 0 3600\nPOINTS 10:2\nREPLACE s 0 3600\nPOINTS 10:1")
    expect send("a", "COMMIT") == "OK version=2 hours=1 days=1"
    expect send("a", "FETCH 1 1") == "OK rows=1 done summaries=1 points=0\ns 0 3600 measured 1"
    expect send("a", "BEGIN\nCOMMIT") == "OK\nOK version=3 hours=0 days=0"
  })
}

test "a backfill replaces what was written to its stretch while it was open" {
  with_server(() => {
    run("a", "BEGIN\nREPLACE r 0 100\nPOINTS 10:1")
    expect send("b", "WRITE r 50:5 100:7") == "OK version=1 hours=1 days=1"
    expect send("a", "COMMIT") == "OK version=2 hours=1 days=1"
    expect chart("a", "count,sum r STEP 100s", "0 200")
      == ["r 0 100 measured 1 1", "r 100 200 measured 1 7"]
  })
}

test "a backfill that's aborted or abandoned changes nothing" {
  with_server(() => {
    write_old_days()
    _ = stage_new_days("a")
    expect send("a", "ABORT") == "OK"
    expect send("a", "COMMIT").starts_with("ERR unbegun ")
    expect send("a", "REPLACE cpu 0 1").starts_with("ERR unbegun ")

    _ = stage_new_days("b")
    close("b")
    expect two_days("reader") == old_days
  })
}

test "a backfill with a rejected request in it can't be committed" {
  mistake =
    each("POINTS 5:x", "POINTS 172800:1", "REPLACE cpu 9 1", "WRITE cpu 5:1", "BEGIN", "ABORT x")
  with_server(() => {
    write_old_days()
    _ = stage_new_days("a")
    expect send("a", mistake).starts_with("ERR ")
    expect send("a", "POINTS 9:9\nCOMMIT").starts_with("OK\nERR spoiled ")
    expect two_days("reader") == old_days

    _ = stage_new_days("a")
    run("a", "COMMIT")
    expect two_days("reader") == new_days
  })
}

// Requests that end in this rejection, when they're sent during a backfill. There's no `else`, so
// that a new reason has to be added here.
fn requests_rejected_as(reason: Rejection) -> Text? {
  match reason {
    :syntax => "POINTS"
    :name => "REPLACE 9cpu 0 1"
    :time => "POINTS 1800000000000:1"
    :point => "POINTS 5"
    :order => "POINTS 5:1\nPOINTS 5:2"
    :duration => "PREPARE q sum cpu STEP 0s"
    :rows => "FETCH 1 0"
    :query => "OPEN missing 0 1"
    :cursor => "FETCH 99 1"
    :many => "PREPARE q sum cpu STEP 1s" + "\nOPEN q 0 1".repeat(17)
    :begun => "BEGIN"
    :stretch => "POINTS 172800:1"
    :large => "REPLACE cpu 0 1\n".repeat(9_998) + "REPLACE cpu 0 1"
    :unknown | :long => none  // These close the connection, and have a test of their own.
    :unbegun | :spoiled | :unsure => none  // These leave no backfill open.
    :full | :down => none  // No request brings these on, so only `respond`'s claims cover them.
  }
}

test "every kind of rejection spoils a backfill, though COMMIT was sent without waiting" {
  set_time_limit(120s)
  reason = each(Rejection.all)
  requests = requests_rejected_as(reason) else return
  with_server(() => {
    write_old_days()
    _ = stage_new_days("a")
    answers = send("a", "{requests}\nCOMMIT")
    expect answers.lines()
        .filter(line => not line.starts_with("OK"))
        .map(line => line.words().get(1))
      == [some(reason.name), some("spoiled")]
    expect two_days("reader") == old_days
  })
}

test "a line that closes the connection discards its backfill, and the COMMIT after it isn't run" {
  (line, reason) = each(("PIONTS 9:9", "unknown"), ("POINTS " + "9".repeat(1 << 20), "long"))
  with_server(() => {
    write_old_days()
    _ = stage_new_days("a")
    reply = write_bytes("a", "{line}\nCOMMIT\n", 10s)
    expect reply.bytes().starts_with("ERR {reason} ") and reply.is_closed()
    expect two_days("reader") == old_days
  })
}

test "a request that's cut off by a lost connection isn't run" {
  with_server(() => {
    write_old_days()
    _ = write_bytes("a", "WRITE cpu,host=a 0:12", 1s)
    close("a")
    wait(1s)
    expect two_days("reader") == old_days
  })
}

// This runs many times, with a crash, a power loss, a full disk or a failed sync at each step.
test "whatever fails, a backfill happens whole or not at all, and a confirmed one is kept" {
  set_time_limit(120s)
  with_server(() => {
    write_old_days()
    _ = stage_new_days("a")
    reply = simulate(() => send("a", "COMMIT"))

    days = two_days("reader")
    if reply.starts_with("OK") {
      expect days == new_days
    } else if reply.is_empty() or reply.starts_with("ERR unsure ") {
      expect days == new_days or days == old_days
    } else {
      expect days == old_days
    }
  })
}

test "whatever fails, a write to several series happens whole or not at all" {
  set_time_limit(120s)
  with_server(() => {
    write_old_days()
    reply = simulate(() => send("a", "WRITE cpu,host=a 0:3 cpu,host=c 90000:5"))

    days = two_days("reader")
    is_saved = days == ["cpu 0 86400 measured 2 4", "cpu 86400 172800 measured 3 7"]
    expect is_saved or days == old_days
    if not (reply.is_empty() or reply.starts_with("ERR unsure ")) {
      expect is_saved == reply.starts_with("OK")
    }
  })
}

test "when backfills of one stretch race, the later commit wins, and they're never mixed" {
  set_time_limit(120s)
  with_server(() => {
    for n in 0..3 {
      run("writer-{n}", "BEGIN\nREPLACE cpu 0 172800\nPOINTS {n}:{n} {90_000 + n}:{n}")
    }

    receipts = simulate(only: [], () => tasks.map_index(3, n => send("writer-{n}", "COMMIT")))
    expect receipts.sorted() == List.filled_by(3, n => "OK version={n + 1} hours=2 days=2")
    last = receipts.find("OK version=3 hours=2 days=2") else panic("no commit was last")
    expect two_days("reader")
      == ["cpu 0 86400 measured 1 {last}", "cpu 86400 172800 measured 1 {last}"]
  })
}

test "clients that backfill, write and read at once each see whole commits" {
  set_time_limit(120s)
  with_server(() => {
    write_old_days()
    _ = stage_new_days("a")
    (_, _, seen) = simulate(
      only: [],
      () => tasks.all(
        () => run("a", "COMMIT"),
        () => tasks.map_index(2, n => run("writer-{n}", "WRITE mem {n}:5")),
        () => send(
          "reader",
          "PREPARE q count,sum cpu STEP 1d\nOPEN q 0 172800\nFETCH 1 1\nFETCH 1 1",
        ),
      ),
    )

    rows = seen.lines().filter(line => line.starts_with("cpu")).map(line => copy line)
    expect rows == old_days or rows == new_days
    expect chart("reader", "count,sum mem STEP 1d", "0 86400") == ["mem 0 86400 measured 2 10"]
  })
}

// ## Against the model

fn words_of(pairs: [(Int, Int)]) -> Text {
  pairs.map(((time, value)) => "{time}:{value}").join(" ")
}

fn write_at_random(edit rng: random.Rng, edit model: Model) {
  changes = List.filled_by(1 + rng.below(4), _ => some_change(edit rng, is_backfill: false))
  run("writer", "WRITE" + changes.map(it => " {it.series()} {words_of(it.pairs)}").join(""))
  for change in changes { model.apply(change) }
}

fn stage(change: Change) {
  (start, end) = change.cleared else panic("it isn't a stretch")
  run("writer", "REPLACE {change.series()} {start} {end}")
  for pairs in change.pairs.chunks(3) { run("writer", "POINTS {words_of(pairs)}") }
}

fn backfill_at_random(edit rng: random.Rng, edit model: Model) {
  changes = List.filled_by(rng.below(5), _ => some_change(edit rng, is_backfill: true))
  run("writer", "BEGIN")
  for change in changes { stage(change) }

  match rng.below(6) {
    0 => run("writer", "ABORT")
    1 => expect send("writer", "CLOSE 99\nCOMMIT").contains("\nERR spoiled ")
    else => {
      run("writer", "COMMIT")
      for change in changes { model.apply(change) }
    }
  }
}

// An open cursor, and the rows that it has yet to give.
data Held { connection: Text, id: Text, rows: List<Text> }

fn hold_at_random(edit rng: random.Rng, model: Model, connection: Str) -> Held {
  question = some_question(edit rng)
  id = open(connection, question.query(), "{question.start} {question.end}")
  Held { connection, id, rows: model.rows(question) }
}

// Fetches a page from each cursor, and forgets those that end.
fn fetch_from_each(edit cursors: List<Held>, size: Int) {
  for edit held in cursors {
    rows = fetch(held.connection, "{held.id} {size}")
    expect rows == held.rows.first_items(size)
    held.rows.remove_range(0, rows.size)
    if held.rows.is_empty() {
      expect send(held.connection, "CLOSE {held.id}").starts_with("ERR cursor ")
    }
  }

  cursors.retain(held => not held.rows.is_empty())
}

test "a cursor that's held across commits gives the model's rows from when it opened" (seed: u64) {
  set_time_limit(120s)
  with_server(() => {
    var rng = random.new(seed), model = Model(), cursors = List<Held>()
    for _ in 0..2 {
      write_at_random(edit rng, edit model)
      for connection in ["reader", "writer", "reader", "writer"] {
        cursors.push(hold_at_random(edit rng, model, connection))
        backfill_at_random(edit rng, edit model)
        if rng.below(2) == 0 { write_at_random(edit rng, edit model) }
        fetch_from_each(edit cursors, pick(edit rng, [1, 3, 50]))
      }

      // The second round starts from what was saved.
      fetch_from_each(edit cursors, 10_000)
      power_loss()
      for connection in ["reader", "writer"] { close(connection) }
      start([])
    }
  })
}
