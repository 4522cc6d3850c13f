// Queries and their cursors.
import server/scenarios { wait }
import /src/requests { words_of }
import ./client { chart, fetch, open, run, send, with_server }

with scenarios

test "a prepared query is streamed through a cursor, which ends with its last row" {
  with_server(() => {
    run("a", "WRITE cpu,dc=east,host=a 0:5 30:7 cpu,dc=east,host=b 59:1 cpu,dc=west,host=c 60:9")
    expect send("a", "PREPARE load count,sum,min,max cpu STEP 1m BY dc") == "OK"
    expect send("a", "OPEN load 0 100") == "OK cursor=1 version=1 groups=2 buckets=2"
    expect send("a", "FETCH 1 3") == """
      OK rows=3 more summaries=2 points=0
      cpu,dc=east 0 60 measured 3 13 1 7
      cpu,dc=east 60 100 empty
      cpu,dc=west 0 60 empty
      """
    expect send("a", "FETCH 1 3")
      == "OK rows=1 done summaries=1 points=0\ncpu,dc=west 60 100 measured 1 9 9 9"
    expect send("a", "FETCH 1 3").starts_with("ERR cursor ")
  })
}

test "counters are followed through restarts and gaps, each on its own" {
  with_server(() => {
    run("a", "WRITE hits,host=a 0:100 10:130 20:4 40:10 hits,host=b 0:7 20:9")
    expect chart("a", "increase hits STEP 10s", "10 50") == [
      "hits 10 20 measured 30",
      "hits 20 30 measured 6",
      "hits 30 40 empty",
      "hits 40 50 measured 6",
    ]
  })
}

test "a counter that dips by one has restarted, and a drop below zero adds nothing" {
  with_server(() => {
    run("a", "WRITE c 0:1000000 60:1000010 120:1000009 180:-5 240:3")
    expect chart("a", "increase c STEP 1m", "0 300") == [
      "c 0 60 measured 0",
      "c 60 120 measured 10",
      "c 120 180 measured 1000009",
      "c 180 240 measured 0",
      "c 240 300 measured 8",
    ]
  })
}

test "the largest value can be followed by the least" {
  with_server(() => {
    run("a", "WRITE w 0:9223372036854775806 1:9223372036854775807 2:-9223372036854775808")
    expect chart("a", "sum,min,max,increase w STEP 2s", "0 4") == [
      "w 0 2 measured 18446744073709551613 9223372036854775806 9223372036854775807 1",
      "w 2 4 measured -9223372036854775808 -9223372036854775808 -9223372036854775808 0",
    ]
  })
}

test "names that begin alike aren't confused" {
  with_server(() => {
    run("a", "WRITE m,h=1,host=a 0:1 m,host=1 0:10 m,ho=1 0:100 m2,h=1 0:1000")
    expect chart("a", "sum m STEP 1m BY h", "0 60")
      == ["m 0 60 measured 110", "m,h=1 0 60 measured 1"]
    expect chart("a", "sum m,h!=1 STEP 1m", "0 60") == ["m 0 60 measured 110"]
    expect chart("a", "sum m,host=1 STEP 1m", "0 60") == ["m 0 60 measured 10"]
  })
}

test "an empty bucket is filled only on request, and is then marked" {
  with_server(() => {
    run("a", "WRITE cpu 10:0 11:7")
    expect chart("a", "min,max cpu STEP 10s", "0 30")
      == ["cpu 0 10 empty", "cpu 10 20 measured 0 7", "cpu 20 30 empty"]
    expect chart("a", "min,max cpu STEP 10s FILL zero", "0 30")
      == ["cpu 0 10 filled 0 0", "cpu 10 20 measured 0 7", "cpu 20 30 filled 0 0"]
    expect chart("a", "min,max cpu STEP 10s FILL previous", "0 30")
      == ["cpu 0 10 empty", "cpu 10 20 measured 0 7", "cpu 20 30 filled 0 7"]
  })
}

test "a previous value is carried from page to page, but not from group to group" {
  with_server(() => {
    run("a", "WRITE cpu,host=a 0:4 cpu,host=b 20:5")
    run("a", "PREPARE q sum cpu STEP 10s BY host FILL previous\nOPEN q 0 30")
    expect fetch("a", "1 2") == ["cpu,host=a 0 10 measured 4", "cpu,host=a 10 20 filled 4"]
    expect fetch("a", "1 2") == ["cpu,host=a 20 30 filled 4", "cpu,host=b 0 10 empty"]
  })
}

test "a cursor doesn't see what's written after it was opened" {
  with_server(() => {
    run("writer", "WRITE cpu,host=a 0:1 10:2")
    run("reader", "PREPARE q sum cpu STEP 10s\nOPEN q 0 30")
    expect fetch("reader", "1 1") == ["cpu 0 10 measured 1"]

    run("writer", "WRITE cpu,host=a 10:5 cpu,host=b 20:6")
    expect chart("reader", "sum cpu STEP 10s", "10 30")
      == ["cpu 10 20 measured 5", "cpu 20 30 measured 6"]
    expect fetch("reader", "1 9") == ["cpu 10 20 measured 2", "cpu 20 30 empty"]
  })
}

test "queries and cursors belong to their connection" {
  with_server(() => {
    run("a", "PREPARE q sum cpu STEP 10s\nOPEN q 0 30")
    expect send("b", "OPEN q 0 30").starts_with("ERR query ")
    expect send("b", "CLOSE 1").starts_with("ERR cursor ")
    expect send("a", "CLOSE 1") == "OK"
    expect send("a", "FETCH 1 1").starts_with("ERR cursor ")
  })
}

test "a connection has at most 100 queries and 16 cursors" {
  with_server(() => {
    for n in 0..100 { run("a", "PREPARE q{n} sum cpu STEP 1s") }
    expect send("a", "PREPARE extra sum cpu STEP 1s").starts_with("ERR many ")
    run("a", "PREPARE q0 max cpu STEP 1s")

    for _ in 0..16 { run("a", "OPEN q0 0 1") }
    expect send("a", "OPEN q0 0 1").starts_with("ERR many ")
    run("a", "CLOSE 3")
    run("a", "OPEN q0 0 1")
  })
}

test "a cursor expires after half an hour, even if it's in use" {
  with_server(() => {
    run("a", "PREPARE q sum cpu STEP 1s\nOPEN q 0 99")
    for _ in 0..7 {
      wait(4m, jumps: 2)
      run("a", "FETCH 1 1")
    }

    wait(3m, jumps: 2)
    expect send("a", "FETCH 1 1").starts_with("ERR cursor ")
  })
}

// Holds a cursor for 28 minutes, while each point that it has yet to give is corrected.
fn hold_through_corrections(round: Int) {
  (reader, writer) = ("reader-{round}", "writer-{round}")
  run(writer, "WRITE cpu {words_of(List.filled_by(7, time => (time, round)))}")
  id = open(reader, "sum cpu STEP 1s", "0 7")
  for time in 0..7 {
    run(writer, "WRITE cpu {time}:-1")
    wait(4m, jumps: 2)
    expect fetch(reader, "{id} 1") == ["cpu {time} {time + 1} measured {round}"]
  }
}

test "a cursor outlasts the end of the server's seventh hour" {
  set_time_limit(120s)
  with_server(() => {
    hold_through_corrections(0)
    wait(6h + 15m, jumps: 10)
    hold_through_corrections(1)
  })
}

test "on a quiet server, a cursor outlasts its corrections at any time of day" {
  set_time_limit(120s)
  with_server(() => {
    for round in 0..52 { hold_through_corrections(round) }
  })
}
