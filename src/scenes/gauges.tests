// Charts of gauges, with `avg`, `last`, ACROSS and HOLD.
import server/scenarios { wait }
import /src/requests { words_of }
import ./client { fetch, open, paged_chart, run, send, with_server }

with scenarios

fn with_fleet(scenario: fn()) {
  with_server(() => {
    east =
      "mem,dc=e,host=a 0:100 15:100 30:100 45:104 60:110 200:120 mem,dc=e,host=b 10:200 130:210"
    run("a", "WRITE {east} mem,dc=w,host=c 45:50 50:51 55:51")
    scenario()
  })
}

test "the last value is the latest point's, or the greatest of those that tie" {
  with_fleet(() => {
    expect paged_chart("last mem STEP 1m", "0 60") == ["mem 0 60 measured 51"]
    expect paged_chart("last mem STEP 1m", "0 46") == ["mem 0 46 measured 104"]
    run("a", "WRITE mem,dc=w,host=c 45:105")
    expect paged_chart("last mem STEP 1m", "0 46") == ["mem 0 46 measured 105"]
  })
}

test "an average covers all of a group's points, and has three decimals even when it's filled" {
  with_fleet(() => {
    expect paged_chart("avg,last,count mem STEP 1m", "0 60") == ["mem 0 60 measured 94.500 51 8"]
    expect paged_chart("avg,last mem STEP 1m FILL zero", "240 300")
      == ["mem 240 300 filled 0.000 0"]
    expect paged_chart("avg,last mem STEP 1m FILL previous", "180 300")
      == ["mem 180 240 measured 120.000 120", "mem 240 300 filled 120.000 120"]
  })
}

test "an average's half rounds away from zero, it's never -0.000, and it comes from summaries" {
  with_server(() => {
    run("a", "WRITE z 0:-1 {words_of(List.filled_by(3599, at => (at + 1, 0)))}")
    expect paged_chart("avg z STEP 1h", "0 16") == ["z 0 16 measured -0.063"]
    expect send("a", "FETCH {open("a", "avg z STEP 1h", "0 3600")} 1")
      == "OK rows=1 done summaries=1 points=0\nz 0 3600 measured 0.000"
  })
}

test "ACROSS combines what each series gives alone, and a series with no point takes no part" {
  with_fleet(() => {
    expect paged_chart("avg,last,count mem STEP 1m ACROSS sum", "0 300") == [
      "mem 0 60 measured 351.667 355 8 series=3 held=0",
      "mem 60 120 measured 110.000 110 1 series=1 held=0",
      "mem 120 180 measured 210.000 210 1 series=1 held=0",
      "mem 180 240 measured 120.000 120 1 series=1 held=0",
      "mem 240 300 empty",
    ]
    for (across, values) in [
      ("avg", "117.222 118.333"),
      ("min", "50.667 51"),
      ("max", "200.000 200"),
    ] {
      expect paged_chart("avg,max mem STEP 1m ACROSS {across}", "0 60")
        == ["mem 0 60 measured {values} series=3 held=0"]
    }
  })
}

test "ACROSS combines values that are already rounded, and stays exact beyond 64 bits" {
  most = Int.max_value()
  with_server(() => {
    run("a", "WRITE t,h=a 0:1 1:0 2:0 t,h=b 0:1 1:0 2:0 r,h=a 0:-1 1:0 2:0 r,h=b 0:0")
    run("a", "WRITE big,h=a 0:{most} 1:{most - 1} big,h=b 0:{most}")
    run("a", "WRITE hits,h=a 0:100 30:130 40:4 hits,h=b 0:7 50:9")
    for (aggregates, metric, across, values) in [
      ("avg", "t", "sum", "0.666"),
      ("avg", "r", "avg", "-0.167"),
      ("avg,last", "big", "sum", "18446744073709551613.500 18446744073709551613"),
      ("increase", "hits", "max", "34"),
    ] {
      expect paged_chart("{aggregates} {metric} STEP 1m ACROSS {across}", "0 60")
        == ["{metric} 0 60 measured {values} series=2 held=0"]
    }
  })
}

test "with ACROSS, a row from FILL counts no series" {
  with_fleet(() => {
    expect paged_chart("avg,last mem STEP 1m ACROSS sum FILL zero", "240 300")
      == ["mem 240 300 filled 0.000 0 series=0 held=0"]
    expect paged_chart("last mem STEP 1m ACROSS avg FILL zero", "240 300")
      == ["mem 240 300 filled 0.000 series=0 held=0"]
    expect paged_chart("last mem STEP 1m ACROSS sum FILL previous", "180 300")
      == ["mem 180 240 measured 120 series=1 held=0", "mem 240 300 filled 120 series=0 held=0"]
  })
}

test "HOLD bridges a gap for just as long as it was asked to, and marks the row" {
  with_fleet(() => {
    (fill, blank) = each(("", "empty"), ("FILL zero", "filled 0 series=0 held=0"))
    expect paged_chart("last mem STEP 1m HOLD 50s BY dc ACROSS sum {fill}", "0 360") == [
      "mem,dc=e 0 60 measured 304 series=2 held=0",
      "mem,dc=e 60 120 filled 310 series=1 held=1",
      "mem,dc=e 120 180 measured 210 series=1 held=0",
      "mem,dc=e 180 240 filled 330 series=1 held=1",
      "mem,dc=e 240 300 filled 120 series=0 held=1",
      "mem,dc=e 300 360 {blank}",
      "mem,dc=w 0 60 measured 51 series=1 held=0",
      "mem,dc=w 60 120 filled 51 series=0 held=1",
      "mem,dc=w 120 180 {blank}",
      "mem,dc=w 180 240 {blank}",
      "mem,dc=w 240 300 {blank}",
      "mem,dc=w 300 360 {blank}",
    ]
  })
}

test "a held point may be before the range, and its age is counted to the row's start" {
  with_fleet(() => {
    expect paged_chart("last mem STEP 1m ACROSS sum HOLD 50s", "61 120")
      == ["mem 61 120 filled 161 series=0 held=2"]
    expect paged_chart("last mem STEP 1m ACROSS sum HOLD 0s", "61 120") == ["mem 61 120 empty"]
    expect paged_chart("avg,last mem STEP 1m ACROSS avg HOLD 1d", "240 300")
      == ["mem 240 300 filled 127.000 127.000 series=0 held=3"]

    // This is as far as times and durations go.
    expect paged_chart("min mem STEP 1m ACROSS sum HOLD 253402300800s", "253402300799 253402300800")
      == ["mem 253402300799 253402300800 filled 381 series=0 held=3"]
  })
}

test "a row is marked even if its held value makes no difference" {
  with_fleet(() => {
    expect paged_chart("max mem STEP 1m ACROSS max HOLD 5m", "120 180")
      == ["mem 120 180 filled 210 series=1 held=2"]
  })
}

test "a cursor holds the points that there were when it opened" {
  with_fleet(() => {
    query = "last mem STEP 1m ACROSS sum HOLD 5m"
    id = open("reader", query, "120 240")
    run("a", "WRITE mem,dc=w,host=c 100:70 mem,dc=e,host=a 60:111")
    for request in ["BEGIN", "REPLACE mem,dc=e,host=b 0 1000", "COMMIT"] { run("a", request) }

    expect fetch("reader", "{id} 1") == ["mem 120 180 filled 371 series=1 held=2"]
    wait(10s)  // for a sweep
    expect fetch("reader", "{id} 1") == ["mem 180 240 filled 381 series=1 held=2"]
    expect paged_chart(query, "120 240")
      == ["mem 120 180 filled 181 series=0 held=2", "mem 180 240 filled 190 series=1 held=1"]
  })
}

test "a chart of gauges reads just what one of sums does, however long its HOLD or BRIDGE" {
  with_server(() => {
    run("a", "WRITE mem {words_of(List.filled_by(480, at => (1800 * at, at)))}")
    holds = ["HOLD 1s", "HOLD 999d", "BRIDGE 1s", "BRIDGE 999d"]
    options = ["", "ACROSS avg"] + holds.map(it => "ACROSS sum {it}")
    for query in ["sum mem STEP 1d"] + options.map(it => "avg,last mem STEP 1d {it}") {
      reply = send("a", "FETCH {open("a", query, "691200 950400")} 3")
      expect reply.lines()[0] == "OK rows=3 done summaries=2 points=0"
    }
  })
}
