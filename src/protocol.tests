// Returns the name of the reason why a line is rejected, or "accepted".
fn verdict(line: Str) -> Text {
  _ = parse(line) catch reason { return reason.name }
  "accepted"
}

test "a write has one or more series, each with ascending points" {
  for (line, expected) in [
    ("WRITE cpu 0:1 5:-2 mem 0:3", "accepted"),
    ("WRITE cpu 0:-9223372036854775808 253402300799:9223372036854775807", "accepted"),
    ("", "unknown"),
    ("write cpu 0:1", "unknown"),
    ("WRITE", "syntax"),
    ("WRITE cpu", "syntax"),
    ("WRITE cpu mem 0:1", "syntax"),
    ("WRITE 0:1 5:2", "name"),
    ("WRITE cpu 5", "point"),
    ("WRITE cpu 5:1.5", "point"),
    ("WRITE cpu 5:9223372036854775808", "point"),
    ("WRITE cpu -5:1", "time"),
    ("WRITE cpu 253402300800:1", "time"),
    ("WRITE cpu 1800000000000:1", "time"),
    ("WRITE cpu 5:1 5:2", "order"),
    ("WRITE cpu 5:1 4:2", "order"),
  ] {
    expect (line, verdict(line)) == (line, expected)
  }
}

test "a series that's named again gets one edit, in which the later value wins" {
  expect parse("WRITE cpu,a=1,b=2 5:1 9:1 mem 5:7 cpu,b=2,a=1 2:2 5:2 cpu,a=1,b=2 5:3")
    == parse("WRITE cpu,a=1,b=2 2:2 5:3 9:1 mem 5:7")
}

test "a query's options come in any order, once each" {
  :prepare(_, query) =
    parse("PREPARE q max,sum cpu STEP 2d OFFSET 90m BY dc,host") else panic("it isn't a query")
  expect query.formula.aggregates == [:max, :sum]
  expect (query.step, query.offset) == (172_800, 5_400)
  expect query.keys == ["dc", "host"]
}

test "a malformed query is told why" {
  for (line, expected) in [
    ("PREPARE q sum cpu STEP 1s BY dc OFFSET 0s", "accepted"),
    ("PREPARE q sum cpu", "syntax"),
    ("PREPARE q mean cpu STEP 1s", "syntax"),
    ("PREPARE q sum,sum cpu STEP 1s", "syntax"),
    ("PREPARE q sum cpu STEP 1s BY", "syntax"),
    ("PREPARE q sum cpu STEP 1s BY dc BY host", "syntax"),
    ("PREPARE q sum cpu STEP 1s BY dc,", "name"),
    ("PREPARE q sum cpu STEP 1s FILL linear", "syntax"),
    ("PREPARE q last mem STEP 1m ACROSS avg FILL previous", "accepted"),
    ("PREPARE q last mem STEP 1m ACROSS", "syntax"),
    ("PREPARE q last mem STEP 1m ACROSS last", "syntax"),
    ("PREPARE q last mem STEP 1m ACROSS sum ACROSS sum", "syntax"),
    ("PREPARE q avg,last,min,max mem STEP 1m HOLD 0s FILL zero ACROSS min", "accepted"),
    ("PREPARE q last mem STEP 1m HOLD 5m", "syntax"),
    ("PREPARE q last mem STEP 1m HOLD 0s", "syntax"),
    ("PREPARE q last,count mem STEP 1m ACROSS sum HOLD 5m", "syntax"),
    ("PREPARE q sum mem STEP 1m ACROSS sum HOLD 0s", "syntax"),
    ("PREPARE q increase mem STEP 1m ACROSS sum HOLD 5m", "syntax"),
    ("PREPARE q last mem STEP 1m ACROSS sum HOLD 5m FILL previous", "syntax"),
    ("PREPARE q last mem STEP 1m FILL previous HOLD 0s ACROSS sum", "syntax"),
    ("PREPARE q last mem STEP 1m ACROSS sum HOLD 5m HOLD 5m", "syntax"),
    ("PREPARE q last mem STEP 1m ACROSS sum HOLD 5", "duration"),
    ("PREPARE q last mem STEP 1m HOLD 5", "duration"),
    ("PREPARE 1 sum cpu STEP 1s", "name"),
    ("PREPARE q sum cpu STEP 0s", "duration"),
    ("PREPARE q sum cpu STEP 60", "duration"),
    ("PREPARE q sum cpu STEP h", "duration"),
    ("PREPARE q sum cpu STEP 1é", "duration"),
    ("PREPARE q sum cpu STEP 9223372036854775807d", "duration"),
    ("PREPARE q sum cpu STEP 1h OFFSET -1m", "duration"),
    ("OPEN q 0 253402300800", "accepted"),
    ("OPEN q 5 5", "order"),
    ("OPEN q 5", "syntax"),
    ("FETCH 1 10000", "accepted"),
    ("FETCH 1 10001", "rows"),
    ("FETCH 1 0", "rows"),
    ("CLOSE x", "cursor"),
  ] {
    expect (line, verdict(line)) == (line, expected)
  }
}

test "BRIDGE is refused where HOLD is, and with it, but a bad duration is reported first" {
  for (query, expected) in [
    ("avg,last,min,max mem STEP 1m BRIDGE 0s FILL zero OFFSET 1s BY dc ACROSS min", "accepted"),
    ("last mem STEP 1m BRIDGE 5m", "syntax"),
    ("last mem STEP 1m BRIDGE 0s", "syntax"),
    ("last,count mem STEP 1m ACROSS sum BRIDGE 0s", "syntax"),
    ("sum mem STEP 1m ACROSS sum BRIDGE 5m", "syntax"),
    ("increase mem STEP 1m ACROSS sum BRIDGE 5m", "syntax"),
    ("last mem STEP 1m ACROSS sum BRIDGE 5m FILL previous", "syntax"),
    ("last mem STEP 1m ACROSS sum HOLD 0s BRIDGE 5m", "syntax"),
    ("last mem STEP 1m ACROSS sum BRIDGE 0s HOLD 5m", "syntax"),
    ("last mem STEP 1m ACROSS sum BRIDGE 5m BRIDGE 5m", "syntax"),
    ("last mem STEP 1m ACROSS sum ACROSS sum BRIDGE 5m", "syntax"),
    ("last mem STEP 1m ACROSS sum BRIDGE", "syntax"),
    ("last mem STEP 1m ACROSS sum BRIDGE 5", "duration"),
    ("count mem STEP 1m FILL previous BRIDGE 5", "duration"),
    ("last mem STEP 1m ACROSS sum HOLD 5m BRIDGE 5", "duration"),
    ("last mem STEP 1m ACROSS sum BRIDGE 5m HOLD 5", "duration"),
    ("last mem STEP 1m ACROSS sum BRIDGE 5m BRIDGE 5", "duration"),
    ("last mem STEP 1m ACROSS sum HOLD 5m HOLD 5m BRIDGE 5", "duration"),
    ("last mem STEP 1m ACROSS sum ACROSS sum BY 9 BRIDGE 5", "name"),
    // These have no BRIDGE, so a repeat is refused at once.
    ("last mem STEP 1m ACROSS sum HOLD 5m HOLD 5", "syntax"),
    ("last mem STEP 1m BY BRIDGE OFFSET 5m OFFSET 5", "syntax"),
  ] {
    expect (query, verdict("PREPARE q {query}")) == (query, expected)
  }
}

test "no line makes the parser panic" (words: List<Text>) {
  start =
    each("", "WRITE", "WRITE cpu", "PREPARE q sum", "PREPARE q sum cpu STEP", "OPEN q", "FETCH")
  _ = verdict("{start} {words.join(" ")}")
}
