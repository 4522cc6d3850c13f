// Returns the name of the reason why a line is rejected, or "accepted".
fn verdict(line: Str) -> Text {
  _ = parse(line) catch reason { return reason.name }
  "accepted"
}

test "a write has one or more series, each with ascending points" {
  for (line, expected) in [
    ("WRITE cpu 0:1 5:-2 mem 0:3", "accepted"),
    ("WRITE cpu 0:-9223372036854775808 253402300799:9223372036854775807", "accepted"),
    ("", "unknown"),
    ("write cpu 0:1", "unknown"),
    ("WRITE", "syntax"),
    ("WRITE cpu", "syntax"),
    ("WRITE cpu mem 0:1", "syntax"),
    ("WRITE 0:1 5:2", "name"),
    ("WRITE cpu 5", "point"),
    ("WRITE cpu 5:1.5", "point"),
    ("WRITE cpu 5:9223372036854775808", "point"),
    ("WRITE cpu -5:1", "time"),
    ("WRITE cpu 253402300800:1", "time"),
    ("WRITE cpu 1800000000000:1", "time"),
    ("WRITE cpu 5:1 5:2", "order"),
    ("WRITE cpu 5:1 4:2", "order"),
  ] {
    expect (line, verdict(line)) == (line, expected)
  }
}
