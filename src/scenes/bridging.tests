// Charts with BRIDGE.
import server/scenarios
import ./client { open, paged_chart, run, send, with_server }

with scenarios

// Host c replaces host b.
fn with_turnover(scenario: fn()) {
  with_server(() => {
    first_hosts = "mem,host=a 0:100 60:110 200:120 mem,host=b 10:200 70:210"
    run("a", "WRITE {first_hosts} mem,host=c 130:50 190:60 310:70")
    scenario()
  })
}

test "BRIDGE holds a series between two of its points, and not after its last as HOLD does" {
  with_turnover(() => {
    expect paged_chart("last mem STEP 1m ACROSS sum BRIDGE 5m", "0 420") == [
      "mem 0 60 measured 300 series=2 held=0",
      "mem 60 120 measured 320 series=2 held=0",
      "mem 120 180 filled 160 series=1 held=1",
      "mem 180 240 measured 180 series=2 held=0",
      "mem 240 300 filled 60 series=0 held=1",
      "mem 300 360 measured 70 series=1 held=0",
      "mem 360 420 empty",
    ]
    expect paged_chart("last mem STEP 1m ACROSS sum HOLD 5m", "0 420")[2]
      == "mem 120 180 filled 370 series=1 held=2"
  })
}

test "a gap is bridged only if it's no longer than allowed" {
  with_turnover(() => {
    for (allowed, cell) in [
      ("253402300800s", "filled 160 series=1 held=1"),
      ("140s", "filled 160 series=1 held=1"),
      ("139s", "measured 50 series=1 held=0"),
      ("0s", "measured 50 series=1 held=0"),
    ] {
      expect paged_chart("last mem STEP 1m ACROSS sum BRIDGE {allowed}", "120 180")
        == ["mem 120 180 {cell}"]
    }
  })
}

test "either end of a gap may be in the part of a bucket that's cut off" {
  with_turnover(() => {
    expect paged_chart("last mem STEP 1m ACROSS sum BRIDGE 5m", "61 200") == [
      "mem 61 120 filled 320 series=1 held=1",
      "mem 120 180 filled 160 series=1 held=1",
      "mem 180 200 filled 170 series=1 held=1",
    ]
  })
}

test "with BRIDGE, FILL zero applies only where no series is measured or held" {
  with_turnover(() => {
    expect paged_chart(
      "avg,max mem,host!=b STEP 1m BRIDGE 2m FILL zero BY host ACROSS sum",
      "120 300",
    )
      == [
        "mem,host=a 120 180 filled 0.000 0 series=0 held=0",
        "mem,host=a 180 240 measured 120.000 120 series=1 held=0",
        "mem,host=a 240 300 filled 0.000 0 series=0 held=0",
        "mem,host=c 120 180 measured 50.000 50 series=1 held=0",
        "mem,host=c 180 240 measured 60.000 60 series=1 held=0",
        "mem,host=c 240 300 filled 60.000 60 series=0 held=1",
      ]
  })
}

test "a gap of a year is bridged from summaries" {
  with_turnover(() => {
    run("a", "WRITE far 0:5 31536000:9")
    for (allowed, cell) in [("365d", "filled 5 series=0 held=1"), ("364d", "empty")] {
      query = "last far STEP 1d ACROSS sum BRIDGE {allowed}"
      expect paged_chart(query, "86400 259200")
        == ["far 86400 172800 {cell}", "far 172800 259200 {cell}"]
      expect send("a", "FETCH {open("a", query, "86400 259200")} 2")
        .starts_with("OK rows=2 done summaries=0 points=0\n")
    }
  })
}
