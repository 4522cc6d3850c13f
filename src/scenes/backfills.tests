// Backfills, and what failures and races do to a commit.
import tasks
import server/scenarios { close, wait, write_bytes }
import /src/rejection { Rejection }
import /src/requests { words_of }
import ./client { chart, fetch, run, send, with_server }

with scenarios

const old_days: List<Text> = ["cpu 0 86400 measured 2 2", "cpu 86400 172800 measured 2 2"]
const new_days: List<Text> = ["cpu 0 86400 measured 2 8", "cpu 86400 172800 measured 1 1"]

fn write_old_days() {
  run("setup", "WRITE cpu,host=a 0:1 50000:1 90000:1 cpu,host=b 90000:1")
}

// Stages what turns `old_days` into `new_days`.
fn stage_new_days(connection: Str) -> Text {
  send(connection, "BEGIN\nREPLACE cpu,host=a 1 86400\nPOINTS 60000:7\nREPLACE cpu,host=b 0 172800")
}

fn two_days(connection: Str) -> List<Text> {
  chart(connection, "count,sum cpu STEP 1d", "0 172800")
}

test "a backfill replaces its stretches, all at once when it's committed" {
  with_server(() => {
    write_old_days()
    expect stage_new_days("a") == "OK\nOK\nOK\nOK"
    expect two_days("a") == old_days
    run("reader", "PREPARE q count,sum cpu STEP 1d\nOPEN q 0 172800")

    expect send("a", "COMMIT") == "OK version=2 hours=3 days=2"
    expect two_days("reader") == new_days
    expect fetch("reader", "1 9") == old_days
  })
}

test "an hour fits in a backfill that replaces many stretches of it" {
  set_time_limit(120s)
  with_server(() => {
    run("a", "WRITE cpu {words_of(List.filled_by(3600, time => (time, 1)))}")
    stretches = List.filled_by(1800, n => "REPLACE cpu {2 * n} {2 * n + 1}").join("\n")
    run("a", "BEGIN\n{stretches}")
    expect send("a", "COMMIT") == "OK version=2 hours=1 days=1"
    expect chart("reader", "count cpu STEP 1h", "0 3600") == ["cpu 0 3600 measured 1800"]
  })
}

test "where a backfill's stretches overlap, the later wins, and each hour counts once" {
  with_server(() => {
    run("a", "WRITE s 0:1 3600:2 7200:3 10800:4 14400:5")
    run("a", "BEGIN\nREPLACE s 0 14400\nPOINTS 10:10 7210:11")
    run("a", "REPLACE s 3600 14400\nPOINTS 3610:20 10810:21\nREPLACE s 3605 3615")
    expect send("a", "COMMIT") == "OK version=2 hours=4 days=1"
    expect chart("a", "count,sum s STEP 1h", "0 18000") == [
      "s 0 3600 measured 1 10",
      "s 3600 7200 empty",
      "s 7200 10800 empty",
      "s 10800 14400 measured 1 21",
      "s 14400 18000 measured 1 5",
    ]
  })
}

test "a backfill that changes a point and changes it back leaves a cursor its summary" {
  with_server(() => {
    run("a", "WRITE s 10:1\nPREPARE q sum s STEP 1h\nOPEN q 0 3600")
    run("a", "BEGIN\nREPLACE s 0 3600\nPOINTS 10:2\nREPLACE s 0 3600\nPOINTS 10:1")
    expect send("a", "COMMIT") == "OK version=2 hours=1 days=1"
    expect send("a", "FETCH 1 1") == "OK rows=1 done summaries=1 points=0\ns 0 3600 measured 1"
    expect send("a", "BEGIN\nCOMMIT") == "OK\nOK version=3 hours=0 days=0"
  })
}

test "a backfill replaces what was written to its stretch while it was open" {
  with_server(() => {
    run("a", "BEGIN\nREPLACE r 0 100\nPOINTS 10:1")
    expect send("b", "WRITE r 50:5 100:7") == "OK version=1 hours=1 days=1"
    expect send("a", "COMMIT") == "OK version=2 hours=1 days=1"
    expect chart("a", "count,sum r STEP 100s", "0 200")
      == ["r 0 100 measured 1 1", "r 100 200 measured 1 7"]
  })
}

test "a backfill that's aborted or abandoned changes nothing" {
  with_server(() => {
    write_old_days()
    _ = stage_new_days("a")
    expect send("a", "ABORT") == "OK"
    expect send("a", "COMMIT").starts_with("ERR unbegun ")
    expect send("a", "REPLACE cpu 0 1").starts_with("ERR unbegun ")

    _ = stage_new_days("b")
    close("b")
    expect two_days("reader") == old_days
  })
}

test "a backfill with a rejected request in it can't be committed" {
  mistake =
    each("POINTS 5:x", "POINTS 172800:1", "REPLACE cpu 9 1", "WRITE cpu 5:1", "BEGIN", "ABORT x")
  with_server(() => {
    write_old_days()
    _ = stage_new_days("a")
    expect send("a", mistake).starts_with("ERR ")
    expect send("a", "POINTS 9:9\nCOMMIT").starts_with("OK\nERR spoiled ")
    expect two_days("reader") == old_days

    _ = stage_new_days("a")
    run("a", "COMMIT")
    expect two_days("reader") == new_days
  })
}

// Requests that end in this rejection, when they're sent during a backfill. There's no `else`, so
// that a new reason has to be added here.
fn requests_rejected_as(reason: Rejection) -> Text? {
  match reason {
    :syntax => "POINTS"
    :name => "REPLACE 9cpu 0 1"
    :time => "POINTS 1800000000000:1"
    :point => "POINTS 5"
    :order => "POINTS 5:1\nPOINTS 5:2"
    :duration => "PREPARE q sum cpu STEP 0s"
    :rows => "FETCH 1 0"
    :query => "OPEN missing 0 1"
    :cursor => "FETCH 99 1"
    :many => "PREPARE q sum cpu STEP 1s" + "\nOPEN q 0 1".repeat(17)
    :begun => "BEGIN"
    :stretch => "POINTS 172800:1"
    :large => "REPLACE cpu 0 1\n".repeat(9_998) + "REPLACE cpu 0 1"
    :unknown | :long => none  // These close the connection, and have a test of their own.
    :unbegun | :spoiled | :unsure => none  // These leave no backfill open.
    :full | :down => none  // No request brings these on, so only `respond`'s claims cover them.
  }
}

test "every kind of rejection spoils a backfill, though COMMIT was sent without waiting" {
  set_time_limit(120s)
  reason = each(Rejection.all)
  requests = requests_rejected_as(reason) else return
  with_server(() => {
    write_old_days()
    _ = stage_new_days("a")
    answers = send("a", "{requests}\nCOMMIT")
    expect answers.lines()
        .filter(line => not line.starts_with("OK"))
        .map(line => line.words().get(1))
      == [some(reason.name), some("spoiled")]
    expect two_days("reader") == old_days
  })
}

test "a line that closes the connection discards its backfill, and the COMMIT after it isn't run" {
  (line, reason) = each(("PIONTS 9:9", "unknown"), ("POINTS " + "9".repeat(1 << 20), "long"))
  with_server(() => {
    write_old_days()
    _ = stage_new_days("a")
    reply = write_bytes("a", "{line}\nCOMMIT\n", 10s)
    expect reply.bytes().starts_with("ERR {reason} ") and reply.is_closed()
    expect two_days("reader") == old_days
  })
}

test "a request that's cut off by a lost connection isn't run" {
  with_server(() => {
    write_old_days()
    _ = write_bytes("a", "WRITE cpu,host=a 0:12", 1s)
    close("a")
    wait(1s)
    expect two_days("reader") == old_days
  })
}

// This runs many times, with a crash, a power loss, a full disk or a failed sync at each step.
test "whatever fails, a backfill happens whole or not at all, and a confirmed one is kept" {
  set_time_limit(120s)
  with_server(() => {
    write_old_days()
    _ = stage_new_days("a")
    reply = simulate(() => send("a", "COMMIT"))

    days = two_days("reader")
    if reply.starts_with("OK") {
      expect days == new_days
    } else if reply.is_empty() or reply.starts_with("ERR unsure ") {
      expect days == new_days or days == old_days
    } else {
      expect days == old_days
    }
  })
}

test "whatever fails, a write to several series happens whole or not at all" {
  set_time_limit(120s)
  with_server(() => {
    write_old_days()
    reply = simulate(() => send("a", "WRITE cpu,host=a 0:3 cpu,host=c 90000:5"))

    days = two_days("reader")
    is_saved = days == ["cpu 0 86400 measured 2 4", "cpu 86400 172800 measured 3 7"]
    expect is_saved or days == old_days
    if not (reply.is_empty() or reply.starts_with("ERR unsure ")) {
      expect is_saved == reply.starts_with("OK")
    }
  })
}

test "when backfills of one stretch race, the later commit wins, and they're never mixed" {
  set_time_limit(120s)
  with_server(() => {
    for n in 0..3 {
      run("writer-{n}", "BEGIN\nREPLACE cpu 0 172800\nPOINTS {n}:{n} {90_000 + n}:{n}")
    }

    receipts = simulate(only: [], () => tasks.map_index(3, n => send("writer-{n}", "COMMIT")))
    expect receipts.sorted() == List.filled_by(3, n => "OK version={n + 1} hours=2 days=2")
    last = receipts.find("OK version=3 hours=2 days=2") else panic("no commit was last")
    expect two_days("reader")
      == ["cpu 0 86400 measured 1 {last}", "cpu 86400 172800 measured 1 {last}"]
  })
}

test "clients that backfill, write and read at once each see whole commits" {
  set_time_limit(120s)
  with_server(() => {
    write_old_days()
    _ = stage_new_days("a")
    (_, _, seen) = simulate(
      only: [],
      () => tasks.all(
        () => run("a", "COMMIT"),
        () => tasks.map_index(2, n => run("writer-{n}", "WRITE mem {n}:5")),
        () => send(
          "reader",
          "PREPARE q count,sum cpu STEP 1d\nOPEN q 0 172800\nFETCH 1 1\nFETCH 1 1",
        ),
      ),
    )

    rows = seen.lines().filter(line => line.starts_with("cpu")).map(line => copy line)
    expect rows == old_days or rows == new_days
    expect chart("reader", "count,sum mem STEP 1d", "0 86400") == ["mem 0 86400 measured 2 10"]
  })
}
