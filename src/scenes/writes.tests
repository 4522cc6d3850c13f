// WRITE, and how lines are read.
import tasks
import server/scenarios { power_loss, send_sigterm, set_disk_fault, start, wait, write_bytes }
import ./client { chart, run, send, with_server }

with scenarios

test "a confirmed write survives a power failure" {
  with_server(() => {
    expect send("before", "WRITE cpu 10:1") == "OK version=1 hours=1 days=1"
    power_loss()
    start([])
    expect chart("after", "sum cpu STEP 1d", "0 86400") == ["cpu 0 86400 measured 1"]
    expect send("after", "WRITE cpu 20:1") == "OK version=2 hours=1 days=1"
  })
}

test "an hour fits in a write that names its series before each point" {
  set_time_limit(120s)
  with_server(() => {
    readings = List.filled_by(3600, time => "cpu {time}:1").join(" ")
    expect send("writer", "WRITE {readings}") == "OK version=1 hours=1 days=1"
    expect chart("reader", "count cpu STEP 1h", "0 3600") == ["cpu 0 3600 measured 3600"]
  })
}

test "a write is refused while the disk is full" {
  with_server(() => {
    set_disk_fault(:full)
    expect send("writer", "WRITE cpu 10:1").starts_with("ERR full ")
    set_disk_fault(:ok)
    expect send("writer", "WRITE cpu 10:1") == "OK version=1 hours=1 days=1"
  })
}

test "a write whose sync fails is neither confirmed nor said to have changed nothing" {
  with_server(() => {
    run("writer", "WRITE cpu 10:1")
    set_disk_fault(:error)
    expect send("writer", "WRITE cpu 20:1").starts_with("ERR unsure ")
  })
}

test "a shutdown waits for a write that has begun" {
  with_server(() => {
    run("writer", "WRITE cpu 10:1")
    set_disk_fault(:slow(1s))
    (reply, _) = tasks.all(
      () => send("writer", "WRITE cpu 20:1"),
      () => {
        wait(100ms)
        send_sigterm()
      },
    )
    expect reply == "OK version=2 hours=1 days=1"
  })
}

test "a line that isn't a command closes the connection, and the lines after it aren't run" {
  with_server(() => {
    reply = write_bytes("stranger", "HELLO\nWRITE cpu 10:1\n", 1s)
    expect reply.bytes() == "ERR unknown there is no such command\n"
    expect reply.is_closed()
    expect send("writer", "WRITE cpu 10:1") == "OK version=1 hours=1 days=1"
  })
}

test "a line may have 1 MiB, however it ends and however it arrives" {
  set_time_limit(120s)
  (extra, ending) = (each(0, 1), each("\n", "\r\n"))
  line = "WRITE cpu 10:1".pad_end((1 << 20) + extra - 5) + " 20:2" + ending
  cut = line.size - each(1, 2, 500_000)
  with_server(() => {
    early = write_bytes("a", line[..cut], 1s).bytes().utf8_lossy()
    reply = if early.is_empty() { send("a", line[cut..] + "ABORT") } else { early }
    if extra == 0 {
      expect reply == "OK version=1 hours=1 days=1\nERR unbegun no transaction is open"
      expect chart("b", "sum cpu STEP 1m", "0 60") == ["cpu 0 60 measured 3"]
    } else {
      expect reply.trim_end() == "ERR long the line is too long"
    }
  })
}

test "a long line that takes over a minute to arrive isn't run" {
  with_server(() => {
    _ = write_bytes("a", "WRITE cpu 10:1" + " ".repeat(9000), 1s)
    expect not write_bytes("a", " ".repeat(9000), 40s).is_closed()
    expect write_bytes("a", " ".repeat(9000), 40s).is_closed()
    expect chart("b", "sum cpu STEP 1m", "0 60") == ["cpu 0 60 empty"]
  })
}
