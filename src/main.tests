// These tests run the real main on a simulated network, disk and clock.
import tasks
import server/scenarios { power_loss, set_disk_fault, start, write_bytes }

with scenarios

fn with_server(scenario: fn()) {
  scenarios.run(main, settings: ["--listen", "127.0.0.1:8090"], scenario)
}

// Sends requests on the named connection, which stays open. Returns the replies, which are empty if
// there weren't any.
fn send(connection: Str, requests: Str) -> Text {
  write_bytes(connection, "{requests}\n", 10s).bytes().utf8_lossy().trim_end()
}

test "a confirmed write survives a power failure" {
  with_server(() => {
    expect send("before", "WRITE cpu 10:1") == "OK version=1 hours=1 days=1"
    power_loss()
    start([])
    expect send("after", "WRITE cpu 20:1") == "OK version=2 hours=1 days=1"
  })
}

test "a write is refused while the disk is full" {
  with_server(() => {
    set_disk_fault(:full)
    expect send("writer", "WRITE cpu 10:1").starts_with("ERR full ")
    set_disk_fault(:ok)
    expect send("writer", "WRITE cpu 10:1") == "OK version=1 hours=1 days=1"
  })
}

test "a line that isn't a command closes the connection, and the lines after it aren't run" {
  with_server(() => {
    reply = write_bytes("stranger", "HELLO\nWRITE cpu 10:1\n", 1s)
    expect reply.bytes() == "ERR unknown there is no such command\n"
    expect reply.is_closed()
    expect send("writer", "WRITE cpu 10:1") == "OK version=1 hours=1 days=1"
  })
}
