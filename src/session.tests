// These tests use the store directly, to do what no request can be sure to.
import random
import system { FakeDisk }
import tasks
import server/saved_state
import server/saved_state_disk
import ./pins { Board, Pins }
import ./storage

with Fs, Disk, FileInfo, FileControl = FakeDisk.new()
with Pins = Board()

fn Session.accept(edit self, requests: Str) {
  for line in requests.lines() { _ = @respond(line) }
}

// Has the store replace its files and delete the old ones, as it does after heavy writes.
fn replace_files() {
  database.erase_removed_data()
  _ = tasks.sleep(1m)
}

test "a cursor outlasts the files that it was opened on" {
  with saved_state.Store = saved_state_disk.open_in(database, "data"),
      storage.Latest = storage.FromStore {} {
    var session = Session()
    session.accept("WRITE cpu 0:1")
    replace_files()
    session.accept("PREPARE q sum cpu STEP 1s\nOPEN q 0 9\nWRITE cpu 0:2")
    replace_files()
    expect session.respond("FETCH 1 1").ends_with("\ncpu 0 1 measured 1\n")
  }
}

test "on a sound disk, a FETCH gives its snapshot's next row" {
  set_time_limit(120s)

  // If a write meets a damaged file, the store stops its task, which is this test.
  run_as_written()
  seed = u64(each(0..20))
  with saved_state.Store = saved_state_disk.open_in(database, "data"),
      storage.Latest = storage.FromStore {} {
    var rng = random.new(seed), session = Session(), value = 0
    var held = Map<Int, (Int, Int)>()  // Each cursor's value, and the time of its next row.
    session.accept("WRITE gone 0:0 cpu 0:0\nPREPARE q sum cpu STEP 1s FILL previous")
    session.accept("BEGIN\nREPLACE gone 0 1\nCOMMIT")
    for _ in 0..12 {
      match rng.below(3) {
        0 => replace_files()
        1 => {
          value += 1
          session.accept("WRITE cpu 0:{value}")
        }
        else => {
          session.accept("OPEN q 0 99")
          held[session.last_cursor_id] = (value, 0)
        }
      }

      for id, (seen, time) in copy held {
        reply = session.respond("FETCH {id} 1")
        expect reply.contains("\ncpu {time} ") and reply.ends_with(" {seen}\n")
        held[id] = (seen, time + 1)
      }

      expect session.leases.keys().sorted() == held.keys().sorted()
    }
  }
}

test "a cursor stays open while the disk can't be read" {
  with saved_state.Store = saved_state_disk.open_in(database, "data"),
      storage.Latest = storage.FromStore {} {
    var writer = Session()
    writer.accept("WRITE cpu 0:1")
    replace_files()
    saved_state_disk.close_engine()
  }

  var opened = saved_state_disk.open_in(database, "data")
  opened.fail_reads("\u{0}")  // Every key here has a zero byte.
  with saved_state.Store = edit opened, storage.Latest = storage.FromStore {} {
    var session = Session()
    session.accept("PREPARE q sum cpu STEP 1s\nOPEN q 0 9")
    expect session.respond("FETCH 1 1") fails :down
    session.accept("CLOSE 1")

    // BRIDGE reads as it opens.
    session.accept("PREPARE q last cpu STEP 1s ACROSS sum BRIDGE 1m")
    expect session.respond("OPEN q 0 9") fails :down
  }
}
