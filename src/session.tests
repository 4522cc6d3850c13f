// These tests use the store directly, to do what no request can be sure to.
import system { FakeDisk }
import tasks
import server/saved_state
import server/saved_state_disk

with Fs, Disk, FileInfo, FileControl = FakeDisk.new()

fn Session.accept(edit self, requests: Str) {
  for line in requests.lines() { _ = @respond(line) }
}

// Has the store replace its files and delete the old ones, as it does after heavy writes.
fn replace_files() {
  database.erase_removed_data()
  _ = tasks.sleep(1m)
}

test "a cursor ends if the store drops its snapshot" {
  with saved_state.Store = saved_state_disk.open_in(database, "data") {
    var session = Session()
    session.accept("WRITE cpu 0:1")
    replace_files()
    session.accept("PREPARE q sum cpu STEP 1s\nOPEN q 0 9\nWRITE cpu 0:2")
    replace_files()
    expect session.respond("FETCH 1 1") fails :cursor
    expect session.leases.is_empty()
  }
}
