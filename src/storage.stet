// Reads the store for a request, and turns the store's failures into rejections.
import error
import tasks
import server/marks
import server/store
import ./history { History, Past }
import ./memory { Shortage }
import ./rejection { Rejection }
import ./state { State, database }

// Where cursors get the state that they read.
pub port Latest {
  state() readonly -> Frozen<State>
}

pub data FromStore {}

pub FromStore is Latest {
  fn state(self) -> Frozen<State> { database.state() }
}

// Runs `look` on a history whose log goes back to the snapshot, or fails with `:cursor` if the log
// no longer does. The store soon drops a state that has been written over, so this uses the latest
// one, and starts again if even that is dropped meanwhile.
pub fn read_snapshot<T: Copy + Owned>(
  snapshot: Past,
  look: pure fn(History) -> T allowing marks.Rows,
) -> T fails Rejection {
  claim if fails Rejection.cursor {
    any Latest.state returned latest { snapshot.mark < latest.history.log.oldest_mark }
  }

  loop {
    latest = Latest.state()
    if snapshot.mark < latest.history.log.oldest_mark { fail Rejection.cursor }
    return read(latest, state => look(state.history)) catch reason {
      if has_dropped(latest) { continue }
      fail reason
    }
  }
}

// Runs `look` on a state. Other clients get a turn first, since a request may make many reads.
pub fn read<T: Copy + Owned>(
  held: Frozen<State>,
  look: pure fn(State) -> T allowing marks.Rows,
) -> T fails Rejection {
  if not tasks.yield_now() { fail Rejection.down }

  read_at_once(held, look) catch error.Error(failure) {
    Log.line("can't read a snapshot: {failure}")
    fail Rejection.down
  }
}

// A read may grow the store's cache, which the runtime won't allow if memory is nearly full.
fn read_at_once<T: Copy + Owned>(
  held: Frozen<State>,
  look: pure fn(State) -> T allowing marks.Rows,
) -> T {
  memory.contain_if_tight(() => store.read_state(held, state => look(state))) catch Shortage {} {
    fail Rejection.full
  }
}

// Whether the state is gone for good. Once the store has merged a state's files, it keeps them for
// as little as a second. A read then fails just as on a slow disk, but one of the latest state
// works.
fn has_dropped(held: Frozen<State>) -> Bool { not can_read(held) and can_read(Latest.state()) }

// Any read of a table on disk would do.
fn can_read(held: Frozen<State>) -> Bool {
  _ = read_at_once(held, state => state.history.has_points(0)) catch _ { return false }
  true
}
