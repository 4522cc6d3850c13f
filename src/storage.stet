// Reads and changes the store for a request, and turns the store's failures into rejections.
import error
import tasks
import server/marks
import server/rules
import server/saved_state
import server/store
import ./edits { Edit }
import ./rejection { Rejection }
import ./state { Receipt, State, database, hold_the_same }
import ./undo { Trim }

// Saves all of the edits or none of them, and returns once they're on disk.
pub fn commit(edits: [Edit]) -> Receipt fails Rejection {
  // It's tried twice at most, and never again once it has been saved.
  claim saved_state.Database.change.calls.size <= 2
  claim before saved_state.Database.change { saved_state.Database.change never returned _ }
  claim if succeeds { saved_state.Database.change returned _ }
  claim before State.commit(_, saved) { saved == edits }
  claim if succeeds {
    any State.commit(_, _) returned receipt { receipt == result }
  }

  save(edits) catch error.Error(failure) {
    Log.line("can't save a write: {failure}")
    if not failure.had_no_effect() { fail Rejection.unsure }
    fail match failure.status {
      413 => Rejection.large
      507 => Rejection.full
      else => Rejection.down
    }
  }
}

// When memory is nearly full, the store won't let the undo log grow. The write then comes before
// the open cursors.
fn save(edits: [Edit]) -> Receipt {
  database.change(rules.no_caller(), (state, _) => state.commit(edits)) catch error.Error(failure) {
    if not (failure.cause is :no_memory and failure.had_no_effect()) { fail failure }
    database.change(rules.no_caller(), (state, _) => state.commit_unlogged(edits))
  }
}

pub fn trim_log(trims: [Trim]) {
  // It makes just this change, which keeps every point of every series.
  claim saved_state.Database.change.calls.size <= 1

  database.change(rules.no_caller(), (state, _) => {
    claim hold_the_same(state, old state)

    state.trim_log(trims)
  })
}

// Where cursors get the state that they read.
pub port Latest {
  state() readonly -> Frozen<State>
}

pub data FromStore {}

pub FromStore is Latest {
  fn state(self) -> Frozen<State> { database.state() }
}

// Runs `look` on a state. Other clients get a turn first, since a request may make many reads.
pub fn read<T: Copy + Owned>(
  held: Frozen<State>,
  look: pure fn(State) -> T allowing marks.Rows,
) -> T fails Rejection {
  if not tasks.yield_now() { fail Rejection.down }

  store.read_state(held, state => look(state)) catch failure {
    Log.line("can't read a snapshot: {failure}")
    fail Rejection.down
  }
}

// Whether the state is gone for good. Once the store has merged a state's files, it keeps them for
// as little as a second. A read then fails just as on a slow disk, but one of the latest state
// works.
pub fn has_dropped(held: Frozen<State>) -> Bool { not can_read(held) and can_read(Latest.state()) }

// Any read of a table on disk would do.
fn can_read(held: Frozen<State>) -> Bool {
  _ = store.read_state(held, state => state.history.has_points(0)) catch _ { return false }
  true
}
