// Reads and changes the store for a request, and turns the store's failures into rejections.
import error
import tasks
import server/marks
import server/rules
import server/saved_state
import server/store
import ./edits { Edit }
import ./history { History, Past }
import ./memory { Shortage }
import ./rejection { Rejection }
import ./state { Receipt, State, database, hold_the_same }
import ./sweeper
import ./undo { Trim }

// Saves all of the edits or none of them, and returns once they're on disk.
pub fn commit(edits: [Edit]) -> Receipt fails Rejection {
  // It's only tried again after a try that saved nothing.
  claim never uses saved_state.Database.change except [save, trim_log]
  claim before save { save never returned _ }
  claim before save(saved, _) { saved == edits }
  claim if succeeds {
    any save(_, _) returned receipt { receipt == result }
  }

  // When memory is nearly full, the store won't let the undo log grow. The write then comes before
  // the open cursors.
  sweeper.with_room(() => save(edits, is_logged: true)) catch Shortage {} {
    save(edits, is_logged: false) catch Shortage {} {
      Log.line("can't save a write: there isn't enough memory")
      fail Rejection.full
    }
  }
}

// It runs in a task of its own, so that running out of memory doesn't end the connection.
fn save(edits: [Edit], is_logged: Bool) -> Receipt fails Rejection | Shortage {
  claim never uses saved_state.Database.change except [change, trim_log]
  claim change.calls.size <= 1
  claim before change(saved, _) { saved == edits }
  claim if succeeds {
    any change(_, _) returned receipt { receipt == result }
  }

  // The rows that it replaces are `Frozen`, so without a limit they could crowd out other clients.
  // An ordinary write isn't held to what's left now, which a large one ahead of it may be using.
  limits = tasks.Limits { memory: max(memory.spare(), memory.limit() / 12) }
  tasks.isolated(limits: limits, () => change(edits, is_logged)) catch failure {
    match failure {
      Rejection(reason) => fail reason
      error.Error(refusal) => fail_for_refusal(refusal)
      tasks.StopReport(report) if report.had_side_effect => {
        Log.line("can't tell whether a write was saved: {report}")

        // This one can't be tried again, but the client's next shouldn't fare the same.
        if report.reason is :memory { _ = sweeper.end_heavy_cursors() }
        fail Rejection.unsure
      }
      tasks.StopReport(report) => memory.fail_for(report)
    }
  }
}

fn change(edits: [Edit], is_logged: Bool) -> Receipt {
  claim saved_state.Database.change.calls.size <= 1
  claim if succeeds { saved_state.Database.change returned _ }
  claim before State.commit(_, saved) { saved == edits }
  claim if succeeds {
    any State.commit(_, _) returned receipt { receipt == result }
  }

  for_series = memory.for_series()
  database.change(rules.no_caller(), (state, _) => {
    before = copy state
    receipt = if is_logged { state.commit(edits) } else { state.commit_unlogged(edits) }
    if state.has_outgrown(before, for_series) { fail Rejection.full }
    receipt
  })
}

fn fail_for_refusal(failure: error.Error) -> never {
  if failure.cause is :no_memory and failure.had_no_effect() { fail Shortage {} }
  Log.line("can't save a write: {failure}")
  if not failure.had_no_effect() { fail Rejection.unsure }
  fail match failure.status {
    413 => Rejection.large
    507 => Rejection.full
    else => Rejection.down
  }
}

pub fn trim_log(trims: [Trim]) {
  // It makes just this change, which keeps every point of every series.
  claim saved_state.Database.change.calls.size <= 1

  database.change(rules.no_caller(), (state, _) => {
    claim hold_the_same(state, old state)

    state.trim_log(trims)
  })
}

// Where cursors get the state that they read.
pub port Latest {
  state() readonly -> Frozen<State>
}

pub data FromStore {}

pub FromStore is Latest {
  fn state(self) -> Frozen<State> { database.state() }
}

// Runs `look` on a history whose log goes back to the snapshot, or fails with `:cursor` if the log
// no longer does. The store soon drops a state that has been written over, so this uses the latest
// one, and starts again if even that is dropped meanwhile.
pub fn read_snapshot<T: Copy + Owned>(
  snapshot: Past,
  look: pure fn(History) -> T allowing marks.Rows,
) -> T fails Rejection {
  claim if fails Rejection.cursor {
    any Latest.state returned latest { snapshot.mark < latest.history.log.oldest_mark }
  }

  loop {
    latest = Latest.state()
    if snapshot.mark < latest.history.log.oldest_mark { fail Rejection.cursor }
    return read(latest, state => look(state.history)) catch reason {
      if has_dropped(latest) { continue }
      fail reason
    }
  }
}

// Runs `look` on a state. Other clients get a turn first, since a request may make many reads.
pub fn read<T: Copy + Owned>(
  held: Frozen<State>,
  look: pure fn(State) -> T allowing marks.Rows,
) -> T fails Rejection {
  if not tasks.yield_now() { fail Rejection.down }

  read_at_once(held, look) catch error.Error(failure) {
    Log.line("can't read a snapshot: {failure}")
    fail Rejection.down
  }
}

// A read may grow the store's cache, which the runtime won't allow if memory is nearly full.
fn read_at_once<T: Copy + Owned>(
  held: Frozen<State>,
  look: pure fn(State) -> T allowing marks.Rows,
) -> T {
  if not memory.is_tight() { return store.read_state(held, state => look(state)) }

  tasks.isolated(
    () => store.read_state(held, state => look(state))
  ) catch tasks.StopReport(report) {
    memory.fail_for(report) catch Shortage {} { fail Rejection.full }
  }
}

// Whether the state is gone for good. Once the store has merged a state's files, it keeps them for
// as little as a second. A read then fails just as on a slow disk, but one of the latest state
// works.
fn has_dropped(held: Frozen<State>) -> Bool { not can_read(held) and can_read(Latest.state()) }

// Any read of a table on disk would do.
fn can_read(held: Frozen<State>) -> Bool {
  _ = read_at_once(held, state => state.history.has_points(0)) catch _ { return false }
  true
}
