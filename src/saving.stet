// Saves a write or a backfill, and turns the store's failures into rejections.
import error
import tasks
import server/rules
import server/saved_state
import ./edits { Edit }
import ./memory { Shortage }
import ./rejection { Rejection }
import ./room
import ./state { Receipt, State, database }
import ./sweeper

// Saves all of the edits or none of them, and returns once they're on disk.
pub fn commit_with_retries(edits: [Edit]) -> Receipt fails Rejection {
  // It's only tried again after a try that saved nothing.
  claim never uses saved_state.Database.change except [commit_in_own_task, sweeper.trim_log]
  claim before commit_in_own_task { commit_in_own_task never returned _ }
  claim before commit_in_own_task(saved, _) { saved == edits }
  claim if succeeds {
    any commit_in_own_task(_, _) returned receipt { receipt == result }
  }

  // When memory is nearly full, the store won't let the undo log grow. The write then comes before
  // the open cursors.
  room.retry_making_room(() => commit_in_own_task(edits, is_logged: true)) catch Shortage {} {
    commit_in_own_task(edits, is_logged: false) catch Shortage {} {
      Log.line("can't save a write: there isn't enough memory")
      fail Rejection.full
    }
  }
}

// Makes one try, in a task of its own, so that running out of memory doesn't end the connection.
fn commit_in_own_task(edits: [Edit], is_logged: Bool) -> Receipt fails Rejection | Shortage {
  claim never uses saved_state.Database.change except [commit_to_store, sweeper.trim_log]
  claim commit_to_store.calls.size <= 1
  claim before commit_to_store(saved, _) { saved == edits }
  claim if succeeds {
    any commit_to_store(_, _) returned receipt { receipt == result }
  }

  // The rows that it replaces are `Frozen`, so without a limit they could crowd out other clients.
  limits = tasks.Limits { memory: memory.for_commit() }
  tasks.isolated(limits: limits, () => commit_to_store(edits, is_logged)) catch failure {
    match failure {
      Rejection(reason) => fail reason
      error.Error(refusal) => fail_for_refusal(refusal)
      tasks.StopReport(report) if report.had_side_effect => {
        Log.line("can't tell whether a write was saved: {report}")

        // This one can't be tried again, but the client's next shouldn't fare the same.
        if report.reason is :memory { _ = room.end_heavy_cursors() }
        fail Rejection.unsure
      }
      tasks.StopReport(report) => memory.fail_for(report)
    }
  }
}

// The store's transaction itself.
fn commit_to_store(edits: [Edit], is_logged: Bool) -> Receipt {
  claim saved_state.Database.change.calls.size <= 1
  claim if succeeds { saved_state.Database.change returned _ }
  claim before State.commit(_, saved) { saved == edits }
  claim if succeeds {
    any State.commit(_, _) returned receipt { receipt == result }
  }

  for_series = memory.for_series()
  database.change(rules.no_caller(), (state, _) => {
    before = copy state
    receipt = if is_logged { state.commit(edits) } else { state.commit_unlogged(edits) }
    if state.has_outgrown(before, for_series) { fail Rejection.full }
    receipt
  })
}

fn fail_for_refusal(failure: error.Error) -> never {
  if failure.cause is :no_memory and failure.had_no_effect() { fail Shortage {} }
  Log.line("can't save a write: {failure}")
  if not failure.had_no_effect() { fail Rejection.unsure }
  fail match failure.status {
    413 => Rejection.large
    507 => Rejection.full
    else => Rejection.down
  }
}
