// Changes the store for a request, and turns the store's failures into rejections.
import error
import server/rules
import ./rejection { Rejection }
import ./state { Edit, Receipt, database }

// Saves all of the edits or none of them, and returns once they're on disk.
pub fn commit(edits: [Edit]) -> Receipt fails Rejection {
  database.change(rules.no_caller(), (state, _) => state.commit(edits)) catch error.Error(failure) {
    Log.line("can't save a write: {failure}")
    if not failure.had_no_effect() { fail Rejection.unsure }
    fail if failure.status == 507 { Rejection.full } else { Rejection.down }
  }
}
