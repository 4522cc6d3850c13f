// Frees the parts of the undo log that no cursor needs. A write can't leave those out itself, since
// a cursor may open while it's being saved.
import tasks
import server/rules
import server/saved_state
import server/store
import ./memory
import ./pins { Pins }
import ./state { database, hold_the_same }
import ./storage
import ./undo { Trim }

// A cursor ends once more of the points that it needs have changed than this. It leaves room to
// replace a month of a point a minute with twice as many.
const max_changes = 200_000

const longest_pause = 5s

// This is roughly the most that one changed point takes in the log.
const bytes_per_change = 200

// This is well over what one trim takes while it's saved.
const bytes_to_trim = 2048

// Sweeps until it's canceled.
pub fn run() {
  while not tasks.is_canceled() {
    swept = database.state().history.log.mark
    try_to_sweep()

    // A sweep goes through the whole log, so a long one waits for more to be written.
    changes = min(100_000, memory.for_unswept() / bytes_per_change)
    due = swept + changes + 10 * database.state().history.log.size()
    _ = store.on_sync.wait_until(longest_pause, () => database.state().history.log.mark >= due)
  }
}

pub fn try_to_sweep() {
  tasks.isolated(() => sweep()) catch _ { Log.line("can't free what cursors no longer need") }
}

// The log may have filled memory, so this never holds more than a batch of it.
pub fn sweep(allowed: Int = max_changes, largest_batch: Int = 1_000_000) {
  end_overrun_cursors(allowed)
  var last: Trim? = none
  loop {
    // Every writer gets a turn between two batches, so with small ones the sweeps would fall
    // behind.
    batch_size = min(max(memory.for_new_task() / bytes_to_trim, 16), largest_batch)
    trims = plan(batch_size, last)
    if not trims.is_empty() { trim_log(trims) }
    if trims.size < batch_size { return }
    last = trims.last()
  }
}

// Ends the cursors that need too much, or what's no longer there.
fn end_overrun_cursors(allowed: Int) {
  latest = database.state()
  pinned = Pins.unexpired(Clock.monotonic())
  if pinned.is_empty() { return }

  counts = storage.read(latest, state => state.history.log.count_changes(pinned.map(pin => pin.1)))
  for at, (id, need) in pinned {
    if counts[at] > allowed or need.mark < latest.history.log.oldest_mark { Pins.remove(id) }
  }
}

// Returns the next trims that leave what the cursors need.
fn plan(batch_size: Int, last: Trim?) -> List<Trim> {
  // A cursor that opens later needs nothing that's in this state's log.
  latest = database.state()
  needs = Pins.unexpired(Clock.monotonic()).map(pin => pin.1)
  storage.read(latest, state => state.history.log.unneeded(needs, batch_size, last))
}

fn trim_log(trims: [Trim]) {
  // It makes just this change, which keeps every point of every series.
  claim saved_state.Database.change.calls.size <= 1

  database.change(rules.no_caller(), (state, _) => {
    claim hold_the_same(state, old state)

    state.trim_log(trims)
  })
}
