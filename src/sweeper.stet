// Frees the parts of the undo log that no cursor needs. A write can't leave those out itself, since
// a cursor may open while it's being saved.
import tasks
import server/store
import ./pins { Pins }
import ./state { database }
import ./storage
import ./undo { Need, Trim }

// A cursor ends once more of the points that it needs have changed than this. It leaves room to
// replace a month of a point a minute with twice as many.
const max_changes = 200_000

const longest_pause = 5s

// Every writer gets a turn between two batches, so with small ones the sweeps would fall behind.
const batch_size = 1_000_000

// Sweeps until it's canceled.
pub fn run() {
  while not tasks.is_canceled() {
    swept = database.state().history.log.mark
    tasks.isolated(() => sweep()) catch _ { Log.line("can't free what cursors no longer need") }

    // A sweep goes through the whole log, so a long one waits for more to be written.
    due = swept + 100_000 + 10 * database.state().history.log.size()
    _ = store.on_sync.wait_until(longest_pause, () => database.state().history.log.mark >= due)
  }
}

pub fn sweep(allowed: Int = max_changes) {
  trims = plan(allowed)
  for batch in trims.chunks(batch_size) { storage.trim_log(batch) }
}

// Ends the cursors that need too much, and returns the trims that leave what the others need.
fn plan(allowed: Int) -> List<Trim> {
  // A cursor that opens later needs nothing that's in this state's log.
  latest = database.state()
  pinned = Pins.unexpired(Clock.monotonic())
  if latest.history.log.size() == 0 { return [] }

  counts = storage.read(latest, state => state.history.log.count_changes(pinned.map(pin => pin.1)))
  var needs = List<Need>()
  for at, (id, need) in pinned {
    has_ended = counts[at] > allowed or need.mark < latest.history.log.oldest_mark
    if has_ended { Pins.remove(id) } else { needs.push(need) }
  }

  storage.read(latest, state => state.history.log.unneeded(needs))
}
