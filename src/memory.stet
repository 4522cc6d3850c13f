// Measures memory, and shares it out. room.stet says what happens when it's short.
//
// Once three quarters of the process's limit is in use, the runtime stops any task that holds much
// and asks for more. If that's a connection's own task, its client gets no reply. So large work
// runs in a task of its own, and a connection holds what it can as `Frozen`, which doesn't count as
// its own.
import runtime
import serving
import tasks
import ./rejection { Rejection }

// There wasn't enough memory, and nothing was saved.
pub data Shortage {}

// The process's limit.
fn limit() -> Int { runtime.read(:memory_limit) else Int.max_value() }

fn used() -> Int { runtime.read(:memory) else 0 }

// ## Shares, in bytes

// This has room for the largest write, or for several cursors over every series.
pub const for_connection = 512 << 20

// The store would let the series fill 75%, but its cache can then grow by an eighth and never
// shrinks, which would leave no room even to remove them. Names that begin alike take less than
// they seem to, so this only applies once that much is really in use.
pub fn for_series() -> Int {
  percent = 40
  if serving.lasts_past(percent, 0) { limit() / 100 * percent } else { Int.max_value() }
}

// The most that a task which starts now could hold.
pub fn for_new_task() -> Int {
  max(serving.Split.large.of(limit()) - used(), for_small_task())
}

// The most that a task could hold however close to the limit the others came.
fn for_small_task() -> Int { (serving.Split.calls.of(limit()) - used()) / 8 }

// A commit always gets a twelfth. An ordinary one isn't held to what's left now, which a large one
// ahead of it may be using.
pub fn for_commit() -> Int { max(for_new_task(), limit() / 12) }

// While the cursors keep less than this, ending them wouldn't be worth what it frees.
pub fn for_cursors() -> Int { limit() / 32 }

// What's written between two sweeps may add this much to the undo log.
pub fn for_unswept() -> Int { limit() / 50 }

// ## Whether there's room

// Memory that a connection is about to take, either as its own or as `Frozen`.
pub type Demand = own(bytes: Int) | frozen(bytes: Int)

// The answer only holds until the next wait.
pub fn has_room(demand: Demand) -> Bool {
  match demand {
    :own(bytes) => can_own(held(), bytes)
    :frozen(bytes) => bytes <= left()
  }
}

// How much more may be taken before memory is critical. That's a little past the 75% at which
// writes stop adding data, so that a server that's full still takes requests. It's short of the 87%
// at which even small tasks are stopped.
fn left() -> Int { limit() / 100 * 82 - used() }

// Whether a task that holds much may be stopped, once this many more bytes are in use.
fn is_tight(added: Int) -> Bool { used() + added > serving.Split.full.of(limit()) }

// What this connection holds as its own.
fn held() -> Int {
  for_connection - (runtime.read(:memory_left) else for_connection)
}

fn can_own(own: Int, added: Int) -> Bool {
  // A heap takes more than its values do.
  is_small = 2 * (own + added) <= for_small_task()
  added <= left() and (is_small or not is_tight(added))
}

// ## Work that may run out

// Runs work that saves nothing, in a task that can be stopped without ending the connection.
pub fn contain<T: Copy + Owned>(work: concurrent fn() -> T fails Rejection) -> T
    fails Rejection | Shortage {
  before = held()
  tasks.isolated(() => {
    outcome = work()
    size = held() - before

    // It's about to be copied out.
    if size > 4096 and not can_own(before, size) { fail Shortage {} }
    outcome
  }) catch tasks.StopReport(report) {
    fail_for(report)
  }
}

// Like `contain`, but for work that's so frequent and small that it only gets a task of its own
// when memory is nearly full. Its result is copied out without asking whether there's room.
pub fn contain_if_tight<T: Copy + Owned, E: Copy>(work: concurrent fn() -> T fails E) -> T
    fails E | Rejection | Shortage {
  if not is_tight(0) { return work() }
  tasks.isolated(work) catch tasks.StopReport(report) { fail_for(report) }
}

// Fails as suits a task that was stopped before it saved anything. If that was by a bug or a
// damaged file, it ends this task too.
pub fn fail_for(report: tasks.StopReport) -> never {
  if report.reason is :memory { fail Shortage {} }
  if report.code is not none { serving.pass_on_abort(report.reason is :canceled) }
  if report.reason is :panic | :cpu { panic("a request's task was stopped") }
  fail Rejection.down
}
