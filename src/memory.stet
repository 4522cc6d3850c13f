// Keeps a request within the memory that it may have. Once three quarters of the process's limit is
// in use, the runtime stops any task that holds much and asks for more. If that's a connection's
// own task, its client gets no reply. So large work runs in a task of its own, and a connection
// holds what it can as `Frozen`, which doesn't count as its own.
import runtime
import serving
import tasks
import ./rejection { Rejection }

// This has room for the largest write, or for several cursors over every series.
pub const connection_limit = 512 << 20

// There wasn't enough memory, and nothing was saved.
pub data Shortage {}

// The process's limit.
pub fn limit() -> Int { runtime.read(:memory_limit) else Int.max_value() }

fn used() -> Int { runtime.read(:memory) else 0 }

// How much more may be taken before memory is critical. That's a little past the 75% at which
// writes stop adding data, so that a server that's full still takes requests. It's short of the 87%
// at which even small tasks are stopped.
pub fn left() -> Int { limit() / 100 * 82 - used() }

// Whether a task that takes a little more may be stopped.
pub fn is_tight() -> Bool { used() > serving.Split.full.of(limit()) }

// The most that a task could hold however close to the limit the others came.
fn small_share() -> Int { (serving.Split.calls.of(limit()) - used()) / 8 }

// The most that a new task could hold just now.
pub fn spare() -> Int { max(serving.Split.large.of(limit()) - used(), small_share()) }

// How much the series may take. The store would let them fill 75%, but its cache can then grow by
// an eighth and never shrinks, which would leave no room even to remove them. Names that begin
// alike take less than they seem to, so this only applies once that much is really in use.
pub fn for_series() -> Int {
  percent = 40
  if serving.lasts_past(percent, 0) { limit() / 100 * percent } else { Int.max_value() }
}

// What this connection holds as its own.
fn held() -> Int {
  connection_limit - (runtime.read(:memory_left) else connection_limit)
}

// Whether this connection may take this much more as its own. It only holds until the next wait.
pub fn has_room(bytes: Int) -> Bool { can_add(held(), bytes) }

fn can_add(own: Int, bytes: Int) -> Bool {
  // A heap takes more than its values do.
  is_small = 2 * (own + bytes) <= small_share()
  bytes <= left() and (is_small or used() + bytes <= serving.Split.full.of(limit()))
}

// Runs work that saves nothing, in a task that can be stopped without ending the connection.
pub fn contain<T: Copy + Owned>(work: concurrent fn() -> T fails Rejection) -> T
    fails Rejection | Shortage {
  before = held()
  tasks.isolated(() => {
    outcome = work()
    size = held() - before

    // It's about to be copied out.
    if size > 4096 and not can_add(before, size) { fail Shortage {} }
    outcome
  }) catch tasks.StopReport(report) {
    fail_for(report)
  }
}

// Fails as suits a task that was stopped before it saved anything. If that was by a bug or a
// damaged file, it ends this task too.
pub fn fail_for(report: tasks.StopReport) -> never {
  if report.reason is :memory { fail Shortage {} }
  if report.code is not none { serving.pass_on_abort(report.reason is :canceled) }
  if report.reason is :panic | :cpu { panic("a request's task was stopped") }
  fail Rejection.down
}
