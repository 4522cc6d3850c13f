// Keeps a request within the memory that it may have. The runtime stops a task that asks for more,
// and if that's a connection's own task, its client gets no reply.
import runtime
import serving
import tasks
import ./rejection { Rejection }

// This has room for the largest write, or for several cursors over every series.
pub const connection_limit = 512 << 20

// There wasn't enough memory, and nothing was saved.
pub data Shortage {}

// The process's limit.
pub fn limit() -> Int { runtime.read(:memory_limit) else Int.max_value() }

// The most that a new task could hold just now.
pub fn spare() -> Int { spare_beside(0) }

// How much more a task that holds this much may take.
fn spare_beside(own: Int) -> Int {
  all = runtime.read(:memory_limit) else return Int.max_value()
  serving.may_hold((runtime.read(:memory) else 0) - own, all) - own
}

// What this connection holds.
fn held() -> Int {
  connection_limit - (runtime.read(:memory_left) else connection_limit)
}

// The runtime's figures are a few milliseconds old, and a heap grows in steps.
const slack = 128 << 10

// Whether this connection may take this much more. It only holds until the next wait.
pub fn has_room(bytes: Int) -> Bool { bytes + bytes / 4 + slack <= spare_beside(held()) }

// Runs work that takes at most `most` bytes. Unless there's room for that, it gets a task of its
// own, which can be stopped without ending the connection.
pub fn contain<T: Copy + Owned>(most: Int, work: concurrent fn() -> T fails Rejection) -> T
    fails Rejection | Shortage {
  // A connection that has no room left still has to be able to COMMIT, ABORT or CLOSE.
  if most <= 4096 or has_room(most) { return work() }

  before = held()
  tasks.isolated(() => {
    outcome = work()
    if not has_room(held() - before) { fail Shortage {} }  // It's about to be copied out.
    outcome
  }) catch tasks.StopReport(report) {
    pass_on(report)
    if report.reason is :memory { fail Shortage {} }
    fail Rejection.down
  }
}

// Ends this task too, if the work was stopped by a bug or a damaged file.
pub fn pass_on(report: tasks.StopReport) {
  if report.code is not none { serving.pass_on_abort(report.reason is :canceled) }
  if report.reason is :panic | :cpu { panic("a request was stopped") }
}
