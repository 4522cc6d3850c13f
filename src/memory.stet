// How much memory a task may take. The runtime stops one that asks for more, without a reply.
import runtime
import serving

// The most that a new task could hold just now.
pub fn spare() -> Int {
  limit = runtime.read(:memory_limit) else return Int.max_value()
  serving.may_hold(runtime.read(:memory) else 0, limit)
}
