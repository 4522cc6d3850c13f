// What happens when memory is short. memory.stet says how much there is, and how it's shared out.
//
// A request calls `ask_for` before it takes a known amount, and `run` for work that takes an
// unknown one. Each fails with `Rejection.full` if there's no room, and the connection carries on.
// A commit uses `retry_making_room` itself, since it has one more thing to try after that.
import ./memory { Demand, Shortage }
import ./pins { Pins }
import ./rejection { Rejection }
import ./state { database }
import ./storage
import ./sweeper

// A write comes before the open cursors, so room is made for anything that may be part of one. That
// includes any line that hasn't been parsed yet. A PREPARE or an OPEN is just refused.
pub type IfShort = make_room | refuse

pub fn ask_for(demand: Demand, if_short: IfShort) fails Rejection {
  attempt(if_short, () => if not memory.has_room(demand) { fail Shortage {} })
}

// Runs work that saves nothing, and so can be stopped or run again.
pub fn run<T: Copy + Owned>(if_short: IfShort, work: concurrent fn() -> T fails Rejection) -> T
    fails Rejection {
  attempt(if_short, () => memory.contain(work))
}

fn attempt<T>(if_short: IfShort, step: fn() -> T fails Rejection | Shortage) -> T fails Rejection {
  {
    match if_short {
      :make_room => retry_making_room(step)
      :refuse => step()
    }
  } catch Shortage {} {
    fail Rejection.full
  }
}

// If the step is short of memory, this frees what no cursor needs and tries again. If it's still
// short and the cursors are what's in the way, this ends them and tries once more.
pub fn retry_making_room<T>(step: fn() -> T fails Rejection | Shortage) -> T
    fails Rejection | Shortage {
  step() catch Shortage {} {
    sweeper.try_to_sweep()
    step() catch Shortage {} {
      if not end_heavy_cursors() { fail Shortage {} }
      step()
    }
  }
}

// Ends every cursor and frees what was kept for them, unless that's too little to be worth it.
// Returns whether it did.
pub fn end_heavy_cursors() -> Bool {
  logged = storage.read(database.state(), state => state.history.log.weight()) catch _ {
    return false
  }

  pinned = Pins.unexpired(Clock.monotonic())
  if logged + pinned.sum(pin => pin.1.weight()) < memory.for_cursors() { return false }

  for (id, _) in pinned { Pins.remove(id) }
  sweeper.try_to_sweep()
  true
}
