import runtime
import sim
import tasks

// Returns true if `f` is stopped by the check that has this message.
pub fn panics_with(message: Str, f: concurrent fn()) -> Bool {
  sim.allow_panics(1)
  tasks.isolated(() => f()) catch _ {
    return runtime.last_stop() is some(stop) and stop.message.contains(message)
  }

  false
}
