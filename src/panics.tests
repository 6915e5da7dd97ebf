import runtime
import sim
import tasks

// Returns true if `f` is stopped by the check that has this kind or message.
pub fn panics_with(message: Str, f: concurrent fn()) -> Bool {
  sim.allow_panics(1)
  tasks.isolated(() => f()) catch _ {
    return runtime.last_stop() is some(stop) and "{stop.kind}: {stop.message}".contains(message)
  }

  false
}
