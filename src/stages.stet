// Measures the stages of a run, each of which begins where the one before it ended.
import io
import unix { Process }

// What this program holds, and the most that it has held, unless the system won't say.
pub data Usage { held_bytes: Int? = none, peak_bytes: Int? = none }

pub port Memory {
  usage() within forever -> Usage
}

pub data SystemMemory {}

pub SystemMemory is Memory {
  fn usage(self) -> Memory.usage { :ok(system_usage()) }
}

fn system_usage() -> Usage {
  // On Linux, the peak in `resource_usage` starts at that of the program that ran this one.
  if Process.system() is :linux {
    status = io.read("/proc/self/status") catch _ { return Usage {} }
    return Usage {
      held_bytes: bytes_in_status(status, "VmRSS:"),
      peak_bytes: bytes_in_status(status, "VmHWM:"),
    }
  }

  if Process.resource_usage() is :ok(_, _, peak_bytes) { Usage { peak_bytes } } else { Usage {} }
}

// Reads a line such as "VmHWM:  1640 kB", whose unit is really 1,024 bytes.
fn bytes_in_status(status: [u8], label: Str) -> Int? {
  for line in status.split('\n') {
    rest = line.strip_prefix(label) else continue
    count = try rest.strip_suffix("kB")
    return (try count.trim().to_int()).checked_mul(1_024)
  }

  none
}

default Memory = SystemMemory {}

pub data Stage {
  name: Text,
  time: Duration,
  held_bytes: Int?,
  peak_bytes: Int?,
  result_bytes: Int,
  result: Text,
}

pub type Stages { pub readonly finished: List<Stage>, last_end: MonotonicTime, most_bytes: Int = 0 }
  claim peaks_are_in_order(@finished)
  claim every stage in @finished { is_within(stage, @most_bytes) }

// The peak never falls, and is never less than the memory that's held, or was.
spec fn peaks_are_in_order(stages: [Stage]) -> Bool {
  opaque
  every later in 0..stages.size {
    every earlier in 0..=later { is_within(stages[earlier], stages[later].peak_bytes) }
  }
}

// Only the figures that are known are compared.
spec fn is_within(stage: Stage, peak_bytes: Int?) -> Bool {
  most = peak_bytes else return true
  (stage.held_bytes else most) <= most and (stage.peak_bytes else most) <= most
}

pub fn Stages.start() -> Stages { Stages { finished: [], last_end: Clock.monotonic() } }

pub fn Stages.finish(edit self, name: Str, result_bytes: Int, result: Str) {
  time = Clock.monotonic() - @last_end
  usage = if Memory.usage() is :ok(measured) { measured } else { Usage {} }

  // Linux only counts its peak roughly, so it can be less than what it has reported before.
  if usage.held_bytes is some(bytes) { @most_bytes = max(@most_bytes, bytes) }
  if usage.peak_bytes is some(bytes) { @most_bytes = max(@most_bytes, bytes) }
  peak_bytes: Int? = if usage.peak_bytes is none { none } else { @most_bytes }
  @finished.push(Stage {
    name,
    time,
    held_bytes: usage.held_bytes,
    peak_bytes,
    result_bytes,
    result,
  })

  @last_end += time
}
