// Measures the stages of a run, each of which begins where the one before it ended.
import io
import printf
import unicode
import unix { Process }

pub port Memory {
  // The most that this program has held so far, unless the system won't say.
  peak_bytes() within forever -> ok(Int) | unknown
}

pub data SystemMemory {}

pub SystemMemory is Memory {
  fn peak_bytes(self) -> Memory.peak_bytes {
    // On Linux, the peak in `resource_usage` starts at that of the program that ran this one.
    if Process.system() is :linux {
      status = io.read("/proc/self/status") catch _ { return :unknown }
      return if peak_in_status(status) is some(peak) { :ok(peak) } else { :unknown }
    }

    if Process.resource_usage() is :ok(_, _, peak) { :ok(peak) } else { :unknown }
  }
}

// Reads the line such as "VmHWM:  1640 kB", whose unit is really 1,024 bytes.
fn peak_in_status(status: [u8]) -> Int? {
  for line in status.split('\n') {
    rest = line.strip_prefix("VmHWM:") else continue
    count = try rest.strip_suffix("kB")
    return 1_024 * (try count.trim().to_int())
  }

  none
}

default Memory = SystemMemory {}

pub data Stage { name: Text, time: Duration, peak_bytes: Int?, result_bytes: Int, result: Text }

pub type Stages { pub readonly finished: List<Stage>, last_end: MonotonicTime }
  // The peak never falls.
  claim every later in 0..@finished.size {
    every earlier in 0..=later {
      is_within(@finished[earlier].peak_bytes, @finished[later].peak_bytes)
    }
  }

spec fn is_within(bytes: Int?, peak: Int?) -> Bool {
  if bytes is some(count) and peak is some(most) { count <= most } else { true }
}

pub fn Stages.start() -> Stages { Stages { finished: [], last_end: Clock.monotonic() } }

pub fn Stages.finish(edit self, name: Str, result_bytes: Int, result: Str) {
  time = Clock.monotonic() - @last_end
  peak_bytes: Int? = if Memory.peak_bytes() is :ok(bytes) { bytes } else { none }
  @finished.push(Stage { name, time, peak_bytes, result_bytes, result })
  @last_end += time
}

pub fn report(stages: [Stage]) -> Text {
  var rows: List<List<Text>> = [["stage", "time", "peak memory", "result size", "result"]]
  var total = 0s
  for stage in stages {
    peak = if stage.peak_bytes is some(bytes) {
      printf.format_size(bytes, :decimal)
    } else {
      "unknown"
    }

    size = printf.format_size(stage.result_bytes, :decimal)
    rows.push([stage.name, milliseconds(stage.time), peak, size, stage.result])
    total += stage.time
  }

  rows.push(["total", milliseconds(total)])
  unicode.format_table(rows, [:left, :right, :right, :right]).trim_end()
}

fn milliseconds(time: Duration) -> Text { "{(time.float_seconds() * 1000.0).to_fixed(2)} ms" }
