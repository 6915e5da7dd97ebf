import sim
import tasks
import ./fakes { FakeMemory }

test "each stage is timed from the end of the one before" with Memory = FakeMemory {} {
  sim.set_max_delay(0ms)
  var stages = Stages.start()
  _ = tasks.sleep(2s)
  stages.finish("first", 0, "")
  _ = tasks.sleep(3s)
  stages.finish("second", 0, "")
  expect stages.finished.map(stage => stage.time) == [2s, 3s]
  expect stages.finished.filter_map(stage => stage.peak_bytes) == [1_000, 2_000]
}

test "the peak doesn't fall when the system's count of it does" with Memory = FakeMemory {} {
  var stages = Stages.start()
  for bytes in [20_200_000, 20_100_000] {
    Memory.usage.answer_next(:ok(Usage { peak_bytes: bytes }))
    stages.finish("stage", 0, "")
  }

  expect stages.finished.filter_map(stage => stage.peak_bytes) == [20_200_000, 20_200_000]
}

data Reading { held: u8?, peak: u8? }

test "a stage shows what's held, and the most that the system has reported" (
  readings: List<Reading>,
) with Memory = FakeMemory {} {
  var stages = Stages.start(), reported = List<Int>()
  for index, reading in readings {
    (held_bytes, peak_bytes) = (reading.held.map(n => Int(n)), reading.peak.map(n => Int(n)))
    Memory.usage.answer_next(:ok(Usage { held_bytes, peak_bytes }))
    stages.finish("stage", 0, "")
    reported += [held_bytes, peak_bytes].filter_map(bytes => bytes)
    expect stages.finished[index].held_bytes == held_bytes
    expect stages.finished[index].peak_bytes
      == if peak_bytes is none { none } else { reported.max() }
  }
}

test "each figure is read from its own line of the status" {
  status = "Name:\tVmHWM: 9 kB\nVmPeak:\t 8000 kB\nVmHWM:\t 2000 kB\nVmRSS:\t 1000 kB\n"
  expect bytes_in_status(status, "VmHWM:") == 2_048_000
  expect bytes_in_status(status, "VmRSS:") == 1_024_000
}

expect bytes_in_status(each("", "VmRSS:\t 1000 kB\n", "VmHWM:\t 2 MB\n"), "VmHWM:") is none
expect bytes_in_status("VmRSS:23372036854775808kB", "VmRSS:") is none
