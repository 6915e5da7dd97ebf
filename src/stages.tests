import sim
import tasks
import ./fakes { FakeMemory }

test "each stage is timed from the end of the one before" with Memory = FakeMemory {} {
  sim.set_max_delay(0ms)
  var stages = Stages.start()
  _ = tasks.sleep(2s)
  stages.finish("first", 0, "")
  _ = tasks.sleep(3s)
  stages.finish("second", 0, "")
  expect stages.finished.map(stage => stage.time) == [2s, 3s]
  expect stages.finished.filter_map(stage => stage.peak_bytes) == [1_000, 2_000]
}

test "the peak doesn't fall when the system's count of it does" with Memory = FakeMemory {} {
  var stages = Stages.start()
  for bytes in [20_200_000, 20_100_000] {
    Memory.peak_bytes.answer_next(:ok(bytes))
    stages.finish("stage", 0, "")
  }

  expect stages.finished.filter_map(stage => stage.peak_bytes) == [20_200_000, 20_200_000]
}

expect peak_in_status("Name:\tVmHWM: 9 kB\nVmPeak:\t 8000 kB\nVmHWM:\t 2000 kB\nVmRSS:\t 1000 kB\n")
  == 2_048_000

expect peak_in_status(each("", "VmRSS:\t 1000 kB\n", "VmHWM:\t 2 MB\n")) is none

test "the report lines up its columns, and adds up the time" {
  stages = [
    Stage {
      name: "merge",
      time: 12_500us,
      peak_bytes: 2_500_000,
      result_bytes: 1_500,
      result: "a",
    },
    Stage { name: "divide", time: 40us, peak_bytes: none, result_bytes: 8, result: "b" },
  ]

  expect report(stages) == """
    stage       time  peak memory  result size  result
    merge   12.50 ms       2.5 MB       1.5 kB  a
    divide   0.04 ms      unknown          8 B  b
    total   12.54 ms
    """
}
