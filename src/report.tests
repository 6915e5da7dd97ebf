test "the report lines up its columns, and adds up the time" {
  stages = [
    Stage {
      name: "merge",
      time: 12_500us,
      held_bytes: 1_200_000,
      peak_bytes: 2_500_000,
      result_bytes: 1_500,
      result: "a",
    },
    Stage {
      name: "divide",
      time: 40us,
      held_bytes: none,
      peak_bytes: none,
      result_bytes: 8,
      result: "b",
    },
  ]

  expect text(stages) == """
    stage       time     held  peak memory  result size  result
    merge   12.50 ms   1.2 MB       2.5 MB       1.5 kB  a
    divide   0.04 ms  unknown      unknown          8 B  b
    total   12.54 ms
    """
}
