import ./stages { Memory, Usage }

// Memory that grows by a kilobyte each time it's measured.
pub data FakeMemory { bytes: Int = 0 }

pub FakeMemory is Memory {
  fn usage(edit self) -> Memory.usage {
    @bytes += 1_000
    :ok(Usage { held_bytes: @bytes, peak_bytes: @bytes })
  }
}
