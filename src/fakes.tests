import ./stages { Memory }

// Memory that grows by a kilobyte each time it's measured.
pub data FakeMemory { bytes: Int = 0 }

pub FakeMemory is Memory {
  fn peak_bytes(edit self) -> Memory.peak_bytes {
    @bytes += 1_000
    :ok(@bytes)
  }
}
