// Long work stops this often, so that the page stays quick to respond.
const time_slice = 8ms

// Repeats a step until it gives an answer.
pub fn in_slices<T: Owned>(step: fn() -> T?) -> T {
  loop {
    await sleep(1ms)
    began = Clock.monotonic()
    while Clock.monotonic() - began < time_slice {
      if step() is some(answer) { return answer }
    }
  }
}
