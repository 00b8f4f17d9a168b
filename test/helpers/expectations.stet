// What the scripts check with. A script fails by panicking.

pub fn insist(is_true: Bool, what: Str) {
  if not is_true { panic("expected that {what}") }
}

// Insists that `work` doesn't wait for memory, which would take up to 30 s.
pub fn promptly<T, E>(what: Str, work: fn() -> T fails E) -> T {
  began = Clock.monotonic()
  done = work()
  insist(Clock.monotonic() - began < 5s, "{what.first_bytes(80)} doesn't wait")
  done
}
