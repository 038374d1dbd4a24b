// The time by which allowances, warnings and tours are measured. It leaves out stalls, so that they
// use up neither a reading allowance nor a warning that nobody can see yet.

// The event loop turns at least once a frame, so a turn that takes longer has been held up.
const longest_turn = 100ms

pub type HostClock { pub readonly now: MonotonicTime, counted_until: MonotonicTime }

pub fn HostClock.new() -> HostClock {
  now = Clock.monotonic()
  HostClock { now, counted_until: now }
}

// Call this at each turn of the event loop.
pub fn HostClock.tick(edit self) {
  woke_at = Clock.monotonic()
  @now += min(woke_at - @counted_until, longest_turn)
  @counted_until = woke_at
}

pub fn HostClock.stop_during<E>(edit self, work: fn() fails E) {
  began = Clock.monotonic()
  work()
  @counted_until += Clock.monotonic() - began
}
