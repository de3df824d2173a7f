// Times a call, for the benchmark and test/speed.stet.

// Returns the best time of five, or the first that's good enough. `work` returns a count so that it
// can't be optimized away.
pub fn best_time<E>(work: fn() -> Int fails E, good_enough: Duration = 0s) -> Duration fails E {
  var best = 1h
  for _ in 0..5 {
    start = Clock.monotonic()
    if work() < 0 { panic("a count was negative") }
    best = min(best, Clock.monotonic() - start)
    if best <= good_enough { break }
  }

  best
}
