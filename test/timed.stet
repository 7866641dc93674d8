// What the scripts beside this file share.

pub data Wrong { case: Text }
pub data TooSlow { case: Text }

// Runs one case and prints its time. It fails if the case is wrong, or passes its limit.
pub fn check<E>(case: Str, time_limit: Duration, is_right: fn() -> Bool fails E) {
  started = Clock.monotonic()
  if not is_right() { fail Wrong { case } }
  elapsed = Clock.monotonic() - started
  Console.print("{case}: {elapsed}")
  if elapsed > time_limit { fail TooSlow { case } }
}
