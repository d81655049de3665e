// Times the work of a script in test/. It counts the processor's time, since scripts run side by
// side and may have to wait for it.

import unix

pub fn timed<T: Owned, E>(work: fn() -> T fails E) -> (T, Duration) fails E {
  start = time_used()
  outcome = work()
  (outcome, time_used() - start)
}

// Returns what the work does, and panics if it takes as long as the limit.
pub fn check_time<T: Owned, E>(limit: Duration, what: Str, work: fn() -> T fails E) -> T fails E {
  (outcome, took) = timed(work)
  if took >= limit { panic("{what} took {took}") }
  outcome
}

fn time_used() -> Duration {
  :ok(user, system, _) = Process.resource_usage() else panic("the time used can't be read")
  1us * (user + system)
}
