// Checks the memory that a script in test/ has taken.

import unix

pub fn check_peak(max_bytes: Int, what: Str) {
  :ok(_, _, peak) = Process.resource_usage() else panic("the peak memory can't be read")
  if peak >= max_bytes { panic("{what} took {peak / 1_000_000} MB") }
}
