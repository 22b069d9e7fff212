// What a build of 3,000 phrases may take, whatever its limits are.

import unix { Process }

pub const max_time = 10s
const max_bytes = 1_000_000_000

// Panics if this program has ever used too much memory. Returns the most bytes that it has used.
pub fn check_peak_memory() -> Int {
  :ok(_, _, peak_bytes) = Process.resource_usage() else panic("the peak memory can't be read")
  if peak_bytes >= max_bytes { panic("a build took {peak_bytes} bytes") }
  peak_bytes
}
