// Runs the check in test/memory_limit.stet at full size, which takes about three minutes.

import tasks
import ../test/memory_limit { Load, check }

fn main() {
  tasks.set_process_memory_limit(256 << 20)
  for payload_bytes in [120_000, 80_000, 100_000, 250_000] {
    check(Load { payload_bytes, laps: 10_000, spacing: 1ms, takes: 5s })
  }
}
