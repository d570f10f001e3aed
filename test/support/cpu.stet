// Measures work in a way that leaves out whatever else a busy machine is doing.

import unix { Process }

// Returns the CPU time that this thread has used.
pub fn cpu_time() -> Duration { Process.read_clock(:thread) / 1000 * 1us }
