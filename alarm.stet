// Tells other tasks when a pool's task is stopped, by a panic or a limit. The pool only logs that.

import splitmix
import tasks

// Wakes a key if the task that made it is stopped before it calls `cancel`. A cleanup couldn't do
// that in time, since other tasks may run first.
pub unique type Alarm { guard: Guard?, end_wake: tasks.EndWake }

// The runtime treats tasks better for a cleanup, whatever that does:
// - At a limit, a task that may have one runs on to its next wait or shared edit.
// - Stopping many tasks that have an `end_wake` takes quadratic time, unless a share of them made
//   one first. Cleanups take time to run too, so a small share is quickest.
unique type Guard {} cleanup do_nothing()

fn do_nothing() {}

const alarms_per_guard = 32

// Different tasks should have different seeds.
pub fn Alarm.new(key: tasks.Notify, seed: u64) -> Alarm {
  guard: Guard? = if splitmix.mix(seed) % alarms_per_guard == 0 { Guard {} } else { none }
  Alarm { guard, end_wake: key.wake_one_at_end() }
}

pub fn Alarm.cancel(take self) { @end_wake.cancel() }
