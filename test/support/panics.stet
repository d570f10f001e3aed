// A panic that isn't a send's own, and that a player has to tell from one.

import semaphore
import tasks

// Catches a panic that came while a permit was held. That changes `tasks.end_wake_count`, just as a
// stopped send does.
pub fn catch_panic(gate: port semaphore.Semaphore) {
  tasks.isolated(() => semaphore.with_permit(gate, () => panic("a bad reply"))) catch _ {}
}
