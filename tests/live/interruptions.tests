// Ways to end a `play` from outside.

import tasks

// Calls `work`, and once `trigger` has returned, stops it by a panic beside it.
pub fn stop_when(trigger: concurrent fn(), work: concurrent fn()) {
  tasks.isolated(
    () => tasks.cancel_when(
      () => work(),
      () => {
        trigger()
        if not tasks.is_canceled() { panic("a bug beside the replay") }
      },
    )
  ) catch tasks.StopReport(_) {}
}

pub fn stop_after(time: Duration, work: concurrent fn()) {
  stop_when(() => { _ = tasks.sleep(time) }, work)
}
