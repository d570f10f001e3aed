// How a player notices a send whose task was stopped.

part of live

// A send's task is started by a minder, which outlives it, and so learns why it was stopped.
internal data Sending { id: EventId, minder: tasks.UnitId }

// A send is to blame only if it's certain that it didn't return. That's so if its minder saw it
// panic, or if `had_returned` was never woken. A wake proves nothing, since it may be a stray one.
internal data Stop { sending: Sending, is_to_blame: Bool }

// Answers each send that was stopped, since its session would wait forever, and winds down if there
// was one. It takes a pass over those in flight.
fn Player.answer_stopped(edit self, may_have_returned: Bool) {
  for task, begun in @in_flight.filter((task, _) => task.has_ended()) {
    if begun is some(sending) and edit @run is some(run) and run.first_stop is none {
      run.first_stop = Stop { sending, is_to_blame: not may_have_returned }
      @wind_down()
    }

    @end_send(task)
  }
}

// The caller says what may have happened since the last look. Stops after the first are left to
// `end_run`, so that they don't take a pass each.
internal fn Player.look(edit self, may_have_stopped: Bool, may_have_returned: Bool)
    uses Clock, tasks {
  ends = tasks.end_wake_count()
  if ends == @ends_seen { return }
  if may_have_stopped and @run?.first_stop is none { @answer_stopped(may_have_returned) }
  @ends_seen = ends
  @keys.changed.wake_all()
}

internal fn Player.last_look(self) -> Int { @ends_seen }

// The lookout may not have found this send yet.
internal fn Player.note_panic(edit self, sending: Sending) uses Clock, tasks {
  if @run?.first_stop is none { @answer_stopped(may_have_returned: true) }
  if edit @run is some(run) and edit run.first_stop is some(stop) and stop.sending == sending {
    stop.is_to_blame = true
  }
}

// Looks for stopped sends until it's canceled. At the memory limit a look can stop the task that
// makes it, so that's a pool's, which is then replaced.
fn keep_lookout<T: Owned + Copy>(player: port Player<T>, ever_returned: tasks.Watch) {
  signals = player.signals()
  tasks.workers(
    () => {
      player.look(true, ever_returned.was_woken())  // Nobody was watching until now.

      // A watch can be set off by a stray wake, and then stays set. So each look has a new one.
      while not tasks.is_canceled() {
        signals.stopped.watch(stopped => {
          _ = tasks.cancel_on_wake(signals.asked, () => stopped.wait())
          player.look(stopped.was_woken(), ever_returned.was_woken())
        })
      }

      tasks.Next<Bool>.done
    },
    _ => {},
  )
}

// Has the lookout deal with any send that has been stopped, and returns whether it's up to date.
// Any work in the process can change `tasks.end_wake_count`, so that alone isn't worth a pass.
fn check_for_stops<T: Owned + Copy>(player: port Player<T>) -> Bool {
  seen = player.last_look()
  if seen == tasks.end_wake_count() { return true }
  signals = player.signals()
  signals.stopped.watch(stopped => {
    signals.asked.wake_all()
    _ = signals.changed.wait_until(forever, () => player.last_look() != seen)
    not tasks.is_canceled() and not stopped.was_woken()
  })
}

fn mind_send<T: Owned + Copy>(
  player: port Player<T>,
  id: EventId,
  send: concurrent fn(Release<T>),
) {
  sending = Sending { id, minder: tasks.current_unit() }
  tasks.isolated(() => send_event(player, sending, send)) catch stop {
    // Neither can happen once a send has returned. The second is for one that ignores a cancel.
    if stop.reason is :panic | :canceled { player.note_panic(sending) }
  }
}
