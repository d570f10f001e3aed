// How a player notices a send whose task was stopped: by a panic, for ignoring a cancel, or for
// lack of memory. That task can't tell anyone. But the player has to begin no more sends, answer
// that one, and blame it only if it certainly didn't return. Two kinds of task share the job:
//
// - The lookout learns *that* a task was stopped, for any reason, and in time to hold back the next
//   send. A play has one, which the runtime wakes by the alarm that each send sets. It can't learn
//   why. It's only sure of the blame if no task seems to have been stopped after its send returned,
//   and a flood of wakes from another core is enough to make it seem so.
// - A minder learns *why* its own send's task was stopped. Each send has one, which starts that
//   task and gets its stop report. So it's sure of a panic or an ignored cancel, whatever wakes go
//   astray. But it hears only after the send's cleanups, when other sends could have begun. A
//   report of no memory doesn't say whether the send had returned, and the minder may then be
//   stopped too.
//
// So the lookout ends the play and judges stops for lack of memory, and a minder sees that a panic
// is always named.

part of live

// An event can be offered again before its send begins, so several tasks may have the same `id`,
// though only one sends it. The minder says which, so that another's stop can't blame this send.
internal data Sending { id: EventId, minder: tasks.UnitId }

// Whether it's certain that a stopped send didn't return.
internal type Blame = certain | doubtful

internal data Stop { sending: Sending, blame: Blame }

// What the lookout has heard since its last look. A wake may be a stray one, so alarms that rang
// only mean that it's worth a search.
internal type Alarms = silent | rang(Blame)

internal data Lookout {
  // A send's task was stopped. The second is woken too if the send had already returned.
  stopped: tasks.Notify,
  stopped_after_return: tasks.Notify,

  // Another task is waiting for a look.
  asked: tasks.Notify,

  // What `tasks.end_wake_count` was at the latest look. While that's unchanged, no alarm has rung.
  wake_count: Int = 0,
}

fn Lookout.new() -> Lookout {
  Lookout {
    stopped: tasks.Notify.new(),
    stopped_after_return: tasks.Notify.new(),
    asked: tasks.Notify.new(),
  }
}

// The seed picks the few alarms that get a guard, which have to be spread over the sends in flight.
// Those may differ only by session, only by index or only by lap, so each has bits of its own. It
// does no harm if large numbers overlap.
fn Lookout.set_alarm(self, id: EventId) -> Alarm {
  seed = u64(id.session) ^ (u64(id.index) <<% 20) ^ (u64(id.lap) <<% 40)
  Alarm.new(@stopped, seed)
}

// This is how a task says that its send has returned. At the memory limit, any edit of the player
// can stop it, but asking for a wake can't.
fn Lookout.set_return_alarm(self) -> tasks.EndWake { @stopped_after_return.wake_one_at_end() }

// `after_return` has watched `stopped_after_return` since the play began.
fn blame_by_wakes(after_return: tasks.Watch) -> Blame {
  if after_return.was_woken() { :doubtful } else { :certain }
}

// Looks whenever an alarm rings or it's asked to, until it's canceled. At the memory limit a look
// can stop the task that makes it, so that's a pool's, which is then replaced.
fn keep_lookout<T: Owned + Copy>(player: port Player<T>, after_return: tasks.Watch) {
  lookout = player.lookout()
  tasks.workers(
    () => {
      player.look(:rang(blame_by_wakes(after_return)))  // Nobody was listening until now.

      // A watch can be set off by a stray wake, and then stays set. So each look has a new one.
      while not tasks.is_canceled() {
        lookout.stopped.watch(stopped => {
          _ = tasks.cancel_on_wake(lookout.asked, () => stopped.wait())
          player.look(
            if stopped.was_woken() { :rang(blame_by_wakes(after_return)) } else { :silent }
          )
        })
      }

      tasks.Next<Bool>.done
    },
    _ => {},
  )
}

// Has the lookout deal with any send that has been stopped, and returns whether it's up to date.
// Any work in the process can change `tasks.end_wake_count`, so that alone isn't worth a search.
fn wait_for_lookout<T: Owned + Copy>(player: port Player<T>) -> Bool {
  lookout = player.lookout()
  if lookout.wake_count == tasks.end_wake_count() { return true }
  changes = player.changes()
  lookout.stopped.watch(stopped => {
    lookout.asked.wake_all()
    _ = changes.wait_until(forever, () => player.lookout().wake_count != lookout.wake_count)
    not tasks.is_canceled() and not stopped.was_woken()
  })
}

internal fn Player.lookout(self) -> Lookout { @lookout }

// Stops after the first are left to `end_run`, so that they don't take a search each.
internal fn Player.look(edit self, alarms: Alarms) uses Clock, tasks {
  wake_count = tasks.end_wake_count()
  if wake_count == @lookout.wake_count { return }
  if alarms is :rang(blame) and @run?.first_stop is none { @answer_stopped_sends(blame) }
  @lookout.wake_count = wake_count
  @changes.wake_all()
}

// Searches all the sends in flight, and answers each that was stopped, since its session would wait
// forever. The run's first stop winds it down.
fn Player.answer_stopped_sends(edit self, blame: Blame) {
  for task, begun in @in_flight.filter((task, _) => task.has_ended()) {
    if begun is some(sending) and edit @run is some(run) and run.first_stop is none {
      run.first_stop = Stop { sending, blame }
      @wind_down()
    }

    @end_send(task)
  }
}

// Sends an event in a task of its own, with this one as its minder.
fn mind_send<T: Owned + Copy>(
  player: port Player<T>,
  id: EventId,
  send: concurrent fn(Release<T>),
) {
  minder = tasks.current_unit()
  tasks.isolated(() => send_event(player, Sending { id, minder }, send)) catch stop {
    // Neither can happen once a send has returned. The second is for one that ignores a cancel.
    if stop.reason is :panic | :canceled { player.blame_send_of(minder) }
  }
}

// The lookout may not have found this minder's send yet, or may have been in doubt about it.
internal fn Player.blame_send_of(edit self, minder: tasks.UnitId) uses Clock, tasks {
  if @run?.first_stop is none { @answer_stopped_sends(:doubtful) }
  if edit @run is some(run)
      and edit run.first_stop is some(stop)
      and stop.sending.minder == minder {
    stop.blame = :certain
  }
}
