// Checks on the real clock that a crowd of sends in flight never freezes the core. It counts CPU
// time, which leaves out a busy machine's other work.
// A test can't do this job, since work takes no time on its clock.

import pace { Event, Plan, Wait }
import tasks
import pace/live
import ./support/cpu { cpu_time }
import ./support/ledger { Ledger }

const crowd = 60_000

// Ending a play may take this much CPU time for each send in flight. It needs 2 to 10us.
const allowance = 40us

// The ways to end a play while its sends are in flight.
type Ending = stop | cancel | every_send_panics

// What each send holds while it waits. A semaphore's permit comes with an `end_wake`.
type Holding = nothing | end_wake | cleanup | child_task | isolated_call

unique type Connection { closed: tasks.Notify } cleanup close(closed)

fn close(closed: tasks.Notify) { closed.wake_all() }

shared port Show = live.Player<Int>
shared port Sends = Ledger
shared port Cost = Meter { start, so_far }

type Meter { started_at: Duration = 0s }

fn Meter.start(edit self) { @started_at = cpu_time() }

fn Meter.so_far(self) -> Duration { cpu_time() - @started_at }

// The crowd's events are all due at once, and one more waits for the last of them.
fn recording() -> List<Event<Int>> {
  List.filled_by(crowd + 1, index => Event {
    at: Moment.epoch(),
    payload: index,
    wait: if index == crowd { Wait { think: 0s } } else { none },
  })
}

fn hold(holding: Holding, wait: concurrent fn()) {
  match holding {
    :nothing => wait()
    :end_wake => {
      end_wake = tasks.Notify.new().wake_one_at_end()
      wait()
      end_wake.cancel()
    }
    :cleanup => {
      _connection = Connection { closed: tasks.Notify.new() }
      wait()
    }
    :child_task => tasks.each_index(1, _ => wait())
    :isolated_call => tasks.isolated(() => wait()) catch tasks.StopReport(_) {}
  }
}

fn play_until_full(ending: Ending, holding: Holding) {
  (full, failed) = (tasks.Notify.new(), tasks.Notify.new())
  tasks.cancel_when(
    () => live.play(Show, release => {
      Sends.note(release.id)
      if Sends.total() == crowd {
        Cost.start()
        full.wake_all()
      }

      hold(holding, () => { _ = failed.wait(1h) })
      if ending is :every_send_panics { panic("a bug in the caller") }
    }),
    () => {
      _ = full.wait_until(forever, () => Sends.total() == crowd)
      match ending {
        :stop => panic("a bug beside the replay")
        :cancel => {}
        :every_send_panics => while tasks.sleep(10ms) is :woke { failed.wake_all() }
      }
    },
  )
}

fn check_ending(ending: Ending, holding: Holding) {
  with Show = live.Player.new(Plan.new([recording()])),
      Sends = Ledger(1, crowd + 1),
      Cost = Meter {} {
    tasks.isolated(() => play_until_full(ending, holding)) catch _ {}
    if Show.status() is not :paused { panic("the clock didn't stand") }
    live.play(Show, release => Sends.note(release.id))
    Sends.check_complete(laps: 1)

    cost = Cost.so_far()
    Console.print("{ending}, holding {holding}: {cost} to end the play and finish the next")
    if cost > allowance * crowd { panic("ending a play froze the core") }
  }
}

fn main() {
  for ending in Ending.all {
    for holding in Holding.all { check_ending(ending, holding) }
  }
}
