// Checks, with up to 290,000 sends in flight, that a stop from outside ends quickly, and that
// panics which sends catch don't delay a quick session.
//
// It plays 10,000 sessions of 60 events at a speed of 1, so it takes some minutes. Its limits on
// time are for an idle machine.

import pace { Event, Plan }
import semaphore
import tasks
import pace/live
import ../test/support/ledger { Ledger }
import ../test/support/panics { catch_panic }

const sessions = 10_000
const events = 60

shared port Show = live.Player<Int>
shared port Gate = semaphore.Semaphore
shared port Sends = Ledger

fn crowd() -> Plan<Int> {
  Plan.new(List.filled_by(sessions, session => List.filled_by(events, index => Event {
    at: Moment.epoch() + index * 1s + session * 100us,
    payload: index,
  })))
}

fn check_stop(after: Duration) {
  with Show = live.Player.new(crowd()), Sends = Ledger(sessions, events) {
    began = Clock.monotonic()
    tasks.isolated(
      () => tasks.cancel_when(
        () => live.play(Show, release => {
          Sends.note(release.id)
          _ = tasks.sleep(30s)
        }),
        () => if tasks.sleep(after) is :woke { panic("a bug beside the replay") },
      )
    ) catch tasks.StopReport(_) {}

    took = Clock.monotonic() - began - after
    Console.print("a stop at {after} took {took}")
    if took > 1.5s { panic("a stop froze the core") }
    if Show.status() is not :paused { panic("the clock didn't stand") }

    live.play(Show, release => Sends.note(release.id))
    Sends.check_complete(laps: 1)
  }
}

fn check_caught_panics() {
  with Show = live.Player.new(crowd()),
      Sends = Ledger(sessions, events),
      Gate = semaphore.Semaphore.new(8) {
    live.play(Show, release => {
      Sends.note(release.id)
      if release.id.session % 10 == 0 {
        catch_panic(Gate)
      } else if release.id.session != 1 {
        _ = tasks.sleep(30s)
      }
    })

    Sends.check_complete(laps: 1)
    late = Show.report()[1].worst.original
    Console.print("beside caught panics, the quick session was at most {late} late")
    if late > 200ms { panic("slow responses delayed another session") }
  }
}

fn main() {
  check_caught_panics()
  check_stop(10s)
  check_stop(29s)
}
