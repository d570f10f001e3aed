// Plays 10,000 sessions of 60 events at a speed of 1, so it takes some minutes. Its limits on time
// are for an idle machine.

import pace { Event, EventId, Plan }
import semaphore
import tasks
import pace/live

const sessions = 10_000
const events = 60

shared port Show = live.Player<Int>
shared port Gate = semaphore.Semaphore
shared port Sends = Ledger { note_start, verify }

type Ledger { counts: List<Int> = List.filled(sessions, 0) }

fn Ledger.note_start(edit self, id: EventId) {
  if id.index != @counts[id.session] { panic("an event was lost, repeated or out of order") }
  @counts[id.session] += 1
}

fn Ledger.verify(self) {
  if @counts.any(count => count != events) { panic("an event was lost") }
}

fn crowd() -> Plan<Int> {
  Plan.new(List.filled_by(sessions, session => List.filled_by(events, index => Event {
    at: Moment.epoch() + index * 1s + session * 100us,
    payload: index,
  })))
}

fn check_stop(after: Duration) {
  with Show = live.Player.new(crowd()), Sends = Ledger {} {
    began = Clock.monotonic()
    tasks.isolated(
      () => tasks.cancel_when(
        () => live.play(Show, release => {
          Sends.note_start(release.id)
          _ = tasks.sleep(30s)
        }),
        () => if tasks.sleep(after) is :woke { panic("a bug beside the replay") },
      )
    ) catch tasks.StopReport(_) {}

    took = Clock.monotonic() - began - after
    Console.print("a stop at {after} took {took}")
    if took > 1.5s { panic("a stop froze the core") }
    if Show.status() is not :paused { panic("the clock didn't stand") }

    live.play(Show, release => Sends.note_start(release.id))
    Sends.verify()
  }
}

fn check_caught_panics() {
  with Show = live.Player.new(crowd()), Sends = Ledger {}, Gate = semaphore.Semaphore.new(8) {
    live.play(Show, release => {
      Sends.note_start(release.id)
      if release.id.session % 10 == 0 {
        tasks.isolated(() => semaphore.with_permit(Gate, () => panic("a bad reply"))) catch _ {}
      } else if release.id.session != 1 {
        _ = tasks.sleep(30s)
      }
    })

    Sends.verify()
    late = Show.report()[1].worst.original
    Console.print("beside caught panics, the quick session was at most {late} late")
    if late > 200ms { panic("slow responses delayed another session") }
  }
}

fn main() {
  check_caught_panics()
  check_stop(10s)
  check_stop(29s)
}
