// Calls `play` on one player from two real cores, and checks that one call is refused, and that the
// sends begin in order, each once.

import cores
import pace { Event, Plan, Release }
import tasks
import pace/live
import ./support/ledger { Ledger }

const event_count = 200_000
const refused = tasks.Notify.new()

locked port Show = live.Player<Int>
locked port Sends = Ledger
locked port Refusals = Counter { add, total }

type Counter { count: Int = 0 }

fn Counter.add(edit self) {
  @count += 1
  refused.wake_all()
}

fn Counter.total(self) -> Int { @count }

fn send(release: Release<Int>) {
  Sends.note(release.id)
  if release.payload != release.id.index { panic("a send has another event's payload") }

  // This keeps the first call running, however late a busy machine starts the other core.
  if release.payload == event_count - 1 { _ = refused.wait_until(30s, () => Refusals.total() > 0) }
}

fn main() {
  events =
    List.filled_by(event_count, index => Event { at: Moment.epoch() + index * 1us, payload: index })

  with Show = live.Player.new(Plan.new([events])),
      Sends = Ledger(1, event_count),
      Refusals = Counter {} {
    cores.each(2, _ => live.play(Show, send) catch live.AlreadyPlaying(_) { Refusals.add() })

    Sends.check_complete(laps: 1)
    if Refusals.total() != 1 { panic("just one of the two calls should have been refused") }
    Console.print("{Sends.total()} sends began in order")
  }
}
