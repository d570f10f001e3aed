// Calls `play` on one player from two real cores, and checks that one call is refused, and that the
// sends begin in order, each once.

import cores
import pace { Event, Plan }
import tasks
import pace/live

const event_count = 200_000
const refused = tasks.Notify.new()

locked port Show = live.Player<Int>
locked port Sends = Tally { note_start, note_refusal, has_refusal, verify }

type Tally { begun: Int = 0, misplaced: Int = 0, refusals: Int = 0 }

fn Tally.note_start(edit self, index: Int) {
  if index != @begun { @misplaced += 1 }
  @begun += 1
}

fn Tally.note_refusal(edit self) {
  @refusals += 1
  refused.wake_all()
}

fn Tally.has_refusal(self) -> Bool { @refusals > 0 }

fn Tally.verify(self) {
  Console.print("{@begun} sends began, {@misplaced} of them out of place")
  if @begun != event_count or @misplaced > 0 { panic("the sends didn't begin in order, each once") }
  if @refusals != 1 { panic("just one of the two calls should have been refused") }
}

fn send(index: Int) {
  Sends.note_start(index)

  // This keeps the first call running, however late a busy machine starts the other core.
  if index == event_count - 1 { _ = refused.wait_until(30s, () => Sends.has_refusal()) }
}

fn main() {
  events =
    List.filled_by(event_count, index => Event { at: Moment.epoch() + index * 1us, payload: index })

  with Show = live.Player.new(Plan.new([events])), Sends = Tally {} {
    cores.each(
      2,
      _ => live.play(Show, release => send(release.payload)) catch live.AlreadyPlaying(_) {
        Sends.note_refusal()
      },
    )

    Sends.verify()
  }
}
