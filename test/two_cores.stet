// Calls `play` on one player from two real cores, and checks that the sends begin in order, each
// once.

import cores
import pace { Event, Plan }
import pace/live

const event_count = 200_000

locked port Show = live.Player<Int>
locked port Sends = Tally { note_start, verify }

type Tally { begun: Int = 0, misplaced: Int = 0 }

fn Tally.note_start(edit self, index: Int) {
  if index != @begun { @misplaced += 1 }
  @begun += 1
}

fn Tally.verify(self) {
  Console.print("{@begun} sends began, {@misplaced} of them out of place")
  if @begun != event_count or @misplaced > 0 { panic("the sends didn't begin in order, each once") }
}

fn main() {
  events =
    List.filled_by(event_count, index => Event { at: Moment.epoch() + index * 1us, payload: index })

  with Show = live.Player.new(Plan.new([events])), Sends = Tally {} {
    cores.each(2, _ => live.play(Show, release => Sends.note_start(release.payload)) catch _ {})
    Sends.verify()
  }
}
