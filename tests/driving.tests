// Drives a replay by hand, for examples.

import pace { Event, EventId, Options, Plan, Replay, Speed }
import ../helpers { dependent, event, live }

pub type Show = Replay<Text>

pub fn start(
  take sessions: List<List<Event<Text>>>,
  options: Options = Options {},
  speed: Speed = 1,
) -> Show {
  Replay.new(Plan.new(sessions, options), live(0s), speed)
}

// Releases each event just when it's due, up to a time, and says when each came out, and any slip.
// Each is answered at once, except for `slow`.
pub fn play(edit replay: Show, until: Duration = 1000h, slow: Str = "") -> Text {
  var lines = List<Text>()
  while replay.status() is :due(time) and time <= live(until) {
    release = replay.next(time) else panic("the status said that an event was due")
    expect release.lateness.slipped == 0s
    if release.payload != slow { replay.respond(release.id, time) }
    late = release.lateness.original
    lines.push(
      "{release.payload} {time - live(0s)}" + if late == 0s { "" } else { " ({late} late)" }
    )
  }

  lines.join(", ")
}

// How many events each session has released and skipped.
pub fn counts(replay: Show) -> List<(Int, Int)> {
  replay.report(live(0s)).map(row => (row.released, row.skipped))
}

pub const opening = EventId { session: 0, index: 0 }

pub fn slipper() -> List<Event<Text>> {
  [event(0s, "a"), dependent(2s, "b", think: 1s), event(4s, "c"), event(20s, "d")]
}

// Answers "a" at 6s, so that "b" goes 5s late.
pub fn slip(edit replay: Show) {
  _ = play(edit replay, until: 6s, slow: "a")
  replay.respond(opening, live(6s))
  expect play(edit replay, until: 7s) == "b 7s (5s late)"
}
