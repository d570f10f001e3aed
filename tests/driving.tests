// Drives a replay by hand, for examples.

import pace { Event, EventId, Options, Plan, Replay, Speed }
import ../helpers { dependent, event, live_at }

pub fn start(
  take sessions: List<List<Event<Text>>>,
  options: Options = Options {},
  speed: Speed = 1,
) -> Replay<Text> {
  Replay.new(Plan.new(sessions, options), live_at(0s), speed)
}

// Releases each event just when it's due, up to a time, and says when each came out, and any slip.
// Each is answered at once, except for `slow`.
pub fn drive(edit replay: Replay<Text>, until: Duration = 1000h, slow: Str = "") -> Text {
  var lines = List<Text>()
  while replay.status() is :due(time) and time <= live_at(until) {
    release = replay.next(time) else panic("the status said that an event was due")
    expect release.lateness.slipped == 0s
    if release.payload != slow { replay.respond(release.id, time) }
    late = release.lateness.original
    lines.push(
      "{release.payload} {time - live_at(0s)}" + if late == 0s { "" } else { " ({late} late)" }
    )
  }

  lines.join(", ")
}

// How many events each session has released and skipped.
pub fn counts(replay: Replay<Text>) -> List<(Int, Int)> {
  replay.report(live_at(0s)).map(row => (row.released, row.skipped))
}

pub const opening = EventId { session: 0, index: 0 }

pub fn slipper() -> List<Event<Text>> {
  [event(0s, "a"), dependent(2s, "b", think: 1s), event(4s, "c"), event(20s, "d")]
}

// Answers "a" at 6s, so that "b" goes 5s late.
pub fn slip(edit replay: Replay<Text>) {
  _ = drive(edit replay, until: 6s, slow: "a")
  replay.respond(opening, live_at(6s))
  expect drive(edit replay, until: 7s) == "b 7s (5s late)"
}
