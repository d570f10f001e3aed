// Drives a replay by hand, for examples.

import pace { Event, EventId, Options, Plan, Replay, Speed }
import ../helpers { dependent, event, live_at, recorded }

pub fn start(
  take sessions: List<List<Event<Text>>>,
  options: Options = Options {},
  speed: Speed = 1,
) -> Replay<Text> {
  Replay.new(Plan.new(sessions, options), live_at(0s), speed)
}

// Which events are answered as soon as they're released.
pub type Answers = all | all_but(Text) | nothing

// Releases each event just when it's due, up to a time, and says when each came out, and any slip.
pub fn drive(edit replay: Replay<Text>, until: Duration? = none, answers: Answers = :all) -> Text {
  var lines = List<Text>()
  while replay.status() is :due(time) {
    if until is some(end) and time > live_at(end) { break }
    expect replay.next(time - 1us) is none
    release = replay.next(time) else panic("the status said that an event was due")
    expect release.lateness.slipped == 0s
    if answers is not :nothing and answers != :all_but(release.payload) {
      replay.respond(release.id, time)
    }

    late = release.lateness.original
    lines.push(
      "{release.payload} {time - live_at(0s)}" + if late == 0s { "" } else { " ({late} late)" }
    )
  }

  lines.join(", ")
}

// How many events each session has released and skipped.
pub fn counts(replay: Replay<Text>) -> List<(Int, Int)> {
  replay.report(live_at(0s)).map(row => (row.released, row.skipped))
}

// The recorded time and the lap that a replay has reached.
pub fn clock(replay: Replay<Text>, now: Duration) -> (Duration, Size)? {
  replay.recorded_time(live_at(now)).map(time => (time.at - recorded(0s), time.lap))
}

pub const opening = EventId { session: 0, index: 0 }

pub fn slipper() -> List<Event<Text>> {
  [event(0s, "a"), dependent(2s, "b", think: 1s), event(4s, "c"), event(20s, "d")]
}

// Answers "a" at 6s, so that "b" goes 5s late.
pub fn slip(edit replay: Replay<Text>) {
  _ = drive(edit replay, until: 6s, answers: :all_but("a"))
  replay.respond(opening, live_at(6s))
  expect drive(edit replay, until: 7s) == "b 7s (5s late)"
}
