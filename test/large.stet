// Plays a large recording by hand, and a smaller one on the real clock, and checks that each
// session's events all come out in order. It also skips and drops through the large one.

import pace { Event, Options, Plan, Replay, Target, Wait }
import tasks
import pace/live
import ./support/ledger { Ledger }

shared port Show = live.Player<Int>
shared port Sends = Ledger

// The events come in pairs that share a time, and the first of each waits for the pair before.
fn recording(sessions: Size, events: Size) -> List<List<Event<Int>>> {
  List.filled_by(sessions, session => List.filled_by(events, index => Event {
    at: Moment.epoch() + session * 7919 % 10_007 * 1ms + index / 2 * 1m,
    payload: index,
    wait: if index > 0 and index % 2 == 0 { Wait { think: 59s } } else { none },
  }))
}

fn play_by_hand(sessions: Size, events: Size) {
  began = Clock.monotonic()
  options = Options { max_silence: 1s, shortens_think_times: true, repeat: :times(2) }
  var replay = Replay.new(Plan.new(recording(sessions, events), options), began)
  var ledger = Ledger(sessions, events), released = 0
  planned = Clock.monotonic()
  while replay.status() is :due(now) {
    release = replay.next(now) else panic("the status said that an event was due")
    ledger.note(release.id)
    replay.respond(release.id, now)
    released += 1
    if released % 100 == 0 {
      replay.set_speed(if released % 200 == 0 { 3 } else { 0.7 }, now)
    }
  }

  ledger.check_complete(laps: 2)
  Console.print(
    "planned in {planned - began}, and released {released} in {Clock.monotonic() - planned}"
  )
}

// Skips into the middle of a lap, and plays the rest of it. That's the second half of each session,
// less the one event whose request was skipped.
fn skip_to_lap(sessions: Size, events: Size, lap: Size) {
  began = Clock.monotonic()
  plan = Plan.new(recording(sessions, events), Options { repeat: :times(lap + 1) })
  var replay = Replay.new(plan, began)
  planned = Clock.monotonic()
  replay.skip_to(Target { at: Moment.epoch() + events / 4 * 1m, lap }, began)
  Console.print("skipped to lap {lap} in {Clock.monotonic() - planned}")

  while replay.status() is :due(now) {
    release = replay.next(now) else panic("the status said that an event was due")
    replay.respond(release.id, now)
  }

  left = events / 2 - 1
  if replay.report(began)
      .any(row => row.released != left or row.skipped != (lap + 1) * events - left) {
    panic("a skip lost an event, or miscounted")
  }
}

// No response ever comes. Each session's first event is dropped while it's scheduled, and each
// marked one once it's waiting.
fn drop_when_stalled(sessions: Size, events: Size) {
  var now = Clock.monotonic()
  var replay = Replay.new(Plan.new(recording(sessions, events)), now)
  planned = Clock.monotonic()
  for session in 0..sessions { _ = replay.drop_next(session, now) }
  dropped = Clock.monotonic()
  while replay.status() is not :finished {
    if replay.status() is :due(time) {
      now = time
      _ = replay.next(now) else panic("the status said that an event was due")
    } else {
      for session in 0..sessions { _ = replay.drop_next(session, now) }
    }
  }

  if replay.report(now).any(row => row.released != events / 2 or row.skipped != events / 2) {
    panic("a drop lost an event, or miscounted")
  }

  Console.print(
    "dropped {sessions} in {dropped - planned}, and got to the end in {Clock.monotonic() - dropped}"
  )
}

fn play_live(sessions: Size, events: Size) {
  began = Clock.monotonic()
  with Show = live.Player.new(Plan.new(recording(sessions, events)), speed: 200),
      Sends = Ledger(sessions, events) {
    live.play(Show, release => {
      Sends.note(release.id)
      _ = tasks.sleep(20ms)
    })

    Sends.check_complete(laps: 1)
    worst = Show.report().map(report => report.worst.slipped).max() else 0s
    Console.print("played {sessions * events} in {Clock.monotonic() - began}, at most {worst} late")
  }
}

fn main() {
  play_by_hand(10_000, 100)
  skip_to_lap(10_000, 100, 0)
  skip_to_lap(10_000, 100, 1_000_000_000_000)
  drop_when_stalled(10_000, 100)
  play_live(2000, 10)
}
