// What must hold of `live.play` whichever sends panic, and whenever it's canceled or stopped.

import pace { EventId, Plan, Release }
import sim
import tasks
import pace/live
import ./interruptions { stop_after }
import ../recordings { DrawnSessions, Few, Settings, ids_in_order, recording }

// What a send does. Its times, and those of interruptions, are in milliseconds.
data Fate { takes: Few?, panics: Bool }

type Interruption = cancel(Few) | stop(Few)
type Interruptions = List<Interruption> where it.size <= 3

shared port Show = live.Player<(Int, Int)>
shared port Sends = Ledger { start_play, note_start, note_panic, started, panicked, after_panic }

// `panics` has only those of the latest play.
type Ledger { starts: List<EventId> = [], panics: List<EventId> = [], late: List<EventId> = [] }

fn Ledger.start_play(edit self) { @panics.clear() }

fn Ledger.note_start(edit self, id: EventId) {
  @starts.push(id)
  if not @panics.is_empty() { @late.push(id) }
}

fn Ledger.note_panic(edit self, id: EventId) { @panics.push(id) }

fn Ledger.started(self) -> List<EventId> { @starts }

fn Ledger.panicked(self) -> List<EventId> { @panics }

fn Ledger.after_panic(self) -> List<EventId> { @late }

fn send(release: Release<(Int, Int)>, fates: [Fate]) {
  fate = fates[(release.id.session + release.id.index) % fates.size]
  Sends.note_start(release.id)
  if fate.takes is some(ms) { _ = tasks.sleep(ms * 1ms) }
  if fate.panics {
    Sends.note_panic(release.id)
    panic("a bug in the caller")
  }
}

fn play_once(fates: [Fate]) {
  Sends.start_play()
  live.play(Show, release => send(release, fates)) catch failure {
    expect failure is live.SendPanicked(panicked) and Sends.panicked().has(panicked.id)
    return
  }

  expect Sends.panicked().is_empty()
}

fn play_until(interruption: Interruption, fates: [Fate]) {
  match interruption {
    :cancel(ms) => _ = tasks.within(ms * 1ms, () => play_once(fates))
    :stop(ms) => stop_after(ms * 1ms, () => play_once(fates))
  }
}

test "no send begins after a panic, and playing again sends each of the rest once" (
  drawn: DrawnSessions,
  settings: Settings,
  fates: [Fate; 5],
  interruptions: Interruptions,
) with Sends = Ledger {} {
  sim.allow_panics(1000)
  sessions = recording(drawn)
  with Show = live.Player.new(Plan.new(sessions, settings.options()), 0.001) {
    simulate(only: [], () => {
      for interruption in interruptions { play_until(interruption, fates) }
      while Show.status() is not :finished { play_once(fates) }
    })
  }

  expect Sends.after_panic() == []
  for session, events in sessions {
    expect Sends.started().filter(id => id.session == session)
      == ids_in_order(session, events.size, settings)
  }
}
