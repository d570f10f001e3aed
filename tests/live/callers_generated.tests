// What must hold of a player however many tasks or cores call `play`, skip or drop, and whenever
// they do.

import cores
import pace { EventId, Plan }
import sim
import tasks
import pace/live
import ./interruptions { stop_after }
import ../recordings { Cut, DrawnSessions, Few, Leap, Settings, ids_in_order, recording }

// Its times are in milliseconds.
data Caller { delay: Few, send_takes: Few?, ending: Ending }

type Ending = finish | cancel(Few) | stop(Few)

locked port Show = live.Player<(Int, Int)>
locked port Sends = Ledger { note_start, started, callers, note_drop, dropped }

type Ledger { starts: List<EventId> = [], senders: List<Int> = [], drops: List<EventId> = [] }

fn Ledger.note_start(edit self, id: EventId, caller: Int) {
  @starts.push(id)
  if @senders.last() != caller { @senders.push(caller) }
}

fn Ledger.started(self) -> List<EventId> { @starts }

// Has an entry for each time that another caller began to send.
fn Ledger.callers(self) -> List<Int> { @senders }

fn Ledger.note_drop(edit self, id: EventId) { @drops.push(id) }

fn Ledger.dropped(self) -> List<EventId> { @drops }

fn call_play(number: Int, send_takes: Few?) {
  live.play(Show, release => {
    Sends.note_start(release.id, number)
    if send_takes is some(ms) { _ = tasks.sleep(ms * 1ms) }
  }) catch live.AlreadyPlaying(_) {}
}

fn act(number: Int, caller: Caller) {
  _ = tasks.sleep(caller.delay * 1ms)
  match caller.ending {
    :finish => call_play(number, caller.send_takes)
    :cancel(ms) => _ = tasks.within(ms * 1ms, () => call_play(number, caller.send_takes))
    :stop(ms) => stop_after(ms * 1ms, () => call_play(number, caller.send_takes))
  }
}

test "whoever calls play, plays take turns, and a session's sends begin in order, each once" (
  drawn: DrawnSessions,
  settings: Settings,
  callers: [Caller; 3],
  uses_cores: Bool,
) with Sends = Ledger {} {
  sim.allow_panics(callers.size)
  sessions = recording(drawn)
  with Show = live.Player.new(Plan.new(sessions, settings.options()), 0.001) {
    simulate(only: [], () => if uses_cores {
      cores.each(callers.size, number => act(number, callers[number]))
    } else {
      tasks.each_index(callers.size, number => act(number, callers[number]))
    })

    call_play(callers.size, none)
  }

  for session, events in sessions {
    expect Sends.started().filter(id => id.session == session)
      == ids_in_order(session, events.size, settings)
  }

  expect Set.of(Sends.callers()).size == Sends.callers().size
}

fn play_or_cut(number: Int, callers: [Caller], cuts: [(Few, Cut)]) {
  if number < callers.size { return act(number, callers[number]) }
  (delay, cut) = cuts[number - callers.size]
  _ = tasks.sleep(delay * 1ms)
  match cut {
    :skip(leap) => Show.skip_to(leap.target(Show.recorded_time())) catch _ {}

    // With two sessions to choose from, drops often meet in one.
    :drop_next(session) => Sends.note_drop(Show.drop_next(session % 2)) catch _ {}
  }
}

fn check_cuts(
  drawn: DrawnSessions,
  settings: Settings,
  callers: [Caller],
  cuts: [(Few, Cut)],
  uses_cores: Bool,
) {
  sim.allow_panics(callers.size)
  sessions = recording(drawn)
  with Show = live.Player.new(Plan.new(sessions, settings.options()), 0.001) {
    simulate(only: [], () => if uses_cores {
      cores.each(callers.size + cuts.size, number => play_or_cut(number, callers, cuts))
    } else {
      tasks.each_index(callers.size + cuts.size, number => play_or_cut(number, callers, cuts))
    })

    call_play(callers.size, none)
    for session, row in Show.report() {
      (events, sent) = (sessions[session], Sends.started().filter(id => id.session == session))
      expect row.released == sent.size
      expect row.released + row.skipped == events.size * (1 + settings.more_laps)
      for count, id in sent {
        if sent.get(count - 1) is some(last) { expect (last.lap, last.index) < (id.lap, id.index) }
        if events[id.index].wait?.request is some(index) {
          expect sent.has(EventId { ..id, index })
        }
      }
    }
  }
}

test "whoever skips while others play, each event is sent once after its request, or is counted" (
  drawn: DrawnSessions,
  settings: Settings,
  callers: [Caller; 2],
  skips: [(Few, Leap); 3],
  uses_cores: Bool,
) with Sends = Ledger {} {
  cuts = skips.map(((delay, leap)) => (delay, Cut.skip(leap)))
  check_cuts(drawn, settings, callers, cuts, uses_cores)
}

test "whoever drops while others play or skip, no event is dropped twice, or dropped and sent" (
  drawn: DrawnSessions,
  settings: Settings,
  callers: [Caller; 2],
  cuts: [(Few, Cut); 4],
  uses_cores: Bool,
) with Sends = Ledger {} {
  check_cuts(drawn, settings, callers, cuts, uses_cores)
  ids = Sends.started() + Sends.dropped()
  expect Set.of(ids).size == ids.size
}
