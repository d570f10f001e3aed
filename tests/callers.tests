// What must hold of a player however many tasks or cores call `play` or skip, and whenever they
// do.

import cores
import pace { EventId, Plan }
import sim
import tasks
import pace/live
import ./interruptions { stop_when }
import ./recordings { DrawnSessions, Few, Leap, Settings, recording }

// Its times are in milliseconds.
data Caller { delay: Few, send_takes: Few?, ending: Ending }

type Ending = finish | cancel(Few) | stop(Few)

locked port Show = live.Player<(Int, Int)>
locked port Sends = Ledger { note_start, started, callers }

type Ledger { starts: List<EventId> = [], senders: List<Int> = [] }

fn Ledger.note_start(edit self, id: EventId, caller: Int) {
  @starts.push(id)
  if @senders.last() != caller { @senders.push(caller) }
}

fn Ledger.started(self) -> List<EventId> { @starts }

// Has an entry for each time that another caller began to send.
fn Ledger.callers(self) -> List<Int> { @senders }

fn call_play(number: Int, send_takes: Few?) {
  live.play(Show, release => {
    Sends.note_start(release.id, number)
    if send_takes is some(ms) { _ = tasks.sleep(ms * 1ms) }
  }) catch live.AlreadyPlaying(_) {}
}

fn act(number: Int, caller: Caller) {
  _ = tasks.sleep(caller.delay * 1ms)
  match caller.ending {
    :finish => call_play(number, caller.send_takes)
    :cancel(ms) => _ = tasks.within(ms * 1ms, () => call_play(number, caller.send_takes))
    :stop(ms) =>
      stop_when(() => { _ = tasks.sleep(ms * 1ms) }, () => call_play(number, caller.send_takes))
  }
}

test "whoever calls play, plays take turns, and a session's sends begin in order, each once" (
  drawn: DrawnSessions,
  settings: Settings,
  callers: [Caller; 3],
  uses_cores: Bool,
) with Sends = Ledger {} {
  sim.allow_panics(callers.size)
  sessions = recording(drawn)
  with Show = live.Player.new(Plan.new(sessions, settings.options()), 0.001) {
    simulate(only: [], () => if uses_cores {
      cores.each(callers.size, number => act(number, callers[number]))
    } else {
      tasks.each_index(callers.size, number => act(number, callers[number]))
    })

    call_play(callers.size, none)
  }

  for session, events in sessions {
    in_order = List.filled_by(events.size * (1 + settings.more_laps), count => EventId {
      session,
      index: count % events.size,
      lap: count / events.size,
    })

    expect Sends.started().filter(id => id.session == session) == in_order
  }

  expect Set.of(Sends.callers()).size == Sends.callers().size
}

fn play_or_skip(number: Int, callers: [Caller], skips: [(Few, Leap)]) {
  if number < callers.size { return act(number, callers[number]) }
  (delay, leap) = skips[number - callers.size]
  _ = tasks.sleep(delay * 1ms)
  Show.skip_to(leap.target(Show.recorded_time())) catch _ {}
}

test "whoever skips while others play, each event is sent once after its request, or is counted" (
  drawn: DrawnSessions,
  settings: Settings,
  callers: [Caller; 2],
  skips: [(Few, Leap); 3],
  uses_cores: Bool,
) with Sends = Ledger {} {
  sim.allow_panics(callers.size)
  sessions = recording(drawn)
  with Show = live.Player.new(Plan.new(sessions, settings.options()), 0.001) {
    simulate(only: [], () => if uses_cores {
      cores.each(callers.size + skips.size, number => play_or_skip(number, callers, skips))
    } else {
      tasks.each_index(callers.size + skips.size, number => play_or_skip(number, callers, skips))
    })

    call_play(callers.size, none)
    for session, row in Show.report() {
      (events, sent) = (sessions[session], Sends.started().filter(id => id.session == session))
      expect row.released == sent.size
      expect row.released + row.skipped == events.size * (1 + settings.more_laps)
      for count, id in sent {
        if sent.get(count - 1) is some(last) { expect (last.lap, last.index) < (id.lap, id.index) }
        if events[id.index].wait?.request is some(index) {
          expect sent.has(EventId { ..id, index })
        }
      }
    }
  }
}
