// What must never happen, judged only by what comes out of a replay and when.

import pace { Event, EventId, Lateness, Plan, Replay }
import ./recordings {
  Cut, DrawnSessions, Few, Leap, Settings, Tenths, recording, speed_of, start_time,
}

data Seen { id: EventId, at: MonotonicTime, answered: MonotonicTime, lateness: Lateness }

// Plays to the end, against a server that answers each event after `latency`.
fn play_against_server(
  take replay: Replay<(Int, Int)>,
  latency: fn(EventId) -> Duration,
) -> List<Seen> {
  var seen = List<Seen>(), pending = List<Seen>()
  loop {
    response = pending.find_min_by(each => (each.answered - start_time).micros())
    if replay.status() is :due(at)
        and (response is none or pending.all(each => each.answered > at)) {
      release = replay.next(at) else panic("the status said that an event was due")
      seen.push(Seen {
        id: release.id,
        at,
        answered: at + latency(release.id),
        lateness: release.lateness,
      })

      pending.push(seen[seen.size - 1])
    } else {
      answered = pending.swap_remove(response else break)
      replay.respond(answered.id, answered.answered)
    }
  }

  expect replay.status() == :finished
  seen
}

// Each release of a session is as late as it says, and none cuts a think time short.
fn check_times(
  replay: Replay<(Int, Int)>,
  events: [Event<(Int, Int)>],
  seen: [Seen],
  settings: Settings,
  tenths: Tenths,
) {
  for each in seen {
    event = events[each.id.index]
    expect replay.live_time(event.at, each.id.lap) == each.at - each.lateness.original

    wait = event.wait else continue
    request = seen.first_where(
      other => other.id == EventId { ..each.id, index: wait.request else never }
    ) else panic("an event came out without its request")
    thought = each.at - request.answered
    expect thought >= 0s
    if not settings.shortens_think_times { expect thought * tenths >= wait.think * 10 }
  }
}

test "no event is lost, repeated, out of order or early" (
  drawn: DrawnSessions,
  settings: Settings,
  tenths: Tenths,
  latencies: [u8; 6],
) {
  sessions = recording(drawn)
  replay = Replay.new(Plan.new(sessions, settings.options()), start_time, speed_of(tenths))
  all = play_against_server(replay, id => Int(latencies[id.index]) * 1us)
  for number, events in sessions {
    seen = all.filter(each => each.id.session == number)
    expect seen.size == events.size * (1 + settings.more_laps)
    for count, each in seen {
      expect each.id.lap * events.size + each.id.index == count
      expect each.lateness.original >= 0s
    }

    check_times(replay, events, seen, settings, tenths)
  }
}

test "a slow session changes nothing for the others" (
  drawn: DrawnSessions,
  settings: Settings,
  tenths: Tenths,
  usual: Few,
) {
  replay = Replay.new(Plan.new(recording(drawn), settings.options()), start_time, speed_of(tenths))
  quick = play_against_server(replay, _ => usual * 1us)
  slow = play_against_server(replay, id => if id.session == 0 { 1h } else { usual * 1us })
  expect slow.filter(each => each.id.session > 0) == quick.filter(each => each.id.session > 0)
}

// How long the response to an event took in the recording, as far as its marks say.
fn recorded_latency(events: [Event<(Int, Int)>], index: Size) -> Duration {
  latencies = events.filter_map(event => {
    wait = try event.wait
    if wait.request == index { event.at - wait.think - events[index].at } else { none }
  })

  latencies.min() else 1h
}

test "a server that's as quick as the recorded one is blamed for no slip" (
  drawn: DrawnSessions,
  settings: Settings,
) {
  sessions = recording(drawn)
  replay = Replay.new(Plan.new(sessions, settings.options()), start_time, 0.5)
  seen = play_against_server(replay, id => recorded_latency(sessions[id.session], id.index) * 2)
  expect seen.all(each => each.lateness.original == 0s)
}

// Every lap's live time for each recorded microsecond from just before the recording to after it.
fn mapping(replay: Replay<(Int, Int)>, settings: Settings) -> List<MonotonicTime> {
  List.filled_by(40 * (1 + settings.more_laps), count => {
    replay.live_time(Moment.epoch() + (count % 40 - 1) * 1us, count / 40) else never
  })
}

fn expect_unchanged(replay: Replay<(Int, Int)>, before: Replay<(Int, Int)>, settings: Settings) {
  expect replay.status() == before.status()
    and replay.report(start_time) == before.report(start_time)
  expect replay.recorded_time(start_time) == before.recorded_time(start_time)
  expect mapping(replay, settings) == mapping(before, settings)
}

fn skip(edit replay: Replay<(Int, Int)>, settings: Settings, leap: Leap, now: MonotonicTime) {
  before = copy replay
  target = leap.target(replay.recorded_time(now))
  replay.skip_to(target, now) catch _ {
    expect_unchanged(replay, before, settings)
    return
  }

  times = mapping(replay, settings)
  expect times.is_sorted() and replay.live_time(target.at, target.lap) is some(time) and time <= now
  for count, was in mapping(before, settings) {
    if was <= now { expect times[count] == was }
  }
}

// Returns the event that's dropped, or none if the drop is refused.
fn drop_next(
  edit replay: Replay<(Int, Int)>,
  settings: Settings,
  session: Size,
  now: MonotonicTime,
) -> EventId? {
  before = copy replay
  id = replay.drop_next(session, now) catch _ {
    expect_unchanged(replay, before, settings)
    return none
  }

  expect id.session == session and mapping(replay, settings) == mapping(before, settings)
  for number, was in before.report(now) {
    row = replay.report(now)[number]
    expect if number == session {
      row.skipped > was.skipped and row.worst == was.worst
    } else {
      row == was
    }
  }

  id
}

// Plays to the end, and makes each cut some microseconds after the one before.
fn check_cuts(
  drawn: DrawnSessions,
  settings: Settings,
  tenths: Tenths,
  latencies: [Few; 6],
  cuts: [(Few, Cut)],
) {
  sessions = recording(drawn)
  var replay = Replay.new(Plan.new(sessions, settings.options()), start_time, speed_of(tenths))
  var all = List<Seen>(), dropped = List<EventId>(), now = start_time, cut_at = start_time, made = 0
  while replay.status() is not :finished {
    while cuts.get(made) is some((delay, cut)) and cut_at + delay * 1us <= now {
      match cut {
        :skip(leap) => skip(edit replay, settings, leap, now)
        :drop_next(session) => if drop_next(
          edit replay,
          settings,
          session % (sessions.size + 1),
          now,
        ) is some(id) {
          dropped.push(id)
        }
      }

      (cut_at, made) = (now, made + 1)
    }

    for seen in all {
      if seen.answered == now { replay.respond(seen.id, now) }
    }

    if replay.next(now) is some(release) {
      answered = now + latencies[release.id.index] * 1us
      all.push(Seen { id: release.id, at: now, answered, lateness: release.lateness })
    } else {
      now += 1us
    }
  }

  expect Set.of(dropped).size == dropped.size and not all.any(each => dropped.has(each.id))
  for number, row in replay.report(now) {
    (events, seen) = (sessions[number], all.filter(each => each.id.session == number))
    expect row.released == seen.size
    expect row.released + row.skipped == events.size * (1 + settings.more_laps)
    for count, each in seen {
      if seen.get(count - 1) is some(last) {
        expect (last.id.lap, last.id.index) < (each.id.lap, each.id.index)
      }

      expect each.lateness.slipped == 0s
    }

    check_times(replay, events, seen, settings, tenths)
  }
}

test "through any skips, no event is lost, counted twice, sent without its request or hurried" (
  drawn: DrawnSessions,
  settings: Settings,
  tenths: Tenths,
  latencies: [Few; 6],
  skips: [(Few, Leap); 4],
) {
  check_cuts(
    drawn,
    settings,
    tenths,
    latencies,
    skips.map(((delay, leap)) => (delay, Cut.skip(leap))),
  )
}

test "drops among the skips do no such harm either, and no dropped event comes out" (
  drawn: DrawnSessions,
  settings: Settings,
  tenths: Tenths,
  latencies: [Few; 6],
  cuts: [(Few, Cut); 8],
) {
  check_cuts(drawn, settings, tenths, latencies, cuts)
}
