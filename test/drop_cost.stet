// Checks that dropping events costs about as much as releasing them. It counts CPU time, which
// leaves out a busy machine's other work.
// A test can't do this job, since work takes no time on its clock.

import pace { Event, EventId, Options, Plan, Replay, Wait }
import random
import tasks
import pace/live
import ./support/cpu { cpu_time }

const start = MonotonicTime.distant_past() + 1h

shared port Show = live.Player<Int>

fn check_cost(what: Str, cost: Duration, allowance: Duration) {
  Console.print("{what} took {cost}, of the {allowance} allowed")
  if cost > allowance { panic("drops are too slow") }
}

fn event(at: Duration, request: Size? = none) -> Event<Int> {
  wait = request.map(index => Wait { think: 0s, request: index })
  Event { at: Moment.epoch() + at, payload: 0, wait }
}

fn drop_in_many_sessions() {
  sessions =
    List.filled_by(100_000, session => List.filled_by(10, i => event(i * 1s + session * 10us)))
  var replay = Replay.new(Plan.new(sessions), start)
  began = cpu_time()
  for session in 0..100_000 {
    if replay.drop_next(session, start) != (EventId { session, index: 0 }) {
      panic("a drop named the wrong event")
    }
  }

  check_cost("a drop in each of 100,000 sessions", cpu_time() - began, 1s)
  for count in 0..900_000 {
    now = start + 1s + count * 10us
    id = EventId { session: count % 100_000, index: 1 + count / 100_000 }
    if replay.status() != :due(now) or replay.next(now)?.id != id { panic("an event is off plan") }
  }

  if replay.status() is not :finished { panic("an event is left") }
}

fn drop_in_a_long_lap() {
  events = List.filled_by(1_000_000, i => event(i * 1s, if i % 2 == 1 { i - 1 } else { none }))
  var replay = Replay.new(Plan.new([events]), start), now = start
  began = cpu_time()
  while replay.status() is not :finished {
    if replay.status() is :due(time) {
      now = time
      release = replay.next(now) else panic("the status said that an event was due")
      if release.id.index % 20 != 0 { replay.respond(release.id, now) }
    } else {
      _ = replay.drop_next(0, now)
    }
  }

  check_cost("a million events with 50,000 drops", cpu_time() - began, 1s)
  row = replay.report(now)[0]
  if (row.released, row.skipped, row.worst.original) != (950_000, 50_000, 0s) {
    panic("a drop miscounted, or made an event late")
  }
}

fn drop_through_many_laps() {
  sessions: List<List<Event<Int>>> = [[event(0s), event(10s)], [event(5s)]]
  var replay = Replay.new(Plan.new(sessions, Options { repeat: :endless, lap_gap: 1s }), start)
  for lap in 0..10_000_000 {
    if replay.drop_next(1, start).lap != lap { panic("a drop named the wrong lap") }
  }

  for time in [0s, 10s, 11s] {
    if replay.status() != :due(start + time) or replay.next(start + time)?.id.session != 0 {
      panic("drops moved another session")
    }
  }
}

// The drops don't wait, so the last session is as late as they take.
fn drop_while_playing() {
  var sessions =
    List.filled_by(50_000, session => List.filled_by(10, i => event(1h + i * 1s + session * 1us)))
  sessions.push(List.filled_by(300, i => event(i * 10ms)))
  with Show = live.Player.new(Plan.new(sessions)) {
    tasks.cancel_when(
      () => live.play(Show, _ => {}),
      () => {
        _ = tasks.sleep(1s)
        began = cpu_time()
        for session in 0..50_000 {
          _ = Show.drop_next(session) catch _ { panic("a drop was refused") }
        }

        check_cost("50,000 drops in a player", cpu_time() - began, 200ms)
        _ = tasks.sleep(2s)
      },
    )

    Console.print("another session was at most {Show.report()[50_000].worst.original} late")
  }
}

// Which earlier event each one waits for, if any.
type Marks = unmarked | pairs | one_chain | all_on_first | far_back | scattered

fn request_of(marks: Marks, index: Size, events: Size, edit rng: random.Rng) -> Size? {
  if index == 0 { return none }
  match marks {
    :unmarked => none
    :pairs => if index % 2 == 1 { index - 1 } else { none }
    :one_chain => index - 1
    :all_on_first => 0
    :far_back => Size.of(index - events / 2)
    :scattered => if rng.below(2) == 0 { rng.below(index) } else { none }
  }
}

// Returns the time that it takes to get through a plan, by releases and some drops between each
// two. The drops go round the sessions.
fn cost_to_finish(plan: Plan<Int>, sessions: Size, drops_per_release: Size) -> Duration {
  var replay = Replay.new(plan, start), session = 0
  began = cpu_time()
  while replay.status() is :due(now) {
    for _ in 0..drops_per_release {
      session = (session + 7919) % sessions
      _ = replay.drop_next(session, now) catch :finished { break }
    }

    if replay.next(now) is some(release) { replay.respond(release.id, now) }
  }

  if replay.status() is not :finished { panic("a session was left waiting") }
  cpu_time() - began
}

fn drop_through(marks: Marks, sessions: Size, events: Size) {
  var rng = random.new(1)
  plan = Plan.new(List.filled_by(sessions, session => List.filled_by(events, i => {
    event(i * 1s + session * 1us, request_of(marks, i, events, edit rng))
  })))

  // The fixed part is for noise.
  allowance = cost_to_finish(plan, sessions, 0) * 5 + 50ms
  for drops_per_release in [1, sessions * events] {
    check_cost(
      "{sessions} x {events}, {marks}, with {drops_per_release} drops a release,",
      cost_to_finish(plan, sessions, drops_per_release),
      allowance,
    )
  }
}

fn main() {
  for marks in Marks.all {
    for sessions in [1, 250, 50_000] { drop_through(marks, sessions, 100_000 / sessions) }
  }

  drop_in_many_sessions()
  drop_in_a_long_lap()
  tasks.isolated(limits: tasks.Limits { memory: 1 << 20 }, drop_through_many_laps)
  drop_while_playing()
}
