// Checks that every event is sent once, in its session's order, and that no send is wrongly blamed,
// whenever the process runs out of memory, and whether its sends or other work used that up.
// A test can't do this job, since it has no memory limit.

import cores
import pace { Event, EventId, Options, Plan }
import random
import tasks
import pace/live
import ./support/ledger { Ledger }

// Each session plays its events for some laps, `spacing` apart, and each send `takes` a time.
pub data Load {
  payload_bytes: Size,
  sessions: Size = 1,
  events: Size = 1,
  laps: Size,
  spacing: Duration,
  takes: Duration,

  // How many bytes a task beside the play takes each millisecond.
  squeeze: Size = 0,

  // The sends of this lap panic.
  bad_lap: Size? = none,
}

const limit = 64 << 20

shared port Show = live.Player<Text>
shared port Sends = Ledger
shared port Stops = StopList { note, take_all }
locked port Flood = Tap { close, is_open }

type Tap { is_closed: Bool = false }

fn Tap.close(edit self) { @is_closed = true }

fn Tap.is_open(self) -> Bool { not @is_closed }

// The sends that began and didn't return.
type StopList { ids: List<EventId> = [] }

fn StopList.note(edit self, id: EventId) { @ids.push(id) }

fn StopList.take_all(edit self) -> List<EventId> { replace(edit @ids, []) }

unique type Unreturned { id: EventId } cleanup Stops.note(id)

fn send(id: EventId, load: Load) {
  Sends.note(id)
  unreturned = Unreturned { id }
  _ = tasks.sleep(load.takes)
  if id.lap == load.bad_lap { panic("a bug in the caller") }
  unreturned.cancel_cleanup()
}

fn plan_for(load: Load) -> Plan<Text> {
  events = List.filled_by(load.events, index => Event {
    at: Moment.epoch() + index * load.spacing,
    payload: "x".repeat(load.payload_bytes),
  })

  options = Options { repeat: :times(load.laps), lap_gap: load.spacing }
  Plan.new(List.filled(load.sessions, events), options)
}

fn play_to_the_end(load: Load) {
  while Show.status() is not :finished {
    var has_failed = false, blamed: EventId? = none
    live.play(Show, release => send(release.id, load)) catch failure {
      has_failed = true
      if failure is live.SendPanicked(panicked) { blamed = panicked.id }
    }

    stops = Stops.take_all()
    if blamed is some(id) and not stops.has(id) { panic("a send was wrongly blamed") }
    if not has_failed and not stops.is_empty() { panic("a send was stopped, and play didn't fail") }
    for session, row in Show.report() {
      if row.released != Sends.count(session) or row.skipped != 0 {
        panic("the report counts an event that wasn't sent")
      }
    }
  }
}

// Takes more and more memory until no send can begin, and then frees it and starts again.
fn squeeze(bytes: Size) {
  var hoard = List<Text>(), total = 0, idle_rounds = 0
  while tasks.sleep(1ms) is :woke {
    idle_rounds = if replace(edit total, Sends.total()) == total { idle_rounds + 1 } else { 0 }
    if idle_rounds == 0 { hoard.push("x".repeat(bytes)) }
    if idle_rounds == 10 { hoard.clear() }
  }
}

pub fn check(load: Load) {
  Console.print("playing {load}")
  with Show = live.Player.new(plan_for(load)),
      Sends = Ledger(load.sessions, load.events),
      Stops = StopList {} {
    tasks.cancel_when(() => play_to_the_end(load), () => squeeze(load.squeeze))
    if Show.report().any(row => row.released != load.laps * load.events) {
      panic("the replay finished early")
    }
  }
}

// A send returns while other work has all the memory, so its task can't tell the player.
fn check_return_at_the_limit() {
  load = Load { payload_bytes: 1, laps: 1, spacing: 1ms, takes: 1h }
  (begun, full) = (tasks.Notify.new(), tasks.Notify.new())
  with Show = live.Player.new(plan_for(load)), Sends = Ledger(load.sessions, load.events) {
    _ = tasks.all(
      () => live.play(Show, release => {
        Sends.note(release.id)
        begun.wake_all()
        _ = full.wait(load.takes)
      }) catch failure {
        if failure is live.SendPanicked(_) { panic("a send that returned was blamed") }
      },
      () => {
        _ = begun.wait_until(forever, () => Sends.total() == 1)
        hoard = List.filled_by(64, _ => "x".repeat(limit / 64))
        full.wake_all()
        _ = tasks.sleep(50ms)
        Console.print("a send returned beside {hoard.sum(text => text.size)} bytes")
      },
    )
  }
}

// Makes a check while another core sends stray wakes, and those of work that has ended.
fn beside_a_flood(check_it: concurrent fn() fails pace.Problem) {
  with Flood = Tap {} {
    cores.each(2, core => if core == 0 {
      check_it()
      Flood.close()
    } else {
      key = tasks.Notify.new()
      while Flood.is_open() {
        for _ in 0..5000 { key.wake_all() }
        tasks.isolated(() => { _ = key.wake_one_at_end() }) catch _ {}
      }
    })
  }
}

fn main() {
  tasks.set_process_memory_limit(limit)
  check(Load { payload_bytes: 112_000, laps: 1200, spacing: 100us, takes: 300ms })
  check_return_at_the_limit()
  beside_a_flood(() => {
    for _ in 0..5 { check_return_at_the_limit() }
    check(Load { payload_bytes: 20_000, laps: 300, spacing: 1ms, takes: 3ms, squeeze: 1_000_000 })
  })

  // Which step runs out depends on the sizes, so they're drawn.
  var rng = random.new(1)
  for _ in 0..8 {
    (sessions, events) = (1 + rng.below(3), 1 + rng.below(3))
    payload_bytes = (1000 + rng.below(1000)) << rng.below(7)
    count = 100_000_000 / (payload_bytes + 3000) / sessions
    filling = Load {
      payload_bytes,
      sessions,
      events,
      laps: count / events,
      spacing: 200ms / count,
      takes: 200ms,
    }

    check(filling)
    check(Load {
      ..filling,
      payload_bytes: rng.below(1_000_000),
      laps: 300 / events,
      spacing: 1ms,
      takes: rng.below(5) * 1ms,
      squeeze: 300_000 + rng.below(700_000),
      bad_lap: rng.below(300),
    })
  }
}
