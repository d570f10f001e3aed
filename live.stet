// Plays a replay on the real clock, with a task for each event that's being sent.
//
//     shared port Show = live.Player<Text>
//
//     with Show = live.Player.new(plan, speed: 10) {
//       live.play(Show, release => send(release.payload))
//     }
//
// While it plays, other tasks can call `Show.pause()`, `Show.set_speed(2)` or `Show.report()`.

pub module

import tasks
import ./pace { EventId, Plan, Release, Replay, SessionReport, Speed, Status }

pub port type Player<T: Owned + Copy> { replay: Replay<T>, changed: tasks.Notify }

// Sending this event panicked.
pub data SendPanicked { id: EventId }

SendPanicked is Shown {
  fn text(self) -> Text {
    "sending event {@id.index} of session {@id.session} panicked"
  }
}

// The replay's clock starts at this call.
pub fn Player.new(take plan: Plan<T>, speed: Speed = 1) -> Player<T> uses Clock, tasks {
  Player { replay: Replay.new(plan, Clock.monotonic(), speed), changed: tasks.Notify.new() }
}

pub fn Player.set_speed(edit self, speed: Speed) uses Clock, tasks {
  @replay.set_speed(speed, Clock.monotonic())
  @changed.wake_all()
}

pub fn Player.pause(edit self) uses Clock { @replay.pause(Clock.monotonic()) }

pub fn Player.resume(edit self) uses Clock, tasks {
  @replay.resume(Clock.monotonic())
  @changed.wake_all()
}

pub fn Player.status(self) -> Status { @replay.status() }

pub fn Player.report(self) -> List<SessionReport> uses Clock { @replay.report(Clock.monotonic()) }

internal fn Player.changes(self) -> tasks.Notify { @changed }

internal fn Player.next(edit self) -> Release<T>? uses Clock { @replay.next(Clock.monotonic()) }

internal fn Player.respond(edit self, id: EventId) uses Clock, tasks {
  @replay.respond(id, Clock.monotonic()) catch _ { panic("play answers only what it was given") }
  @changed.wake_all()
}

// Calls `send` for each event as it falls due, and takes its return as that event's response. A
// session's calls begin in order, but one that isn't marked as waiting may overlap those before it.
//
// Returns once every call has returned, and either the replay is finished or this task is canceled,
// as by `tasks.within`. If a call panics, no more are begun, and this fails.
pub fn play<T: Owned + Copy>(player: port Player<T>, send: concurrent fn(Release<T>))
    fails SendPanicked uses Clock, tasks {
  with Alarm = Panics { changed: player.changes() } {
    // With a limit on tasks, slow responses in some sessions would hold up the others.
    tasks.workers(
      max_tasks: tasks.unlimited,
      () => wait_for_release(player),
      release => {
        sending = Sending { id: release.id }
        send(release)
        sending.cancel_cleanup()
        player.respond(release.id)
      },
    )

    // This lets a second call of `play` carry on.
    panicked = Alarm.raised()
    for id in panicked { player.respond(id) }
    if panicked.first() is some(id) { fail SendPanicked { id } }
  }
}

fn wait_for_release<T: Owned + Copy>(player: port Player<T>) -> tasks.Next<Release<T>> {
  while tasks.may_wait() and Alarm.raised().is_empty() {
    if player.next() is some(release) { return :ok(release) }
    timeout = match player.status() {
      :due(time) => time - Clock.monotonic()
      :waiting | :paused => forever
      :finished => break
    }

    _ = player.changes().wait(timeout)
  }

  :done
}

// A pool only logs a panic, which would leave that session waiting forever for its response.
unique type Sending { id: EventId } cleanup Alarm.raise(id)

shared port Alarm = Panics { raise, raised }

type Panics { changed: tasks.Notify, ids: List<EventId> = [] }

fn Panics.raise(edit self, id: EventId) {
  @ids.push(id)
  @changed.wake_all()
}

fn Panics.raised(self) -> List<EventId> { @ids }
