// Plays a replay on the real clock, with a task for each event that's being sent.
//
//     shared port Show = live.Player<Text>
//
//     with Show = live.Player.new(plan, speed: 10) {
//       live.play(Show, release => send(release.payload))
//     }
//
// While it plays, other tasks can call `Show.pause()`, `Show.set_speed(2)` or `Show.report()`.

pub module

import tasks
import ./pace { EventId, Plan, Release, Replay, SessionReport, Speed, Status }

pub port type Player<T: Owned + Copy> {
  replay: Replay<T>,
  changed: tasks.Notify,
  in_flight: Map<EventId, Sending> = Map(),

  // For each run, the first of its sends that was stopped.
  first_stopped: Map<Run, EventId> = Map(),

  // What `tasks.end_wake_count` was when the sends in flight were last looked at.
  ends_seen: Int = 0,
}

// Names one call of `play`. It's a Notify because those are never repeated.
type Run = tasks.Notify

// A call of `send` that hasn't returned. A pool only logs a panic, so the player watches for the
// end of the call's task. A cleanup wouldn't do: it runs after other sends have begun, and not at
// all if `play` is stopped too.
type Sending { run: Run, task: tasks.UnitId, end_wake: tasks.EndWake }

// Sending this event panicked.
pub data SendPanicked { id: EventId }

SendPanicked is Shown {
  fn text(self) -> Text {
    "sending event {@id.index} of session {@id.session} panicked"
  }
}

// The replay's clock starts at this call.
pub fn Player.new(take plan: Plan<T>, speed: Speed = 1) -> Player<T> uses Clock, tasks {
  Player { replay: Replay.new(plan, Clock.monotonic(), speed), changed: tasks.Notify.new() }
}

pub fn Player.set_speed(edit self, speed: Speed) uses Clock, tasks {
  @replay.set_speed(speed, Clock.monotonic())
  @changed.wake_all()
}

pub fn Player.pause(edit self) uses Clock { @replay.pause(Clock.monotonic()) }

pub fn Player.resume(edit self) uses Clock, tasks {
  @replay.resume(Clock.monotonic())
  @changed.wake_all()
}

pub fn Player.status(self) -> Status { @replay.status() }

pub fn Player.report(self) -> List<SessionReport> uses Clock { @replay.report(Clock.monotonic()) }

internal fn Player.changes(self) -> tasks.Notify { @changed }

internal fn Player.is_sending(self) -> Bool { not @in_flight.is_empty() }

// The task that calls this has to be the one that sends the event.
internal fn Player.next(edit self, run: Run) -> Release<T>? uses Clock, tasks {
  release = try @replay.next(Clock.monotonic())
  @in_flight[release.id] = Sending {
    run,
    task: tasks.current_unit(),
    end_wake: @changed.wake_one_at_end(),
  }

  release
}

internal fn Player.respond(edit self, id: EventId) uses Clock, tasks {
  sending = @in_flight.swap_remove(id) else panic("each send is answered once")
  sending.end_wake.cancel()
  @replay.respond(id, Clock.monotonic()) catch _ { panic("play answers only what it was given") }
  @changed.wake_all()
}

// Answers each send that was stopped, in any run, since its session would wait forever. Returns the
// first that was stopped in this one.
internal fn Player.answer_stopped(edit self, run: Run) -> EventId? uses Clock, tasks {
  ends = tasks.end_wake_count()
  if ends != @ends_seen {
    @ends_seen = ends
    for id, sending in @in_flight.filter((_, sending) => sending.task.has_ended()) {
      if not @first_stopped.has(sending.run) { @first_stopped[sending.run] = id }
      @respond(id)
    }
  }

  @first_stopped.get(run)
}

// Calls `send` for each event as it falls due, and takes its return as that event's response. A
// session's calls begin in order, but one that isn't marked as waiting may overlap those before it.
//
// Returns once every call has returned, and either the replay is finished or this task is canceled,
// as by `tasks.within`. If a call panics, no more are begun, and this fails.
pub fn play<T: Owned + Copy>(player: port Player<T>, send: concurrent fn(Release<T>))
    fails SendPanicked uses Clock, tasks {
  run = Run.new()

  // With a limit on tasks, slow responses in some sessions would hold up the others.
  tasks.workers(
    max_tasks: tasks.unlimited,
    () => wait_for_release(player, run),
    release => {
      send(release)
      player.respond(release.id)
    },
  )

  if player.answer_stopped(run) is some(id) { fail SendPanicked { id } }
}

fn wait_for_release<T: Owned + Copy>(player: port Player<T>, run: Run) -> tasks.Next<Release<T>> {
  while tasks.may_wait() and player.answer_stopped(run) is none {
    if player.next(run) is some(release) { return :ok(release) }
    timeout = match player.status() {
      :due(time) => time - Clock.monotonic()
      :waiting | :paused => forever
      :finished => if player.is_sending() { forever } else { break }
    }

    nap(player.changes(), timeout)
  }

  :done
}

// Waits for a change, or for part of `timeout`. Only a sleep of under 1ms is precise, and what a
// longer one overshot would add up as slip. So a long wait is taken half at a time.
fn nap(changes: tasks.Notify, timeout: Duration) {
  _ = tasks.cancel_on_wake(
    changes,
    () => tasks.sleep(if timeout < 1ms { timeout } else { timeout / 2 }),
  )
}
