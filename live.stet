// Plays a replay on the real clock, with a task for each event that's being sent.
//
//     shared port Show = live.Player<Text>
//
//     with Show = live.Player.new(plan, speed: 10) {
//       live.play(Show, release => send(release.payload))
//     }
//
// While it plays, other tasks can call `Show.pause()`, `Show.set_speed(2)` or `Show.report()`.

pub module

import tasks
import ./pace { EventId, Plan, Release, Replay, SessionReport, Speed, Status }

pub port type Player<T: Owned + Copy> {
  replay: Replay<T>,
  changed: tasks.Notify,
  run: Run? = none,
  in_flight: Map<EventId, Sending> = Map(),

  // What `tasks.end_wake_count` was when the sends in flight were last looked at.
  ends_seen: Int = 0,
}

// A call of `play` that hasn't returned or failed. If its task has ended, it was stopped from
// outside.
type Run {
  task: tasks.UnitId,

  // The first of its sends that was stopped.
  first_stopped: EventId? = none,
}

// A call of `send` that hasn't returned. A pool only logs a panic, so the player watches for the
// end of the call's task. A cleanup wouldn't do: it runs after other sends have begun, and not at
// all if `play` is stopped too.
type Sending { task: tasks.UnitId, end_wake: tasks.EndWake }

// Sending this event panicked.
pub data SendPanicked { id: EventId }

SendPanicked is Shown {
  fn text(self) -> Text {
    "sending event {@id.index} of session {@id.session} panicked"
  }
}

// `play` was called while another call of it was running on the same player.
pub data AlreadyPlaying {}

AlreadyPlaying is Shown {
  fn text(self) -> Text { "the player is already playing" }
}

// The replay's clock starts at this call.
pub fn Player.new(take plan: Plan<T>, speed: Speed = 1) -> Player<T> uses Clock, tasks {
  Player { replay: Replay.new(plan, Clock.monotonic(), speed), changed: tasks.Notify.new() }
}

pub fn Player.set_speed(edit self, speed: Speed) uses Clock, tasks {
  @replay.set_speed(speed, Clock.monotonic())
  @changed.wake_all()
}

pub fn Player.pause(edit self) uses Clock { @replay.pause(Clock.monotonic()) }

pub fn Player.resume(edit self) uses Clock, tasks {
  @replay.resume(Clock.monotonic())
  @changed.wake_all()
}

pub fn Player.status(self) -> Status { @replay.status() }

pub fn Player.report(self) -> List<SessionReport> uses Clock { @replay.report(Clock.monotonic()) }

internal fn Player.changes(self) -> tasks.Notify { @changed }

internal fn Player.is_sending(self) -> Bool { not @in_flight.is_empty() }

// The task that calls this has to be the one that called `play`.
internal fn Player.begin_run(edit self) fails AlreadyPlaying uses Clock, tasks {
  if @run is some(run) and not run.task.has_ended() { fail AlreadyPlaying {} }

  // These were stopped along with an earlier run, so they mustn't fail this one.
  for id in @in_flight.keys() { @respond(id) }
  @run = Run { task: tasks.current_unit() }
}

// Returns the first of the run's sends that was stopped.
internal fn Player.end_run(edit self) -> EventId? uses Clock, tasks {
  first_stopped = @answer_stopped()
  @run = none
  first_stopped
}

// The task that calls this has to be the one that sends the event.
internal fn Player.next(edit self) -> Release<T>? uses Clock, tasks {
  release = try @replay.next(Clock.monotonic())
  @in_flight[release.id] = Sending {
    task: tasks.current_unit(),
    end_wake: @changed.wake_one_at_end(),
  }

  release
}

internal fn Player.respond(edit self, id: EventId) uses Clock, tasks {
  sending = @in_flight.swap_remove(id) else panic("each send is answered once")
  sending.end_wake.cancel()
  @replay.respond(id, Clock.monotonic()) catch _ { panic("play answers only what it was given") }
  @changed.wake_all()
}

// Answers each send that was stopped, since its session would wait forever. Returns the first that
// was stopped in this run.
internal fn Player.answer_stopped(edit self) -> EventId? uses Clock, tasks {
  ends = tasks.end_wake_count()
  if ends != @ends_seen {
    @ends_seen = ends
    for id, _ in @in_flight.filter((_, sending) => sending.task.has_ended()) {
      if edit @run is some(run) and run.first_stopped is none { run.first_stopped = id }
      @respond(id)
    }
  }

  @run?.first_stopped
}

// Calls `send` for each event as it falls due, and takes its return as that event's response. A
// session's calls begin in order, but one that isn't marked as waiting may overlap those before it.
//
// Returns once every call has returned, and either the replay is finished or this task is canceled,
// as by `tasks.within`. If a call panics, no more are begun, and this fails.
//
// While it runs, any other call on the same player fails at once, and changes nothing.
pub fn play<T: Owned + Copy>(player: port Player<T>, send: concurrent fn(Release<T>))
    fails AlreadyPlaying | SendPanicked uses Clock, tasks {
  player.begin_run()

  // With a limit on tasks, slow responses in some sessions would hold up the others.
  tasks.workers(
    max_tasks: tasks.unlimited,
    () => wait_for_release(player),
    release => {
      send(release)
      player.respond(release.id)
    },
  )

  if player.end_run() is some(id) { fail SendPanicked { id } }
}

fn wait_for_release<T: Owned + Copy>(player: port Player<T>) -> tasks.Next<Release<T>> {
  while tasks.may_wait() and player.answer_stopped() is none {
    if player.next() is some(release) { return :ok(release) }
    timeout = match player.status() {
      :due(time) => time - Clock.monotonic()
      :waiting | :paused => forever
      :finished => if player.is_sending() { forever } else { break }
    }

    nap(player.changes(), timeout)
  }

  :done
}

// Waits for a change, or for part of `timeout`. Only a sleep of under 1ms is precise, and what a
// longer one overshot would add up as slip. So a long wait is taken half at a time.
fn nap(changes: tasks.Notify, timeout: Duration) {
  _ = tasks.cancel_on_wake(
    changes,
    () => tasks.sleep(if timeout < 1ms { timeout } else { timeout / 2 }),
  )
}
