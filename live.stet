// Plays a replay on the real clock, with a task for each event that's being sent.
//
//     shared port Show = live.Player<Text>
//
//     with Show = live.Player.new(plan, speed: 10) {
//       live.play(Show, release => send(release.payload))
//     }
//
// While it plays, other tasks can call `Show.pause()`, `Show.set_speed(2)`, `Show.skip_to(target)`,
// `Show.drop_next(session)` or `Show.report()`.

pub module

part live_sends, live_stops

import tasks
import ./alarm { Alarm }
import ./pace {
  DropRefused, EventId, Lateness, Plan, RecordedTime, Release, Replay, SessionReport, SkipRefused,
  Speed, Status, Target,
}

pub port type Player<T: Owned + Copy> {
  replay: Replay<T>,
  run: Run? = none,

  // Wakes the tasks of a `play` when something has changed in the player.
  changes: tasks.Notify,
  lookout: Lookout,

  // Each task that's about to send, or has begun to send an event and isn't yet answered.
  in_flight: Map<tasks.UnitId, Sending?> = Map(),

  // The caller's own pause. The replay is also paused while nothing is playing.
  is_paused: Bool = false,
}

// A call of `play` that hasn't returned or failed. If its task has ended, it was stopped from
// outside.
type Run {
  task: tasks.UnitId,

  // The clock stands from its caller's deadline, even if a send keeps the core busy past that.
  deadline: MonotonicTime,

  // Whether it will begin no more sends, and only waits for those in flight.
  is_ending: Bool = false,

  // Whether an event has been offered to a task since the last send began.
  has_open_offer: Bool = false,

  // The first stop of a task that had begun one of its sends.
  first_stop: Stop? = none,
}

// Sending this event began and didn't return, as it panicked or was stopped for lack of memory.
pub data SendPanicked { id: EventId }

SendPanicked is Shown {
  fn text(self) -> Text {
    "sending event {@id.index} of session {@id.session} panicked"
  }
}

// A send's task was stopped, but the send may have returned first, as can happen at the memory
// limit. It counts as answered.
pub data TaskStopped {}

TaskStopped is Shown {
  fn text(self) -> Text { "a send's task was stopped, probably for lack of memory" }
}

// `play` was called while another call of it was running on the same player.
pub data AlreadyPlaying {}

AlreadyPlaying is Shown {
  fn text(self) -> Text { "the player is already playing" }
}

// Its clock stands until `play` is called.
pub fn Player.new(take plan: Plan<T>, speed: Speed = 1) -> Player<T> uses Clock, tasks {
  now = Clock.monotonic()
  var replay = Replay.new(plan, now, speed)
  replay.pause(now)
  Player { replay, changes: tasks.Notify.new(), lookout: Lookout.new() }
}

pub fn Player.set_speed(edit self, speed: Speed) uses Clock, tasks {
  @replay.set_speed(speed, @now())
  @changes.wake_all()
}

// This lasts until `resume`, through any calls of `play`.
pub fn Player.pause(edit self) uses Clock, tasks {
  @is_paused = true
  @update_clock()
}

// If nothing is playing, the clock still stands until `play` is called.
pub fn Player.resume(edit self) uses Clock, tasks {
  @is_paused = false
  @update_clock()
  @changes.wake_all()
}

// Skips as `Replay.skip_to` does. It doesn't start the clock, and sends in flight go on.
pub fn Player.skip_to(edit self, target: Target) fails SkipRefused uses Clock, tasks {
  @replay.skip_to(target, @now())
  @changes.wake_all()
}

// Drops as `Replay.drop_next` does. It doesn't start the clock, and sends in flight go on.
pub fn Player.drop_next(edit self, session: Size) -> EventId fails DropRefused uses Clock, tasks {
  id = @replay.drop_next(session, @now())
  @changes.wake_all()
  id
}

pub fn Player.recorded_time(self) -> RecordedTime? uses Clock, tasks {
  @replay.recorded_time(@now())
}

// It's `:paused` while nothing is playing, unless the replay is finished.
pub fn Player.status(self) -> Status uses Clock, tasks {
  status = @replay.status()
  if (@was_stopped() or @is_out_of_time()) and status is not :finished { :paused } else { status }
}

pub fn Player.report(self) -> List<SessionReport> uses Clock, tasks { @replay.report(@now()) }

fn Player.was_stopped(self) -> Bool { @run is some(run) and run.task.has_ended() }

fn Player.is_out_of_time(self) -> Bool { @run is some(run) and Clock.monotonic() >= run.deadline }

// The time to give the replay. A run that's stopped from outside can't pause it, so until the next
// run this is a time in the past, which leaves the replay's clock where it was last noted.
fn Player.now(self) -> MonotonicTime {
  // This is read first, since the run may be stopped on another core at any moment.
  now = Clock.monotonic()
  run = @run else return now
  if @was_stopped() { MonotonicTime.distant_past() } else { min(now, run.deadline) }
}

internal fn Player.update_clock(edit self) uses Clock, tasks {
  if @run is some(run) and not run.is_ending and not @is_paused {
    @replay.resume(@now())
  } else {
    @replay.pause(@now())
  }
}

internal fn Player.changes(self) -> tasks.Notify { @changes }

internal fn Player.is_ending(self) -> Bool { @run is some(run) and run.is_ending }

// The task that calls this has to be the one that called `play`.
internal fn Player.begin_run(edit self) fails AlreadyPlaying uses Clock, tasks {
  if @run is not none and not @was_stopped() { fail AlreadyPlaying {} }

  // A run that was stopped didn't stand the clock or answer its sends, which mustn't fail this one.
  @wind_down()
  for task in @in_flight.keys() { @end_send(task) }
  @run = Run { task: tasks.current_unit(), deadline: Clock.monotonic() + tasks.deadline_left() }
  @update_clock()
}

// Stands the clock until the next run.
internal fn Player.wind_down(edit self) uses Clock, tasks {
  if edit @run is some(run) { run.is_ending = true }
  @update_clock()
}

// Returns the run's first stop. `blame` is for one that nothing has found yet.
internal fn Player.end_run(edit self, blame: Blame) -> Stop? uses Clock, tasks {
  @answer_stopped_sends(blame)
  first_stop = @run?.first_stop
  @run = none
  @update_clock()
  first_stop
}

// Calls `send` for each event as it falls due, and takes its return as that event's response. A
// session's calls begin in order, but one that isn't marked as waiting may overlap those before it.
//
// Returns once every call has returned, and either the replay is finished or this task is canceled,
// as by `tasks.within`. If a call panics, no more are begun, and this fails. The player's
// clock stands from the cancel or the panic until the next call of this.
//
// At the memory limit, an event waits until there's room to begin its call. If a call's task is
// stopped after that, this fails as it does for a panic.
//
// While it runs, any other call on the same player fails at once, and changes nothing.
pub fn play<T: Owned + Copy>(player: port Player<T>, send: concurrent fn(Release<T>))
    fails AlreadyPlaying | SendPanicked | TaskStopped uses Clock, tasks {
  player.begin_run()

  first_stop = player.lookout().stopped_after_return.watch(after_return => {
    // A canceled pool may never ask for another release, so a task of its own notes the time.
    tasks.cancel_when(
      () => send_releases(player, send),
      () => {
        keep_lookout(player, after_return)
        player.wind_down()
      },
    )

    player.end_run(blame_by_wakes(after_return))
  })

  stop = first_stop else return
  if stop.blame is :certain { fail SendPanicked { id: stop.sending.id } }
  fail TaskStopped {}
}
