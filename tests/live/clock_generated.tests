// Compares a player with a model of its clock, whatever is done during and between its plays.

import pace { Event, Plan, Release }
import sim
import tasks
import pace/live
import ./interruptions { stop_when }
import ../recordings { Few, speed_of }

type Pace = Int where 1 <= it <= 4
type Step = wait(Few) | pause | resume | set_speed(Pace) | play_again
type Steps = List<Step> where it.size <= 4
type Ending = cancel | send_panics | stop

// A call of `play`, with what's done before it, while it runs, and while it waits for its sends.
data Stint { before: Steps, during: Steps, ending: Ending, after: Steps }

type Stints = List<Stint> where it.size <= 3

// The recording is one session of unmarked events, this far apart. A `wait` counts in seconds.
const spacing = 1.7s
const event_count = 30

shared port Show = live.Player<Int>
shared port Model = Expected { set_playing, set_paused, set_speed, note_send, note_stop, view }

// A stop leaves the clock's place open, so it's somewhere from `least` to `most` recorded time.
data Expected {
  noted_at: MonotonicTime,
  least: Duration = 0s,
  most: Duration = 0s,
  speed: Pace = 1,
  is_playing: Bool = false,
  is_paused: Bool = false,
  sent: Int = 0,

  // Where the clock was at this play's last send, or else as it began.
  floor: Duration = 0s,
}

fn Expected.view(self) -> Expected { self }

fn Expected.is_running(self) -> Bool { @is_playing and not @is_paused }

fn Expected.advance(edit self) {
  moved = if @is_running() { (Clock.monotonic() - @noted_at) * @speed } else { 0s }
  @least += moved
  @most += moved
  @noted_at = Clock.monotonic()
}

fn Expected.set_playing(edit self, is_playing: Bool) {
  @advance()
  @is_playing = is_playing
  @floor = @least
}

fn Expected.set_paused(edit self, is_paused: Bool) {
  @advance()
  @is_paused = is_paused
}

fn Expected.set_speed(edit self, speed: Pace) {
  @advance()
  @speed = speed
}

fn Expected.note_stop(edit self) {
  @advance()
  @is_playing = false
  @least = @floor
}

// A test's clock rounds each wait up to a millisecond, which is 4ms of the recording at most.
fn Expected.note_send(edit self, release: Release<Int>) {
  @advance()
  place = release.payload * spacing
  expect @is_running() and release.payload == @sent
  expect place <= @most and @least < place + 4ms
  expect release.lateness.original < 1ms

  @least = max(@least, place)
  @most = min(@most, place + 4ms)
  @floor = @least
  @sent += 1
}

fn check_status() {
  model = Model.view()
  if model.sent == event_count {
    expect Show.status() == :finished
  } else {
    expect (Show.status() is :paused) == not model.is_running()
  }
}

fn take_steps(steps: Steps, is_in_play: Bool) {
  for step in steps {
    match step {
      :wait(seconds) => _ = tasks.sleep(seconds * 1s)
      :pause => {
        Show.pause()
        Model.set_paused(true)
      }
      :resume => {
        Show.resume()
        Model.set_paused(false)
      }
      :set_speed(speed) => {
        Show.set_speed(speed_of(speed * 10))
        Model.set_speed(speed)
      }
      :play_again => if is_in_play {
        expect live.play(Show, _ => panic("a refused play sent")) fails live.AlreadyPlaying {}
      }
    }

    check_status()
  }
}

// Each send lasts until `Gate` lets it end, whatever happens to its play.
shared port Gate = Orders { order_panic, take_panic, open, is_open }

const ordered = tasks.Notify.new()

type Orders { has_panic: Bool = false, are_sends_free: Bool = false }

fn Orders.order_panic(edit self) {
  @has_panic = true
  ordered.wake_all()
}

fn Orders.take_panic(edit self) -> Bool { replace(edit @has_panic, false) }

fn Orders.open(edit self) {
  @are_sends_free = true
  ordered.wake_all()
}

fn Orders.is_open(self) -> Bool { @are_sends_free }

fn play_with_held_sends() {
  Model.set_playing(true)
  live.play(Show, release => {
    Model.note_send(release)
    tasks.uncanceled(
      forever,
      () => while not Gate.is_open() {
        if Gate.take_panic() { panic("a bug in the caller") }
        _ = ordered.wait()
      },
    )
  }) catch failure {
    expect failure is live.SendPanicked(_)
  }
}

// Returns once the other tasks are all waiting.
fn settle() { _ = tasks.sleep(1ms) }

fn play_stint(stint: Stint) {
  take_steps(stint.before, is_in_play: false)
  sent_before = Model.view().sent
  if stint.ending is :stop {
    stop_when(() => {
      settle()
      take_steps(stint.during, is_in_play: true)
      Model.note_stop()
    }, play_with_held_sends)

    return take_steps(stint.after, is_in_play: false)
  }

  canceled = tasks.Notify.new()
  _ = tasks.all(
    () => {
      settle()
      take_steps(stint.during, is_in_play: true)
      settle()
      held = Model.view().sent - sent_before
      panics = stint.ending is :send_panics and held > 0
      if panics { Gate.order_panic() } else { canceled.wake_all() }
      Model.set_playing(false)
      settle()
      take_steps(stint.after, is_in_play: held > if panics { 1 } else { 0 })
      Gate.open()
    },
    () => tasks.cancel_on_wake(canceled, play_with_held_sends),
  )
}

test "the clock runs just while something is playing and the caller hasn't paused" (stints: Stints)
    with Model = Expected { noted_at: Clock.monotonic() } {
  sim.allow_panics(stints.size)
  sim.set_max_delay(0ms)
  events = List.filled_by(event_count, index => Event {
    at: Moment.epoch() + index * spacing,
    payload: index,
  })

  with Show = live.Player.new(Plan.new([events])) {
    check_status()
    for stint in stints {
      with Gate = Orders {} { play_stint(stint) }
      check_status()
    }

    take_steps([:resume], is_in_play: false)
    Model.set_playing(true)
    live.play(Show, release => Model.note_send(release))
    expect Model.view().sent == event_count
    expect Show.report()[0].slip == 0s
  }
}
