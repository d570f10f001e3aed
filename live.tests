import sim
import ./helpers { dependent, event, recorded }
import ./pace { Event, Options }
import ./tests/live/interruptions { stop_after }

shared port Show = Player<Text>

// Notes when each call of `send` began and ended.
shared port Calls = Diary { note, time_of, names, text }

type Diary { start: MonotonicTime, entries: List<(Text, Duration)> = [] }

fn Diary.new() -> Diary { Diary { start: Clock.monotonic() } }

fn Diary.note(edit self, what: Str) { @entries.push((what, Clock.monotonic() - @start)) }

fn Diary.time_of(self, what: Str) -> Duration {
  entry = @entries.first_where(((name, _)) => name == what) else panic("{what} never happened")
  entry.1
}

fn Diary.names(self) -> List<Text> { @entries.map(((name, _)) => name) }

fn Diary.text(self) -> Text { @entries.map(((name, at)) => "{name} {at}").join(", ") }

fn two_shoppers() -> Plan<Text> {
  Plan.new([
    [event(0s, "slow"), dependent(6s, "buy", think: 4s), event(6s, "leave")],
    [event(2s, "quick"), dependent(8s, "pay", think: 4s)],
  ]) catch e {
    panic("{e}")
  }
}

fn serve(release: Release<Text>) {
  Calls.note(release.payload)
  _ = tasks.sleep(if release.payload == "slow" { 10s } else { 500ms })
}

test "a slow call holds up only its own session" with Calls = Diary() {
  with Show = Player.new(two_shoppers(), 2) {
    play(Show, serve)
    expect Calls.text() == "slow 0s, quick 1s, pay 4s, buy 12s, leave 12s"
    expect Show.report().map(row => row.slip) == [9s, 0s]
  }
}

// The calls begin 1ms apart, since a test's clock moves on if thousands of tasks start together.
test "thousands of slow calls in flight hold up no other session" with Calls = Diary() {
  crowd = 5000
  var sessions = List<List<Event<Text>>>()
  for number in 0..crowd {
    sessions.push([event(number * 2ms, "slow"), dependent(number * 2ms + 6s, "buy", think: 4s)])
  }

  sessions.push([event(12s, "quick"), dependent(18s, "pay", think: 4s)])
  with Show = Player.new(Plan.new(sessions), 2) {
    play(Show, serve)
    expect Calls.time_of("quick") == 6s and Calls.time_of("pay") == 9s
    expect Show.report().count(row => row.worst.slipped > 0s) == 0
    expect Show.report().count(row => row.slip == 9s) == crowd
  }
}

test "a slow call doesn't hold up an event that isn't marked as waiting" with Calls = Diary() {
  with Show = Player.new(Plan.new([[event(0s, "slow"), event(1s, "ping")]])) {
    play(Show, serve)
    Calls.note("done")
    expect Calls.text() == "slow 0s, ping 1s, done 10s"
  }
}

test "another task can pause a replay and change its speed" with Calls = Diary() {
  with Show = Player.new(Plan.new([[event(0s, "a"), event(100s, "b"), event(200s, "c")]])) {
    _ = tasks.all(
      () => play(Show, serve),
      () => {
        _ = tasks.sleep(10s)
        Show.set_speed(10)
        _ = tasks.sleep(10s)
        Show.pause()
        _ = tasks.sleep(100s)
        Show.resume()
      },
    )

    expect Calls.text() == "a 0s, b 19s, c 129s"
  }
}

test "an endless replay ends when it's canceled" with Calls = Diary() {
  plan = Plan.new([[event(0s, "a")]], Options { repeat: :endless, lap_gap: 2s })
  with Show = Player.new(plan) {
    expect tasks.within(5s, () => play(Show, serve)) is :cut_short(_)
    expect Calls.text() == "a 0s, a 2s, a 4s"
  }
}

test "a canceled send counts as answered, and isn't sent again" with Calls = Diary() {
  with Show = Player.new(Plan.new([[event(0s, "a"), dependent(300ms, "b", think: 100ms)]])) {
    _ = tasks.within(500ms, () => play(Show, release => {
      note(release)
      _ = tasks.sleep(10s)
    }))

    _ = tasks.sleep(500ms)
    play(Show, note)
    expect Calls.text() == "a 0s, b 1.1s" and Show.report()[0].slip == 300ms
  }
}

test "a call that panics ends the replay, and doesn't leave it waiting" {
  sim.allow_panics(1)
  with Show = Player.new(two_shoppers()) {
    expect play(Show, release => if release.payload == "quick" {
      panic("a bug in the caller")
    }) fails SendPanicked { id: EventId { session: 1, index: 0, lap: 0 } }

    expect Show.report().map(row => row.released) == [1, 1]

    play(Show, _ => {})
    expect Show.status() == :finished
  }
}

test "a panic ends the replay as soon as the other calls return, and names the first"
    with Calls = Diary() {
  sim.allow_panics(2)
  plan = Plan.new([
    [event(0s, "slow"), dependent(6s, "buy", think: 4s)],
    [event(2s, "quick"), dependent(8s, "pay", think: 4s)],
    [event(1h, "browse")],
  ])

  with Show = Player.new(plan) {
    expect play(Show, release => {
      serve(release)
      if release.id.index == 0 { panic("a bug in the caller") }
    }) fails SendPanicked { id: EventId { session: 1, index: 0, lap: 0 } }

    Calls.note("failed")
    expect Show.report().all(row => row.state == :scheduled)
    expect Show.report().map(row => row.slip) == [500ms, 0s, 0s]

    play(Show, serve)
    expect Calls.text() == "slow 0s, quick 2s, failed 10s, buy 14s, pay 15.5s, browse 3607.5s"
  }
}

test "after a panic no call begins, even one that's already due" with Calls = Diary() {
  sim.allow_panics(1)
  with Show = Player.new(Plan.new([[event(0s, "log in"), event(0s, "buy"), event(0s, "pay")]])) {
    expect play(Show, release => {
      Calls.note(release.payload)
      if release.payload == "log in" { panic("a bug in the caller") }
    }) fails SendPanicked { id: EventId { session: 0, index: 0, lap: 0 } }

    expect Calls.text() == "log in 0s"
  }
}

shared port Inner = Player<Text>

fn play_inner() {
  with Inner = Player.new(Plan.new([[event(0s, "x"), event(200ms, "y")]])) {
    expect play(Inner, release => if release.payload == "y" {
      panic("a bug in the caller")
    }) fails SendPanicked { id: EventId { session: 0, index: 1, lap: 0 } }
  }

  Calls.note("inner failed")
}

test "a panic in a player that a send plays fails only that inner play" with Calls = Diary() {
  sim.allow_panics(1)
  with Show = Player.new(Plan.new([[event(0s, "a"), dependent(300ms, "b", think: 200ms)]])) {
    play(Show, release => {
      note(release)
      if release.payload == "a" { play_inner() }
    })

    expect Calls.text() == "a 0s, inner failed 200ms, b 400ms" and Show.report()[0].slip == 100ms
  }
}

test "a play that's stopped from outside leaves no session waiting" with Calls = Diary() {
  sim.allow_panics(1)
  with Show = Player.new(two_shoppers(), 2) {
    stop_after(2s, () => play(Show, serve))
    expect tasks.within(1h, () => play(Show, serve)) is :whole(_)
    expect Calls.text() == "slow 0s, quick 1s, buy 4s, leave 4s, pay {Calls.time_of("pay")}"

    // The clock stood from some time between the last send and the stop.
    expect 4s <= Calls.time_of("pay") <= 5s
  }
}

// One session of unmarked events, 100ms apart.
fn the_six() -> Plan<Text> {
  Plan.new([List.filled_by(6, index => event(index * 100ms, "e{index}"))]) catch e { panic("{e}") }
}

fn note(release: Release<Text>) { Calls.note(release.payload) }

test "a play is refused until the running one has returned" with Calls = Diary() {
  with Show = Player.new(the_six()) {
    _ = tasks.all(
      () => {
        play(Show, release => {
          note(release)
          if release.payload == "e5" { _ = tasks.sleep(1s) }
        })

        Calls.note("returned")
      },
      () => tasks.map([150ms, 1s], delay => {
        _ = tasks.sleep(delay)
        expect play(Show, _ => Calls.note("intruder")) fails AlreadyPlaying {}
        Calls.note("refused")
      }),
    )

    _ = tasks.sleep(500ms)
    play(Show, note)
    Calls.note("returned")
    expect Calls.text()
      == "e0 0s, e1 100ms, refused 150ms, e2 200ms, e3 300ms, e4 400ms, e5 500ms, refused 1s, "
        + "returned 1.5s, returned 2s"
  }
}

expect "{AlreadyPlaying {}}" == "the player is already playing"
expect "{TaskStopped {}}" == "a send's task was stopped, probably for lack of memory"

test "a play is refused while one that was canceled or had a panic waits for its sends"
    with Calls = Diary() {
  sim.allow_panics(1)
  panics = each(false, true)
  with Show = Player.new(two_shoppers()) {
    _ = tasks.all(
      () => {
        _ = tasks.within(3s, () => play(Show, release => {
          if release.payload == "slow" {
            as_cleanup(() => { _ = tasks.sleep(6s) })
          }

          if release.payload == "quick" and panics { panic("a bug in the caller") }
        })) catch SendPanicked(failure) {
          expect panics and failure.id == EventId { session: 1, index: 0, lap: 0 }
        }

        Calls.note("ended")
      },
      () => {
        _ = tasks.sleep(5s)
        expect play(Show, note) fails AlreadyPlaying {}
      },
    )

    expect Calls.text() == "ended 6s"
    play(Show, note)
    expect Show.status() == :finished
  }
}

test "a send can't play its own player" with Calls = Diary() {
  with Show = Player.new(Plan.new([[event(0s, "a"), event(1s, "b")]])) {
    play(Show, release => {
      note(release)
      expect play(Show, _ => Calls.note("intruder")) fails AlreadyPlaying {}
    })

    expect Calls.text() == "a 0s, b 1s"
  }
}

test "of two plays at once, the second is refused, and a panic fails the first"
    with Calls = Diary() {
  sim.allow_panics(1)
  with Show = Player.new(two_shoppers(), 2) {
    simulate(
      only: [],
      () => tasks.all(
        () => {
          expect play(Show, release => {
            serve(release)
            if release.payload == "slow" { panic("a bug in the caller") }
          }) fails SendPanicked { id: EventId { session: 0, index: 0, lap: 0 } }
        },
        () => {
          _ = tasks.sleep(500ms)
          expect play(Show, serve) fails AlreadyPlaying {}
        },
      ),
    )

    play(Show, serve)
    expect Show.status() == :finished and Calls.time_of("buy") >= 12s
  }
}

fn is_on_plan() -> Bool {
  Show.report().all(row => row.worst.original == 0s and row.slip == 0s)
}

test "the clock stands until play is called" with Calls = Diary() {
  with Show = Player.new(the_six()) {
    _ = tasks.sleep(200ms)
    expect Show.status() == :paused

    _ = tasks.sleep(150ms)
    play(Show, note)
    expect Calls.text() == "e0 350ms, e1 450ms, e2 550ms, e3 650ms, e4 750ms, e5 850ms"
    expect is_on_plan() and Show.status() == :finished
  }
}

test "the clock stands from a cancel, and goes on at a speed that's set meanwhile"
    with Calls = Diary() {
  with Show = Player.new(the_six()) {
    _ = tasks.within(150ms, () => play(Show, note))
    _ = tasks.sleep(150ms)
    expect Show.status() == :paused

    Show.set_speed(2)
    _ = tasks.sleep(150ms)
    play(Show, note)
    expect Calls.text() == "e0 0s, e1 100ms, e2 475ms, e3 525ms, e4 575ms, e5 625ms"
    expect is_on_plan()
  }
}

test "the clock stands from a cancel while a send is still to return" with Calls = Diary() {
  is_busy = each(false, true)
  with Show = Player.new(the_six()) {
    _ = tasks.within(150ms, () => play(Show, release => {
      note(release)
      if release.payload == "e1" {
        // The cancel may come before the send has let any other task run.
        if is_busy { Sim.delay(50) }
        as_cleanup(() => {
          _ = tasks.sleep(if is_busy { 850ms } else { 900ms })
        })
      }
    }))

    play(Show, note)
    expect Calls.text() == "e0 0s, e1 100ms, e2 1.05s, e3 1.15s, e4 1.25s, e5 1.35s"
    expect is_on_plan()
  }
}

test "the clock stands from a deadline that passes while a send computes" with Calls = Diary() {
  limit = each(110ms, 150ms, 199ms)
  plan = Plan.new([
    [event(0s, "a"), event(200ms, "b"), event(300ms, "c")],
    [event(100ms, "busy"), dependent(700ms, "buy", think: 500ms)],
  ])

  with Show = Player.new(plan) {
    _ = tasks.within(limit, () => play(Show, release => if release.payload == "busy" {
      Sim.delay(900)
      expect Show.status() == :paused and is_on_plan()
    }))

    play(Show, note)
    stood = 1s - limit
    expect Calls.text() == "b {200ms + stood}, c {300ms + stood}, buy {700ms + stood}"
    expect is_on_plan()
  }
}

test "play doesn't lift the caller's pause" with Calls = Diary() {
  with Show = Player.new(the_six()) {
    Show.pause()
    _ = tasks.sleep(1s)
    _ = tasks.all(
      () => play(Show, note),
      () => {
        _ = tasks.sleep(2s)
        Show.resume()
      },
    )

    expect Calls.time_of("e0") == 3s and Calls.time_of("e5") == 3.5s
  }
}

test "resume doesn't start the clock while nothing is playing" with Calls = Diary() {
  with Show = Player.new(the_six()) {
    Show.pause()
    _ = tasks.sleep(200ms)
    Show.resume()
    _ = tasks.sleep(800ms)
    play(Show, note)
    expect Calls.time_of("e0") == 1s and Calls.time_of("e5") == 1.5s
  }
}

test "the clock stands from a panic, and a response that comes then thinks once it goes on"
    with Calls = Diary() {
  sim.allow_panics(1)
  plan = Plan.new([
    [event(0s, "slow"), dependent(6s, "buy", think: 4s)],
    [event(2s, "boom"), event(5s, "pay")],
  ])

  with Show = Player.new(plan) {
    expect play(Show, release => {
      if release.payload == "boom" { panic("a bug in the caller") }
      serve(release)
    }) fails SendPanicked { id: EventId { session: 1, index: 0, lap: 0 } }

    Calls.note("failed")
    _ = tasks.sleep(10s)
    play(Show, note)
    expect Calls.text() == "slow 0s, failed 10s, pay 23s, buy 24s"
    expect is_on_plan()
  }
}

test "the clock of a play that's stopped from outside stands from its last send or later"
    with Calls = Diary() {
  sim.allow_panics(1)
  with Show = Player.new(Plan.new([[event(0s, "a"), event(10s, "b"), event(20s, "c")]])) {
    stop_after(15s, () => play(Show, note))
    _ = tasks.sleep(35s)
    expect Show.status() == :paused

    _ = tasks.sleep(50s)
    play(Show, note)
    expect Calls.text() == "a 0s, b 10s, c {Calls.time_of("c")}"
    expect 105s <= Calls.time_of("c") <= 110s and is_on_plan()
  }
}

test "a replay that's stopped from outside after its last release is finished"
    with Calls = Diary() {
  sim.allow_panics(1)
  with Show = Player.new(Plan.new([[event(0s, "slow")]])) {
    stop_after(1s, () => play(Show, serve))
    expect Show.status() == :finished

    play(Show, serve)
    Calls.note("done")
    expect Calls.text() == "slow 0s, done 1s"
  }
}

test "a waiting session doesn't slip after its play is stopped from outside" with Calls = Diary() {
  sim.allow_panics(1)
  with Show = Player.new(two_shoppers(), 2) {
    // "slow" is still in flight, and the last send began at 4s.
    stop_after(5s, () => play(Show, serve))
    slips = Show.report().map(row => row.slip)
    expect 3s <= slips[0] <= 4s and slips[1] == 0s

    _ = tasks.sleep(1h)
    expect Show.report().map(row => row.slip) == slips

    play(Show, serve)
    expect Show.report().map(row => row.slip) == slips
  }
}

test "another task sees a stalled session's slip grow" with Calls = Diary() {
  with Show = Player.new(two_shoppers(), 2) {
    _ = tasks.all(
      () => play(Show, serve),
      () => {
        _ = tasks.sleep(7s)
        expect Show.status() == :waiting
        expect Show.report().map(row => row.slip) == [6s, 0s]
      },
    )
  }
}

fn counts() -> List<(Int, Int)> { Show.report().map(row => (row.released, row.skipped)) }

fn is_at(time: Duration, lap: Size = 0) -> Bool {
  Show.recorded_time() == RecordedTime { at: recorded(time), lap }
}

test "a skip takes effect at once, but doesn't start the clock or end a send" with Calls = Diary() {
  plan = Plan.new([[event(1h, "slow")], List.filled_by(4, hour => event(hour * 1h, "{hour}h"))])
  with Show = Player.new(plan) {
    Show.skip_to(Target { at: recorded(1h) })
    _ = tasks.sleep(5s)
    expect Show.status() == :paused and is_at(1h) and counts() == [(0, 0), (0, 1)]

    _ = tasks.all(
      () => play(Show, serve),
      () => {
        _ = tasks.sleep(2s)
        expect is_at(1h + 2s)
        Show.skip_to(Target { at: recorded(3h) })
      },
    )

    Calls.note("done")
    expect Calls.text() == "slow 5s, 1h 5s, 3h 7s, done 15s"
    expect counts() == [(1, 0), (2, 2)] and is_on_plan()
  }
}

test "a skip that leaves nothing ends the play, even in the caller's pause" with Calls = Diary() {
  pauses = each(false, true)
  with Show = Player.new(Plan.new([[event(0s, "a"), event(1h, "b")]])) {
    _ = tasks.all(
      () => play(Show, note),
      () => {
        _ = tasks.sleep(2s)
        if pauses { Show.pause() }
        Show.skip_to(Target { at: recorded(2h) })
      },
    )

    Calls.note("done")
    expect Calls.text() == "a 0s, done 2s" and counts() == [(1, 1)]
  }
}

test "a skip doesn't lift the caller's pause" with Calls = Diary() {
  with Show = Player.new(the_six()) {
    _ = tasks.all(
      () => play(Show, note),
      () => {
        _ = tasks.sleep(50ms)
        Show.pause()
        Show.skip_to(Target { at: recorded(400ms) })
        _ = tasks.sleep(950ms)
        Show.resume()
      },
    )

    expect Calls.text() == "e0 0s, e4 1s, e5 1.1s"
  }
}

test "a send can skip, with a lap and whole sessions, and is told of a refusal"
    with Calls = Diary() {
  plan = Plan.new(
    [[event(0s, "log in"), event(4s, "buy")], [event(1s, "quick"), event(3s, "pay")]],
    Options { repeat: :times(2) },
  )

  with Show = Player.new(plan) {
    play(Show, release => {
      note(release)
      if release.id.lap == 0 and release.payload == "quick" {
        expect Show.skip_to(Target { at: recorded(0s) }) fails :behind
        expect Show.skip_to(Target { at: recorded(0s), lap: 2 }) fails :no_such_lap
        Show.skip_to(Target { at: recorded(1s), lap: 1, whole_sessions: true })
        expect is_at(1s, lap: 1)
      }
    })

    expect Calls.text() == "log in 0s, quick 1s, quick 1s, pay 3s" and counts() == [(1, 3), (3, 1)]
  }
}

test "a skip between plays holds for the next, however the last one ended" with Calls = Diary() {
  sim.allow_panics(1)
  with Show = Player.new(the_six()) {
    if each(false, true) {
      stop_after(150ms, () => play(Show, note))
    } else {
      _ = tasks.within(150ms, () => play(Show, note))
    }

    _ = tasks.sleep(350ms)
    Show.skip_to(Target { at: recorded(350ms) })
    _ = tasks.sleep(500ms)
    expect Show.status() == :paused and is_at(350ms)

    play(Show, note)
    expect Calls.text() == "e0 0s, e1 100ms, e4 1.05s, e5 1.15s" and is_on_plan()
  }
}

test "a drop takes effect at once, and play still waits for a send in flight" with Calls = Diary() {
  plan = Plan.new([
    [
      event(0s, "search"),
      dependent(10s, "buy", think: 8s),
      event(12s, "leave"),
      event(16s, "ping"),
    ],
  ])

  with Show = Player.new(plan) {
    _ = tasks.all(
      () => {
        play(Show, release => {
          note(release)
          if release.payload == "search" { _ = tasks.sleep(40s) }
        })

        Calls.note("done")
      },
      () => {
        _ = tasks.sleep(30s)
        expect Show.drop_next(0) == EventId { session: 0, index: 1 }
      },
    )

    expect Calls.text() == "search 0s, leave 30s, ping 34s, done 40s" and counts() == [(3, 1)]
  }
}

test "a drop doesn't start the clock" with Calls = Diary() {
  plan = Plan.new([[event(0s, "a"), event(10s, "b"), event(20s, "c")], [event(12s, "x")]])
  with Show = Player.new(plan) {
    expect Show.drop_next(0) == EventId { session: 0, index: 0 }
    _ = tasks.sleep(5s)
    play(Show, note)
    expect Calls.text() == "b 15s, x 17s, c 25s" and is_on_plan()
  }
}

test "a drop doesn't lift the caller's pause, but ends the play if it leaves nothing"
    with Calls = Diary() {
  with Show = Player.new(Plan.new([[event(0s, "a"), event(3s, "b"), event(4s, "c")]])) {
    _ = tasks.all(
      () => play(Show, note),
      () => {
        _ = tasks.sleep(2s)
        Show.pause()
        _ = Show.drop_next(0)
        _ = tasks.sleep(8s)
        _ = Show.drop_next(0)
      },
    )

    Calls.note("done")
    expect Calls.text() == "a 0s, done 10s" and counts() == [(1, 2)]
  }
}

test "a send can drop, and is told of a refusal" with Calls = Diary() {
  with Show = Player.new(the_six()) {
    play(Show, release => {
      note(release)
      expect Show.drop_next(0).index == release.id.index + 1
      expect Show.drop_next(1) fails :no_such_session
      if release.payload == "e4" { expect Show.drop_next(0) fails :finished }
    })

    expect Calls.text() == "e0 0s, e2 200ms, e4 400ms" and counts() == [(3, 3)]
  }
}

test "a drop between plays makes nothing late, however the last one ended" with Calls = Diary() {
  sim.allow_panics(1)
  with Show = Player.new(the_six()) {
    if each(false, true) {
      stop_after(150ms, () => play(Show, note))
    } else {
      _ = tasks.within(150ms, () => play(Show, note))
    }

    _ = tasks.sleep(1h)
    expect Show.drop_next(0).index == 2 and Show.status() == :paused

    play(Show, note)
    expect counts() == [(5, 1)] and is_on_plan()
  }
}

// A send that's stopped fails the play, so that fault is left to the next test.
test "order and think times hold however the tasks interleave" {
  simulate(except: [:task_panic], () => with Calls = Diary(), Show = Player.new(two_shoppers(), 2) {
    _ = tasks.all(
      () => play(Show, release => {
        serve(release)
        Calls.note("{release.payload} answered")
      }),
      () => for _ in 0..3 {
        _ = tasks.sleep(Sim.below(5) * 1s)
        Show.pause()
        Show.set_speed(sim.one_of([0.5, 2]))
        _ = tasks.sleep(Sim.below(2) * 1s)
        Show.resume()
      },
    )

    expect Show.report().map(row => row.released) == [3, 2]
    expect Calls.time_of("buy") - Calls.time_of("slow answered") >= 2s
    expect Calls.time_of("pay") - Calls.time_of("quick answered") >= 2s
    expect Calls.text().cut_text("leave").0.contains("buy")
  })
}

// A send that's stopped as it makes its first note has still begun.
fn notes_tried() -> List<Text> { Calls.note.calls.map(call => call.args.what) }

test "wherever a send's task is stopped, each event is sent once, and no return is blamed"
    with Calls = Diary() {
  simulate(() => with Show = Player.new(the_six()) {
    while Show.status() is not :finished {
      play(Show, release => {
        note(release)
        _ = tasks.sleep(150ms)
        Calls.note("returned {release.id.index}")
      }) catch failure {
        if failure is SendPanicked(panicked) {
          expect notes_tried().has("e{panicked.id.index}")
          expect not Calls.names().has("returned {panicked.id.index}")
        } else {
          expect failure is TaskStopped(_)
        }
      }
    }

    expect notes_tried().filter(name => name.starts_with("e")).join(" ") == "e0 e1 e2 e3 e4 e5"
    expect counts() == [(6, 0)]
  })
}
