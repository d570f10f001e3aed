// Examples of when a player's clock runs, and when it stands.

import pace { EventId, Plan }
import sim
import tasks
import pace/live { Player, SendPanicked, play }
import ../../helpers { dependent, event }
import ./interruptions { stop_after }
import ./playing { Calls, Diary, Show, is_on_plan, note, serve, the_six, two_shoppers }

test "another task can pause a replay and change its speed" with Calls = Diary() {
  with Show = Player.new(Plan.new([[event(0s, "a"), event(100s, "b"), event(200s, "c")]])) {
    _ = tasks.all(
      () => play(Show, serve),
      () => {
        _ = tasks.sleep(10s)
        Show.set_speed(10)
        _ = tasks.sleep(10s)
        Show.pause()
        _ = tasks.sleep(100s)
        Show.resume()
      },
    )

    expect Calls.text() == "a 0s, b 19s, c 129s"
  }
}

test "the clock stands until play is called" with Calls = Diary() {
  with Show = Player.new(the_six()) {
    _ = tasks.sleep(200ms)
    expect Show.status() == :paused

    _ = tasks.sleep(150ms)
    play(Show, note)
    expect Calls.text() == "e0 350ms, e1 450ms, e2 550ms, e3 650ms, e4 750ms, e5 850ms"
    expect is_on_plan() and Show.status() == :finished
  }
}

test "the clock stands from a cancel, and goes on at a speed that's set meanwhile"
    with Calls = Diary() {
  with Show = Player.new(the_six()) {
    _ = tasks.within(150ms, () => play(Show, note))
    _ = tasks.sleep(150ms)
    expect Show.status() == :paused

    Show.set_speed(2)
    _ = tasks.sleep(150ms)
    play(Show, note)
    expect Calls.text() == "e0 0s, e1 100ms, e2 475ms, e3 525ms, e4 575ms, e5 625ms"
    expect is_on_plan()
  }
}

test "the clock stands from a cancel while a send is still to return" with Calls = Diary() {
  is_busy = each(false, true)
  with Show = Player.new(the_six()) {
    _ = tasks.within(150ms, () => play(Show, release => {
      note(release)
      if release.payload == "e1" {
        // The cancel may come before the send has let any other task run.
        if is_busy { Sim.delay(50) }
        as_cleanup(() => {
          _ = tasks.sleep(if is_busy { 850ms } else { 900ms })
        })
      }
    }))

    play(Show, note)
    expect Calls.text() == "e0 0s, e1 100ms, e2 1.05s, e3 1.15s, e4 1.25s, e5 1.35s"
    expect is_on_plan()
  }
}

test "the clock stands from a deadline that passes while a send computes" with Calls = Diary() {
  limit = each(110ms, 150ms, 199ms)
  plan = Plan.new([
    [event(0s, "a"), event(200ms, "b"), event(300ms, "c")],
    [event(100ms, "busy"), dependent(700ms, "buy", think: 500ms)],
  ])

  with Show = Player.new(plan) {
    _ = tasks.within(limit, () => play(Show, release => if release.payload == "busy" {
      Sim.delay(900)
      expect Show.status() == :paused and is_on_plan()
    }))

    play(Show, note)
    stood = 1s - limit
    expect Calls.text() == "b {200ms + stood}, c {300ms + stood}, buy {700ms + stood}"
    expect is_on_plan()
  }
}

test "play doesn't lift the caller's pause" with Calls = Diary() {
  with Show = Player.new(the_six()) {
    Show.pause()
    _ = tasks.sleep(1s)
    _ = tasks.all(
      () => play(Show, note),
      () => {
        _ = tasks.sleep(2s)
        Show.resume()
      },
    )

    expect Calls.time_of("e0") == 3s and Calls.time_of("e5") == 3.5s
  }
}

test "resume doesn't start the clock while nothing is playing" with Calls = Diary() {
  with Show = Player.new(the_six()) {
    Show.pause()
    _ = tasks.sleep(200ms)
    Show.resume()
    _ = tasks.sleep(800ms)
    play(Show, note)
    expect Calls.time_of("e0") == 1s and Calls.time_of("e5") == 1.5s
  }
}

test "the clock stands from a panic, and a response that comes then thinks once it goes on"
    with Calls = Diary() {
  sim.allow_panics(1)
  plan = Plan.new([
    [event(0s, "slow"), dependent(6s, "buy", think: 4s)],
    [event(2s, "boom"), event(5s, "pay")],
  ])

  with Show = Player.new(plan) {
    expect play(Show, release => {
      if release.payload == "boom" { panic("a bug in the caller") }
      serve(release)
    }) fails SendPanicked { id: EventId { session: 1, index: 0, lap: 0 } }

    Calls.note("failed")
    _ = tasks.sleep(10s)
    play(Show, note)
    expect Calls.text() == "slow 0s, failed 10s, pay 23s, buy 24s"
    expect is_on_plan()
  }
}

test "the clock of a play that's stopped from outside stands from its last send or later"
    with Calls = Diary() {
  sim.allow_panics(1)
  with Show = Player.new(Plan.new([[event(0s, "a"), event(10s, "b"), event(20s, "c")]])) {
    stop_after(15s, () => play(Show, note))
    _ = tasks.sleep(35s)
    expect Show.status() == :paused

    _ = tasks.sleep(50s)
    play(Show, note)
    expect Calls.text() == "a 0s, b 10s, c {Calls.time_of("c")}"
    expect 105s <= Calls.time_of("c") <= 110s and is_on_plan()
  }
}

test "a replay that's stopped from outside after its last release is finished"
    with Calls = Diary() {
  sim.allow_panics(1)
  with Show = Player.new(Plan.new([[event(0s, "slow")]])) {
    stop_after(1s, () => play(Show, serve))
    expect Show.status() == :finished

    play(Show, serve)
    Calls.note("done")
    expect Calls.text() == "slow 0s, done 1s"
  }
}

test "a waiting session doesn't slip after its play is stopped from outside" with Calls = Diary() {
  sim.allow_panics(1)
  with Show = Player.new(two_shoppers(), 2) {
    // "slow" is still in flight, and the last send began at 4s.
    stop_after(5s, () => play(Show, serve))
    slips = Show.report().map(row => row.slip)
    expect 3s <= slips[0] <= 4s and slips[1] == 0s

    _ = tasks.sleep(1h)
    expect Show.report().map(row => row.slip) == slips

    play(Show, serve)
    expect Show.report().map(row => row.slip) == slips
  }
}
