// Examples of a play that's canceled or stopped from outside, or whose send panics.

import pace { EventId, Options, Plan }
import sim
import tasks
import pace/live { Player, SendPanicked, TaskStopped, play }
import ../../helpers { dependent, event }
import ./interruptions { stop_after }
import ./playing { Calls, Diary, Show, note, serve, two_shoppers }

test "an endless replay ends when it's canceled" with Calls = Diary() {
  plan = Plan.new([[event(0s, "a")]], Options { repeat: :endless, lap_gap: 2s })
  with Show = Player.new(plan) {
    expect tasks.within(5s, () => play(Show, serve)) is :cut_short(_)
    expect Calls.text() == "a 0s, a 2s, a 4s"
  }
}

test "a canceled send counts as answered, and isn't sent again" with Calls = Diary() {
  with Show = Player.new(Plan.new([[event(0s, "a"), dependent(300ms, "b", think: 100ms)]])) {
    _ = tasks.within(500ms, () => play(Show, release => {
      note(release)
      _ = tasks.sleep(10s)
    }))

    _ = tasks.sleep(500ms)
    play(Show, note)
    expect Calls.text() == "a 0s, b 1.1s" and Show.report()[0].slip == 300ms
  }
}

test "a call that panics ends the replay, and doesn't leave it waiting" {
  sim.allow_panics(1)
  with Show = Player.new(two_shoppers()) {
    expect play(Show, release => if release.payload == "quick" {
      panic("a bug in the caller")
    }) fails SendPanicked { id: EventId { session: 1, index: 0, lap: 0 } }

    expect Show.report().map(row => row.released) == [1, 1]

    play(Show, _ => {})
    expect Show.status() == :finished
  }
}

test "a panic ends the replay as soon as the other calls return, and names the first"
    with Calls = Diary() {
  sim.allow_panics(2)
  plan = Plan.new([
    [event(0s, "slow"), dependent(6s, "buy", think: 4s)],
    [event(2s, "quick"), dependent(8s, "pay", think: 4s)],
    [event(1h, "browse")],
  ])

  with Show = Player.new(plan) {
    expect play(Show, release => {
      serve(release)
      if release.id.index == 0 { panic("a bug in the caller") }
    }) fails SendPanicked { id: EventId { session: 1, index: 0, lap: 0 } }

    Calls.note("failed")
    expect Show.report().all(row => row.state == :scheduled)
    expect Show.report().map(row => row.slip) == [500ms, 0s, 0s]

    play(Show, serve)
    expect Calls.text() == "slow 0s, quick 2s, failed 10s, buy 14s, pay 15.5s, browse 3607.5s"
  }
}

test "after a panic no call begins, even one that's already due" with Calls = Diary() {
  sim.allow_panics(1)
  with Show = Player.new(Plan.new([[event(0s, "log in"), event(0s, "buy"), event(0s, "pay")]])) {
    expect play(Show, release => {
      Calls.note(release.payload)
      if release.payload == "log in" { panic("a bug in the caller") }
    }) fails SendPanicked { id: EventId { session: 0, index: 0, lap: 0 } }

    expect Calls.text() == "log in 0s"
  }
}

shared port Inner = Player<Text>

fn play_inner() {
  with Inner = Player.new(Plan.new([[event(0s, "x"), event(200ms, "y")]])) {
    expect play(Inner, release => if release.payload == "y" {
      panic("a bug in the caller")
    }) fails SendPanicked { id: EventId { session: 0, index: 1, lap: 0 } }
  }

  Calls.note("inner failed")
}

test "a panic in a player that a send plays fails only that inner play" with Calls = Diary() {
  sim.allow_panics(1)
  with Show = Player.new(Plan.new([[event(0s, "a"), dependent(300ms, "b", think: 200ms)]])) {
    play(Show, release => {
      note(release)
      if release.payload == "a" { play_inner() }
    })

    expect Calls.text() == "a 0s, inner failed 200ms, b 400ms" and Show.report()[0].slip == 100ms
  }
}

test "a play that's stopped from outside leaves no session waiting" with Calls = Diary() {
  sim.allow_panics(1)
  with Show = Player.new(two_shoppers(), 2) {
    stop_after(2s, () => play(Show, serve))
    expect tasks.within(1h, () => play(Show, serve)) is :whole(_)
    expect Calls.text() == "slow 0s, quick 1s, buy 4s, leave 4s, pay {Calls.time_of("pay")}"

    // The clock stood from some time between the last send and the stop.
    expect 4s <= Calls.time_of("pay") <= 5s
  }
}

expect "{TaskStopped {}}" == "a send's task was stopped, probably for lack of memory"
