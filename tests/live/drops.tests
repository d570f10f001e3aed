// Examples of dropping a session's next event in a player.

import pace { EventId, Plan }
import sim
import tasks
import pace/live { Player, play }
import ../../helpers { dependent, event }
import ./interruptions { stop_after }
import ./playing { Calls, Diary, Show, counts, is_on_plan, note, the_six }

test "a drop takes effect at once, and play still waits for a send in flight" with Calls = Diary() {
  plan = Plan.new([
    [
      event(0s, "search"),
      dependent(10s, "buy", think: 8s),
      event(12s, "leave"),
      event(16s, "ping"),
    ],
  ])

  with Show = Player.new(plan) {
    _ = tasks.all(
      () => {
        play(Show, release => {
          note(release)
          if release.payload == "search" { _ = tasks.sleep(40s) }
        })

        Calls.note("done")
      },
      () => {
        _ = tasks.sleep(30s)
        expect Show.drop_next(0) == EventId { session: 0, index: 1 }
      },
    )

    expect Calls.text() == "search 0s, leave 30s, ping 34s, done 40s" and counts() == [(3, 1)]
  }
}

test "a drop doesn't start the clock" with Calls = Diary() {
  plan = Plan.new([[event(0s, "a"), event(10s, "b"), event(20s, "c")], [event(12s, "x")]])
  with Show = Player.new(plan) {
    expect Show.drop_next(0) == EventId { session: 0, index: 0 }
    _ = tasks.sleep(5s)
    play(Show, note)
    expect Calls.text() == "b 15s, x 17s, c 25s" and is_on_plan()
  }
}

test "a drop doesn't lift the caller's pause, but ends the play if it leaves nothing"
    with Calls = Diary() {
  with Show = Player.new(Plan.new([[event(0s, "a"), event(3s, "b"), event(4s, "c")]])) {
    _ = tasks.all(
      () => play(Show, note),
      () => {
        _ = tasks.sleep(2s)
        Show.pause()
        _ = Show.drop_next(0)
        _ = tasks.sleep(8s)
        _ = Show.drop_next(0)
      },
    )

    Calls.note("done")
    expect Calls.text() == "a 0s, done 10s" and counts() == [(1, 2)]
  }
}

test "a send can drop, and is told of a refusal" with Calls = Diary() {
  with Show = Player.new(the_six()) {
    play(Show, release => {
      note(release)
      expect Show.drop_next(0).index == release.id.index + 1
      expect Show.drop_next(1) fails :no_such_session
      if release.payload == "e4" { expect Show.drop_next(0) fails :finished }
    })

    expect Calls.text() == "e0 0s, e2 200ms, e4 400ms" and counts() == [(3, 3)]
  }
}

test "a drop between plays makes nothing late, however the last one ended" with Calls = Diary() {
  sim.allow_panics(1)
  with Show = Player.new(the_six()) {
    if each(false, true) {
      stop_after(150ms, () => play(Show, note))
    } else {
      _ = tasks.within(150ms, () => play(Show, note))
    }

    _ = tasks.sleep(1h)
    expect Show.drop_next(0).index == 2 and Show.status() == :paused

    play(Show, note)
    expect counts() == [(5, 1)] and is_on_plan()
  }
}
